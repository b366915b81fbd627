// Large folders, and files that change more often than a small counter can hold.

import fsnotify { FileId, Kernel, root }
import random { Rng }
import ./helpers { new_task, read_lines }

// Names come in every size, and often begin alike.
fn any_name(edit rng: Rng, long_share: F64) -> Text {
  longest = if rng.chance(long_share) { 250 } else { 42 }
  stem = ["amphora_", "amphorae", "é"][rng.below(3)].repeat(130)
  "{stem.first_bytes(rng.below(longest))}{rng.below(30)}"
}

test "a large folder agrees with a plain map" (seed: u64) {
  set_time_limit(120s)
  var kernel = Kernel(), plain = Map<Text, FileId>(), rng = random.new(seed)
  long_share = rng.float() / 4.0
  for _ in 0..rng.below(2000) {
    name = any_name(edit rng, long_share)
    expect kernel.find(name) == plain.get(name)
    if plain.is_empty() or rng.chance(0.5) {
      if not plain.has(name) { plain[name] = kernel.create_file(root, name) }
      expect kernel.create_file(root, name) fails :already_exists
      continue
    }

    file = try plain.swap_remove(plain.key_at(rng.below(plain.size)))
    if rng.chance(0.7) {
      kernel.move(file, root, name)
      plain[name] = file
    } else {
      kernel.remove(file)
    }
  }

  expect kernel.list(root) == plain.into_list().sorted_by(entry => entry.0[..])
}

test "a forbidden byte is found anywhere in a name" {
  var kernel = Kernel()
  for size in 1..=70 {
    for at in 0..size {
      for byte in ["/", "\0"] {
        name = "x".repeat(at) + byte + "x".repeat(size - at - 1)
        expect kernel.create_file(root, name) fails :bad_name
      }
    }
  }
}

test "every write is counted, and none passes to the next file" {
  var kernel = Kernel()
  if each(false, true) { _ = kernel.watch(new_task(edit kernel), root) }
  for _ in 0..2 {
    vase = kernel.create_file(root, "vase")
    for version in 0..1000 {
      expect kernel.status(vase).version == version
      kernel.write(vase)
    }

    kernel.remove(vase)
  }
}

test "an id stays dead however many files take its place" {
  var kernel = Kernel(), removed = List<FileId>()
  for _ in 0..300 {
    vase = kernel.create_file(root, "vase")
    kernel.write(vase)
    for file in removed {
      expect kernel.write(file) fails :no_such_file
      expect kernel.set_attributes(file, 1) fails :no_such_file
    }

    expect kernel.status(vase).version == 1
    kernel.remove(vase)
    expect kernel.write(vase) fails :no_such_file
    removed.push(vase)
  }
}

test "no number of unheard moves lets two writes merge" {
  var kernel = Kernel()
  vase = kernel.create_file(root, "0")
  task = new_task(edit kernel)
  _ = kernel.watch(task, root, [:modified])
  kernel.write(vase)
  for count in 1..=each(256, 65_536) { kernel.move(vase, root, "{count % 2}") }
  kernel.write(vase)
  expect read_lines(edit kernel, task) == ["1 modified 0", "1 modified 0"]
}
