// Large folders, and files that change more often than a small counter can hold.

import fsnotify { FileId, Kernel, root }
import random { Rng }
import ./helpers { new_task, new_user, read_lines }

// Names come in every size, and often begin alike.
fn any_name(edit rng: Rng, long_share: F64) -> Text {
  longest = if rng.chance(long_share) { 250 } else { 42 }
  stem = ["amphora_", "amphorae", "é"][rng.below(3)].repeat(130)
  "{stem.first_bytes(rng.below(longest))}{rng.below(30)}"
}

test "a large folder agrees with a plain map" (seed: u64) {
  set_time_limit(120s)
  var kernel = Kernel(), plain = Map<Text, FileId>(), rng = random.new(seed)
  long_share = rng.float() / 4.0
  for _ in 0..rng.below(2000) {
    name = any_name(edit rng, long_share)
    expect kernel.find(name) == plain.get(name)
    if plain.is_empty() or rng.chance(0.5) {
      if not plain.has(name) { plain[name] = kernel.create_file(root, name) }
      expect kernel.create_file(root, name) fails :already_exists
      continue
    }

    file = try plain.swap_remove(plain.key_at(rng.below(plain.size)))
    if rng.chance(0.7) {
      kernel.move(file, root, name)
      plain[name] = file
    } else {
      kernel.remove(file)
    }
  }

  entries = plain.into_list().sorted_by(entry => entry.0[..])
  expect kernel.list(root) == entries

  // Its table shrinks as it's emptied.
  vault = kernel.create_folder(root, "vault")
  for done, (name, file) in entries {
    expect kernel.find(name) == file
    if rng.chance(0.5) { kernel.remove(file) } else { kernel.move(file, vault, name) }
    expect kernel.find(name) is none
    if rng.chance(0.03) {
      expect kernel.list(root).filter(entry => entry.1 != vault) == entries[done + 1..]
    }
  }
}

test "a forbidden byte is found anywhere in a name" {
  var kernel = Kernel()
  for size in 1..=70 {
    for at in 0..size {
      for byte in ["/", "\0"] {
        name = "x".repeat(at) + byte + "x".repeat(size - at - 1)
        expect kernel.create_file(root, name) fails :bad_name
      }
    }
  }
}

test "every write is counted, and none passes to the next file" {
  var kernel = Kernel()
  if each(false, true) { _ = kernel.watch(new_task(edit kernel), root) }
  for _ in 0..2 {
    vase = kernel.create_file(root, "vase")
    for version in 0..1000 {
      expect kernel.status(vase).version == version
      kernel.write(vase)
    }

    kernel.remove(vase)
  }
}

test "an id stays dead however many files take its place" {
  var kernel = Kernel(), removed = List<FileId>()
  for _ in 0..300 {
    vase = kernel.create_file(root, "vase")
    kernel.write(vase)
    for file in removed {
      expect kernel.write(file) fails :no_such_file
      expect kernel.set_attributes(file, 1) fails :no_such_file
    }

    expect kernel.status(vase).version == 1
    kernel.remove(vase)
    expect kernel.write(vase) fails :no_such_file
    removed.push(vase)
  }
}

test "no number of unheard moves lets two writes merge" {
  var kernel = Kernel()
  vase = kernel.create_file(root, "0")
  task = new_task(edit kernel)
  _ = kernel.watch(task, root, [:modified])
  kernel.write(vase)
  for count in 1..=each(256, 65_536) { kernel.move(vase, root, "{count % 2}") }
  kernel.write(vase)
  expect read_lines(edit kernel, task) == ["1 modified 0", "1 modified 0"]
}

test "a change is heard however many files have had the slot" {
  var kernel = Kernel()
  task = new_task(edit kernel)
  _ = kernel.watch(task, root)
  for _ in 0..300 {
    vase = kernel.create_file(root, "vase")
    for _ in 0..2 { kernel.write(vase) }
    for _ in 0..2 { kernel.set_attributes(vase, 1) }
    kernel.remove(vase)
    expect read_lines(edit kernel, task)
      == ["1 created vase", "1 modified vase", "1 attributes_changed vase", "1 deleted vase"]
  }
}

test "a read or a new watch makes every file's next write news, however many there are" {
  var kernel = Kernel()
  count = each(1500, 66_000)
  files = List.filled_by(count, number => kernel.create_file(root, "{number}"))
  expected = List.filled_by(count, number => "1 modified {number}")
  user = new_user(edit kernel, max_watches: 2, max_queued_bytes: 48 * count)
  reader = kernel.spawn(user)
  _ = kernel.watch(reader, root)
  for file in files { kernel.write(file) }
  expect read_lines(edit kernel, reader, 24 * count) == expected

  for file in files { kernel.write(file) }
  latecomer = kernel.spawn(user)
  _ = kernel.watch(latecomer, root)
  expect kernel.usage(user).queued_bytes == 24 * count
  for file in files { kernel.write(file) }
  for task in [reader, latecomer] { expect read_lines(edit kernel, task, 24 * count) == expected }
}

test "the numbers of moves never start again" {
  var kernel = Kernel()
  vase = kernel.create_file(root, "0")
  task = new_task(edit kernel)
  _ = kernel.watch(task, root)
  for number in 1..=66_000 {
    kernel.move(vase, root, "{number % 2}")
    expect read_lines(edit kernel, task, 48)
      == ["1 moved_from {1 - number % 2} #{number}", "1 moved_to {number % 2} #{number}"]
  }
}

test "a write doesn't merge into an ended watch's record, however their numbers compare" {
  var kernel = Kernel()
  vase = kernel.create_file(root, "vase")
  task = new_task(edit kernel)
  var watch = kernel.watch(task, vase)
  kernel.write(vase)
  gap = each(1, 256, 65_536)
  for _ in 0..gap {
    kernel.unwatch(task, watch)
    watch = kernel.watch(task, vase)
  }

  kernel.write(vase)
  expect read_lines(edit kernel, task) == ["1 modified", "{1 + gap} modified"]
}

test "a lost arrival doesn't take back another move's record, however their numbers compare" {
  var kernel = Kernel()
  vault = kernel.create_folder(root, "vault")
  vase = kernel.create_file(vault, "vase")
  coin = kernel.create_file(vault, "coin")
  task = new_task(edit kernel, max_queued_bytes: 24)
  _ = kernel.watch(task, root)
  kernel.move(vase, root, "vase")
  for count in 1..each(1, 256, 65_536) { kernel.move(coin, vault, "{count % 2}") }
  kernel.move(coin, root, "coin")
  expect read_lines(edit kernel, task) == ["1 moved_to vase #1", "0 overflow"]
}

test "records have the right names among many watched folders and long names" {
  set_time_limit(120s)
  var kernel = Kernel()
  count = 66_000
  task = new_task(edit kernel, max_watches: count)
  names = List.filled_by(count, number => number.zero_pad(41))
  files = List.filled_by(count, number => {
    folder = kernel.create_folder(root, "{number}")
    _ = kernel.watch(task, folder, [:modified])
    kernel.create_file(folder, names[number])
  })

  for number, file in files {
    expect kernel.find("{number}/{names[number]}") == file
    kernel.write(file)
    expect read_lines(edit kernel, task, 128) == ["{number + 1} modified {names[number]}"]
  }
}

test "repeats still merge in a long queue once a read has reset the stamps" {
  var kernel = Kernel()
  count = 66_000
  files = List.filled_by(count, number => kernel.create_file(root, "{number}"))
  task = new_task(edit kernel, max_queued_bytes: 24 * count)
  _ = kernel.watch(task, root)
  for file in files { kernel.write(file) }
  expect read_lines(edit kernel, task, 24) == ["1 modified 0"]
  for file in files { kernel.write(file) }
  expect read_lines(edit kernel, task, 48 * count)
    == List.filled_by(count, number => "1 modified {(number + 1) % count}")
}

test "a version counts past two bytes" {
  var kernel = Kernel()
  vase = kernel.create_file(root, "vase")
  for _ in 0..66_000 { kernel.write(vase) }
  expect kernel.status(vase).version == 66_000
}

test "a folder can't be moved inside itself, however deep" {
  var kernel = Kernel()
  outer = kernel.create_folder(root, "box")
  var inner = outer
  for _ in 0..66_000 { inner = kernel.create_folder(inner, "box") }
  expect kernel.move(outer, inner, "box") fails :inside_itself
}

// This would run out of time if every watch visited the folder's entries.
test "a large folder can be watched on and off, and is heard just while it's on" {
  var kernel = Kernel()
  files = List.filled_by(66_000, number => kernel.create_file(root, "{number}"))
  task = new_task(edit kernel)
  for number, file in files {
    watch = kernel.watch(task, root)
    kernel.write(file)
    kernel.unwatch(task, watch)
    for _ in 0..3 { kernel.set_attributes(file, 1) }
    expect read_lines(edit kernel, task, 64) == ["{number + 1} modified {number}"]
  }
}
