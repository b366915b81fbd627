// A caller can only tell by the clock whether a change was nearly free, so these ask the stamps.

import random
import ./tests/helpers { new_task }

fn Kernel.is_nearly_free(self, file: FileId, change: Quiet = stamps.all_quiet) -> Bool {
  @files.is_quiet(@files.slot_of(file), change)
}

test "a file's changes become nearly free again after its folder's last watch ends" {
  var kernel = Kernel()
  vase = kernel.create_file(root, "vase")
  expect kernel.is_nearly_free(vase)
  task = new_task(edit kernel)
  watch = kernel.watch(task, root)
  kernel.unwatch(task, watch)
  for _ in 0..1000 { kernel.write(vase) }
  expect kernel.is_nearly_free(vase)
}

test "a write that was a repeat when the watch ended stays nearly free, and other changes join it" {
  var kernel = Kernel()
  vase = kernel.create_file(root, "vase")
  task = new_task(edit kernel)
  watch = kernel.watch(task, root)
  kernel.write(vase)
  kernel.unwatch(task, watch)
  expect kernel.is_nearly_free(vase, quiet_writes)
  kernel.set_attributes(vase, 1)
  expect kernel.is_nearly_free(vase)
}

test "whatever has happened, unwatched files soon become nearly free to change" (seed: u64) {
  var kernel = Kernel(), rng = random.new(seed), watches = Map<(TaskId, FileId), WatchId>()
  var owners = [new_task(edit kernel), new_task(edit kernel)]
  folders = [root, kernel.create_folder(root, "greek"), kernel.create_folder(root, "roman")]
  var files = List.filled_by(9, number => kernel.create_file(folders[number % 3], "{number}"))
  for _ in 0..rng.below(100) {
    (owner, number) = (rng.below(owners.size), rng.below(files.size))
    (task, file, folder) = (owners[owner], files[number], folders[rng.below(folders.size)])
    target = if rng.chance(0.7) { folder } else { file }
    match rng.below(8) {
      0 | 1 => watches[(task, target)] = kernel.watch(task, target)
      2 | 3 => if watches.swap_remove((task, target)) is some(watch) { kernel.unwatch(task, watch) }
      4 => {
        kernel.exit(task)
        watches.retain((key, _) => key.0 != task)
        owners[owner] = new_task(edit kernel)
      }
      5 => kernel.move(file, folder, "{number}")
      6 => {
        kernel.remove(file)
        files[number] = kernel.create_file(folder, "{number}")
      }
      else => kernel.write(file)
    }
  }

  is_writing = rng.chance(0.5)
  for file in files.repeat(10) {
    if is_writing { kernel.write(file) } else { kernel.set_attributes(file, 1) }
  }

  for folder in folders {
    for (_, file) in kernel.list(folder) {
      is_watched = watches.any((key, _) => key.1 == folder or key.1 == file)
      if is_watched {
        expect not kernel.is_nearly_free(file)
      } else if files.has(file) {
        expect kernel.is_nearly_free(file, if is_writing { quiet_writes } else { quiet_attributes })
      }
    }
  }
}

type Uncovering = unwatched | replaced | exited | moved_out

test "files outside a tree are nearly free, and so is one as soon as it's uncovered" {
  var kernel = Kernel()
  photos = kernel.create_folder(root, "photos")
  greek = kernel.create_folder(photos, "greek")
  vase = kernel.create_file(kernel.create_folder(greek, "vases"), "vase")
  coin = kernel.create_file(kernel.create_folder(root, "vault"), "coin")
  task = new_task(edit kernel)
  watch = kernel.watch_tree(task, photos)
  if each(false, true) { kernel.write(vase) }
  expect kernel.is_nearly_free(coin) and not kernel.is_nearly_free(vase)

  match each(Uncovering.all) {
    :unwatched => kernel.unwatch(task, watch)
    :replaced => { _ = kernel.watch(task, photos) }
    :exited => kernel.exit(task)
    :moved_out => kernel.move(greek, root, "greek")
  }

  expect kernel.is_nearly_free(vase)
}
