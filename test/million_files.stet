// Fills a queue to its limit with a million merged writes, loses one more, and reads it all back.
// It does that through the folder's own watch, and then through a tree watch above it. Last, it
// cancels a watch that has every other one of a million records.

import fsnotify { Event, Events, Kernel, Limits, root, safe_buffer_size }

const file_count = 1_000_000
const record_size = 24

fn main() {
  fill_and_read(is_tree: false)
  fill_and_read(is_tree: true)
  fill_and_cancel()
}

fn fill_and_read(is_tree: Bool) {
  var kernel = Kernel(), buffer = [u8(0); safe_buffer_size], heard = 0
  folder = kernel.create_folder(root, "d")
  files = List.filled_by(file_count + 1, number => kernel.create_file(folder, "{number}"))
  user = kernel.add_user(Limits { max_watches: 1, max_queued_bytes: file_count * record_size })
  task = kernel.spawn(user)
  watch = if is_tree { kernel.watch_tree(task, root) } else { kernel.watch(task, folder) }
  prefix = if is_tree { "d/" } else { "" }
  for file in files[..file_count] { kernel.write(file) }
  for file in files { kernel.write(file) }

  while not kernel.sleep(task) {
    size = kernel.read(task, edit buffer)
    for event in Events(buffer[..size]) {
      is_expected = if heard < file_count {
        event == Event { watch, kind: :modified, name: "{prefix}{heard}" }
      } else {
        event.kind is :overflow
      }

      if not is_expected { panic("an event is wrong or out of order") }
      heard += 1
    }
  }

  if heard != file_count + 1 {
    panic("there should be a record for each file, and one notice")
  }

  if kernel.usage(user).queued_bytes != 0 { panic("the bytes weren't all refunded") }

  listed = kernel.list(folder)
  if listed.size != files.size or not listed.is_sorted_by(entry => entry.0[..]) {
    panic("the folder should list every file, by name")
  }
}

fn fill_and_cancel() {
  var kernel = Kernel(), buffer = [u8(0); safe_buffer_size], heard = 0
  (photos, scratch) = (kernel.create_folder(root, "photos"), kernel.create_folder(root, "scratch"))
  folders = [photos, scratch].map(top => kernel.create_folder(top, "d"))
  files = List.filled_by(file_count, number => kernel.create_file(folders[number % 2], "{number}"))
  user = kernel.add_user(Limits { max_watches: 2, max_queued_bytes: file_count * record_size })
  task = kernel.spawn(user)
  (kept, cancelled) = (kernel.watch_tree(task, photos), kernel.watch_tree(task, scratch))
  for file in files { kernel.write(file) }
  kernel.cancel_watch(task, cancelled)

  // Watching again resets the stamps, so these repeats have to find their records in the index.
  _ = kernel.watch_tree(task, photos)
  for file in files { kernel.write(file) }
  if kernel.usage(user).queued_bytes != file_count / 2 * record_size {
    panic("just half of the bytes should be left")
  }

  while not kernel.sleep(task) {
    size = kernel.read(task, edit buffer)
    for event in Events(buffer[..size]) {
      is_expected = event == Event { watch: kept, kind: :modified, name: "d/{2 * heard}" }
      if not is_expected { panic("an event is wrong or out of order") }
      heard += 1
    }
  }

  if heard != file_count / 2 { panic("the other watch should keep all its records") }
}
