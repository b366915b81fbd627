// Times the service on a million photographs in a thousand folders.

import fsnotify { FileId, Kernel, Limits, TaskId, root }

const folder_count = 1000
const file_count = 1_000_000
const repeats = 10_000_000
const generous = Limits { max_watches: 2 * file_count, max_queued_bytes: 1 << 30 }

fn time<E>(label: Str, count: Int, step: fn(Int) fails E) fails E {
  start = Clock.monotonic()
  for number in 0..count { step(number) }
  nanoseconds = (Clock.monotonic() - start).float_seconds() * 1e9 / F64(count)
  Console.print("{nanoseconds.to_fixed(1).pad_start(8)} ns  {label}")
}

fn drain(edit kernel: Kernel, task: TaskId) {
  var buffer = [u8(0); 4096]
  while kernel.read(task, edit buffer) > 0 {}
}

fn main() {
  var kernel = Kernel(), files = List<FileId>(), buffer = [u8(0); 4096]
  names = List.filled_by(file_count / folder_count, number => "IMG_{number.zero_pad(4)}.jpg")
  folders = List.filled_by(folder_count, number => kernel.create_folder(root, "room{number}"))
  time("create, unwatched", file_count, n => {
    files.push(kernel.create_file(folders[n / names.size], names[n % names.size]))
  })

  time("write, unwatched", repeats, n => kernel.write(files[n % 1000]))
  time("write, unwatched, of a million files", repeats, n => kernel.write(files[n % file_count]))

  user = kernel.add_user(generous)
  task = kernel.spawn(user)
  for folder in folders { _ = kernel.watch(task, folder) }
  time("write, merged", repeats, n => kernel.write(files[n % 1000]))
  drain(edit kernel, task)

  time("write, queued and read by the hundred", repeats, n => {
    kernel.write(files[n % 1000])
    if n % 100 == 99 { _ = kernel.read(task, edit buffer) }
  })

  time("sleep, write, wake and read", repeats, n => {
    _ = kernel.sleep(task)
    kernel.write(files[n % 1000])
    while kernel.next_woken() is some(woken) { _ = kernel.read(woken, edit buffer) }
  })

  time("write, queued behind up to a million", file_count, n => kernel.write(files[n]))
  time("write, merged among a million", file_count, n => kernel.write(files[n]))
  time("read and write, a million behind", 3 * file_count, n => {
    _ = kernel.read(task, edit buffer[..32])
    kernel.write(files[n % file_count])
  })

  drain(edit kernel, task)
  time("move, queued and read by the fifty", file_count, n => {
    kernel.move(files[0], folders[n % folder_count], "amphora.jpg")
    if n % 50 == 49 { _ = kernel.read(task, edit buffer) }
  })

  time("watch a file", file_count, n => { _ = kernel.watch(task, files[n]) })
  time("remove a watched file", file_count, n => kernel.remove(files[n]))

  crowd = List.filled_by(10_000, _ => kernel.spawn(user))
  time("watch a folder with up to 10,000 others", crowd.size, n => {
    _ = kernel.watch(crowd[n], root)
  })

  time("create, heard by 10,000 tasks", 100, n => { _ = kernel.create_file(root, names[n]) })
  time("exit from among them", crowd.size, n => kernel.exit(crowd[n]))
  time_tree_watch(names)
  for outer_count in [0, 1, 8] { time_nested_watches(outer_count) }
  time_cancel()
}

fn time_tree_watch(names: [Text]) {
  var kernel = Kernel(), buffer = [u8(0); 8192]
  photos = kernel.create_folder(root, "photos")
  wing = kernel.create_folder(photos, "wing")
  rooms = List.filled_by(folder_count, number => kernel.create_folder(wing, "room{number}"))
  files = List.filled_by(
    file_count,
    n => kernel.create_file(rooms[n / names.size], names[n % names.size]),
  )
  task = kernel.spawn(kernel.add_user(generous))
  time("start a tree watch on a million files", 1, _ => { _ = kernel.watch_tree(task, photos) })
  time("write in a tree, merged", repeats, n => kernel.write(files[n % 1000]))
  drain(edit kernel, task)

  time("write in a tree, queued and read by the hundred", repeats, n => {
    kernel.write(files[n % 1000])
    if n % 100 == 99 { _ = kernel.read(task, edit buffer) }
  })

  time("rename a folder of a million files in a tree", file_count, n => {
    kernel.move(wing, photos, names[n % 2])
    if n % 50 == 49 { _ = kernel.read(task, edit buffer) }
  })

  time("move it out of the tree, or in", 10, n => kernel.move(wing, [root, photos][n % 2], "wing"))
}

// A thousand watched rooms are inside eight nested wings, some of which have tree watches.
fn time_nested_watches(outer_count: Size) {
  var kernel = Kernel(), wings = List<FileId>(), buffer = [u8(0); 4096]
  for _ in 0..8 {
    wings.push(kernel.create_folder(wings.last() else root, "wing"))
  }

  rooms = List.filled_by(folder_count, number => kernel.create_folder(wings[7], "room{number}"))
  files = rooms.map(room => kernel.create_file(room, "a.jpg"))
  task = kernel.spawn(kernel.add_user(generous))
  for wing in wings[..outer_count] { _ = kernel.watch_tree(task, wing) }
  for room in rooms { _ = kernel.watch(task, room) }
  time("write under {outer_count} of 8 outer watches, queued and read", repeats, n => {
    kernel.write(files[n % folder_count])
    if n % 100 == 99 { _ = kernel.read(task, edit buffer) }
  })
}

fn time_cancel() {
  var kernel = Kernel()
  folders = ["photos", "scratch"].map(name => kernel.create_folder(root, name))
  files = List.filled_by(file_count, n => kernel.create_file(folders[n % 2], "{n}"))
  task = kernel.spawn(kernel.add_user(generous))
  watches = folders.map(folder => kernel.watch(task, folder))
  for file in files { kernel.write(file) }
  time("cancel a watch with none of a million records", 10, _ => {
    kernel.cancel_watch(task, kernel.watch(task, root))
  })

  time("cancel a watch with half of them", 1, _ => kernel.cancel_watch(task, watches[1]))
  drain(edit kernel, task)
  time("watch a file, write it and cancel", file_count, _ => {
    watch = kernel.watch(task, files[1])
    kernel.write(files[1])
    kernel.cancel_watch(task, watch)
  })
}
