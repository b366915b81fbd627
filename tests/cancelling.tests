import fsnotify { FileId, Kernel, Kind, Limits, TaskId, Usage, UserId, WatchId, root }
import ./helpers { read_lines }

// It has the file photos/a.jpg, and a task with tree watches 1 on photos and 2 on scratch.
type Museum {
  kernel: Kernel,
  user: UserId,
  task: TaskId,
  photos: FileId,
  scratch: FileId,
  photo: FileId,
}

fn Museum.new(max_queued_bytes: Size = 65_536) -> Museum {
  var kernel = Kernel()
  photos = kernel.create_folder(root, "photos")
  scratch = kernel.create_folder(root, "scratch")
  photo = kernel.create_file(photos, "a.jpg")
  user = kernel.add_user(Limits { max_watches: 100, max_queued_bytes })
  task = kernel.spawn(user)
  expect kernel.watch_tree(task, photos) == WatchId(1)
  expect kernel.watch_tree(task, scratch) == WatchId(2)
  Museum { kernel, user, task, photos, scratch, photo }
}

fn Museum.cancel(edit self, watch: u32) { @kernel.cancel_watch(@task, WatchId(watch)) }

fn Museum.scan(edit self, name: Str) { _ = @kernel.create_file(@scratch, name) }

fn Museum.retouch(edit self) { @kernel.write(@photo) }

fn Museum.read(edit self, buffer_size: Size = 4096) -> List<Text> {
  read_lines(edit @kernel, @task, buffer_size)
}

fn Museum.usage(self) -> Usage { @kernel.usage(@user) }

test "a cancelled watch's records are thrown away, and their bytes go back at once" {
  var museum = Museum()
  scan = museum.kernel.create_file(museum.kernel.create_folder(museum.scratch, "dig"), "x.jpg")
  museum.retouch()
  museum.kernel.write(scan)
  museum.kernel.set_attributes(museum.photo, 1)
  expect museum.usage() == Usage { watches: 2, queued_bytes: 136 }
  museum.cancel(2)
  expect museum.usage() == Usage { watches: 1, queued_bytes: 48 }
  museum.kernel.write(scan)
  expect museum.read() == ["1 modified a.jpg", "1 attributes_changed a.jpg"]
}

test "cancelling makes room for other records, and unwatching doesn't" {
  var museum = Museum(max_queued_bytes: 72)
  for name in ["x.jpg", "y.jpg", "z.jpg"] { museum.scan(name) }
  if each(true, false) {
    museum.cancel(2)
    museum.retouch()
    expect museum.read() == ["1 modified a.jpg"]
  } else {
    museum.kernel.unwatch(museum.task, WatchId(2))
    museum.retouch()
    expect museum.read() == ["2 created x.jpg", "2 created y.jpg", "2 created z.jpg", "0 overflow"]
  }
}

test "the half of a move that's left is read alone, with its cookie" {
  var museum = Museum()
  museum.kernel.move(museum.photo, museum.scratch, "a.jpg")
  museum.kernel.move(museum.photo, museum.photos, "b.jpg")
  museum.cancel(2)
  expect museum.read(24) == ["1 moved_from a.jpg #1"]
  expect museum.read(24) == ["1 moved_to b.jpg #2"]
  expect museum.read(24).is_empty()
}

test "a repeat merges into a record that was kept, and not into one that was thrown away" {
  var museum = Museum()
  museum.scan("x.jpg")
  museum.retouch()
  museum.cancel(2)
  museum.retouch()
  expect museum.usage() == Usage { watches: 1, queued_bytes: 24 }
  museum.cancel(1)
  expect museum.usage() == Usage { watches: 0, queued_bytes: 0 }
  expect museum.kernel.watch_tree(museum.task, museum.photos) == WatchId(3)
  museum.retouch()
  expect museum.read() == ["3 modified a.jpg"]
}

test "a notice that's waiting stays, even if no record does" {
  var museum = Museum(max_queued_bytes: 48)
  museum.scan("x.jpg")
  museum.retouch()
  museum.kernel.set_attributes(museum.photo, 1)
  museum.cancel(2)
  expect museum.usage().queued_bytes == 24
  if each(true, false) {
    expect museum.read() == ["1 modified a.jpg", "0 overflow"]
  } else {
    museum.cancel(1)
    expect not museum.kernel.sleep(museum.task)
    expect museum.read() == ["0 overflow"]
  }
}

test "a woken task stays woken, and another keeps its watch and record of the same number" {
  var museum = Museum()
  other = museum.kernel.spawn(museum.user)
  expect museum.kernel.watch(other, museum.photos) == WatchId(1)
  expect museum.kernel.watch(other, museum.scratch) == WatchId(2)
  for task in [museum.task, other] { expect museum.kernel.sleep(task) }
  museum.scan("x.jpg")
  museum.cancel(2)
  expect museum.usage() == Usage { watches: 3, queued_bytes: 24 }
  for task in [museum.task, other] { expect museum.kernel.next_woken() == task }
  expect museum.kernel.next_woken() is none
  expect museum.read().is_empty()
  expect museum.kernel.sleep(museum.task)
  expect read_lines(edit museum.kernel, other) == ["2 created x.jpg"]
}

test "a watch that has ended can't be cancelled" {
  var museum = Museum()
  note = museum.kernel.create_file(root, "note")
  expect museum.kernel.watch(museum.task, note) == WatchId(3)
  museum.kernel.write(note)
  museum.kernel.remove(museum.scratch)
  museum.cancel(3)
  expect museum.cancel(2) fails :no_such_watch
  expect museum.cancel(3) fails :no_such_watch
  expect museum.usage() == Usage { watches: 1, queued_bytes: 16 }
  expect museum.read() == ["2 self_deleted/"]
}

test "a cancel that's refused throws nothing away" {
  var museum = Museum()
  museum.scan("x.jpg")
  museum.kernel.unwatch(museum.task, WatchId(2))
  expect museum.cancel(each(0, 2, 3)) fails :no_such_watch
  expect museum.read() == ["2 created x.jpg"]
  museum.kernel.exit(museum.task)
  expect museum.cancel(1) fails :no_such_task
}

test "a record that was thrown away still keeps two repeats apart" {
  var museum = Museum()
  _ = museum.kernel.watch_tree(museum.task, museum.photos, [Kind.modified])
  greek = museum.kernel.create_folder(museum.photos, "greek")
  (folder, path) = each((museum.photos, "b.jpg"), (greek, "greek/b.jpg"))
  vase = museum.kernel.create_file(folder, "b.jpg")
  _ = museum.kernel.watch(museum.task, vase)
  museum.kernel.write(vase)
  museum.kernel.set_attributes(vase, 1)
  museum.cancel(3)
  museum.kernel.write(vase)
  expect museum.read() == ["1 modified {path}", "1 modified {path}"]
}
