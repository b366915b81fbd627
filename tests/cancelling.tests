import fsnotify { FileId, Kernel, Kind, TaskId, Usage, UserId, WatchId, root }
import ./helpers { Museum, ample_bytes, new_task, new_user, read_lines }

// The vase is photos/a.jpg, and the task has tree watches 1 on photos and 2 on scratch.
fn with_two_trees(max_queued_bytes: Size = ample_bytes) -> Museum {
  var museum = Museum(vase_in: "photos", max_queued_bytes: max_queued_bytes)
  expect museum.kernel.watch_tree(museum.task, museum.scratch) == WatchId(2)
  museum
}

fn Museum.cancel(edit self, watch: u32) { @kernel.cancel_watch(@task, WatchId(watch)) }

fn Museum.scan(edit self, name: Str) { _ = @kernel.create_file(@scratch, name) }

fn Museum.retouch(edit self) { @kernel.write(@vase) }

test "a cancelled watch's records are thrown away, and their bytes go back at once" {
  var museum = with_two_trees()
  scan = museum.kernel.create_file(museum.kernel.create_folder(museum.scratch, "dig"), "x.jpg")
  museum.retouch()
  museum.kernel.write(scan)
  museum.kernel.set_attributes(museum.vase, 1)
  expect museum.usage() == Usage { watches: 2, queued_bytes: 136 }
  museum.cancel(2)
  expect museum.usage() == Usage { watches: 1, queued_bytes: 48 }
  museum.kernel.write(scan)
  expect museum.read() == ["1 modified a.jpg", "1 attributes_changed a.jpg"]
}

test "cancelling makes room for other records, and unwatching doesn't" {
  var museum = with_two_trees(max_queued_bytes: 72)
  for name in ["x.jpg", "y.jpg", "z.jpg"] { museum.scan(name) }
  if each(true, false) {
    museum.cancel(2)
    museum.retouch()
    expect museum.read() == ["1 modified a.jpg"]
  } else {
    museum.kernel.unwatch(museum.task, WatchId(2))
    museum.retouch()
    expect museum.read() == ["2 created x.jpg", "2 created y.jpg", "2 created z.jpg", "0 overflow"]
  }
}

test "a retouch is heard once the 2,048 scans that filled the limit have been cancelled" {
  var museum = with_two_trees()
  for number in 0..2048 { museum.scan("scan{number}.jpg") }
  expect museum.usage().queued_bytes == 65_536
  museum.cancel(2)
  museum.retouch()
  expect museum.read() == ["1 modified a.jpg"]
}

test "the half of a move that's left is read alone, with its cookie" {
  var museum = with_two_trees()
  museum.kernel.move(museum.vase, museum.scratch, "a.jpg")
  museum.kernel.move(museum.vase, museum.photos, "b.jpg")
  museum.cancel(2)
  expect museum.read(24) == ["1 moved_from a.jpg #1"]
  expect museum.read(24) == ["1 moved_to b.jpg #2"]
  expect museum.read(24).is_empty()
}

test "a repeat merges into a record that was kept, and not into one that was thrown away" {
  var museum = with_two_trees()
  museum.scan("x.jpg")
  museum.retouch()
  museum.cancel(2)
  museum.retouch()
  expect museum.usage() == Usage { watches: 1, queued_bytes: 24 }
  museum.cancel(1)
  expect museum.usage() == Usage { watches: 0, queued_bytes: 0 }
  expect museum.kernel.watch_tree(museum.task, museum.photos) == WatchId(3)
  museum.retouch()
  expect museum.read() == ["3 modified a.jpg"]
}

test "a notice that's waiting stays, even if no record does" {
  var museum = with_two_trees(max_queued_bytes: 48)
  museum.scan("x.jpg")
  museum.retouch()
  museum.kernel.set_attributes(museum.vase, 1)
  museum.cancel(2)
  expect museum.usage().queued_bytes == 24
  if each(true, false) {
    expect museum.read() == ["1 modified a.jpg", "0 overflow"]
  } else {
    museum.cancel(1)
    expect not museum.kernel.sleep(museum.task)
    expect museum.read() == ["0 overflow"]
  }
}

test "a woken task stays woken, and another keeps its watch and record of the same number" {
  var museum = with_two_trees()
  other = museum.kernel.spawn(museum.user)
  expect museum.kernel.watch(other, museum.photos) == WatchId(1)
  expect museum.kernel.watch(other, museum.scratch) == WatchId(2)
  for task in [museum.task, other] { expect museum.kernel.sleep(task) }
  museum.scan("x.jpg")
  museum.cancel(2)
  expect museum.usage() == Usage { watches: 3, queued_bytes: 24 }
  for task in [museum.task, other] { expect museum.kernel.next_woken() == task }
  expect museum.kernel.next_woken() is none
  expect museum.read().is_empty()
  expect museum.kernel.sleep(museum.task)
  expect read_lines(edit museum.kernel, other) == ["2 created x.jpg"]
}

test "a watch that has ended can't be cancelled" {
  var museum = with_two_trees()
  note = museum.kernel.create_file(root, "note")
  expect museum.kernel.watch(museum.task, note) == WatchId(3)
  museum.kernel.write(note)
  museum.kernel.remove(museum.scratch)
  museum.cancel(3)
  expect museum.cancel(2) fails :no_such_watch
  expect museum.cancel(3) fails :no_such_watch
  expect museum.usage() == Usage { watches: 1, queued_bytes: 16 }
  expect museum.read() == ["2 self_deleted/"]
}

test "a cancel that's refused throws nothing away" {
  var museum = with_two_trees()
  museum.scan("x.jpg")
  museum.kernel.unwatch(museum.task, WatchId(2))
  expect museum.cancel(each(0, 2, 3)) fails :no_such_watch
  expect museum.read() == ["2 created x.jpg"]
  museum.kernel.exit(museum.task)
  expect museum.cancel(1) fails :no_such_task
}

test "a record that was thrown away still keeps two repeats apart" {
  var museum = with_two_trees()
  _ = museum.kernel.watch_tree(museum.task, museum.photos, [Kind.modified])
  (folder, path) = each((museum.photos, "b.jpg"), (museum.greek, "greek/b.jpg"))
  vase = museum.kernel.create_file(folder, "b.jpg")
  _ = museum.kernel.watch(museum.task, vase)
  museum.kernel.write(vase)
  museum.kernel.set_attributes(vase, 1)
  museum.cancel(3)
  museum.kernel.write(vase)
  expect museum.read() == ["1 modified {path}", "1 modified {path}"]
}

// Moves scratch into photos, so that watch 2 reports what watch 1 otherwise would.
fn Museum.nest(edit self) {
  @kernel.move(@scratch, @photos, "scratch")
  _ = @read()
}

test "a tree watch gets a notice if the only record of its change is thrown away" {
  var museum = with_two_trees()
  museum.nest()
  if each(false, true) { _ = museum.kernel.watch(museum.task, museum.scratch) }
  museum.scan("x.jpg")
  museum.retouch()
  museum.cancel(2)
  expect museum.usage() == Usage { watches: 1, queued_bytes: 24 }
  expect museum.read() == ["1 modified a.jpg", "0 overflow"]
}

test "it gets that notice even if the inner folder has left, or the tree was unwatched" {
  var museum = with_two_trees()
  museum.nest()
  _ = museum.kernel.watch_tree(museum.task, museum.photos, [:created])
  museum.scan("x.jpg")
  if each(false, true) { museum.kernel.move(museum.scratch, root, "scratch") }
  if each(false, true) { museum.kernel.unwatch(museum.task, WatchId(1)) }
  museum.cancel(2)
  expect museum.read() == ["0 overflow"]
}

test "it gets that notice for a repeat that merged into a record from before it covered the file" {
  var museum = with_two_trees()
  museum.retouch()
  _ = museum.kernel.watch_tree(museum.task, root)
  museum.retouch()
  museum.cancel(1)
  expect museum.read() == ["0 overflow"]
}

type Excuse = unwanted | arrived_later | already_read | cancelled

test "there's no notice if the outer watch has missed nothing" {
  var museum = with_two_trees()
  excuse = each(Excuse.all)
  if excuse is not :arrived_later { museum.nest() }
  wanted: Kind = if excuse is :unwanted { :deleted } else { :created }
  _ = museum.kernel.watch_tree(museum.task, museum.photos, [wanted])
  museum.kernel.write(museum.kernel.create_file(museum.scratch, "x.jpg"))
  match excuse {
    :unwanted => {}
    :arrived_later => museum.kernel.move(museum.scratch, museum.photos, "scratch")
    :already_read => expect museum.read(24) == ["2 created x.jpg"]
    :cancelled => museum.cancel(1)
  }

  museum.cancel(2)
  expect museum.read().is_empty()
}

test "however many outer watches are cancelled, one that's left gets its notice" {
  (depth, left) = each((2, 1), (256, 0), (256, 1), (1000, 1))
  var kernel = Kernel(), boxes: List<FileId> = [root]
  for level in 0..depth { boxes.push(kernel.create_folder(boxes[level], "box")) }
  task = new_task(edit kernel, max_watches: boxes.size, max_queued_bytes: 24)
  watches = boxes.map(box => kernel.watch_tree(task, box))
  _ = kernel.create_file(boxes[depth], "vase")
  for watch in watches[left..] { kernel.cancel_watch(task, watch) }
  expect read_lines(edit kernel, task) == List<Text>.filled(left, "0 overflow")
}

test "a watch can be cancelled after its departure stood in for another, and was taken back" {
  var museum = with_two_trees(max_queued_bytes: 48)
  museum.nest()
  museum.kernel.move(museum.kernel.create_file(museum.scratch, "x.jpg"), museum.scratch, "y.jpg")
  museum.cancel(2)
  expect museum.read() == ["0 overflow"]
}

// Four boxes are nested, and the deepest holds 300 digs with an a.jpg in each. The task has tree
// watches 1 to 4 on the boxes, outermost first, and watches 5 to 304 on the digs, all for writes.
type Site { kernel: Kernel, user: UserId, task: TaskId, boxes: List<FileId>, photos: List<FileId> }

fn Site.new() -> Site {
  var kernel = Kernel(), boxes = List<FileId>()
  for _ in 0..4 {
    boxes.push(kernel.create_folder(boxes.last() else root, "box"))
  }

  digs = List.filled_by(300, number => kernel.create_folder(boxes[3], "dig{number}"))
  photos = digs.map(dig => kernel.create_file(dig, "a.jpg"))
  user = new_user(edit kernel, max_watches: 304)
  task = kernel.spawn(user)
  for box in boxes { _ = kernel.watch_tree(task, box, [:modified]) }
  for dig in digs { _ = kernel.watch(task, dig, [:modified]) }
  Site { kernel, user, task, boxes, photos }
}

fn Site.write_each(edit self) {
  for photo in @photos { @kernel.write(photo) }
}

fn Site.cancel(edit self, watch: Int) { @kernel.cancel_watch(@task, WatchId(u32(watch))) }

fn Site.read_all(edit self) -> List<Text> { read_lines(edit @kernel, @task, ample_bytes) }

test "300 watches inside four tree watches bring no notice, unless one of those is kept" {
  var site = Site()
  site.write_each()
  expect site.kernel.usage(site.user).queued_bytes == 7200

  kept = each(0, 1)
  for watch in kept + 1..=304 { site.cancel(watch) }
  expect site.read_all() == List<Text>.filled(kept, "0 overflow")
}

test "past 256 pairs, a tree watch that ended with its folder is still owed a notice" {
  var site = Site()
  site.write_each()
  site.kernel.move(site.boxes[1], root, "attic")
  site.kernel.remove(site.boxes[0])
  for watch in [2, 3, 4, 304] { site.cancel(watch) }
  expect site.kernel.usage(site.user) == Usage { watches: 299, queued_bytes: 7192 }

  writes = List.filled_by(299, dig => "{5 + dig} modified a.jpg")
  expect site.read_all() == writes + ["1 self_deleted/", "0 overflow"]
}

test "past 256 pairs, a tree watch that ended after everything was read is owed nothing" {
  var site = Site()
  site.write_each()
  expect site.read_all().size == 300
  site.kernel.unwatch(site.task, WatchId(1))
  expect site.kernel.watch_tree(site.task, site.boxes[0], [:modified]) == WatchId(305)

  site.write_each()
  site.cancel(305)
  for watch in 2..=304 { site.cancel(watch) }
  expect site.kernel.usage(site.user) == Usage { watches: 0, queued_bytes: 0 }
  expect site.read_all().is_empty()
}

test "a record still stands in for a tree once an earlier one that took in a repeat is read" {
  var kernel = Kernel()
  photos = kernel.create_folder(root, "photos")
  greek = kernel.create_folder(photos, "greek")
  files = ["a.jpg", "b.jpg", "c.jpg"].map(name => kernel.create_file(greek, name))
  task = new_task(edit kernel)
  _ = kernel.watch_tree(task, photos)
  inner = kernel.watch(task, greek)
  for file in files { kernel.write(file) }
  expect read_lines(edit kernel, task, 24) == ["2 modified a.jpg"]
  kernel.write(files[1])
  expect read_lines(edit kernel, task, 24) == ["2 modified b.jpg"]
  kernel.cancel_watch(task, inner)
  expect read_lines(edit kernel, task) == ["0 overflow"]
}
