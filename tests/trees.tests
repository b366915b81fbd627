import fsnotify { Usage, WatchId, root, safe_buffer_size }
import ./helpers { Museum, new_task, read_lines }

test "one watch covers a new folder at once, and names its entries by their paths" {
  var museum = Museum(max_watches: 1)
  vases = museum.kernel.create_folder(museum.greek, "vases")
  photo = museum.kernel.create_file(vases, "b.jpg")
  for _ in 0..500 { museum.kernel.write(photo) }
  museum.kernel.move(photo, museum.photos, "c.jpg")
  expect museum.usage() == Usage { watches: 1, queued_bytes: 176 }
  expect museum.read() == [
    "1 created greek/vases/",
    "1 created greek/vases/b.jpg",
    "1 modified greek/vases/b.jpg",
    "1 moved_from greek/vases/b.jpg #1",
    "1 moved_to c.jpg #1",
  ]
}

test "all that a folder holds is covered just while it's in the tree" {
  var museum = Museum()
  box = museum.kernel.create_folder(root, "box")
  photo = museum.kernel.create_file(museum.kernel.create_folder(box, "old"), "d.jpg")
  museum.kernel.write(photo)
  for folder in [museum.greek, root] {
    museum.kernel.move(box, folder, "box")
    museum.kernel.write(photo)
  }

  expect museum.read()
    == ["1 moved_to greek/box/ #1", "1 modified greek/box/old/d.jpg", "1 moved_from greek/box/ #2"]
}

test "repeats are kept apart by the move of a folder between, but not of the watched one" {
  var museum = Museum([:modified])
  museum.kernel.write(museum.vase)
  for name in ["attic", "greek"] { museum.kernel.move(museum.greek, museum.photos, name) }
  museum.kernel.write(museum.vase)
  expect museum.usage().queued_bytes == 64
  museum.kernel.move(museum.photos, root, "pictures")
  museum.kernel.write(museum.vase)
  expect museum.usage().queued_bytes == 64
  expect museum.read() == ["1 modified greek/a.jpg", "1 modified greek/a.jpg"]
}

test "no number of moves of a folder between lets two writes merge" {
  var museum = Museum([:modified])
  museum.kernel.write(museum.vase)
  for count in 0..each(256, 65_536) {
    museum.kernel.move(museum.greek, museum.photos, ["attic", "greek"][count % 2])
  }

  museum.kernel.write(museum.vase)
  expect museum.usage().queued_bytes == 64
  expect museum.read() == ["1 modified greek/a.jpg", "1 modified greek/a.jpg"]
}

test "only the nearest watch that wants a kind reports it, for each half of a move too" {
  var museum = Museum()
  expect museum.kernel.watch(museum.task, museum.greek, [:modified, :moved_from]) == WatchId(2)
  museum.kernel.write(museum.vase)
  museum.kernel.set_attributes(museum.vase, 1)
  museum.kernel.move(museum.vase, museum.greek, "b.jpg")
  expect museum.read() == [
    "2 modified a.jpg",
    "1 attributes_changed greek/a.jpg",
    "2 moved_from a.jpg #1",
    "1 moved_to greek/b.jpg #1",
  ]
}

test "the safe buffer size is just enough for the longest paths, and a longer one is lost" {
  var museum = Museum(), deepest = museum.photos
  for _ in 0..4 {
    deepest = museum.kernel.create_folder(deepest, "f".repeat(250))
  }

  expect museum.read().size == 4

  folders = "{"f".repeat(250)}/".repeat(4)
  (first, second, third) = ("a".repeat(20), "b".repeat(20), "c".repeat(21))
  photo = museum.kernel.create_file(deepest, first)
  expect museum.usage().queued_bytes == 1040
  expect museum.read() == ["1 created {folders}{first}"]

  museum.kernel.move(photo, deepest, second)
  expect safe_buffer_size == 2080
  expect museum.read(2079) fails :buffer_too_small(2080)
  expect museum.read(2080)
    == ["1 moved_from {folders}{first} #1", "1 moved_to {folders}{second} #1"]

  museum.kernel.move(photo, deepest, third)
  expect museum.kernel.find(third, deepest) == photo
  expect museum.usage().queued_bytes == 0
  expect museum.read() == ["0 overflow"]
}

test "a move within the tree gives both halves or neither" {
  limit = each(55, 56)
  var museum = Museum(max_queued_bytes: limit)
  museum.kernel.move(museum.vase, museum.photos, "a.jpg")
  if limit == 55 {
    expect museum.read() == ["0 overflow"]
  } else {
    expect museum.read() == ["1 moved_from greek/a.jpg #1", "1 moved_to a.jpg #1"]
  }
}

test "either call replaces a watch's reach and keeps its number, and it ends with its folder" {
  var museum = Museum(max_watches: 1)
  museum.kernel.write(museum.vase)
  expect museum.kernel.watch(museum.task, museum.photos) == WatchId(1)
  museum.kernel.set_attributes(museum.vase, 1)
  expect museum.kernel.watch_tree(museum.task, museum.photos) == WatchId(1)
  for file in [museum.vase, museum.greek, museum.photos] { museum.kernel.remove(file) }
  expect museum.read()
    == ["1 modified greek/a.jpg", "1 deleted greek/a.jpg", "1 deleted greek/", "1 self_deleted/"]
  expect museum.usage().watches == 0
}

test "a change is told to its folder, then to the trees above, and last to the file" {
  var museum = Museum()
  outer = new_task(edit museum.kernel)
  viewer = new_task(edit museum.kernel)
  inner = new_task(edit museum.kernel)
  _ = museum.kernel.watch_tree(outer, root)
  expect museum.kernel.watch_tree(viewer, museum.vase) fails :not_a_folder
  _ = museum.kernel.watch(viewer, museum.vase)
  _ = museum.kernel.watch(inner, museum.greek)
  for task in [museum.task, outer, viewer, inner] { expect museum.kernel.sleep(task) }
  museum.kernel.write(museum.vase)
  for (task, line) in [
    (inner, "1 modified a.jpg"),
    (museum.task, "1 modified greek/a.jpg"),
    (outer, "1 modified photos/greek/a.jpg"),
    (viewer, "1 modified"),
  ] {
    expect museum.kernel.next_woken() == task
    expect read_lines(edit museum.kernel, task) == [line]
  }
}

test "repeats that are skipped don't silence the other entries of their folder" {
  var museum = Museum()
  vases = museum.kernel.create_folder(museum.greek, "vases")
  for _ in 0..10 { museum.kernel.set_attributes(vases, 1) }
  museum.kernel.write(museum.vase)
  expect museum.read()
    == ["1 created greek/vases/", "1 attributes_changed greek/vases/", "1 modified greek/a.jpg"]
}
