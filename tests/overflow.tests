import fsnotify { Kernel, TaskId, Usage, UserId, WatchId, root }
import ./helpers { new_user, read_lines }

// Every name in these tests is short enough for a record of 24 bytes.
fn user_with_room(edit kernel: Kernel, records: Size) -> UserId {
  new_user(edit kernel, max_queued_bytes: 24 * records)
}

fn root_watcher(edit kernel: Kernel, user: UserId) -> TaskId {
  task = kernel.spawn(user)
  _ = kernel.watch(task, root)
  task
}

test "one notice stands for everything from the first loss until it's read" {
  var kernel = Kernel()
  task = root_watcher(edit kernel, user_with_room(edit kernel, 2))
  for name in ["a", "b", "c", "d"] { _ = kernel.create_file(root, name) }
  expect read_lines(edit kernel, task, 47) == ["1 created a"]
  _ = kernel.create_file(root, "e")
  expect read_lines(edit kernel, task, 39) == ["1 created b"]
  expect read_lines(edit kernel, task, 15) fails :buffer_too_small(16)
  expect read_lines(edit kernel, task, 16) == ["0 overflow"]
  _ = kernel.create_file(root, "f")
  expect read_lines(edit kernel, task) == ["1 created f"]
}

test "a user with no room at all still gets a notice for each loss" {
  var kernel = Kernel()
  task = root_watcher(edit kernel, user_with_room(edit kernel, 0))
  for name in ["a", "b"] {
    _ = kernel.create_file(root, name)
    expect read_lines(edit kernel, task) == ["0 overflow"]
  }
}

test "a slow task uses up its own user's bytes and nobody else's, until it exits" {
  var kernel = Kernel()
  user = user_with_room(edit kernel, 1)
  slow = root_watcher(edit kernel, user)
  sibling = root_watcher(edit kernel, user)
  stranger = root_watcher(edit kernel, user_with_room(edit kernel, 1))
  _ = kernel.create_file(root, "a")
  expect kernel.usage(user).queued_bytes == 24
  expect read_lines(edit kernel, sibling) == ["0 overflow"]
  expect read_lines(edit kernel, stranger) == ["1 created a"]
  kernel.exit(slow)
  _ = kernel.create_file(root, "b")
  expect read_lines(edit kernel, sibling) == ["1 created b"]
}

test "a move with room for one half loses both" {
  var kernel = Kernel()
  user = user_with_room(edit kernel, 2)
  task = root_watcher(edit kernel, user)
  kernel.move(kernel.create_file(root, "a"), root, "b")
  expect kernel.usage(user).queued_bytes == 24
  expect read_lines(edit kernel, task) == ["1 created a", "0 overflow"]
}

test "a lost arrival leaves another move's departure alone" {
  var kernel = Kernel()
  unwatched = kernel.create_folder(root, "vault")
  file = kernel.create_file(root, "a")
  task = root_watcher(edit kernel, user_with_room(edit kernel, 1))
  for folder in [unwatched, root] { kernel.move(file, folder, "a") }
  expect read_lines(edit kernel, task) == ["1 moved_from a #1", "0 overflow"]
}

test "after a notice, a task can tell which of its watches have ended" {
  var kernel = Kernel()
  [a, b, new] = ["a.jpg", "b.jpg", "new"].map(name => kernel.create_file(root, name))
    else panic("there are three")
  user = new_user(edit kernel, max_queued_bytes: 16)
  task = kernel.spawn(user)
  expect [a, b].map(file => kernel.watch(task, file)) == [WatchId(1), WatchId(2)]
  kernel.write(a)
  kernel.move(new, root, "a.jpg")
  expect read_lines(edit kernel, task) == ["1 modified", "0 overflow"]
  expect [WatchId(1), WatchId(2)].map(watch => kernel.has_watch(task, watch)) == [false, true]
  expect kernel.usage(user) == Usage { watches: 1, queued_bytes: 0 }
  expect kernel.watch(task, new) == WatchId(3)
  kernel.write(new)
  expect read_lines(edit kernel, task) == ["3 modified"]
}

test "a shared limit is used up by each half of a move in turn" {
  var kernel = Kernel()
  file = kernel.create_file(root, "a")
  user = user_with_room(edit kernel, 2)
  (older, younger) = (root_watcher(edit kernel, user), root_watcher(edit kernel, user))
  kernel.move(file, root, "b")
  expect read_lines(edit kernel, older) == ["0 overflow"]
  expect read_lines(edit kernel, younger) == ["1 moved_from a #1", "1 moved_to b #1"]
}
