import fsnotify { FileId, Kernel, Kind, TaskId, root }
import ./helpers { new_task, read_lines }

fn watched_vase(edit kernel: Kernel, kinds: [Kind] = Kind.all) -> (TaskId, FileId) {
  vase = kernel.create_file(root, "vase")
  task = new_task(edit kernel)
  _ = kernel.watch(task, root, kinds)
  (task, vase)
}

test "repeats merge into the first, across events for other files" {
  var kernel = Kernel()
  (task, vase) = watched_vase(edit kernel)
  coin = kernel.create_file(root, "coin")
  for file in [vase, vase, coin, vase, coin] { kernel.write(file) }
  expect read_lines(edit kernel, task) == ["1 created coin", "1 modified vase", "1 modified coin"]
}

test "repeats don't merge across a different event for the file, even from another watch" {
  var kernel = Kernel()
  (task, vase) = watched_vase(edit kernel, [:modified])
  _ = kernel.watch(task, vase, [:attributes_changed])
  kernel.write(vase)
  kernel.set_attributes(vase, 1)
  kernel.write(vase)
  expect read_lines(edit kernel, task)
    == ["1 modified vase", "2 attributes_changed", "1 modified vase"]
}

test "a change that the task doesn't hear keeps repeats apart only if it's a move" {
  var kernel = Kernel()
  (task, vase) = watched_vase(edit kernel, [:modified])
  kernel.write(vase)
  kernel.set_attributes(vase, 1)
  kernel.write(vase)
  for name in ["urn", "vase"] { kernel.move(vase, root, name) }
  kernel.write(vase)
  expect read_lines(edit kernel, task) == ["1 modified vase", "1 modified vase"]
}

test "a new file with an old name isn't a repeat" {
  var kernel = Kernel()
  (task, vase) = watched_vase(edit kernel, [:modified])
  kernel.write(vase)
  kernel.remove(vase)
  kernel.write(kernel.create_file(root, "vase"))
  expect read_lines(edit kernel, task) == ["1 modified vase", "1 modified vase"]
}

test "each watch merges into its own record, and only while that's unread" {
  var kernel = Kernel()
  (task, vase) = watched_vase(edit kernel)
  _ = kernel.watch(task, vase)
  for _ in 0..3 { kernel.write(vase) }
  expect read_lines(edit kernel, task, 24) == ["1 modified vase"]
  kernel.write(vase)
  expect read_lines(edit kernel, task) == ["2 modified", "1 modified vase"]
}

test "a repeat needs no room, so it doesn't overflow a full queue" {
  var kernel = Kernel()
  vase = kernel.create_file(root, "vase")
  task = new_task(edit kernel, max_queued_bytes: 24)
  _ = kernel.watch(task, root)
  for _ in 0..3 { kernel.write(vase) }
  expect read_lines(edit kernel, task) == ["1 modified vase"]
}

test "one task's repeat is news to a watch that has just begun to ask for it" {
  var kernel = Kernel()
  (_, vase) = watched_vase(edit kernel)
  latecomer = new_task(edit kernel)
  if each(false, true) { _ = kernel.watch(latecomer, root, [:created]) }
  kernel.write(vase)
  _ = kernel.watch(latecomer, root)
  kernel.write(vase)
  expect read_lines(edit kernel, latecomer) == ["1 modified vase"]
}
