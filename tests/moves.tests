import fsnotify { Kernel, root }
import ./helpers { new_task, read_lines }

test "a move's records share a number that no other move has, and a watch follows its file" {
  var kernel = Kernel()
  greek = kernel.create_folder(root, "greek")
  vase = kernel.create_file(root, "scan")
  task = new_task(edit kernel)
  for file in [root, greek, vase] { _ = kernel.watch(task, file) }
  kernel.move(vase, greek, "vase")
  kernel.write(vase)
  kernel.move(greek, root, "attic")
  expect read_lines(edit kernel, task) == [
    "1 moved_from scan #1",
    "2 moved_to vase #1",
    "3 self_moved #1",
    "2 modified vase",
    "3 modified",
    "1 moved_from greek/ #2",
    "1 moved_to attic/ #2",
    "2 self_moved/ #2",
  ]
}

test "a file is heard from when it moves into a watched folder until it moves out" {
  var kernel = Kernel()
  greek = kernel.create_folder(root, "greek")
  vase = kernel.create_file(root, "vase")
  task = new_task(edit kernel)
  _ = kernel.watch(task, greek)
  for folder in [greek, root] {
    kernel.move(vase, folder, "vase")
    kernel.write(vase)
  }

  expect read_lines(edit kernel, task)
    == ["1 moved_to vase #1", "1 modified vase", "1 moved_from vase #2"]
}

test "a file that a move replaces is reported as deleted first" {
  var kernel = Kernel()
  vase = kernel.create_file(root, "vase")
  retake = kernel.create_file(root, "retake")
  task = new_task(edit kernel)
  for file in [root, vase] { _ = kernel.watch(task, file) }
  kernel.move(retake, root, "vase")
  expect read_lines(edit kernel, task)
    == ["1 deleted vase", "2 self_deleted", "1 moved_from retake #1", "1 moved_to vase #1"]
}

test "a move that's refused, or goes nowhere, isn't reported" {
  var kernel = Kernel()
  greek = kernel.create_folder(root, "greek")
  task = new_task(edit kernel)
  _ = kernel.watch(task, root)
  kernel.move(greek, root, "greek")
  expect kernel.move(greek, greek, "inner") fails :inside_itself
  expect read_lines(edit kernel, task).is_empty()
}

test "a read takes both halves of a move or neither" {
  var kernel = Kernel()
  task = new_task(edit kernel)
  _ = kernel.watch(task, root)
  kernel.move(kernel.create_file(root, "scan"), root, "vase")
  expect read_lines(edit kernel, task, 71) == ["1 created scan"]
  expect read_lines(edit kernel, task, 47) fails :buffer_too_small(48)
  expect read_lines(edit kernel, task, 48) == ["1 moved_from scan #1", "1 moved_to vase #1"]
}

test "544 bytes are just enough for a move between the longest names" {
  var kernel = Kernel()
  file = kernel.create_file(root, "a".repeat(255))
  task = new_task(edit kernel)
  _ = kernel.watch(task, root)
  kernel.move(file, root, "b".repeat(255))
  expect read_lines(edit kernel, task, 543) fails :buffer_too_small(544)
  expect read_lines(edit kernel, task, 544).size == 2
}
