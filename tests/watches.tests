import fsnotify { Kernel, Usage, WatchId, root }
import ./helpers { new_task, new_user, read_lines }

test "a folder's watch hears about the folder and its entries, in order, but nothing deeper" {
  var kernel = Kernel()
  task = new_task(edit kernel)
  _ = kernel.watch(task, root)
  vase = kernel.create_file(root, "vase")
  greek = kernel.create_folder(root, "greek")
  kernel.write(vase)
  kernel.write(kernel.create_file(greek, "coin"))
  kernel.set_attributes(greek, 1)
  kernel.set_attributes(root, 1)
  kernel.remove(vase)
  expect read_lines(edit kernel, task) == [
    "1 created vase",
    "1 created greek/",
    "1 modified vase",
    "1 attributes_changed greek/",
    "1 attributes_changed/",
    "1 deleted vase",
  ]
}

test "each task hears only the kinds that it last asked for" {
  var kernel = Kernel()
  first = new_task(edit kernel)
  second = new_task(edit kernel)
  watch = kernel.watch(first, root, [:modified])
  expect kernel.watch(first, root, [:created]) == watch
  _ = kernel.watch(second, root, [:deleted])
  vase = kernel.create_file(root, "vase")
  kernel.write(vase)
  kernel.remove(vase)
  expect read_lines(edit kernel, first) == ["1 created vase"]
  expect read_lines(edit kernel, second) == ["1 deleted vase"]
}

test "a watch ends with its file, and says so whatever it asked for" {
  var kernel = Kernel()
  task = new_task(edit kernel)
  vase = kernel.create_file(root, "vase")
  watch = kernel.watch(task, vase, [:modified])
  kernel.write(vase)
  kernel.remove(vase)
  kernel.write(kernel.create_file(root, "vase"))
  expect read_lines(edit kernel, task) == ["1 modified", "1 self_deleted"]
  expect kernel.unwatch(task, watch) fails :no_such_watch
}

test "an ended watch's records can still be read, and its number isn't used again" {
  var kernel = Kernel()
  task = new_task(edit kernel)
  watch = kernel.watch(task, root)
  _ = kernel.create_file(root, "vase")
  kernel.unwatch(task, watch)
  _ = kernel.create_file(root, "coin")
  _ = kernel.watch(task, root)
  _ = kernel.create_file(root, "mask")
  expect read_lines(edit kernel, task) == ["1 created vase", "2 created mask"]
}

test "a task's exit ends its watches and nobody else's" {
  var kernel = Kernel()
  leaving = new_task(edit kernel)
  staying = new_task(edit kernel)
  watch = kernel.watch(leaving, root)
  _ = kernel.watch(staying, root)
  kernel.exit(leaving)
  newcomer = new_task(edit kernel)
  _ = kernel.create_file(root, "vase")
  expect read_lines(edit kernel, staying) == ["1 created vase"]
  expect read_lines(edit kernel, newcomer).is_empty()
  expect read_lines(edit kernel, leaving) fails :no_such_task
  expect kernel.watch(leaving, root) fails :no_such_task
  expect kernel.unwatch(leaving, watch) fails :no_such_task
  expect kernel.has_watch(leaving, watch) fails :no_such_task
  expect kernel.exit(leaving) fails :no_such_task
}

test "has_watch answers before anything is read, and neither wakes a task nor takes its records" {
  var kernel = Kernel()
  (a, b) = (kernel.create_file(root, "a.jpg"), kernel.create_file(root, "b.jpg"))
  user = new_user(edit kernel)
  task = kernel.spawn(user)
  expect [a, b].map(file => kernel.watch(task, file)) == [WatchId(1), WatchId(2)]
  expect kernel.sleep(task)
  expect kernel.has_watch(task, WatchId(1)) and kernel.has_watch(task, WatchId(2))
  expect kernel.next_woken() is none

  kernel.write(a)
  kernel.unwatch(task, WatchId(1))
  kernel.move(b, root, "c.jpg")
  expect [0, 1, 2, 3].filter(number => kernel.has_watch(task, WatchId(u32(number)))) == [2]
  expect kernel.usage(user) == Usage { watches: 1, queued_bytes: 32 }
  expect kernel.next_woken() == task
  expect read_lines(edit kernel, task) == ["1 modified", "2 self_moved #1"]
}
