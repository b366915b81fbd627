import fsnotify { Kernel, Kind, TaskId, root }
import ./helpers { new_task, read_lines }

fn sleeping_watcher(edit kernel: Kernel, kind: Kind) -> TaskId {
  task = new_task(edit kernel)
  _ = kernel.watch(task, root, [kind])
  expect kernel.sleep(task)
  task
}

test "tasks wake once each, in order, and only for what they watch" {
  var kernel = Kernel()
  _ = sleeping_watcher(edit kernel, :deleted)
  second = sleeping_watcher(edit kernel, :modified)
  first = sleeping_watcher(edit kernel, :created)
  for name in ["vase", "coin"] { kernel.write(kernel.create_file(root, name)) }
  expect kernel.next_woken() == first
  expect kernel.next_woken() == second
  expect kernel.next_woken() is none
}

test "an event or a notice wakes a task, and keeps it awake until it's read" {
  var kernel = Kernel()
  task = new_task(edit kernel, max_queued_bytes: each(0, 24))
  _ = kernel.watch(task, root)
  expect kernel.sleep(task)
  _ = kernel.create_file(root, "vase")
  expect kernel.next_woken() == task
  expect not kernel.sleep(task)
  expect read_lines(edit kernel, task).size == 1
  expect kernel.sleep(task)
}

test "a woken task isn't run if it has exited or gone back to sleep" {
  var kernel = Kernel()
  leaving = sleeping_watcher(edit kernel, :created)
  eager = sleeping_watcher(edit kernel, :created)
  _ = kernel.create_file(root, "vase")
  kernel.exit(leaving)
  expect read_lines(edit kernel, eager).size == 1
  expect kernel.sleep(eager)
  expect kernel.next_woken() is none
  _ = kernel.create_file(root, "coin")
  expect kernel.next_woken() == eager
}

test "a task that has exited is refused, even once another has taken its place" {
  var kernel = Kernel()
  gone = sleeping_watcher(edit kernel, :created)
  kernel.exit(gone)
  _ = sleeping_watcher(edit kernel, :created)
  expect kernel.sleep(gone) fails :no_such_task
  expect read_lines(edit kernel, gone) fails :no_such_task
  expect kernel.watch(gone, root) fails :no_such_task
  expect kernel.exit(gone) fails :no_such_task
}

test "a task that's woken again before the scheduler is given it keeps its first place" {
  var kernel = Kernel()
  (vase, coin) = (kernel.create_file(root, "vase"), kernel.create_file(root, "coin"))
  (older, younger) = (new_task(edit kernel), new_task(edit kernel))
  _ = kernel.watch(older, vase)
  for file in [vase, coin] { _ = kernel.watch(younger, file) }
  for task in [older, younger] { expect kernel.sleep(task) }
  kernel.write(coin)
  expect read_lines(edit kernel, younger).size == 1
  expect kernel.sleep(younger)
  kernel.write(vase)
  for task in [younger, older] { expect kernel.next_woken() == task }
  expect kernel.next_woken() is none
}
