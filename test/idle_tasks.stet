// Each of 5,000 tasks queues 2,000 writes, and is then left with no watch and nothing to read.

import fsnotify { Kernel, Limits, TaskId, Usage, root }
import tasks

type Ending = cancel | read_then_unwatch | unwatch_then_read

fn main() {
  for ending in Ending.all {
    tasks.isolated(limits: tasks.Limits { memory: 50_000_000 }, () => leave_idle(ending))
  }
}

fn leave_idle(ending: Ending) {
  var kernel = Kernel()
  files = List.filled_by(2000, number => kernel.create_file(root, "{number}.jpg"))
  user = kernel.add_user(Limits { max_watches: 1, max_queued_bytes: 65_536 })
  for _ in 0..5000 {
    task = kernel.spawn(user)
    watch = kernel.watch(task, root)
    for file in files { kernel.write(file) }
    match ending {
      :cancel => kernel.cancel_watch(task, watch)
      :read_then_unwatch => {
        read_all(edit kernel, task)
        kernel.unwatch(task, watch)
      }
      :unwatch_then_read => {
        kernel.unwatch(task, watch)
        read_all(edit kernel, task)
      }
    }
  }

  if kernel.usage(user) != (Usage {}) { panic("the user should hold no watches and no bytes") }
}

fn read_all(edit kernel: Kernel, task: TaskId) {
  var buffer = [u8(0); 4096]
  while kernel.read(task, edit buffer) > 0 {}
}
