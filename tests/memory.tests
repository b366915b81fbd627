// A kernel's memory should follow the most that it has held at once, however long it has run.

import fsnotify { Kernel, Limits, root }
import tasks

const one_megabyte = tasks.Limits { memory: 1 << 20 }

test "a user's tasks can't each keep the whole limit's worth of ended watches" {
  tasks.isolated(limits: one_megabyte, () => {
    var kernel = Kernel()
    files = List.filled_by(1000, number => kernel.create_file(root, "{number}"))
    user = kernel.add_user(Limits { max_watches: files.size, max_queued_bytes: 0 })
    for _ in 0..200 {
      task = kernel.spawn(user)
      for watch in files.map(file => kernel.watch(task, file)) { kernel.unwatch(task, watch) }
    }
  })
}

test "folders don't keep room for the photographs that have passed through them" {
  tasks.isolated(limits: one_megabyte, () => {
    var kernel = Kernel()
    files = List.filled_by(1000, number => kernel.create_file(root, "{number}"))
    for day in 0..365 {
      folder = kernel.create_folder(root, "day{day}")
      for number, file in files { kernel.move(file, folder, "{number}") }
    }
  })
}
