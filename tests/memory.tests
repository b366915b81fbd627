// A kernel's memory should follow the most that it has held at once, however long it has run.

import fsnotify { FileId, Kernel, Limits, TaskId, Usage, root }
import random { Rng }
import tasks

const one_megabyte = tasks.Limits { memory: 1 << 20 }

test "a user's tasks can't each keep the whole limit's worth of ended watches" {
  tasks.isolated(limits: one_megabyte, () => {
    var kernel = Kernel()
    files = List.filled_by(1000, number => kernel.create_file(root, "{number}"))
    user = kernel.add_user(Limits { max_watches: files.size, max_queued_bytes: 0 })
    for _ in 0..200 {
      task = kernel.spawn(user)
      for watch in files.map(file => kernel.watch(task, file)) { kernel.unwatch(task, watch) }
      expect kernel.usage(user).watches == 0
    }
  })
}

test "folders don't keep room for the photographs that have passed through them" {
  tasks.isolated(limits: one_megabyte, () => {
    var kernel = Kernel()
    files = List.filled_by(1000, number => kernel.create_file(root, "{number}"))
    for day in 0..365 {
      folder = kernel.create_folder(root, "day{day}")
      for number, file in files { kernel.move(file, folder, "{number}") }
      expect kernel.list(folder).size == files.size
    }
  })
}

type Departure = removed | replaced | moved_away

test "nothing is kept for a crowd of files, however they leave and whether or not one stays" {
  set_time_limit(120s)
  (departure, is_watched) = (each(Departure.all), each(false, true))
  (staying, name_size) = each((0, 8), (1, 41))
  tasks.isolated(limits: one_megabyte, () => {
    var kernel = Kernel()
    user = kernel.add_user(Limits { max_watches: 2000, max_queued_bytes: 100 })
    for day in 0..150 {
      task = kernel.spawn(user)
      folder = kernel.create_folder(root, "day{day}")
      files = List.filled_by(1000, number => kernel.create_file(folder, number.zero_pad(name_size)))
      for file in files {
        if is_watched { _ = kernel.watch(task, file) }
        kernel.write(file)
      }

      for file in files[staying..] {
        match departure {
          :removed => kernel.remove(file)
          :replaced => kernel.move(file, folder, "latest")
          :moved_away => kernel.move(file, root, "latest")
        }
      }

      expect kernel.list(folder).size == staying + Int(departure is :replaced)
    }
  })
}

type Ending = unwatched | exited

// Nobody calls next_woken here, as in README's example.
test "nothing is kept for a crowd of watchers, however they leave and whether or not one stays" {
  set_time_limit(120s)
  (ending, staying, is_folder) = (each(Ending.all), each(0, 1), each(false, true))
  tasks.isolated(limits: one_megabyte, () => {
    var kernel = Kernel()
    user = kernel.add_user(Limits { max_watches: 2000, max_queued_bytes: 100 })
    var crowd = List.filled_by(150, _ => kernel.spawn(user))
    for day in 0..1000 {
      name = "day{day}"
      file = if is_folder {
        kernel.create_folder(root, name)
      } else {
        kernel.create_file(root, name)
      }

      watches = crowd.map(task => kernel.watch(task, file))
      for task in crowd { _ = kernel.sleep(task) }
      kernel.set_attributes(file, 1)
      for index in staying..crowd.size {
        match ending {
          :unwatched => kernel.unwatch(crowd[index], watches[index])
          :exited => {
            kernel.exit(crowd[index])
            crowd[index] = kernel.spawn(user)
          }
        }
      }

      expect kernel.usage(user).watches == staying * (day + 1)
    }
  })
}

test "nothing is kept for cancelled records, though the tasks never read" {
  set_time_limit(120s)
  is_new_task = each(false, true)
  tasks.isolated(limits: one_megabyte, () => {
    var kernel = Kernel()
    scratch = kernel.create_folder(root, "scratch")
    count = if is_new_task { 400 } else { 100 }
    files = List.filled_by(count, number => kernel.create_file(scratch, number.zero_pad(200)))
    user = kernel.add_user(Limits { max_watches: 1000, max_queued_bytes: 1 << 20 })
    var task = kernel.spawn(user)
    for day in 0..300 {
      if is_new_task { task = kernel.spawn(user) }
      _ = kernel.watch(task, root, [:attributes_changed])
      kernel.set_attributes(root, 1)
      watch = kernel.watch(task, scratch, [:modified])
      for number, file in files {
        kernel.move(file, scratch, (number + day * count).zero_pad(200))
        kernel.write(file)
      }

      kernel.cancel_watch(task, watch)
      expect kernel.usage(user).queued_bytes == 16 * kernel.usage(user).watches
    }
  })
}

test "one unread record doesn't remember every outer watch that it has stood in for" {
  set_time_limit(120s)
  tasks.isolated(limits: one_megabyte, () => {
    var kernel = Kernel()
    photos = kernel.create_folder(root, "photos")
    vase = kernel.create_file(photos, "vase")
    user = kernel.add_user(Limits { max_watches: 2, max_queued_bytes: 100 })
    task = kernel.spawn(user)
    _ = kernel.watch(task, photos)
    for _ in 0..100_000 {
      outer = kernel.watch_tree(task, root)
      kernel.write(vase)
      kernel.unwatch(task, outer)
    }

    expect kernel.usage(user).queued_bytes == 24
  })
}

type Step = end_watches | remove_files | read

// Has the task hear a burst through nested watches, and then ends them and reads all that's left.
fn live_and_go_idle(edit kernel: Kernel, task: TaskId, boxes: [FileId], take rng: Rng) {
  var buffer = [u8(0); 4096]
  scratch = kernel.create_folder(boxes[boxes.size - 1], "scratch")
  files = List.filled_by(1 << rng.below(8), number => kernel.create_file(scratch, "{number}"))
  watched = boxes.last_items([0, 1, boxes.size][rng.below(3)]) + [scratch]
  var watches = watched.map(folder => kernel.watch_tree(task, folder, [:modified]))
  if rng.chance(0.3) { watches.append(files.map(file => kernel.watch(task, file))) }
  for _ in 0..=rng.below(2) {
    for file in files { kernel.write(file) }
    if rng.chance(0.5) { _ = kernel.read(task, edit buffer) }
  }

  rng.shuffle(edit watches)
  var steps = Step.all
  rng.shuffle(edit steps)
  cancel_share = [0.0, 0.5, 1.0][rng.below(3)]
  for step in steps {
    match step {
      :end_watches => for watch in watches.filter(each => kernel.has_watch(task, each)) {
        if rng.chance(cancel_share) {
          kernel.cancel_watch(task, watch)
        } else {
          kernel.unwatch(task, watch)
        }
      }
      :remove_files => for file in files + [scratch] { kernel.remove(file) }
      :read => while kernel.read(task, edit buffer) > 0 {}
    }
  }

  while not kernel.sleep(task) { _ = kernel.read(task, edit buffer) }
}

test "a task with no watches and nothing to read keeps a few KB, however it got there" (seed: u64) {
  set_time_limit(120s)
  tasks.isolated(limits: tasks.Limits { memory: 150_000 + 60 * 4096 }, () => {
    var kernel = Kernel(), rng = random.new(seed), boxes: List<FileId> = [root]
    for level in 0..[2, 130][rng.below(2)] { boxes.push(kernel.create_folder(boxes[level], "a")) }
    user = kernel.add_user(Limits {
      max_watches: 300,
      max_queued_bytes: [24, 1000, 65_536][rng.below(3)],
    })

    // Each task makes the same choices, so whatever one keeps is kept 60 times.
    for _ in 0..60 {
      live_and_go_idle(edit kernel, kernel.spawn(user), boxes, rng)
    }

    expect kernel.usage(user) == Usage {}
  })
}
