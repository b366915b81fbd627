// Tree watches at scale, where a change mustn't visit all that's above or below it.

import fsnotify { FileId, Kernel, root }
import ./helpers { new_task, new_user, read_lines }

test "folders nest 100,000 deep, under a tree watch or outside one" {
  set_time_limit(120s)
  var kernel = Kernel()
  photos = kernel.create_folder(root, "photos")
  (far, near) = (new_task(edit kernel), new_task(edit kernel))
  _ = kernel.watch_tree(far, photos, [:modified])
  var boxes: List<FileId> = [kernel.create_folder(each(root, photos), "box")]
  for depth in 1..100_000 { boxes.push(kernel.create_folder(boxes[depth - 1], "box")) }
  vase = kernel.create_file(boxes[99_999], "vase")
  _ = kernel.watch_tree(near, boxes[99_997], [:modified])

  for folder in [photos, root] {
    kernel.move(boxes[0], folder, "box")
    expect kernel.sleep(far)
    kernel.write(vase)
    expect read_lines(edit kernel, near) == ["1 modified box/box/vase"]
    if folder == photos {
      expect kernel.next_woken() == far
      expect read_lines(edit kernel, far) == ["0 overflow"]
    }
  }

  kernel.remove(vase)
  for box in reverse boxes { kernel.remove(box) }
  expect read_lines(edit kernel, near) == ["1 self_deleted/"]
  expect read_lines(edit kernel, far).is_empty()
}

test "a large folder can be moved about within a tree, and is heard under each new name" {
  set_time_limit(120s)
  var kernel = Kernel()
  wings = ["east", "west"].map(name => kernel.create_folder(root, name))
  dig = kernel.create_folder(root, "dig")
  files =
    List.filled_by(66_000, number => kernel.create_file(kernel.create_folder(dig, "{number}"), "a"))
  task = new_task(edit kernel)
  for number, file in files {
    _ = kernel.watch_tree(task, root, [:modified])
    kernel.move(dig, wings[number % 2], "dig{number}")
    kernel.write(file)
    wing = ["east", "west"][number % 2]
    expect read_lines(edit kernel, task, 64) == ["1 modified {wing}/dig{number}/{number}/a"]
  }
}

test "each of a crowd of tasks hears once, through its nearest watch" {
  set_time_limit(120s)
  var kernel = Kernel()
  photos = kernel.create_folder(root, "photos")
  greek = kernel.create_folder(photos, "greek")
  user = new_user(edit kernel, max_watches: 9000, max_queued_bytes: 1 << 20)
  crowd = List.filled_by(3000, _ => kernel.spawn(user))
  for number, task in crowd {
    for folder in [greek, photos, root][number % 3..] { _ = kernel.watch_tree(task, folder) }
  }

  _ = kernel.create_file(greek, "a")
  for number, task in crowd {
    path = ["a", "greek/a", "photos/greek/a"][number % 3]
    expect read_lines(edit kernel, task) == ["1 created {path}"]
  }
}

test "a task with many nested tree watches exits quickly, and leaves other tasks' watches working" {
  set_time_limit(120s)
  var kernel = Kernel(), boxes: List<FileId> = [root]
  for depth in 0..66_000 { boxes.push(kernel.create_folder(boxes[depth], "box")) }
  leaving = new_task(edit kernel, max_watches: boxes.size, max_queued_bytes: 0)
  for box in reverse boxes { _ = kernel.watch_tree(leaving, box) }
  staying = new_task(edit kernel)
  _ = kernel.watch_tree(staying, boxes[65_998])

  kernel.exit(leaving)
  _ = kernel.create_file(boxes[66_000], "vase")
  expect read_lines(edit kernel, staying) == ["1 created box/box/vase"]
}
