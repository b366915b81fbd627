import fsnotify { FileStatus, Kernel, root }
import ./helpers { new_task, read_lines }

test "files are found by path, and listed by name" {
  var kernel = Kernel()
  photos = kernel.create_folder(root, "photos")
  vase = kernel.create_file(photos, "vase")
  coin = kernel.create_file(photos, "coin")
  expect kernel.find(each("photos/vase", "/photos//vase")) == vase
  expect kernel.find("/") == root
  expect kernel.find("photos/mask") is none and kernel.find("photos/vase/lid") is none
  expect kernel.list(photos) == [("coin", coin), ("vase", vase)]
  expect kernel.list(vase) fails :not_a_folder
  expect kernel.create_file(photos, "vase") fails :already_exists
  expect kernel.create_file(vase, "lid") fails :not_a_folder
}

test "a path can start from any folder, for as long as that exists" {
  var kernel = Kernel()
  photos = kernel.create_folder(root, "photos")
  vase = kernel.create_file(photos, "vase")
  kernel.move(photos, root, "greek")
  expect kernel.find(each("vase", "/vase"), photos) == vase
  expect kernel.find("greek", photos) is none and kernel.find("lid", vase) is none
  for file in [vase, photos] { kernel.remove(file) }
  _ = kernel.create_file(kernel.create_folder(root, "greek"), "vase")
  expect kernel.find(each("vase", ""), photos) is none
}

test "a name has to fit in a path and in a record" {
  var kernel = Kernel()
  file = kernel.create_file(root, "x".repeat(255))
  too_long = "é".repeat(128)
  name = each("", ".", "..", "a/b", "a\0b", too_long[..])
  expect kernel.create_file(root, name) fails :bad_name
  expect kernel.move(file, root, name) fails :bad_name
}

test "a file's status shows its writes and attributes" {
  var kernel = Kernel()
  vase = kernel.create_file(root, "vase")
  kernel.write(vase)
  kernel.write(vase)
  kernel.set_attributes(vase, 7)
  expect kernel.status(vase) == FileStatus { is_folder: false, version: 2, attributes: 7 }
  expect kernel.write(root) fails :is_a_folder
}

test "a removed file isn't mistaken for the one that takes its place" {
  var kernel = Kernel()
  first = kernel.create_file(root, "vase")
  kernel.write(first)
  kernel.remove(first)
  second = kernel.create_file(root, "vase")
  expect kernel.write(first) fails :no_such_file
  expect kernel.status(second).version == 0
}

test "a folder moves with what's in it, and a file replaces another" {
  var kernel = Kernel()
  inbox = kernel.create_folder(root, "inbox")
  vase = kernel.create_file(inbox, "vase")
  retake = kernel.create_file(root, "retake")
  kernel.move(inbox, root, "greek")
  expect kernel.find("greek/vase") == vase and kernel.find("inbox") is none
  kernel.move(retake, inbox, "vase")
  expect kernel.list(inbox) == [("vase", retake)]
  expect kernel.status(vase) fails :no_such_file
}

test "a move or a removal that would break the tree is refused" {
  var kernel = Kernel()
  outer = kernel.create_folder(root, "outer")
  inner = kernel.create_folder(outer, "inner")
  file = kernel.create_file(root, "file")
  expect kernel.move(outer, each(outer, inner), "x") fails :inside_itself
  expect kernel.move(inner, root, "outer") fails :not_empty
  expect kernel.move(inner, root, "file") fails :not_a_folder
  expect kernel.move(file, outer, "inner") fails :is_a_folder
  expect kernel.move(root, outer, "x") fails :is_root
  expect kernel.remove(root) fails :is_root
  expect kernel.remove(outer) fails :not_empty
}

type Sequel = create | move | remove_folder

test "an unwatched file is gone as soon as it's removed, whatever comes next" {
  var kernel = Kernel()
  task = new_task(edit kernel)
  greek = kernel.create_folder(root, "greek")
  vase = kernel.create_file(greek, "vase")
  kernel.remove(vase)
  _ = kernel.watch(task, greek, [:deleted])
  expect kernel.find("greek/vase") is none and kernel.list(greek).is_empty()
  expect kernel.write(vase) fails :no_such_file
  expect kernel.remove(vase) fails :no_such_file
  expect kernel.watch(task, vase) fails :no_such_file
  match each(Sequel.all) {
    :create => _ = kernel.create_file(greek, "vase")
    :move => kernel.move(kernel.create_folder(root, "new"), greek, "vase")
    :remove_folder => kernel.remove(greek)
  }

  expect not read_lines(edit kernel, task).has("1 deleted vase")
}
