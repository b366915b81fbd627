test "a slot that has run out of generations isn't used again" {
  var tree = Tree()
  first = tree.add(root, "vase", is_folder: false)
  tree.nodes[first].generation = first_folder_generation - 1
  id = tree.id_of(first)
  tree.remove(first)
  expect tree.add(root, "vase", is_folder: false) != first
  expect tree.slot_of(id) fails :no_such_file
}

test "nor is a folder's number" {
  var tree = Tree()
  first = tree.add(root, "greek", is_folder: true)
  tree.folders[1].generation = u32.max_value()
  id = tree.id_of(first)
  tree.remove(first)
  second = tree.add(root, "greek", is_folder: true)
  expect tree.as_folder(second) == 2
  expect tree.slot_of(id) fails :no_such_file
}

test "a slot's first 63 files can be changed without reading their nodes" {
  var tree = Tree()
  for _ in 0..63 {
    slot = tree.add(root, "vase", is_folder: false)
    expect tree.stamps.admits(slot, tree.id_of(slot).generation, all_quiet)
    tree.remove(slot)
  }
}
