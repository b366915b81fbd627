test "a slot that has run out of generations isn't used again" {
  var tree = Tree()
  first = tree.add(root.slot, "vase", is_folder: false)
  tree.nodes[first].generation = u32.max_value()
  id = tree.id_of(first)
  tree.remove(first)
  expect tree.add(root.slot, "vase", is_folder: false) != first
  expect tree.slot_of(id) fails :no_such_file
}
