import ./tree { root }

test "a path may have 1,024 bytes, whether a name or a slash would take it past that" {
  var files = Tree(), lineage = Lineage(), deepest = root
  for number in 1..=510 {
    deepest = files.id_of(files.add(deepest, "a", is_folder: true))
    lineage.add(edit files, u32(number))
  }

  name = "x".repeat(each(1..=7))
  var trail = Trail(510, name)
  trail.climb_to(files, lineage, 508)
  expect trail.path()?.utf8() == "a/a/{name}"

  trail.climb_to(files, lineage, 0)
  if name.size <= 4 {
    expect trail.path()?.utf8() == "a/".repeat(510) + name
  } else {
    expect trail.path() is none
  }
}
