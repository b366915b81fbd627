test "names that all fall in one group are still found" {
  var entries = Directories()
  entries.open(0)
  texts = List.filled_by(each(20, 400), number => "{number}")
  names = texts.filter_map(text => Name.of(text))
  positions =
    List.filled_by(names.size, n => entries.add(0, names[n].text.bytes, names[n].hash, u32(n)))
  expect entries.all(0).sorted() == List.filled_by(names.size, n => u32(n))

  for number, name in names {
    expect entries.find(0, name, file => file == number) == u32(number)
    if has_spilled(positions[number]) {
      entries.remove_spilled(0, u32(number), name.text.bytes, name.hash)
    } else {
      entries.remove(0, u32(number), positions[number])
    }

    expect entries.find(0, name, file => file == number) is none
  }

  expect entries.all(0).is_empty()
}

test "a table that's given up is used again, without its entries" {
  var entries = Directories()
  name = try Name.of("vase")
  entries.open(0)
  _ = entries.add(0, name.text.bytes, name.hash, 7)
  expect entries.resize(0) == [7]
  entries.open(1)
  expect entries.find(1, name, _ => true) is none
  expect entries.groups.size == 3
}
