test "names that all fall in one group are still found" {
  var entries = Directory()
  texts = List.filled_by(each(20, 400), number => "{number}")
  names = texts.filter_map(text => Name.of(text))
  positions = List.filled_by(names.size, n => entries.add(names[n].bytes, names[n].hash, u32(n)))
  expect entries.all().sorted() == List.filled_by(names.size, n => u32(n))

  for number, name in names {
    expect entries.find(name, file => file == number) == u32(number)
    if has_spilled(positions[number]) {
      entries.remove_spilled(name.bytes, name.hash)
    } else {
      entries.remove(positions[number])
    }

    expect entries.find(name, file => file == number) is none
  }

  expect entries.all().is_empty()
}
