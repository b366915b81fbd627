import random

fn check_order(names: [List<u8>]) {
  indexes = order(names.size, (index, offset) => {
    name = names[index]
    name[min(offset, name.size)..].load_le64_padded().swap_bytes()
  })

  expect indexes.map(index => names[index]) == names.sorted()
}

test "names that branch at any depth come out as a plain sort has them" (seed: u64) {
  var rng = random.new(seed), names: List<List<u8>> = [[1]]
  for _ in 0..rng.below(200) {
    earlier = names[rng.below(names.size)]
    byte: u8 = [u8(1), 2, 0x7f, 0x80, 0xff][rng.below(5)]
    name = earlier[..rng.below(earlier.size + 1)] + List.filled(1 + rng.below(12), byte)
    names.push(name)
  }

  check_order(Set.of(names).keys())
}

test "so do the fewest names and the most" {
  check_order(List.filled_by(each(0, 1, 2, max_count), n => copy "{n / 2}_tied_{n % 2}".bytes))
}
