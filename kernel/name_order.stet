// Sorts names a few bytes at a time, as plain numbers, which vector instructions sort quickly.

import sorted/numbers

// With any more, a key would have too little room left for its part of the name.
pub const max_count = 1 << 16

// Returns the names' indexes in order. `word_at(index, offset)` gives 8 bytes of a name, big-endian
// and padded with zeros. The names must all differ.
pub fn order(count: Size, word_at: fn(Size, Size) -> u64) -> List<u16> {
  require count <= max_count

  // The names that are still tied, each as a group's number and an index, and the places in the
  // result that they'll share out.
  var keys = List.filled_by(count, index => u64(index))
  var places = List.filled_by(count, index => u16(index))
  var indexes = List.filled(count, u16(0)), offset: Size = 0, group_count = 1
  index_bits = u16(max(count - 1, 0)).bit_width()
  while keys.size > 1 {
    // From the top, a key has the group, the next part of the name, and the index.
    group_bits = u16(group_count - 1).bit_width()
    for edit key in keys {
      index = u16.wrap(key)
      part = word_at(index, offset) >> (group_bits + index_bits)
      key = (key >> 16).rotate_right(group_bits) | (part <<% index_bits) | index
    }

    numbers.sort_u64s(edit keys)
    group_count = settle(edit keys, edit places, edit indexes, index_bits)
    offset += (64 - group_bits - index_bits) / 8
  }

  indexes
}

// Puts sorted keys' indexes in their places, keeps just those that tie with a neighbor, and returns
// how many groups they make. Ties are hard to predict, so this has no branch on them.
fn settle(
  edit keys: List<u64>,
  edit places: List<u16>,
  edit indexes: [u16],
  index_bits: Int,
) -> Int {
  require keys.size == places.size, 0 < keys.size <= max_count, 0 <= index_bits <= 16

  index_mask = (u64(1) << index_bits) - 1
  count = keys.size
  keys.push(~keys[count - 1])
  var kept = 0, group = 0, ties_previous = 0
  for at in 0..count {
    index = keys[at] & index_mask
    ties_next = Int((keys[at] ^ keys[at + 1]) <= index_mask)
    place = places[at]
    indexes[place] = u16(index)
    keys[kept] = (u64(group) << 16) | index
    places[kept] = place
    kept += ties_previous | ties_next
    group += Int(ties_previous > ties_next)
    ties_previous = ties_next
  }

  keys.truncate(kept)
  places.truncate(kept)
  group
}
