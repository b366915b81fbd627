// One folder's entries, as a hash table that holds no names. A name's hash picks a group and a
// one-byte tag, so finding that a name is free nearly always reads just one group's tags.

import masks
import ./names { Name }
import ./tree { Slot }

// A group's last byte counts the entries that found it full, and the others are its tags.
const group_size = 16
const spill_count = group_size - 1
const free_tag: u8 = 0

// At this many entries for each group, about one new entry in twelve spills.
const max_load = 10

// Where an entry is, so that it can be removed without a search.
pub type Position = u32

const spilled_position: Position = spill_count

// A table stops growing when its positions use all of a u32, and then more of its entries spill.
const max_groups = (1 << 32) / group_size

pub type Directory {
  groups: List<[u8; group_size]>,
  // The file at each position.
  files: List<Slot>,
  spilled: Map<List<u8>, Slot> = Map(),
  pub readonly size: Size = 0,
}

pub fn Directory.new(group_count: Size = 1) -> Directory {
  require group_count.is_power_of_two()

  Directory {
    groups: List.filled(group_count, [free_tag; group_size]),
    files: List.filled(group_count * group_size, u32(0)),
  }
}

pub inline fn Directory.find(self, name: Name, has_name: fn(Slot) -> Bool) -> Slot? {
  index = @group_of(name.hash)

  // Whether this finds a file or one is then added, that part of the list is needed next.
  @files.prefetch(index * group_size)
  var lanes = lanes_with(@groups[index], tag_of(name.hash))
  while lanes != 0 {
    file = @files[index * group_size + lanes.trailing_zeros()]
    if has_name(file) { return file }
    lanes &= lanes - 1
  }

  if @groups[index][spill_count] == 0 { none } else { @find_spilled(name.bytes) }
}

fn Directory.find_spilled(self, name: [u8]) -> Slot? { @spilled.get(name) }

// No entry may have the name already.
pub inline fn Directory.add(edit self, name: [u8], hash: u64, file: Slot) -> Position {
  @size += 1
  index = @group_of(hash)
  lanes = lanes_with(@groups[index], free_tag)
  if lanes == 0 { return @spill(index, name, file) }

  lane = lanes.trailing_zeros()
  @groups[index][lane] = tag_of(hash)
  @files[index * group_size + lane] = file
  u32(index * group_size + lane)
}

// A count that reaches its limit stays there, so it's never 0 while an entry has spilled.
fn Directory.spill(edit self, index: Size, name: [u8], file: Slot) -> Position {
  @groups[index][spill_count] = @groups[index][spill_count].saturating_add(1)
  @spilled[name] = file
  spilled_position
}

pub fn has_spilled(position: Position) -> Bool { position == spilled_position }

pub inline fn Directory.remove(edit self, position: Position) {
  require not has_spilled(position)

  @size -= 1
  @groups[position / group_size][position % group_size] = free_tag
}

pub fn Directory.remove_spilled(edit self, name: [u8], hash: u64) {
  @size -= 1
  @spilled.swap_remove(name)
  index = @group_of(hash)
  edit count = @groups[index][spill_count]
  if count < u8.max_value() { count -= 1 }
}

// Returns the entries in no particular order.
pub fn Directory.all(self) -> List<Slot> {
  var files = @spilled.values(), count = @spilled.size
  files.grow_to(@size + 1, 0)
  for index, tags in @groups {
    row = @files.chunk(index, group_size)
    for lane in 0..spill_count {
      files[count] = row[lane]
      count += Int(tags[lane] != free_tag)
    }
  }

  files.truncate(count)
  files
}

pub fn Directory.is_crowded(self) -> Bool {
  @size >= max_load * @groups.size and @groups.size < max_groups
}

// Returns an empty table with twice the room. The caller has the names, so it adds the entries.
pub fn Directory.doubled(self) -> Directory { Directory(2 * @groups.size) }

fn Directory.group_of(self, hash: u64) -> Size { Int(hash >> 8) & (@groups.size - 1) }

fn tag_of(hash: u64) -> u8 { max(u8.wrap(hash), 1) }

inline fn lanes_with(tags: [u8; group_size], tag: u8) -> u16 {
  masks.bitmask_x16(lane => tags[lane] == tag) & ~(u16(1) << spill_count)
}
