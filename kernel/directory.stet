// Each folder's entries, as a hash table that holds no names. A name's hash picks a group and a
// one-byte tag, so finding that a name is free nearly always reads just one group's tags. The
// tables share two lists, which leaves so little to keep for each folder that it stays in the
// cache.

import masks
import ./names { Name }
import ./tree { FolderNumber, Slot }

// A group's last byte counts the entries that found it full, and the others are its tags.
const group_size = 16
const spill_count = group_size - 1
const free_tag: u8 = 0
const empty_group = [free_tag; group_size]

// At this many entries for each group, about one new entry in twelve spills.
const max_load = 10

// Where an entry is in its table, so that it can be removed without a search.
pub type Position = u32

const spilled_position: Position = spill_count

// A table stops growing when its positions use all of a u32, and then more of its entries spill.
const max_groups = (1 << 32) / group_size

// The count of groups is a power of two.
type Table { first_group: u32, group_count: u32, size: u32 = 0 }

pub type Directories {
  tables: List<Table> = [],
  groups: List<[u8; group_size]> = [],
  // The file that each tag stands for.
  files: List<[Slot; group_size]> = [],
  // The first groups of the tables that have been given up, by their count of groups.
  spare: Map<u32, List<u32>> = Map(),
  spilled: Map<FolderNumber, Map<List<u8>, Slot>> = Map(),
}

pub fn Directories.new() -> Directories { Directories {} }

// The number is the next one, or one that has been closed.
pub fn Directories.open(edit self, folder: FolderNumber) {
  fresh = @new_table(1)
  if folder == @tables.size { @tables.push(fresh) } else { @tables[folder] = fresh }
}

pub fn Directories.close(edit self, folder: FolderNumber) {
  closed = @tables[folder]
  @spare.get_or_insert(closed.group_count, []).push(closed.first_group)
  @spilled.swap_remove(folder)
}

fn Directories.new_table(edit self, group_count: u32) -> Table {
  if edit @spare.get(group_count) is some(spare) and spare.pop() is some(first_group) {
    @groups[first_group..][..group_count].fill(empty_group)
    return Table { first_group, group_count }
  }

  first_group = u32.of(@groups.size) else panic("memory runs out before there are 2^32 groups")
  @groups.grow_by(group_count, empty_group)
  @files.grow_by(group_count, [0; group_size])
  Table { first_group, group_count }
}

pub fn Directories.size(self, folder: FolderNumber) -> Size { @tables[folder].size }

pub inline fn Directories.find(
  self,
  folder: FolderNumber,
  name: Name,
  has_name: fn(Slot) -> Bool,
) -> Slot? {
  group = @tables[folder].group_of(name.hash)
  @files.prefetch(group)
  var lanes = lanes_with(@groups[group], tag_of(name.hash))
  while lanes != 0 {
    file = @files[group][lanes.trailing_zeros()]
    if has_name(file) { return file }
    lanes &= lanes - 1
  }

  if @groups[group][spill_count] == 0 { none } else { @find_spilled(folder, name.text.bytes) }
}

fn Directories.find_spilled(self, folder: FolderNumber, name: [u8]) -> Slot? {
  @spilled[folder].get(name)
}

// No entry may have the name already.
pub inline fn Directories.add(
  edit self,
  folder: FolderNumber,
  name: [u8],
  hash: u64,
  file: Slot,
) -> Position {
  @tables[folder].size += 1
  group = @tables[folder].group_of(hash)
  lanes = lanes_with(@groups[group], free_tag)
  if lanes == 0 { return @spill(folder, group, name, file) }

  lane = lanes.trailing_zeros()
  @groups[group][lane] = tag_of(hash)
  @files[group][lane] = file
  u32((group - @tables[folder].first_group) * group_size + lane)
}

// A count that reaches its limit stays there, so it's never 0 while an entry has spilled.
fn Directories.spill(
  edit self,
  folder: FolderNumber,
  group: Size,
  name: [u8],
  file: Slot,
) -> Position {
  @groups[group][spill_count] = @groups[group][spill_count].saturating_add(1)
  @spilled.get_or_insert(folder, Map())[name] = file
  spilled_position
}

pub fn has_spilled(position: Position) -> Bool { position == spilled_position }

pub inline fn Directories.remove(edit self, folder: FolderNumber, position: Position) {
  require not has_spilled(position)

  @tables[folder].size -= 1
  group = Int(@tables[folder].first_group) + position / group_size
  @groups[group][position % group_size] = free_tag
}

pub fn Directories.remove_spilled(edit self, folder: FolderNumber, name: [u8], hash: u64) {
  @tables[folder].size -= 1
  @spilled[folder].swap_remove(name)
  edit count = @groups[@tables[folder].group_of(hash)][spill_count]
  if count < u8.max_value() { count -= 1 }
}

// Returns a folder's entries in no particular order.
pub fn Directories.all(self, folder: FolderNumber) -> List<Slot> {
  Table { first_group, group_count, size } = @tables[folder]
  var files = @spilled.get(folder)?.values() else []
  var count = files.size

  // Every lane is stored, and a free one is then overwritten, so one may land past the end.
  files.grow_to(Int(size) + 1, 0)
  for group in Int(first_group)..Int(first_group) + group_count {
    for lane in 0..spill_count {
      files[count] = @files[group][lane]
      count += Int(@groups[group][lane] != free_tag)
    }
  }

  files.truncate(count)
  files
}

pub inline fn Directories.is_crowded(self, folder: FolderNumber) -> Bool {
  Table { group_count, size, .. } = @tables[folder]
  size >= max_load * Int(group_count) and group_count < max_groups
}

// Gives a folder an empty table with twice the room. The caller has the names, so it has to add the
// entries that this returns.
pub fn Directories.enlarge(edit self, folder: FolderNumber) -> List<Slot> {
  files = @all(folder)
  @close(folder)
  @tables[folder] = @new_table(2 * @tables[folder].group_count)
  files
}

fn Table.group_of(self, hash: u64) -> Size {
  Int(@first_group) + (u32.wrap(hash >> 8) & (@group_count - 1))
}

fn tag_of(hash: u64) -> u8 { max(u8.wrap(hash), 1) }

inline fn lanes_with(tags: [u8; group_size], tag: u8) -> u16 {
  masks.bitmask_x16(lane => tags[lane] == tag) & ~(u16(1) << spill_count)
}
