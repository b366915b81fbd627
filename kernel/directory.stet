// Each folder's entries, as a hash table that holds no names. A name's hash picks a group and a
// one-byte tag, so finding that a name is free nearly always reads just one group's tags. The
// tables share two lists, which leaves so little to keep for each folder that it stays in the
// cache.

part proofs/directory

import masks
import ./names { Name }
import ./tree { FolderNumber, Slot }

// A group's last byte counts the entries that found it full, and the others are its tags.
const group_size = 16
const spill_count = group_size - 1
const free_tag: u8 = 0
const empty_group = [free_tag; group_size]

// At this many entries for each group, about one new entry in twelve spills.
const max_load = 10

// Where an entry is in its table, so that it can be removed without a search.
pub type Position = u32

const spilled_position: Position = spill_count

// A table stops growing when its positions use all of a u32, and then more of its entries spill.
const max_groups = (1 << 32) / group_size

// The count of groups is a power of two.
type Table { first_group: u32, group_count: u32, size: u32 = 0 }

pub type Directories {
  tables: List<Table> = [],
  groups: List<[u8; group_size]> = [],
  // The file that each tag stands for.
  files: List<[Slot; group_size]> = [],
  // The first groups of the tables that have been given up, by their count of groups.
  spare: Map<u32, List<u32>> = Map(),
  spilled: Map<FolderNumber, Map<List<u8>, Slot>> = Map(),
  // For claims: the files that have been added to each open folder, and not removed.
  pub readonly members: ProofOnly<SpecMap<FolderNumber, Members>> = proof_only(SpecMap()),
  // For claims: what each group is used for.
  owners: ProofOnly<List<Owner>> = proof_only([]),
}
  claim @owners.size == @groups.size == @files.size
  claim every count, firsts in @spare {
    every index, first in firsts { owns(@owners, :spare(count, index), first, count) }
  }
  claim every folder: FolderNumber { @agrees_on(folder) }

pub type Members = SpecMap<Slot, Position>

// Where a file is in a folder, or none if it isn't there.
pub spec fn Directories.position(self, folder: FolderNumber, file: Slot) -> Position? {
  if @members.get(folder) is some(members) { members.get(file) } else { none }
}

pub spec fn Directories.only_sets(
  self,
  before: Directories,
  folder: FolderNumber,
  members: Members?,
) -> Bool {
  every other: FolderNumber {
    identical(
      @members.get(other),
      if other == folder { members } else { before.members.get(other) },
    )
  }
}

// Every other file is in the folder that it was in, though perhaps at another position.
pub spec fn Directories.only_loses(self, before: Directories, lost: Slot?) -> Bool {
  every folder: FolderNumber {
    every file: Slot {
      (@position(folder, file) is none) == (file == lost or before.position(folder, file) is none)
    }
  }
}

pub fn Directories.new() -> Directories { Directories {} }

// The number is the next one, or one that has been closed.
pub fn Directories.open(edit self, folder: FolderNumber, group_count: u32 = 1) {
  proved require not @members.has(folder) and group_count > 0
  claim @only_sets(old self, folder, Members())

  fresh = @new_table(folder, group_count)
  if folder == @tables.size { @tables.push(fresh) } else { @tables[folder] = fresh }
  @members = proof_only(@members.with_entry(folder, Members()))
}

pub fn Directories.close(edit self, folder: FolderNumber) {
  proved require @members.has(folder)
  claim @only_sets(old self, folder, none) and @tables == old @tables

  closed = @tables[folder]
  edit spare = @spare.get_or_insert(closed.group_count, [])
  @owners = proof_only(
    given(@owners, :spare(closed.group_count, spare.size), closed.first_group, closed.group_count)
  )
  spare.push(closed.first_group)
  @spilled.swap_remove(folder)
  @members = proof_only(@members.without(folder))
}

fn Directories.new_table(edit self, _folder: FolderNumber, group_count: u32) -> Table {
  proved require not @members.has(_folder) and group_count > 0
  claim result.group_count == group_count and result.size == 0
  claim owns(@owners, :folder(_folder), result.first_group, group_count)
  claim every group in result.part_of(@groups) { group == empty_group }

  if edit @spare.get(group_count) is some(spare) and spare.pop() is some(first_group) {
    @groups[first_group..][..group_count].fill(empty_group)
    @owners = proof_only(given(@owners, :folder(_folder), first_group, group_count))
    return Table { first_group, group_count }
  }

  first_group = u32.of(@groups.size) else panic("memory runs out before there are 2^32 groups")
  @groups.grow_by(group_count, empty_group)
  @files.grow_by(group_count, [0; group_size])
  @owners = proof_only(given(@owners, :folder(_folder), first_group, group_count))
  Table { first_group, group_count }
}

pub fn Directories.size(self, folder: FolderNumber) -> Size {
  claim if @members.get(folder) is some(members) { result == members.size() }

  @tables[folder].size
}

pub inline fn Directories.find(
  self,
  folder: FolderNumber,
  name: Name,
  has_name: fn(Slot) -> Bool,
) -> Slot? {
  claim if @members.has(folder) and result is some(found) { @position(folder, found) is not none }
  claim if result is some(found) { has_name(found) }

  group = @tables[folder].group_of(name.hash)
  @files.prefetch(group)
  var lanes = lanes_with(@groups[group], tag_of(name.hash))
  while lanes != 0 {
    invariant (lanes & ~lanes_with(@groups[group], tag_of(name.hash))) == 0

    file = @files[group][lanes.trailing_zeros()]
    proof if @members.has(folder) {
      lowest_is_in(lanes, lanes_with(@groups[group], tag_of(name.hash)))
      lane_is_member(self, folder, group, lanes.trailing_zeros())
    }

    if has_name(file) { return file }
    lanes &= lanes - 1
  }

  if @groups[group][spill_count] == 0 { return none }
  spilled = try @find_spilled(folder, name.text.bytes)
  if not has_name(spilled) { panic("an entry keeps the name that it spilled by") }
  spilled
}

fn Directories.find_spilled(self, folder: FolderNumber, name: [u8]) -> Slot? {
  @spilled[folder].get(name)
}

// No entry may have the name already.
pub inline fn Directories.add(
  edit self,
  folder: FolderNumber,
  name: [u8],
  hash: u64,
  file: Slot,
) -> Position {
  proved require @members.has(folder) and @position(folder, file) is none
  claim @only_sets(old self, folder, (old @members)[folder].with_entry(file, result))

  group = @tables[folder].group_of(hash)
  lanes = lanes_with(@groups[group], free_tag)
  if lanes == 0 { return @spill(folder, group, name, file) }

  lane = lanes.trailing_zeros()
  prove lane < spill_count and @groups[group][lane] == free_tag
  @groups[group][lane] = tag_of(hash)
  @files[group][lane] = file
  @tables[folder].size += 1
  position = u32((group - @tables[folder].first_group) * group_size + lane)
  @members = proof_only(@members.with_entry(folder, @members[folder].with_entry(file, position)))
  prove @sets_lane(old self, folder, position, file)
  prove @agrees_on(folder)
  prove @keeps_other_lanes(old self, folder)
  position
}

// A count that reaches its limit stays there, so it's never 0 while an entry has spilled.
fn Directories.spill(
  edit self,
  folder: FolderNumber,
  group: Size,
  name: [u8],
  file: Slot,
) -> Position {
  proved require @members.has(folder) and @position(folder, file) is none
  claim @only_sets(old self, folder, (old @members)[folder].with_entry(file, result))
  proved require @tables[folder].has_group(group)

  @groups[group][spill_count] = @groups[group][spill_count].saturating_add(1)
  earlier = @spilled.get_or_insert(folder, Map()).put(name, file)
  if earlier is not none { panic("no two entries have one name") }
  proof spills_one_more(@members[folder], (old @spilled).get(folder), @spilled.get(folder), file)
  @tables[folder].size += 1
  @members =
    proof_only(@members.with_entry(folder, @members[folder].with_entry(file, spilled_position)))
  prove @sets_lane(old self, folder, spilled_position, none)
  prove @agrees_on(folder)
  prove @keeps_other_lanes(old self, folder)
  spilled_position
}

pub fn has_spilled(position: Position) -> Bool { position == spilled_position }

pub inline fn Directories.remove(edit self, folder: FolderNumber, _file: Slot, position: Position) {
  require not has_spilled(position)
  proved require @position(folder, _file) == position
  claim @only_sets(old self, folder, (old @members)[folder].without(_file))

  @tables[folder].size -= 1
  group = Int(@tables[folder].first_group) + position / group_size
  @groups[group][position % group_size] = free_tag
  @members = proof_only(@members.with_entry(folder, @members[folder].without(_file)))
  prove @sets_lane(old self, folder, position, none)
  prove @agrees_on(folder)
  prove @keeps_other_lanes(old self, folder)
}

pub fn Directories.remove_spilled(
  edit self,
  folder: FolderNumber,
  file: Slot,
  name: [u8],
  hash: u64,
) {
  proved require @members.has(folder)
  claim @only_sets(old self, folder, (old @members)[folder].without(file))

  @tables[folder].size -= 1
  if @spilled[folder].swap_remove(name) != file {
    panic("an entry keeps the name that it spilled by")
  }

  prove are_spilled(@members[folder].without(file), @spilled.get(folder))
  @members = proof_only(@members.with_entry(folder, @members[folder].without(file)))
  edit count = @groups[@tables[folder].group_of(hash)][spill_count]
  if count < u8.max_value() { count -= 1 }
  prove @sets_lane(old self, folder, spilled_position, none)
  prove @agrees_on(folder)
  prove @keeps_other_lanes(old self, folder)
}

// Returns a folder's entries in no particular order.
pub fn Directories.all(self, folder: FolderNumber) -> List<Slot> {
  claim if @members.get(folder) is some(members) { lists(result, members) }

  Table { first_group, group_count, size } = @tables[folder]
  var files = @spilled.get(folder)?.values() else []
  var count = files.size

  // Every lane is stored, and a free one is then overwritten, so one may land past the end.
  files.grow_to(Int(size) + 1, 0)
  for group in Int(first_group)..Int(first_group) + group_count {
    invariant 0 <= count <= files.size
    invariant if @members.get(folder) is some(members) {
      lists_before(files[..count], members, (group - first_group) * group_size)
    }

    for lane in 0..spill_count {
      invariant if @members.get(folder) is some(members) {
        lists_before(files[..count], members, (group - first_group) * group_size + lane)
      }

      spec listed = files[..count]
      proof if @members.has(folder) { lane_is_member(self, folder, group, lane) }
      files[count] = @files[group][lane]
      count += Int(@groups[group][lane] != free_tag)
      proof if @members.get(folder) is some(members) {
        found = if @groups[group][lane] == free_tag { none } else { some(@files[group][lane]) }
        lists_one_more(
          listed,
          files[..count],
          members,
          (group - first_group) * group_size + lane,
          found,
        )
      }
    }
  }

  files.truncate(count)
  files
}

// The list has each member once, and nothing else.
pub spec fn lists(files: [Slot], members: Members) -> Bool {
  are_distinct(files) and every file: Slot { files.has(file) == members.has(file) }
}

pub spec fn are_distinct(files: [Slot]) -> Bool {
  every later in 0..files.size {
    every earlier in 0..later { files[earlier] != files[later] }
  }
}

pub inline fn Directories.is_crowded(self, folder: FolderNumber) -> Bool {
  Table { group_count, size, .. } = @tables[folder]
  size >= max_load * Int(group_count) and group_count < max_groups
}

// This is far below is_crowded, so that a folder whose size wavers isn't resized again and again.
pub inline fn Directories.is_sparse(self, folder: FolderNumber) -> Bool {
  Table { group_count, size, .. } = @tables[folder]
  size < 2 * Int(group_count) and group_count > 1
}

// Gives a folder an empty table, with half the room if it's sparse and otherwise with twice. The
// caller has the names, so it has to add the entries that this returns.
pub fn Directories.resize(edit self, folder: FolderNumber) -> List<Slot> {
  proved require @members.has(folder)
  claim lists(result, (old @members)[folder]) and @only_sets(old self, folder, Members())

  files = @all(folder)
  group_count = @tables[folder].group_count
  resized = if @is_sparse(folder) { group_count / 2 } else { 2 * group_count }
  @close(folder)
  @open(folder, resized)
  files
}

fn Table.group_of(self, hash: u64) -> Size {
  claim if @group_count > 0 { @has_group(result) }

  Int(@first_group) + (u32.wrap(hash >> 8) & (@group_count - 1))
}

fn tag_of(hash: u64) -> u8 { max(u8.wrap(hash), 1) }

inline fn lanes_with(tags: [u8; group_size], tag: u8) -> u16 {
  claim every lane in 0..group_size {
    (((result >> lane) & 1) == 1) == (lane != spill_count and tags[lane] == tag)
  }

  masks.bitmask_x16(lane => tags[lane] == tag) & ~(u16(1) << spill_count)
}
