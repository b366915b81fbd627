// Ties the tables to the lists of members that their claims are about.

part of directory

// Since a group has one owner, no two tables overlap. A spare one has its count and its index.
type Owner = folder(FolderNumber) | spare(u32, Int)

spec fn owns(owners: [Owner], owner: Owner, first: Int, count: Int) -> Bool {
  0 <= first < first + count <= owners.size
    and every group in first..first + count { owners[group] == owner }
}

spec fn given(owners: [Owner], owner: Owner, first: Int, count: Int) -> [Owner] {
  opaque

  require 0 <= first <= owners.size, count >= 0
  claim result.size == max(owners.size, first + count)
  claim every group in 0..result.size {
    result[group] == if first <= group < first + count { owner } else { owners[group] }
  }

  owners[..first] + range_list(0, count).map(_ => owner) + owners[min(first + count, owners.size)..]
}

spec fn Table.has_group(self, group: Int) -> Bool {
  @first_group <= group < @first_group + @group_count
}

spec fn Table.part_of<T: Exact>(self, groups: [T]) -> [T] {
  require @first_group + @group_count <= groups.size

  groups[@first_group..@first_group + @group_count]
}

spec fn Directories.has_table(self, folder: FolderNumber) -> Bool {
  @owners.size == @groups.size == @files.size
    and @tables.get(folder) is some(held)
    and owns(@owners, :folder(folder), held.first_group, held.group_count)
}

spec fn Directories.agrees_on(self, folder: FolderNumber) -> Bool {
  members = @members.get(folder) else return not @spilled.has(folder)
  @has_table(folder)
    and @tables[folder].size == members.size()
    and are_in_lanes(members, @tables[folder].part_of(@groups), @tables[folder].part_of(@files))
    and are_spilled(members, @spilled.get(folder))
}

spec fn Directories.sets_lane(
  self,
  before: Directories,
  folder: FolderNumber,
  position: Int,
  file: Slot?,
) -> Bool {
  if not @has_table(folder) or not before.has_table(folder) { return false }
  (now, was) = (@tables[folder], before.tables[folder])
  every at: Int {
    file_at(now.part_of(@groups), now.part_of(@files), at)
      == if at == position {
        file
      } else {
        file_at(was.part_of(before.groups), was.part_of(before.files), at)
      }
  }
}

spec fn Directories.keeps_other_lanes(self, before: Directories, folder: FolderNumber) -> Bool {
  every other: FolderNumber {
    if other != folder and before.members.has(other) {
      @has_table(other)
        and before.has_table(other)
        and @tables[other] == before.tables[other]
        and @tables[other].part_of(@groups) == @tables[other].part_of(before.groups)
        and @tables[other].part_of(@files) == @tables[other].part_of(before.files)
    }
  }
}

// The lanes that have tags hold just the members that haven't spilled, each at its position.
spec fn are_in_lanes(
  members: Members,
  tags: [[u8; group_size]],
  files: [[Slot; group_size]],
) -> Bool {
  opaque

  (every file, position in members {
    has_spilled(position) or file_at(tags, files, position) == file
  })
    and every position: Int {
      if file_at(tags, files, position) is some(file) {
        members.get(file) is some(found) and found == position
      }
    }
}

spec fn file_at(tags: [[u8; group_size]], files: [[Slot; group_size]], position: Int) -> Slot? {
  group = position / group_size
  lane = position % group_size
  if position < 0 or group >= tags.size or group >= files.size or lane == spill_count {
    return none
  }

  if tags[group][lane] == free_tag { none } else { files[group][lane] }
}

// The map holds just the members that have spilled, each once.
spec fn are_spilled(members: Members, spilled: Map<List<u8>, Slot>?) -> Bool {
  opaque

  files = spilled_files(spilled)
  are_distinct(files)
    and every file: Slot { files.has(file) == (members.get(file) == spilled_position) }
}

// The list has the members that have spilled, and those before this position, each once.
spec fn lists_before(files: [Slot], members: Members, end: Int) -> Bool {
  are_distinct(files) and every file: Slot {
    files.has(file)
      == (members.get(file) is some(position) and (has_spilled(position) or position < end))
  }
}

spec fn spilled_files(spilled: Map<List<u8>, Slot>?) -> [Slot] {
  if spilled is some(map) { map.entry_list().map(entry => entry.value) } else { [] }
}

proof fn spills_one_more(
  members: Members,
  before: Map<List<u8>, Slot>?,
  after: Map<List<u8>, Slot>?,
  file: Slot,
) {
  require are_spilled(members, before), not members.has(file)
  require spilled_files(after) == spilled_files(before) + [file]
  claim are_spilled(members.with_entry(file, spilled_position), after)
}

proof fn lowest_is_in(lanes: u16, mask: u16) {
  require lanes != 0, (lanes & ~mask) == 0
  claim lanes.trailing_zeros() < group_size and ((mask >> lanes.trailing_zeros()) & 1) == 1
}

proof fn lane_is_member(entries: Directories, folder: FolderNumber, group: Int, lane: Int) {
  require entries.members.has(folder),
    entries.tables[folder].has_group(group),
    0 <= lane < spill_count

  spec held = entries.tables[folder]
  spec position = (group - held.first_group) * group_size + lane
  claim every file: Slot {
    (entries.members[folder].get(file) is some(found) and found == position)
      == (entries.groups[group][lane] != free_tag and entries.files[group][lane] == file)
  }

  prove file_at(held.part_of(entries.groups), held.part_of(entries.files), position)
    == if entries.groups[group][lane] == free_tag { none } else { some(entries.files[group][lane]) }
}

proof fn lists_one_more(before: [Slot], after: [Slot], members: Members, end: Int, found: Slot?) {
  require lists_before(before, members, end), end != spilled_position
  require every file: Slot {
    (members.get(file) is some(position) and position == end) == (found == file)
  }

  require after == if found is some(file) { before + [file] } else { before }
  claim lists_before(after, members, end + 1)
}
