// The simulated tree of files. Of watches, it only knows which files have any, and which folders
// are hushed. tree/stamping.stet explains that word, and those like it.

part tree/ids, tree/listing, tree/stamping, tree/terms, proofs/tree

import ./carries { Carries }
import ./directory { Directories, Position }
import ./errors { Error }
import ./name_order
import ./names { Name, NameStore, StoredName }
import ./records { Change, Kind }
import ./stamps { Quiet, Stamps, all_quiet, is_repeat, not_quiet, quiet_attributes, quiet_writes }

pub data FileStatus {
  is_folder: Bool,
  // Files have no contents. This counts their writes instead.
  version: Int,
  attributes: u32,
}

// This is 64 bytes, or one cache line.
type Node {
  generation: Generation = vacant_generation,
  attributes: u32 = 0,
  parent: FolderNumber = no_folder,
  // Where this file is among its parent's entries.
  position: Position = 0,
  // This file's own number, if it's a folder.
  folder: FolderNumber = no_folder,
  name: StoredName = names.no_name,
  is_watched: Bool = false,
  // The low byte of how many times it has moved.
  moves: u8 = 0,
  // The changes that have been reported since it last moved.
  reported: Quiet = 0,
}

type Folder {
  slot: Slot = 0,
  generation: Generation = vacant_generation,
  // Whether its entries may be all quiet. Changing this visits every entry's stamp. So it stays
  // false after the folder's own watches end, until there have been enough unheard changes to pay
  // for that.
  is_hushed: Bool = true,
  unheard_changes: u32 = 0,
}

pub type Tree {
  nodes: List<Node>,
  stamps: Stamps,
  // The ids that removed files have left for new ones.
  vacant: List<FileId> = [],
  folders: List<Folder>,
  vacant_folders: List<FileId> = [],
  entries: Directories,
  names: NameStore,
  moves: Carries,
  // A file that has been removed, but is left in its folder while its node is fetched from memory.
  // Anything that finds files has to pass over it, or else call finish_removal.
  departing: Slot? = none,
}
  claim @stamps.size() == @nodes.size and @folders.size <= no_folder
  claim are_folders_numbered(@nodes, @folders)
  claim are_slots_vacant(@nodes, @vacant) and are_numbers_vacant(@folders, @vacant_folders)
  claim are_entries_true(@nodes, @folders, @entries)
  claim every pub method {
    if (old self).is_whole() { @is_whole() }
  }
  claim every pub method except [set_watched, add, remove_if_quiet, remove, move] {
    every file: Slot { @standing(file) == (old self).standing(file) }
  }
  claim every pub method except [note_report] { @adds_no_repeats(old self) }
  claim every pub method { @renews_no_links(old self) }
  claim every pub method except [add, remove, move] { @keeps_nesting(old self, changed: none) }
  claim every pub method except [remove, set_covered, note_unheard] { @only_hushes(old self, none) }

pub fn Tree.new() -> Tree {
  claim result.is_whole()

  var tree = Tree {
    nodes: [],
    stamps: Stamps(),
    folders: [],
    entries: Directories(),
    names: NameStore(),
    moves: Carries(),
  }

  _ = tree.add_node(is_folder: true)
  tree
}

pub inline fn Tree.slot_of(self, file: FileId) -> Slot fails Error {
  claim if succeeds and @is_whole() { @standing(result) is not none }

  if file.is_folder() {
    if @folders.get(file.index)?.generation != file.generation { fail :no_such_file }
    return @folders[file.index].slot
  }

  if @nodes.get(file.index)?.generation != file.generation { fail :no_such_file }
  if file.index == @departing { fail :no_such_file }
  file.index
}

pub inline fn Tree.id_of(self, file: Slot) -> FileId {
  if @as_folder(file) is some(folder) {
    FileId { index: folder, generation: @folders[folder].generation }
  } else {
    FileId { index: file, generation: @nodes[file].generation }
  }
}

pub inline fn Tree.link_of(self, file: Slot) -> Link {
  Link { file: @id_of(file), moves: @moves.total(file, @nodes[file].moves) }
}

pub fn Tree.is_folder(self, file: Slot) -> Bool { @nodes[file].folder != no_folder }

pub fn Tree.as_folder(self, file: Slot) -> FolderNumber? {
  if @is_folder(file) { @nodes[file].folder } else { none }
}

pub fn Tree.parent(self, file: Slot) -> FolderNumber? {
  if file == root_slot { none } else { @nodes[file].parent }
}

pub fn Tree.folder_parent(self, folder: FolderNumber) -> FolderNumber? {
  @parent(@folders[folder].slot)
}

pub fn Tree.folder_name(self, folder: FolderNumber) -> [u8] {
  @names.bytes(@nodes[@folders[folder].slot].name)
}

pub fn Tree.subfolders(self, folder: FolderNumber) -> List<FolderNumber> {
  proved require @is_whole() and @has_folder(folder)
  claim every inner: FolderNumber {
    if @outer(inner) == folder { result.has(inner) }
  }

  claim every inner in result { @has_folder(inner) }

  entries = @entries.all(folder)
  prove every entry in entries { @standing(entry)?.folder == @as_folder(entry) }
  entries.filter_map(entry => @as_folder(entry))
}

pub fn Tree.is_watched(self, file: Slot) -> Bool { @nodes[file].is_watched }

// Describes a change as the file's folder hears of it.
pub inline fn Tree.change(self, file: Slot, kind: Kind, cookie: u64) -> Change {
  name = @nodes[file].name
  Change {
    kind,
    padded_name: @names.padded_bytes(name),
    name_size: name.size,
    is_folder: @is_folder(file),
    cookie,
  }
}

pub fn Tree.status(self, file: Slot) -> FileStatus {
  node = @nodes[file]
  FileStatus {
    is_folder: @is_folder(file),
    version: @stamps.version(file),
    attributes: node.attributes,
  }
}

pub fn Tree.find(self, path: Str, folder: FileId) -> Slot? {
  var file = @slot_of(folder) catch _ { return none }
  for name in path.split('/') {
    if name.is_empty() { continue }
    file = try @look_up(try @as_folder(file), try Name.of(name))
    if file == @departing { return none }
  }

  file
}

pub fn Tree.write(edit self, file: Slot) fails Error {
  if @is_folder(file) { fail :is_a_folder }
  @stamps.count_write(file)
}

pub fn Tree.set_attributes(edit self, file: Slot, attributes: u32) {
  @nodes[file].attributes = attributes
}

// A valid name in a folder, which a file may have already.
pub type Place { pub readonly folder: FolderNumber, pub readonly name: Name }

pub inline fn Tree.place(self, folder: FileId, name: Str) -> Place fails Error {
  from name
  claim if succeeds and @is_whole() { @standing(@slot_of(folder))?.folder == result.folder }
  claim if succeeds { result.name.text == name }

  _ = @slot_of(folder)
  if not folder.is_folder() { fail :not_a_folder }
  Place { folder: folder.index, name: Name.of(name) else fail :bad_name }
}

pub inline fn Tree.add(edit self, folder: FileId, name: Str, is_folder: Bool) -> Slot fails Error {
  proved require @is_whole()
  claim if succeeds {
    @standing(result) is some(now) and (old self).is_fresh(now.link)
  }

  claim if fails {
    every file: Slot { @standing(file) == (old self).standing(file) }
  } else {
    (old self).standing(result) is none
      and @only_changes(old self, result)
      and @standing(result) is some(now)
      and not now.is_watched
      and now.parent is not none
      and now.parent == (old self).standing((old self).slot_of(folder))?.folder
  }

  claim if fails {
    @keeps_folders(old self)
  } else {
    @keeps_nesting(old self, changed: @standing(result)?.folder)
  }

  place = @place(folder, name)
  if @occupant(place) is not none { fail :already_exists }

  file = @add_node(is_folder)
  @add_entry(file, place)
  file
}

// Removing and moving are each in two steps, so that the caller can report a change that's sure to
// happen while the file still has its old name.
pub fn Tree.check_remove(edit self, file: Slot) fails Error {
  proved require @is_whole() and @standing(file) is not none
  claim if succeeds { @can_remove(file) }

  folder = @as_folder(file) else return
  if file == root_slot { fail :is_root }
  @finish_removal()
  if @entries.size(folder) > 0 { fail :not_empty }
}

fn Tree.finish_removal(edit self) {
  proved require @is_whole()
  claim @renews_no_links(old self)
  claim @is_whole() and @adds_no_repeats(old self)
  claim every other: Slot { @standing(other) == (old self).standing(other) }
  claim @departing is none and @keeps_folders(old self)

  if @departing.take() is some(file) { @remove(file) }
}

pub inline fn Tree.remove(edit self, file: Slot) {
  proved require @is_whole() and @can_remove(file)
  claim @standing(file) is none and @only_changes(old self, file)
  claim @keeps_nesting(old self, changed: (old self).standing(file)?.folder)
  claim @only_hushes(old self, (old self).standing(file)?.folder)

  @remove_entry(file)
  if @as_folder(file) is some(folder) {
    if @id_of(file).successor() is some(next) { @vacant_folders.push(next) }
    @folders[folder] = Folder {}
    @entries.close(folder)
  }

  id = FileId { index: file, generation: @nodes[file].generation }
  if id.successor() is some(next) { @vacant.push(next) }
  @nodes[file] = Node {}
  @stamps.clear(file)
  @moves.remove(file)
  prove @entries.only_loses(old @entries, file)
  prove every other: Slot { @is_stamp_true(other) }
  prove @is_whole_except(root_slot)
}

// Returns the file that has the name now. If that's another file, remove it before the move. The
// place mustn't be inside the file.
pub inline fn Tree.check_move(edit self, file: Slot, place: Place) -> Slot? fails Error {
  proved require @is_whole() and @standing(file)?.parent is not none and @has_folder(place.folder)
  claim if succeeds and result is some(found) { (old self).is_named(found, place.name.text) }
  claim if succeeds and result is some(other) and other != file {
    @can_remove(other)
      and @standing(other) is some(now)
      and now.parent == place.folder
      and now.folder != place.folder
  }

  occupant = @occupant(place)
  if occupant is some(other) and other != file {
    if @is_folder(file) and not @is_folder(other) { fail :not_a_folder }
    if @is_folder(other) and not @is_folder(file) { fail :is_a_folder }
    @check_remove(other)

    // An empty folder can't be the one that it's in.
    proof removable_is_leaf(self, other)
  }

  occupant
}

pub inline fn Tree.move(edit self, file: Slot, place: Place) {
  proved require @is_whole() and @standing(file)?.parent is not none and @has_folder(place.folder)
  claim @only_changes(old self, file) and not is_repeat(@quiet(file))
  claim @keeps_nesting(old self, changed: @standing(file)?.folder)
  claim (old self).standing(file) is some(was)
    and @standing(file) is some(now)
    and now == Standing { ..was, link: now.link, parent: place.folder }
    and (old self).is_fresh(now.link)

  @remove_entry(file)
  @moves.increment(file, edit @nodes[file].moves)
  @nodes[file].reported = 0
  @add_entry(file, place)
}

inline fn Tree.occupant(edit self, place: Place) -> Slot? {
  proved require @is_whole() and @has_folder(place.folder)
  claim @renews_no_links(old self)
  claim @is_whole() and @adds_no_repeats(old self)
  claim every other: Slot { @standing(other) == (old self).standing(other) }
  claim @keeps_folders(old self)
  claim if result is some(found) { @standing(found)?.parent == place.folder }
  claim if result is some(found) { (old self).is_named(found, place.name.text) }

  file = try @look_up(place.folder, place.name)
  if file != @departing { return file }
  @finish_removal()
  none
}

inline fn Tree.look_up(self, folder: FolderNumber, name: Name) -> Slot? {
  @entries.find(folder, name, file => @names.bytes(@nodes[file].name) == name.text.bytes)
}

inline fn Tree.add_node(edit self, is_folder: Bool) -> Slot {
  claim @renews_no_links(old self)
  claim (old self).is_fresh(@link_of(result))
  claim @keeps_nesting(old self, changed: @as_folder(result)) and @only_hushes(old self, none)
  claim if (old self).is_whole() {
    @is_whole_except(result)
      and @only_changes(old self, result)
      and (old self).standing(result) is none
      and @standing(result) is some(now)
      and not now.is_watched
      and now.parent is not none
  }

  claim if old @nodes.size == 0 and is_folder and @departing is none { @is_whole() }
  claim @adds_no_repeats(old self)

  id = @vacant.pop() else @add_slot()
  @nodes[id.index].generation = id.generation
  if is_folder { @add_folder(id.index) }
  id.index
}

fn Tree.add_slot(edit self) -> FileId {
  slot = u32.of(@nodes.size) else panic("memory runs out before there are 2^32 files")
  @nodes.push(Node {})
  @stamps.add_slot()
  FileId { index: slot, generation: 1 }
}

fn Tree.add_folder(edit self, slot: Slot) {
  proved require is_used(@nodes, slot) and not @is_folder(slot) and not @is_watched(slot)
  claim @renews_no_links(old self) and (old self).is_fresh(@link_of(slot))
  claim @keeps_nesting(old self, changed: @as_folder(slot))
  claim @nodes
    == (old @nodes).with_item_at(slot, Node { ..(old @nodes)[slot], folder: @nodes[slot].folder })
  claim @is_folder(slot) and every folder: FolderNumber {
    is_hushed(@folders, folder) == is_hushed(old @folders, folder) and every file: Slot {
      @entries.position(folder, file) == (old @entries).position(folder, file)
    }
  }

  id = @vacant_folders.pop() else @add_folder_number()
  @folders[id.index] = Folder { slot, generation: id.generation }
  @nodes[slot].folder = id.index
  @entries.open(id.index)
}

fn Tree.add_folder_number(edit self) -> FileId {
  if @folders.size == no_folder { panic("memory runs out before there are 2^32 folders") }
  @folders.push(Folder {})
  FileId { index: u32(@folders.size - 1), generation: first_folder_generation }
}

inline fn Tree.add_entry(edit self, file: Slot, place: Place) {
  proved require @is_whole_except(file) and @standing(file)?.parent is not none
  proved require @has_folder(place.folder)
  claim @renews_no_links(old self)
  claim @is_whole() and @only_changes(old self, file)
  claim @keeps_nesting(old self, changed: @standing(file)?.folder) and @only_hushes(old self, none)
  claim @adds_no_repeats(old self) and not is_repeat(@quiet(file))
  claim (old self).standing(file) is some(was)
    and @standing(file) == Standing { ..was, parent: place.folder }

  if @entries.is_crowded(place.folder) { @resize(place.folder) }
  edit node = @nodes[file]
  node.parent = place.folder
  @names.store(place.name, edit node.name)
  node.position = @entries.add(place.folder, place.name.text.bytes, place.name.hash, file)
  @restamp(file)
}

inline fn Tree.remove_entry(edit self, file: Slot) {
  proved require @is_whole() and is_used(@nodes, file) and file != root_slot
  claim @renews_no_links(old self)
  claim @is_whole_except(file) and @keeps_folders(old self)
  claim differ_only_in_positions(@nodes, old @nodes)
  claim @entries.only_loses(old @entries, file)

  if @entries.is_sparse(@nodes[file].parent) { @resize(@nodes[file].parent) }
  node = @nodes[file]
  if directory.has_spilled(node.position) {
    @entries.remove_spilled(node.parent, file, @names.bytes(node.name), @names.hash(node.name))
  } else {
    @entries.remove(node.parent, file, node.position)
  }

  @names.release(node.name)
}

fn Tree.resize(edit self, folder: FolderNumber) {
  proved require @entries.members.has(folder)
  claim differ_only_in_positions(@nodes, old @nodes)
  claim @entries.only_loses(old @entries, none)

  files = @entries.resize(folder)
  for index, file in files {
    invariant are_folders_numbered(@nodes, @folders) and are_slots_vacant(@nodes, @vacant)
    invariant are_entries_true(@nodes, @folders, @entries)
    invariant @entries.members.get(folder) is some(members)
      and directory.lists(files[..index], members)
      and @entries.only_sets(old @entries, folder, members)

    @prefetch_ahead(files, index)
    edit node = @nodes[file]
    node.position = @entries.add(folder, @names.bytes(node.name), @names.hash(node.name), file)
  }
}

inline fn Tree.prefetch_ahead(self, files: [Slot], index: Size) {
  if files.get(index + 16) is some(later) { @nodes.prefetch(later) }
}
