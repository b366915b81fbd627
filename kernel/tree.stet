// The simulated tree of files. It knows nothing about watches.

import ./errors { Error }
import ./records { max_name_size }

// A file's position in the tree's storage. Slots are dense, and a removed file's is used again.
pub type Slot = u32

// Refers to a file or a folder wherever it moves, and to nothing once it's removed.
pub type FileId { slot: Slot, serial: Int }

pub FileId is Equal

pub const root = FileId { slot: 0, serial: 1 }

// Stands for one file under one name. A file gets a new link whenever it moves, and no link is ever
// used again.
pub type Link = distinct Int

pub data FileStatus {
  is_folder: Bool,
  // Files have no contents. This counts their writes instead.
  version: Int,
  attributes: u32,
}

const vacant_serial = 0
const forbidden_in_names = ascii_set_where(c => c == '/' or c == 0)

type Node {
  serial: Int,
  link: Link = Link(0),
  version: Int = 0,
  attributes: u32 = 0,
  parent: Slot = 0,
  // Where this file is among its parent's entries, which hold the only copy of its name.
  position: u32 = 0,
  // Only a folder has entries.
  entries: Box<Map<Text, Slot>>? = none,
}

pub type Tree { nodes: List<Node>, vacant: List<Slot>, last_serial: Int, last_link: Int = 0 }

pub fn Tree.new() -> Tree {
  node = Node { serial: root.serial, entries: Box.of(Map()) }
  Tree { nodes: [node], vacant: [], last_serial: root.serial }
}

pub fn Tree.slot_of(self, file: FileId) -> Slot fails Error {
  if file.slot >= @nodes.size or @nodes[file.slot].serial != file.serial { fail :no_such_file }
  file.slot
}

pub fn Tree.id_of(self, file: Slot) -> FileId { FileId { slot: file, serial: @nodes[file].serial } }

pub fn Tree.link_of(self, file: Slot) -> Link { @nodes[file].link }

pub fn Tree.is_folder(self, file: Slot) -> Bool { @nodes[file].entries is not none }

pub fn Tree.parent(self, file: Slot) -> Slot? {
  if file == root.slot { none } else { @nodes[file].parent }
}

pub fn Tree.name(self, file: Slot) -> Str {
  folder = @parent(file) else return ""
  @entries(folder).key_at(@nodes[file].position)
}

pub fn Tree.status(self, file: Slot) -> FileStatus {
  node = @nodes[file]
  FileStatus { is_folder: @is_folder(file), version: node.version, attributes: node.attributes }
}

pub fn Tree.find(self, path: Str) -> Slot? {
  var file = root.slot
  for name in path.split('/') {
    if name.is_empty() { continue }
    if not @is_folder(file) { return none }
    file = try @entries(file).get(name)
  }

  file
}

pub fn Tree.list(self, folder: Slot) -> List<(Text, FileId)> fails Error {
  if not @is_folder(folder) { fail :not_a_folder }
  var listed: List<(Text, FileId)> = @entries(folder).map((name, file) => (name, @id_of(file)))
  listed.sort_by(entry => entry.0[..])
  listed
}

pub fn Tree.write(edit self, file: Slot) fails Error {
  if @is_folder(file) { fail :is_a_folder }
  @nodes[file].version += 1
}

pub fn Tree.set_attributes(edit self, file: Slot, attributes: u32) {
  @nodes[file].attributes = attributes
}

pub fn Tree.add(edit self, folder: Slot, name: Str, is_folder: Bool) -> Slot fails Error {
  if @occupant(folder, name) is not none { fail :already_exists }

  file = @vacant.pop() else @add_slot()
  @last_serial += 1
  @nodes[file].serial = @last_serial
  if is_folder { @nodes[file].entries = Box.of(Map()) }
  @link(file, folder, name)
  file
}

// Removing and moving are each in two steps, so that the caller can report a change that's sure to
// happen while the file still has its old name.
pub fn Tree.check_remove(self, file: Slot) fails Error {
  if file == root.slot { fail :is_root }
  if @is_folder(file) and not @entries(file).is_empty() { fail :not_empty }
}

pub fn Tree.remove(edit self, file: Slot) {
  @unlink(file)
  @nodes[file] = Node { serial: vacant_serial }
  @vacant.push(file)
}

// Returns the file that has the name now. If that's another file, remove it before the move.
pub fn Tree.check_move(self, file: Slot, folder: Slot, name: Str) -> Slot? fails Error {
  if file == root.slot { fail :is_root }
  occupant = @occupant(folder, name)
  if @is_folder(file) and @is_within(folder, file) { fail :inside_itself }
  if occupant is some(other) and other != file {
    if @is_folder(file) and not @is_folder(other) { fail :not_a_folder }
    if @is_folder(other) and not @is_folder(file) { fail :is_a_folder }
    @check_remove(other)
  }

  occupant
}

pub fn Tree.move(edit self, file: Slot, folder: Slot, name: Str) {
  @unlink(file)
  @link(file, folder, name)
}

fn is_valid_name(name: Str) -> Bool {
  1 <= name.size <= max_name_size
    and name != "."
    and name != ".."
    and name.find_in(forbidden_in_names) is none
}

// Returns the file that has this name, and fails if no file could.
fn Tree.occupant(self, folder: Slot, name: Str) -> Slot? fails Error {
  if not @is_folder(folder) { fail :not_a_folder }
  if not is_valid_name(name) { fail :bad_name }
  @entries(folder).get(name)
}

fn Tree.is_within(self, file: Slot, ancestor: Slot) -> Bool {
  var current = file
  while current != ancestor { current = @parent(current) else return false }
  true
}

fn Tree.entries(self, folder: Slot) -> edit Map<Text, Slot> {
  edit entries = @nodes[folder].entries else panic("callers check that the file is a folder")
  entries.value
}

fn Tree.add_slot(edit self) -> Slot {
  slot = u32.of(@nodes.size) else panic("memory runs out before there are 2^32 files")
  @nodes.push(Node { serial: vacant_serial })
  slot
}

fn Tree.link(edit self, file: Slot, folder: Slot, name: Str) {
  position = @entries(folder).position_or_insert(name, file)
  @last_link += 1
  edit node = @nodes[file]
  node.link = Link(@last_link)
  node.parent = folder
  node.position = u32(position)
}

fn Tree.unlink(edit self, file: Slot) {
  folder = @nodes[file].parent
  position = @nodes[file].position
  edit entries = @entries(folder)
  entries.swap_remove(entries.key_at(position))

  // The folder's last entry has moved into the gap.
  if position < entries.size {
    moved = entries.value_at(position)
    @nodes[moved].position = position
  }
}
