// The numbers by which callers and the kernel refer to files and folders.

part of tree

// A file's position in the tree's storage. Slots are dense, and a removed file's is used again.
pub type Slot = u32

// A folder's position in the list of folders. A removed folder's is used again.
pub type FolderNumber = u32

const no_folder: FolderNumber = u32.max_value()

// Tells apart the files that have had one slot, or the folders that have had one number. A file's
// counts up from 1, and a folder's from the middle of the range.
pub type Generation = u32

const vacant_generation: Generation = 0

const first_folder_generation: Generation = 1 << 31

// Refers to a file or a folder wherever it moves, and to nothing once it's removed. The index is a
// file's slot or a folder's number, so a folder's entries are reached without reading its node.
pub type FileId { index: u32, generation: Generation } where generation != vacant_generation

pub FileId is Equal

pub const root = FileId { index: 0, generation: first_folder_generation }
const root_slot: Slot = 0

fn FileId.is_folder(self) -> Bool { @generation >= first_folder_generation }

// Returns the id that takes this one's place, or none if its index has to be retired.
fn FileId.successor(self) -> FileId? {
  next = FileId { index: @index, generation: try @generation.checked_add(1) }
  if next.is_folder() == @is_folder() { next } else { none }
}

// Stands for one file under one name. A file gets a new link whenever it moves, and no link is ever
// used again. Two changes can only merge if they have the same link.
pub data Link { file: FileId, moves: Int }
