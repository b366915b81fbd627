// File change notifications for a simulated kernel.

pub module

import ./kernel/errors
import ./kernel/records
import ./kernel/tree { Tree }

pub type BadRecord = records.BadRecord
pub type Error = errors.Error
pub type Event = records.Event
pub type Events = records.Events
pub type FileId = tree.FileId
pub type FileStatus = tree.FileStatus
pub type Kind = records.Kind
pub type WatchId = records.WatchId

// The folder at the top of every kernel's tree.
pub const root: FileId = tree.root

// A tree of files. Use an id only with the kernel that it came from.
pub type Kernel { files: Tree }

pub fn Kernel.new() -> Kernel { Kernel { files: Tree() } }

// Looks up a path from the root, such as "photos/vase.jpg". Extra slashes are ignored.
pub fn Kernel.find(self, path: Str) -> FileId? { @files.id_of(try @files.find(path)) }

// Returns a folder's entries, sorted by name.
pub fn Kernel.list(self, folder: FileId) -> List<(Text, FileId)> fails Error {
  @files.list(@files.slot_of(folder))
}

pub fn Kernel.status(self, file: FileId) -> FileStatus fails Error {
  @files.status(@files.slot_of(file))
}

pub fn Kernel.create_file(edit self, folder: FileId, name: Str) -> FileId fails Error {
  @create(folder, name, is_folder: false)
}

pub fn Kernel.create_folder(edit self, folder: FileId, name: Str) -> FileId fails Error {
  @create(folder, name, is_folder: true)
}

fn Kernel.create(edit self, folder: FileId, name: Str, is_folder: Bool) -> FileId fails Error {
  slot = @files.add(@files.slot_of(folder), name, is_folder)
  @files.id_of(slot)
}

// Simulates a change to a file's contents, by adding one to its version.
pub fn Kernel.write(edit self, file: FileId) fails Error {
  slot = @files.slot_of(file)
  @files.write(slot)
}

// The attributes stand for a mode, an owner or the like, and mean nothing to the kernel.
pub fn Kernel.set_attributes(edit self, file: FileId, attributes: u32) fails Error {
  slot = @files.slot_of(file)
  @files.set_attributes(slot, attributes)
}

// Removes a file or an empty folder.
pub fn Kernel.remove(edit self, file: FileId) fails Error {
  slot = @files.slot_of(file)
  @files.check_remove(slot)
  @files.remove(slot)
}

// Moves or renames a file or a folder. As in POSIX, a file replaces any file that has the name, and
// a folder replaces an empty folder. A move to where the file already is does nothing.
pub fn Kernel.move(edit self, file: FileId, folder: FileId, name: Str) fails Error {
  slot = @files.slot_of(file)
  destination = @files.slot_of(folder)
  if @files.check_move(slot, destination, name) is some(occupant) {
    if occupant == slot { return }
    @files.remove(occupant)
  }

  @files.move(slot, destination, name)
}
