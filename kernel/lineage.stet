// Which watched trees each folder is in. A top is a folder with a tree watch. Each folder knows the
// nearest one, so a change finds its tree watches without climbing past the folders that have none.

import ./tree { FolderNumber, Tree }

type Folder {
  parent: FolderNumber? = none,
  is_top: Bool = false,
  nearest_top: FolderNumber? = none,
  // The cookie of its latest move, or 0 if it has never moved.
  last_move: u64 = 0,
}

// This has to be told of each folder that's created, moved or removed.
pub type Lineage {
  folders: List<Folder>,
  // Until the first tree watch, no change has to read the list.
  has_had_top: Bool = false,
}

pub fn Lineage.new() -> Lineage { Lineage { folders: [Folder {}] } }

pub fn Lineage.parent(self, folder: FolderNumber) -> FolderNumber? { @folders[folder].parent }

pub fn Lineage.is_top(self, folder: FolderNumber) -> Bool { @folders[folder].is_top }

pub fn Lineage.last_move(self, folder: FolderNumber) -> u64 { @folders[folder].last_move }

// Returns the folder itself if it's a top, or else the nearest one above it.
pub inline fn Lineage.nearest_top(self, folder: FolderNumber?) -> FolderNumber? {
  @folders[try folder].nearest_top
}

pub fn Lineage.top_above(self, folder: FolderNumber) -> FolderNumber? {
  @nearest_top(@parent(folder))
}

// Says whether any tree watch covers the folder's entries.
pub inline fn Lineage.is_covered(self, folder: FolderNumber?) -> Bool {
  @has_had_top and @nearest_top(folder) is not none
}

pub fn Lineage.add(edit self, edit files: Tree, folder: FolderNumber) {
  @folders.grow_to(Int(folder) + 1, Folder {})
  @move(edit files, folder, 0)
}

pub fn Lineage.move(edit self, edit files: Tree, folder: FolderNumber, cookie: u64) {
  @folders[folder].parent = files.folder_parent(folder)
  @folders[folder].last_move = cookie
  spread(edit @folders, edit files, folder)
}

pub fn Lineage.remove(edit self, folder: FolderNumber) { @folders[folder] = Folder {} }

pub fn Lineage.set_top(edit self, edit files: Tree, folder: FolderNumber, is_top: Bool) {
  @has_had_top = true
  @folders[folder].is_top = is_top
  spread(edit @folders, edit files, folder)
}

// Corrects a folder's nearest top, and goes on downward wherever that changes. So a move within one
// tree visits nothing.
fn spread(edit folders: [Folder], edit files: Tree, start: FolderNumber) {
  var pending = List<FolderNumber>(), next: FolderNumber? = start
  while next is some(folder) {
    top = inherited_top(folders, folder)
    if folders[folder].nearest_top != top {
      folders[folder].nearest_top = top
      files.set_covered(folder, top is not none)
      pending.append(files.subfolders(folder))
    }

    next = pending.pop()
  }
}

fn inherited_top(folders: [Folder], folder: FolderNumber) -> FolderNumber? {
  if folders[folder].is_top { folder } else { folders[try folders[folder].parent].nearest_top }
}
