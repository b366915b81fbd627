// What the tree's lists have to say about each other.

part of tree

// A departing file's slot is still in use.
spec fn is_used(nodes: [Node], file: Int) -> Bool {
  0 <= file < nodes.size and nodes[file].generation != vacant_generation
}

spec fn is_open(folders: [Folder], folder: Int) -> Bool {
  0 <= folder < folders.size and folders[folder].generation != vacant_generation
}

spec fn is_hushed(folders: [Folder], folder: Int) -> Bool {
  not is_open(folders, folder) or folders[folder].is_hushed
}

// Each folder's node and its number lead to each other.
spec fn are_folders_numbered(nodes: [Node], folders: [Folder]) -> Bool {
  (every slot, node in nodes {
    node.folder == no_folder
      or (is_used(nodes, slot)
        and is_open(folders, node.folder)
        and folders[node.folder].slot == slot)
  })
    and every number, folder in folders {
      folder.generation == vacant_generation
        or (folder.generation >= first_folder_generation
          and folder.slot < nodes.size
          and nodes[folder.slot].folder == number)
    }
}

spec fn are_slots_vacant(nodes: [Node], vacant: [FileId]) -> Bool {
  have_distinct_indexes(vacant)
    and (every id in vacant {
      id.index < nodes.size and not is_used(nodes, id.index) and not id.is_folder()
    })
    and every node in nodes {
      node.generation < first_folder_generation
        and (node.generation != vacant_generation or not node.is_watched)
    }
}

spec fn are_numbers_vacant(folders: [Folder], vacant: [FileId]) -> Bool {
  have_distinct_indexes(vacant) and every id in vacant {
    id.index < folders.size and not is_open(folders, id.index) and id.is_folder()
  }
}

spec fn have_distinct_indexes(ids: [FileId]) -> Bool {
  every later in 0..ids.size {
    every earlier in 0..later { ids[earlier].index != ids[later].index }
  }
}

// Each entry of a folder is a file that says it's there.
spec fn are_entries_true(nodes: [Node], folders: [Folder], entries: Directories) -> Bool {
  every folder: FolderNumber {
    entries.members.has(folder) == is_open(folders, folder) and every file: Slot {
      if entries.position(folder, file) is some(position) {
        is_used(nodes, file)
          and file != root_slot
          and nodes[file].parent == folder
          and nodes[file].position == position
      }
    }
  }
}

spec fn differ_only_in_positions(now: [Node], was: [Node]) -> Bool {
  now.size == was.size
    and every slot, node in now { node == Node { ..was[slot], position: node.position } }
}

// Like the root, the loose file is in no folder.
spec fn Tree.is_whole_except(self, loose: Slot) -> Bool {
  is_used(@nodes, root_slot)
    and @is_folder(root_slot)
    and (if @departing is some(file) {
      is_used(@nodes, file) and not @is_folder(file)
    } else {
      true
    })
    and (every folder: FolderNumber { @entries.position(folder, loose) is none })
    and every file: Slot {
      @is_stamp_true(file) and (not is_used(@nodes, file) or @is_in_place(file, loose))
    }
}

spec fn Tree.is_in_place(self, file: Slot, loose: Slot) -> Bool {
  require file < @nodes.size

  node = @nodes[file]
  (file == root_slot or file == loose or @entries.position(node.parent, file) is not none)
    and (node.folder == no_folder or not node.is_watched or not is_hushed(@folders, node.folder))
}

spec fn Tree.is_stamp_true(self, file: Slot) -> Bool {
  short = @stamps.short_generation(file)
  if short != 0 and not (file < @nodes.size and @nodes[file].generation == short) { return false }
  if @quiet(file) == not_quiet { return true }
  if not is_used(@nodes, file) or file == @departing { return false }
  node = @nodes[file]
  is_plain = node.folder == no_folder and not node.is_watched and is_hushed(@folders, node.parent)
  is_plain or @quiet(file) != all_quiet
}

// A stamp is only all quiet if neither its file nor the folder that it's in is watched.
pub proof fn all_quiet_is_unwatched(files: Tree, file: Slot) {
  require files.is_whole(), files.quiet(file) == all_quiet
  claim files.standing(file) is some(now)
    and not now.is_watched
    and now.parent is some(parent)
    and files.is_hushed(parent)
    and every other: Slot {
      if files.standing(other) is some(outer) and outer.folder == now.parent {
        not outer.is_watched
      }
    }
}

pub proof fn files_differ(files: Tree, file: Slot) {
  claim every other: Slot {
    if other != file
        and files.standing(file) is some(one)
        and files.standing(other) is some(another) {
      one.link != another.link and (one.folder is none or one.folder != another.folder)
    }
  }
}

pub proof fn id_leads_back(files: Tree, file: Slot) {
  require files.standing(file) is not none
  claim files.slot_of(files.id_of(file)) == file
}

// Only folders that exist are nested, and just as their standings say.
pub proof fn nesting_is_true(files: Tree) {
  require files.is_whole()
  claim every file: Slot {
    if files.standing(file) is some(now) and now.folder is some(folder) {
      files.outer(folder) == now.parent
    }
  }

  claim every folder: FolderNumber {
    if files.outer(folder) is not none { files.has_folder(folder) }
  }

  claim every file: Slot {
    if files.standing(file)?.parent is some(folder) { files.has_folder(folder) }
  }
}

pub proof fn removable_is_leaf(files: Tree, file: Slot) {
  require files.is_whole(), files.can_remove(file)
  claim if files.standing(file)?.folder is some(folder) {
    (every other: Slot { files.standing(other)?.parent != folder })
      and every inner: FolderNumber { files.outer(inner) != folder }
  }

  nesting_is_true(files)
}
