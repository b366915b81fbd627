// The terms that Tree's claims are written in. None of this is built into a program.

part of tree

// All that decides who hears of a change to a file, and whether it's a repeat.
pub spec data Standing {
  link: Link,
  parent: FolderNumber?,
  folder: FolderNumber?,
  is_watched: Bool,
}

// This is none if the slot has no file.
pub spec fn Tree.standing(self, file: Slot) -> Standing? {
  opaque

  if not is_used(@nodes, file) or file == @departing { return none }
  Standing {
    link: @link_of(file),
    parent: @parent(file),
    folder: @as_folder(file),
    is_watched: @is_watched(file),
  }
}

pub spec fn Tree.only_changes(self, before: Tree, file: Slot) -> Bool {
  every other: Slot { other == file or @standing(other) == before.standing(other) }
}

// Only the files' flags have changed.
pub spec fn Tree.only_flags(self, before: Tree) -> Bool {
  every file: Slot {
    if @standing(file) is some(now) {
      before.standing(file) is some(was) and now == Standing { ..was, is_watched: now.is_watched }
    } else {
      before.standing(file) is none
    }
  }
}

pub spec fn Tree.has_folder(self, folder: FolderNumber) -> Bool {
  any file: Slot { @standing(file)?.folder == folder }
}

// The folder that a folder is in. This is none for the root, and for a number that isn't in use.
pub spec fn Tree.outer(self, folder: FolderNumber) -> FolderNumber? {
  opaque

  if is_open(@folders, folder) { @folder_parent(folder) } else { none }
}

pub spec fn Tree.keeps_nesting(self, before: Tree, changed: FolderNumber?) -> Bool {
  every folder: FolderNumber { folder == changed or @outer(folder) == before.outer(folder) }
}

// The folder's entries are allowed to be all quiet.
pub spec fn Tree.is_hushed(self, folder: FolderNumber) -> Bool {
  opaque

  is_hushed(@folders, folder)
}

pub spec fn Tree.only_hushes(self, before: Tree, hushed: FolderNumber?) -> Bool {
  every folder: FolderNumber {
    if @is_hushed(folder) { folder == hushed or before.is_hushed(folder) }
  }
}

pub spec fn Tree.keeps_folders(self, before: Tree) -> Bool {
  @keeps_nesting(before, changed: none) and @only_hushes(before, none)
}

// At most, files have become all quiet or stopped being quiet.
pub spec fn Tree.only_restamps(self, before: Tree) -> Bool {
  @is_whole()
    and @adds_no_repeats(before)
    and @renews_no_links(before)
    and @keeps_nesting(before, changed: none)
    and every file: Slot { @standing(file) == before.standing(file) }
}

pub spec fn Tree.is_named(self, file: Slot, name: Str) -> Bool {
  opaque

  file < @nodes.size and @names.holds(@nodes[file].name, name)
}

pub spec fn Tree.can_remove(self, file: Slot) -> Bool {
  opaque

  file != root_slot
    and @standing(file) is some(now)
    and if now.folder is some(folder) { @entries.members.get(folder)?.size() == 0 } else { true }
}

// The changes to a file that will be skipped.
pub spec fn Tree.quiet(self, file: Slot) -> Int { @stamps.quiet(file) }

pub spec fn Tree.skips(self, file: Slot, change: Quiet) -> Bool {
  @quiet(file) == change or @quiet(file) == all_quiet
}

pub spec fn Tree.adds_no_repeats(self, before: Tree) -> Bool {
  every file: Slot {
    if is_repeat(@quiet(file)) { @quiet(file) == before.quiet(file) }
  }
}

// No file has had this link yet.
pub spec fn Tree.is_fresh(self, link: Link) -> Bool {
  opaque

  id = link.file
  (size, vacant) = if id.is_folder() {
    (@folders.size, @vacant_folders)
  } else {
    (@nodes.size, @vacant)
  }

  if id.index >= size { return true }
  is_taken = if id.is_folder() { is_open(@folders, id.index) } else { is_used(@nodes, id.index) }
  if not is_taken {
    return vacant.any(next => next.index == id.index and next.generation <= id.generation)
  }

  slot = if id.is_folder() { @folders[id.index].slot } else { id.index }
  generation = if id.is_folder() { @folders[id.index].generation } else { @nodes[slot].generation }
  generation < id.generation
    or (generation == id.generation and @moves.total(slot, @nodes[slot].moves) < link.moves)
}

pub spec fn Tree.renews_no_links(self, before: Tree) -> Bool {
  every link: Link {
    if @is_fresh(link) { before.is_fresh(link) }
  }
}

// This holds between public calls: every file is in its folder, and every stamp is true.
pub spec fn Tree.is_whole(self) -> Bool {
  opaque

  @is_whole_except(root_slot)
}
