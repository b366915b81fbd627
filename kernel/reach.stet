// Which of a task's watches should hear of a folder's entries. This climbs one folder at a time,
// and uses nothing that's cached. None of it is built into a program.

import ./inbox { listener_of }
import ./lineage { Lineage, top_is_inherited }
import ./records { Kind, WatchId }
import ./task_table { TaskId }
import ./tree { FolderNumber }
import ./watch_table { Watch, WatchTable }

// The task's watch on the folder if that wants this kind, or else its nearest tree watch that does.
pub spec fn entry_listener(
  lineage: Lineage,
  watches: WatchTable,
  folder: FolderNumber,
  task: TaskId,
  kind: Kind,
) -> WatchId? {
  listener_of(watches.watch_of(:folder(folder), task), kind)
    else listener_above(lineage, watches, folder, task, kind)
}

pub spec fn listener_above(
  lineage: Lineage,
  watches: WatchTable,
  folder: FolderNumber,
  task: TaskId,
  kind: Kind,
) -> WatchId? {
  decreases lineage.rank(folder)
  claim result is none
    or any top: FolderNumber { listener_of(tree_watch(watches, top, task), kind) == result }

  parent = try lineage.outer(folder)
  listener_of(tree_watch(watches, parent, task), kind)
    else listener_above(lineage, watches, parent, task, kind)
}

pub spec fn tree_watch(watches: WatchTable, folder: FolderNumber, task: TaskId) -> Watch? {
  if_tree(watches.watch_of(:folder(folder), task))
}

pub spec fn if_tree(watch: Watch?) -> Watch? {
  if watch?.is_tree == true { watch } else { none }
}

// Every folder with a tree watch is marked as a top.
pub spec fn are_marked(lineage: Lineage, watches: WatchTable) -> Bool {
  every folder: FolderNumber {
    every task: TaskId {
      tree_watch(watches, folder, task) is none or lineage.is_marked(folder)
    }
  }
}

// The listener at or above a top.
pub spec fn listener_from(
  lineage: Lineage,
  watches: WatchTable,
  top: FolderNumber?,
  task: TaskId,
  kind: Kind,
) -> WatchId? {
  folder = try top
  listener_of(tree_watch(watches, folder, task), kind)
    else listener_above(lineage, watches, folder, task, kind)
}

// Going straight to the next top skips no listener.
pub proof fn skips_to_top(lineage: Lineage, watches: WatchTable, folder: FolderNumber) {
  require are_marked(lineage, watches)
  decreases lineage.rank(folder)

  spec top = if lineage.outer(folder) is some(parent) { lineage.top_of(parent) } else { none }
  claim every task: TaskId {
    every kind: Kind {
      listener_above(lineage, watches, folder, task, kind)
        == listener_from(lineage, watches, top, task, kind)
    }
  }

  // A parent that isn't a top has no tree watch, and has the same top as its own parent.
  if lineage.outer(folder) is some(parent) {
    top_is_inherited(lineage, parent)
    skips_to_top(lineage, watches, parent)
  }
}

pub proof fn uncovered_is_unheard(lineage: Lineage, watches: WatchTable, folder: FolderNumber) {
  require are_marked(lineage, watches)
  claim if lineage.top_of(folder) is none {
    every task: TaskId {
      tree_watch(watches, folder, task) is none
        and every kind: Kind { listener_above(lineage, watches, folder, task, kind) is none }
    }
  }

  // A listener could only be at a top, and there's none above.
  skips_to_top(lineage, watches, folder)
}

// Apart from one that holds no others, folders nest as they did and have the task's same tree
// watches.
pub spec fn differ_at_leaf(
  was: Lineage,
  had: WatchTable,
  now: Lineage,
  has: WatchTable,
  task: TaskId,
  leaf: FolderNumber?,
) -> Bool {
  every folder: FolderNumber {
    (leaf is none or was.outer(folder) != leaf)
      and (folder == leaf
        or (now.outer(folder) == was.outer(folder)
          and tree_watch(has, folder, task) == tree_watch(had, folder, task)))
  }
}

proof fn keeps_listener(
  was: Lineage,
  had: WatchTable,
  now: Lineage,
  has: WatchTable,
  leaf: FolderNumber?,
  folder: FolderNumber,
  task: TaskId,
) {
  require differ_at_leaf(was, had, now, has, task, leaf), folder != leaf
  decreases was.rank(folder)
  claim every kind: Kind {
    listener_above(now, has, folder, task, kind) == listener_above(was, had, folder, task, kind)
  }

  if was.outer(folder) is some(parent) { keeps_listener(was, had, now, has, leaf, parent, task) }
}

// A folder that moves to where no tree watch reaches gives nothing a new listener.
pub proof fn listeners_only_leave(
  was: Lineage,
  now: Lineage,
  watches: WatchTable,
  moved: FolderNumber,
) {
  require now.keeps_nesting(was, changed: moved), are_marked(now, watches)
  require now.outer(moved) is some(parent) and now.top_of(parent) is none
  claim every folder: FolderNumber { has_no_new_listener(was, now, watches, folder) } by {
    gains_no_listener(was, now, watches, moved, folder)
  }
}

pub spec fn has_no_new_listener(
  was: Lineage,
  now: Lineage,
  watches: WatchTable,
  folder: FolderNumber,
) -> Bool {
  every task: TaskId {
    every kind: Kind {
      listener = listener_above(now, watches, folder, task, kind)
      listener is none or listener == listener_above(was, watches, folder, task, kind)
    }
  }
}

proof fn gains_no_listener(
  was: Lineage,
  now: Lineage,
  watches: WatchTable,
  moved: FolderNumber,
  folder: FolderNumber,
) {
  require now.keeps_nesting(was, changed: moved), are_marked(now, watches)
  require now.outer(moved) is some(parent) and now.top_of(parent) is none
  decreases now.rank(folder)
  claim has_no_new_listener(was, now, watches, folder)

  if folder == moved {
    skips_to_top(now, watches, folder)
  } else if now.outer(folder) is some(outer) {
    gains_no_listener(was, now, watches, moved, outer)
  }
}

// A task's listeners only depend on its tree watches and on how folders nest, and not on a folder
// that holds no others.
pub proof fn listeners_stay(
  was: Lineage,
  had: WatchTable,
  now: Lineage,
  has: WatchTable,
  leaf: FolderNumber?,
) {
  claim every task: TaskId {
    every folder: FolderNumber {
      if differ_at_leaf(was, had, now, has, task, leaf) and folder != leaf {
        every kind: Kind {
          listener_above(now, has, folder, task, kind)
            == listener_above(was, had, folder, task, kind)
        }
      }
    }
  } by {
    keeps_listener(was, had, now, has, leaf, folder, task)
  }
}
