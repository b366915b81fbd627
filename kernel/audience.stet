// Which watches hear of a file: those on the folder that it's in, and those on the file itself.

import ./records { WatchId }
import ./task_table { TaskId, TaskTable }
import ./tree { Slot, Tree }
import ./watch_table { Target, Watch, WatchTable }

pub fn target_of(files: Tree, file: Slot) -> Target {
  claim if files.standing(file) is not none { result == own_target(files, file) }

  if files.as_folder(file) is some(folder) { :folder(folder) } else { :file(file) }
}

pub spec fn own_target(files: Tree, file: Slot) -> Target? {
  standing = try files.standing(file)
  if standing.folder is some(folder) { Target.folder(folder) } else { Target.file(file) }
}

pub spec fn own_watch(files: Tree, watches: WatchTable, file: Slot, task: TaskId) -> Watch? {
  watches.watch_of(try own_target(files, file), task)
}

// Every watch is on a file that exists, and whose flag says that it's watched.
pub spec fn are_flagged(files: Tree, watches: WatchTable) -> Bool {
  every target: Target {
    watches.is_unwatched(target) or any file: Slot {
      own_target(files, file) == target and files.standing(file)?.is_watched == true
    }
  }
}

// The watches that tasks hold are just those on the files.
pub spec fn are_held(files: Tree, watches: WatchTable, tasks: TaskTable) -> Bool {
  every file: Slot {
    every task: TaskId {
      every id: WatchId {
        (tasks.watched(task, id) == file) == (own_watch(files, watches, file, task)?.id == id)
      }
    }
  }
}

// Takes a task's watch off a file.
pub fn detach(edit files: Tree, edit watches: WatchTable, file: Slot, task: TaskId) {
  proved require files.is_whole()
    and files.standing(file) is not none
    and are_flagged(files, watches)
  claim files.is_whole() and are_flagged(files, watches) and files.only_flags(old files)
  claim files.adds_no_repeats(old files)
  claim own_target(files, file) is some(target)
    and watches.only_sets(old watches, target, task, none)

  if watches.remove(target_of(files, file), task) { files.set_watched(file, false) }
  prove every other: Slot { own_target(files, other) == own_target(old files, other) }
}

pub proof fn targets_differ(files: Tree, file: Slot) {
  claim every other: Slot {
    if other != file and own_target(files, other) is some(target) {
      own_target(files, file) != target
    }
  }

  tree.files_differ(files, file)
}
