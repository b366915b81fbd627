// Which watches hear of a file: those on the folder that it's in, the tree watches above that, and
// those on the file itself.

import ./event_queue { Subject }
import ./inbox { News, listener_of }
import ./lineage { Lineage }
import ./records { Change, Kind, WatchId }
import ./stamps { all_quiet }
import ./task_table { TaskId, TaskTable }
import ./trail { Trail }
import ./tree { FolderNumber, Slot, Tree }
import ./watch_table { Target, Watch, WatchTable, has_one_per_task, watch_among }

pub fn target_of(files: Tree, file: Slot) -> Target {
  claim if files.standing(file) is not none { result == own_target(files, file) }

  if files.as_folder(file) is some(folder) { :folder(folder) } else { :file(file) }
}

pub spec fn own_target(files: Tree, file: Slot) -> Target? {
  standing = try files.standing(file)
  if standing.folder is some(folder) { Target.folder(folder) } else { Target.file(file) }
}

pub spec fn own_watch(files: Tree, watches: WatchTable, file: Slot, task: TaskId) -> Watch? {
  watches.watch_of(try own_target(files, file), task)
}

pub spec fn folder_watch(files: Tree, watches: WatchTable, file: Slot, task: TaskId) -> Watch? {
  watches.watch_of(:folder(try (try files.standing(file)).parent), task)
}

// Every watch is on a file that exists, and whose flag says that it's watched.
pub spec fn are_flagged(files: Tree, watches: WatchTable) -> Bool {
  every target: Target {
    watches.is_unwatched(target) or any file: Slot {
      own_target(files, file) == target and files.standing(file)?.is_watched == true
    }
  }
}

// The watches that tasks hold are just those on the files.
pub spec fn are_held(files: Tree, watches: WatchTable, tasks: TaskTable) -> Bool {
  every file: Slot {
    every task: TaskId {
      every id: WatchId {
        (tasks.watched(task, id) == file) == (own_watch(files, watches, file, task)?.id == id)
      }
    }
  }
}

// Takes a task's watch off a file.
pub fn detach(
  edit files: Tree,
  edit lineage: Lineage,
  edit watches: WatchTable,
  file: Slot,
  task: TaskId,
) {
  proved require files.is_whole()
    and files.standing(file) is not none
    and are_flagged(files, watches)
  claim files.is_whole() and are_flagged(files, watches) and files.only_flags(old files)
  claim files.adds_no_repeats(old files)
  claim own_target(files, file) is some(target)
    and watches.only_sets(old watches, target, task, none)

  if watches.remove(target_of(files, file), task) { files.set_watched(file, false) }
  unmark_if_treeless(edit files, edit lineage, watches, file)
}

// A folder stops being a top when its last tree watch is ended or replaced.
pub fn unmark_if_treeless(
  edit files: Tree,
  edit lineage: Lineage,
  watches: WatchTable,
  file: Slot,
) {
  folder = files.as_folder(file) else return
  if lineage.is_top(folder) and not watches.has_tree_watch(folder) {
    lineage.set_top(edit files, folder, false)
  }
}

// Tells the watches on the folder that the file is in, and then the tree watches above it.
pub inline fn tell_folder(
  files: Tree,
  lineage: Lineage,
  watches: WatchTable,
  edit tasks: TaskTable,
  file: Slot,
  kind: Kind,
  cookie: u64 = 0,
  subject: Subject? = none,
) {
  proved require files.standing(file) is not none
  claim tasks.only_hears(old tasks) and every task: TaskId {
    listener = listener_of(folder_watch(files, watches, file, task), kind)
    tasks.inbox(task)
      .follows_news((old tasks).inbox(task), listener, News { kind, cookie, link: subject?.link })
  }

  folder = files.parent(file) else return
  if watches.on(:folder(folder)) is some(list) and list.wants(kind) {
    broadcast(files.change(file, kind, cookie), subject, list.watches, edit tasks)
  }

  if lineage.is_covered(folder) {
    tell_trees(files, lineage, watches, edit tasks, file, kind, cookie, subject)
  }
}

// Tells the tree watches above the file's folder, nearest first. A task only hears through the
// first of its watches that wants the change, which may be the one on that folder.
fn tell_trees(
  files: Tree,
  lineage: Lineage,
  watches: WatchTable,
  edit tasks: TaskTable,
  file: Slot,
  kind: Kind,
  cookie: u64,
  subject: Subject?,
) {
  folder = files.parent(file) else return
  var next = lineage.top_above(folder)
  if next is none { return }

  change = files.change(file, kind, cookie)
  var told = watches.tasks_wanting(folder, kind)
  var trail = Trail(folder, change.padded_name[..change.name_size])
  while next is some(top) {
    next = lineage.top_above(top)
    list = watches.on(:folder(top)) else panic("a top has watches")
    if not list.wants(kind) { continue }

    trail.climb_to(files, lineage, top)
    for watch in list.watches {
      if not watch.is_tree or not watch.wants(kind) or told.has(watch.task) { continue }
      tell_by_trail(trail, change, subject, watch, edit tasks)

      // Most files are in just one tree, and then the set needn't allocate.
      if next is not none { told.add(watch.task) }
    }
  }
}

fn tell_by_trail(
  trail: Trail,
  change: Change,
  subject: Subject?,
  watch: Watch,
  edit tasks: TaskTable,
) {
  path = trail.path() else return tasks.lose(watch.task, change.kind, change.cookie)
  tasks.deliver(
    watch.task,
    Change { ..change, padded_name: path, name_size: u16(path.size) },
    watch.id,
    subject.map(about => Subject { ..about, last_move_between: trail.last_move }),
  )
}

// Tells the watches on the file itself.
pub inline fn tell_file(
  files: Tree,
  watches: WatchTable,
  edit tasks: TaskTable,
  file: Slot,
  kind: Kind,
  cookie: u64 = 0,
  subject: Subject? = none,
) {
  proved require files.standing(file) is not none and are_flagged(files, watches)
  claim tasks.only_hears(old tasks) and every task: TaskId {
    listener = listener_of(own_watch(files, watches, file, task), kind)
    tasks.inbox(task)
      .follows_news((old tasks).inbox(task), listener, News { kind, cookie, link: subject?.link })
  }

  // A file without the flag has no watches to tell.
  proof unflagged_is_unwatched(files, watches, file)
  if files.is_watched(file) {
    tell_watched_file(files, watches, edit tasks, file, kind, cookie, subject)
  }
}

fn tell_watched_file(
  files: Tree,
  watches: WatchTable,
  edit tasks: TaskTable,
  file: Slot,
  kind: Kind,
  cookie: u64,
  subject: Subject?,
) {
  list = watches.on(target_of(files, file)) else panic("a watched file has watches")
  if not list.wants(kind) { return }
  change = Change { kind, is_folder: files.is_folder(file), cookie }
  broadcast(change, subject, list.watches, edit tasks)
}

inline fn broadcast(change: Change, subject: Subject?, watches: [Watch], edit tasks: TaskTable) {
  spec news = News { kind: change.kind, cookie: change.cookie, link: subject?.link }
  proved require has_one_per_task(watches)
  claim tasks.only_hears(old tasks) and every task: TaskId {
    listener = listener_of(watch_among(watches, task), change.kind)
    tasks.inbox(task).follows_news((old tasks).inbox(task), listener, news)
  }

  for done, watch in watches {
    invariant tasks.only_hears(old tasks) and every task: TaskId {
      is_done = watches[..done].any(earlier => earlier.task == task)
      listener = listener_of(watch_among(watches, task), change.kind)
      if is_done {
        tasks.inbox(task).follows_news((old tasks).inbox(task), listener, news)
      } else {
        tasks.inbox(task) == (old tasks).inbox(task)
      }
    }

    if watch.wants(change.kind) { tasks.deliver(watch.task, change, watch.id, subject) }
  }
}

pub proof fn unflagged_is_unwatched(files: Tree, watches: WatchTable, file: Slot) {
  require are_flagged(files, watches)
  claim if files.standing(file)?.is_watched != true {
    every task: TaskId { own_watch(files, watches, file, task) is none }
  }
}

pub proof fn all_quiet_has_no_watches(files: Tree, watches: WatchTable, file: Slot) {
  require files.is_whole(), are_flagged(files, watches)
  claim if files.quiet(file) == all_quiet {
    every task: TaskId {
      own_watch(files, watches, file, task) is none
        and folder_watch(files, watches, file, task) is none
    }
  }

  // The stamp answers for the flags of the file and its folder, and they answer for the watches.
  if files.quiet(file) == all_quiet { tree.all_quiet_is_unwatched(files, file) }
}

pub proof fn targets_differ(files: Tree, file: Slot) {
  claim every other: Slot {
    if other != file and own_target(files, other) is some(target) {
      own_target(files, file) != target
    }
  }
}
