// Which watches hear of a file: those on the folder that it's in, the tree watches above that, and
// those on the file itself.

import ./inbox { News, listener_of }
import ./lineage { Lineage }
import ./reach { are_marked, entry_listener, if_tree, listener_above, listener_from }
import ./records { Change, Kind, WatchId }
import ./runs { Subject }
import ./stamps { all_quiet, is_repeat }
import ./task_table { TaskId, TaskTable }
import ./trail { Trail }
import ./tree { FolderNumber, Slot, Tree }
import ./watch_table { Target, Watch, WatchTable, has_one_per_task, watch_among }

pub fn target_of(files: Tree, file: Slot) -> Target {
  claim if files.standing(file) is not none { result == own_target(files, file) }

  if files.as_folder(file) is some(folder) { :folder(folder) } else { :file(file) }
}

pub spec fn own_target(files: Tree, file: Slot) -> Target? {
  standing = try files.standing(file)
  if standing.folder is some(folder) { Target.folder(folder) } else { Target.file(file) }
}

pub spec fn own_watch(files: Tree, watches: WatchTable, file: Slot, task: TaskId) -> Watch? {
  watches.watch_of(try own_target(files, file), task)
}

pub spec fn folder_listener(
  files: Tree,
  lineage: Lineage,
  watches: WatchTable,
  file: Slot,
  task: TaskId,
  kind: Kind,
) -> WatchId? {
  entry_listener(lineage, watches, try (try files.standing(file)).parent, task, kind)
}

pub spec fn keep_listeners(
  files: Tree,
  was: Lineage,
  had: WatchTable,
  now: Lineage,
  has: WatchTable,
) -> Bool {
  every file: Slot {
    every task: TaskId {
      every kind: Kind {
        folder_listener(files, now, has, file, task, kind)
          == folder_listener(files, was, had, file, task, kind)
      }
    }
  }
}

pub spec fn gain_no_listeners(
  files: Tree,
  was: Lineage,
  had: WatchTable,
  now: Lineage,
  has: WatchTable,
) -> Bool {
  every file: Slot {
    every task: TaskId {
      every kind: Kind {
        listener = folder_listener(files, now, has, file, task, kind)
        listener is none or listener == folder_listener(files, was, had, file, task, kind)
      }
    }
  }
}

// Every watch is on a file that exists, and whose flag says that it's watched.
pub spec fn are_flagged(files: Tree, watches: WatchTable) -> Bool {
  every target: Target {
    watches.is_unwatched(target) or any file: Slot {
      own_target(files, file) == target and files.standing(file)?.is_watched == true
    }
  }
}

// The watches that tasks hold are just those on the files.
pub spec fn are_held(files: Tree, watches: WatchTable, tasks: TaskTable) -> Bool {
  every file: Slot {
    every task: TaskId {
      every id: WatchId {
        (tasks.watched(task, id) == file) == (own_watch(files, watches, file, task)?.id == id)
      }
    }
  }
}

// Takes a task's watch off a file.
fn detach(
  edit files: Tree,
  edit lineage: Lineage,
  edit watches: WatchTable,
  file: Slot,
  task: TaskId,
) {
  proved require files.is_whole()
    and files.standing(file) is not none
    and are_flagged(files, watches)
  proved require lineage.follows(files, changed: none) and are_marked(lineage, watches)
  claim files.is_whole() and are_flagged(files, watches) and files.only_flags(old files)
  claim files.adds_no_repeats(old files) and files.renews_no_links(old files)
  claim lineage.follows(files, changed: none) and are_marked(lineage, watches)
  claim lineage.keeps_nesting(old lineage, changed: none)
  claim own_target(files, file) is some(target)
    and watches.only_sets(old watches, target, task, none)

  if watches.remove(target_of(files, file), task) { files.set_watched(file, false) }
  unmark_if_treeless(edit files, edit lineage, watches, file)
}

// The same, for a task that lives on, and whose tree watch further out may take over.
pub inline fn detach_and_hand_over(
  edit files: Tree,
  edit lineage: Lineage,
  edit watches: WatchTable,
  file: Slot,
  task: TaskId,
) {
  proved require files.is_whole()
    and files.standing(file) is not none
    and are_flagged(files, watches)
  proved require lineage.follows(files, changed: none) and are_marked(lineage, watches)
  claim gain_no_listeners(old files, old lineage, old watches, lineage, watches)
    or every other: Slot { not is_repeat(files.quiet(other)) }

  // What was a repeat to this watch is news to the one that takes over.
  if lineage.is_covered(files.as_folder(file)) { files.forget_repeats() }
  detach(edit files, edit lineage, edit watches, file, task)
  proof if not (old lineage).is_covered((old files).as_folder(file)) {
    nobody_takes_over(old files, old lineage, old watches, lineage, watches, file, task)
  }
}

// Takes all of a task's watches off their files, which are those in the list.
pub inline fn detach_all(
  edit files: Tree,
  edit lineage: Lineage,
  edit watches: WatchTable,
  take held: List<Slot>,
  task: TaskId,
) {
  proved require files.is_whole() and are_flagged(files, watches)
  proved require lineage.follows(files, changed: none) and are_marked(lineage, watches)
  proved require every file: Slot {
    held.has(file) == (own_watch(files, watches, file, task) is not none)
  }

  claim files.is_whole() and are_flagged(files, watches) and files.only_flags(old files)
  claim files.adds_no_repeats(old files) and files.renews_no_links(old files)
  claim lineage.follows(files, changed: none) and are_marked(lineage, watches)
  claim lineage.keeps_nesting(old lineage, changed: none)
  claim every target: Target {
    watches.watch_of(target, task) is none and every owner: TaskId {
      owner == task or watches.watch_of(target, owner) == (old watches).watch_of(target, owner)
    }
  }

  watched = lineage.outermost_first(files, held)
  for done, file in watched {
    invariant files.only_flags(old files) and files.adds_no_repeats(old files)
    invariant every slot: Slot {
      every owner: TaskId {
        is_gone = owner == task and watched[..done].has(slot)
        own_watch(files, watches, slot, owner)
          == if is_gone { none } else { own_watch(old files, old watches, slot, owner) }
      }
    }

    detach(edit files, edit lineage, edit watches, file, task)
  }
}

// Takes watches that have left their file out of their tasks' lists too.
pub inline fn take_from_tasks(ended: [Watch], edit tasks: TaskTable) {
  for done, watch in ended {
    invariant tasks.keeps_tasks(old tasks)
      and every task: TaskId { tasks.inbox(task) == (old tasks).inbox(task) }
    invariant every task: TaskId {
      every id: WatchId {
        is_gone = ended[..done].any(other => other.task == task and other.id == id)
        tasks.watched(task, id) == if is_gone { none } else { (old tasks).watched(task, id) }
      }
    }

    _ = tasks.remove_watch(watch.task, watch.id) catch _ { panic("a task lists all its watches") }
  }
}

// A folder stops being a top when its last tree watch is ended or replaced.
pub fn unmark_if_treeless(
  edit files: Tree,
  edit lineage: Lineage,
  watches: WatchTable,
  file: Slot,
) {
  proved require files.is_whole() and files.standing(file) is not none
  proved require lineage.follows(files, changed: none) and are_marked(lineage, watches)
  claim lineage.follows(files, changed: none) and are_marked(lineage, watches)
  claim files.only_restamps(old files) and lineage.keeps_nesting(old lineage, changed: none)

  folder = files.as_folder(file) else return
  if lineage.is_top(folder) and not watches.has_tree_watch(folder) {
    lineage.set_top(edit files, folder, false)
  }
}

// Tells the watches on the folder that the file is in, and then the tree watches above it.
pub inline fn tell_folder(
  files: Tree,
  lineage: Lineage,
  watches: WatchTable,
  edit tasks: TaskTable,
  file: Slot,
  kind: Kind,
  cookie: u64 = 0,
  subject: Subject? = none,
) {
  proved require files.standing(file) is not none and are_marked(lineage, watches)
  claim tasks.only_hears(old tasks) and every task: TaskId {
    listener = folder_listener(files, lineage, watches, file, task, kind)
    tasks.inbox(task)
      .follows_news((old tasks).inbox(task), listener, News { kind, cookie, link: subject?.link })
  }

  folder = files.parent(file) else return
  if watches.on(:folder(folder)) is some(list) and list.wants(kind) {
    broadcast(files.change(file, kind, cookie), subject, list.watches, edit tasks)
  }

  proof reach.uncovered_is_unheard(lineage, watches, folder)
  if lineage.is_covered(folder) {
    tell_trees(files, lineage, watches, edit tasks, file, kind, cookie, subject)
  }
}

// Tells the tree watches above the file's folder, nearest first. A task only hears through the
// first of its watches that wants the change, which may be the one on that folder.
fn tell_trees(
  files: Tree,
  lineage: Lineage,
  watches: WatchTable,
  edit tasks: TaskTable,
  file: Slot,
  kind: Kind,
  cookie: u64,
  subject: Subject?,
) {
  proved require files.standing(file) is not none and are_marked(lineage, watches)
  spec news = News { kind, cookie, link: subject?.link }
  claim tasks.only_hears(old tasks) and every task: TaskId {
    listener = distant_listener(files, lineage, watches, file, task, kind)
    tasks.inbox(task).follows_news((old tasks).inbox(task), listener, news)
  }

  folder = files.parent(file) else panic("a covered file is in a folder")
  proof reach.skips_to_top(lineage, watches, folder)
  var next = lineage.top_above(folder)
  if next is none { return }

  change = files.change(file, kind, cookie)
  var told = watches.tasks_wanting(folder, kind)
  var trail = Trail(folder, change.padded_name[..change.name_size])
  while next is some(top) {
    invariant tasks.only_hears(old tasks) and every task: TaskId {
      listener = distant_listener(files, lineage, watches, file, task, kind)
      if next is none or told.has(task) {
        tasks.inbox(task).follows_news((old tasks).inbox(task), listener, news)
      } else {
        tasks.inbox(task) == (old tasks).inbox(task)
          and listener == listener_from(lineage, watches, next, task, kind)
      }
    }

    proof reach.skips_to_top(lineage, watches, top)
    next = lineage.top_above(top)
    list = watches.on(:folder(top)) else panic("a top has watches")
    prove every task: TaskId {
      watch_among(list.watches, task) == watches.watch_of(:folder(top), task)
    }

    if not list.wants(kind) { continue }

    tell_top(
      files,
      lineage,
      top,
      edit trail,
      change,
      subject,
      list.watches,
      edit tasks,
      edit told,
      is_last: next is none,
    )
  }
}

// The task's listener, unless that's its watch on the file's own folder.
spec fn distant_listener(
  files: Tree,
  lineage: Lineage,
  watches: WatchTable,
  file: Slot,
  task: TaskId,
  kind: Kind,
) -> WatchId? {
  folder = try (try files.standing(file)).parent
  if listener_of(watches.watch_of(:folder(folder), task), kind) is not none { return none }
  listener_above(lineage, watches, folder, task, kind)
}

// Tells one folder's tree watches, but passes over those whose tasks have been told. The path is
// only built if some watch needs it.
inline fn tell_top(
  files: Tree,
  lineage: Lineage,
  top: FolderNumber,
  edit trail: Trail,
  change: Change,
  subject: Subject?,
  watches: [Watch],
  edit tasks: TaskTable,
  edit told: Set<TaskId>,
  is_last: Bool,
) {
  spec news = News { kind: change.kind, cookie: change.cookie, link: subject?.link }
  proved require has_one_per_task(watches)
  claim tasks.only_hears(old tasks) and every task: TaskId {
    listener = if (old told).has(task) {
      none
    } else {
      listener_of(if_tree(watch_among(watches, task)), change.kind)
    }

    tasks.inbox(task).follows_news((old tasks).inbox(task), listener, news)
      and (is_last or told.has(task) == ((old told).has(task) or listener is not none))
  }

  for done, watch in watches {
    invariant tasks.only_hears(old tasks) and every task: TaskId {
      is_done = watches[..done].any(earlier => earlier.task == task)
      listener = listener_of(if_tree(watch_among(watches, task)), change.kind)
      if is_done and not (old told).has(task) {
        tasks.inbox(task).follows_news((old tasks).inbox(task), listener, news)
          and (is_last or told.has(task) == (listener is not none))
      } else {
        tasks.inbox(task) == (old tasks).inbox(task) and told.has(task) == (old told).has(task)
      }
    }

    if not watch.is_tree or not watch.wants(change.kind) { continue }
    if told.has(watch.task) {
      tasks.pass_over(watch.task, watch.id)
      continue
    }

    trail.climb_to(files, lineage, top)
    tell_by_trail(trail, change, subject, watch, edit tasks)

    // Most files are in just one tree, and then the set needn't allocate.
    if not is_last { told.add(watch.task) }
  }
}

fn tell_by_trail(
  trail: Trail,
  change: Change,
  subject: Subject?,
  watch: Watch,
  edit tasks: TaskTable,
) {
  spec news = News { kind: change.kind, cookie: change.cookie, link: subject?.link }
  claim tasks.only_hears(old tasks)
  claim if trail.path() is not none { TaskTable.lose never called }
  claim tasks.inbox(watch.task).follows_news((old tasks).inbox(watch.task), watch.id, news)
  claim every task: TaskId {
    task == watch.task or tasks.inbox(task) == (old tasks).inbox(task)
  }

  path = trail.path() else return tasks.lose(watch.task, change.kind, change.cookie)
  tasks.deliver(
    watch.task,
    Change { ..change, padded_name: path, name_size: u16(path.size) },
    watch.id,
    subject.map(about => Subject { ..about, last_move_between: trail.last_move }),
  )
}

// Tells the watches on the file itself.
pub inline fn tell_file(
  files: Tree,
  watches: WatchTable,
  edit tasks: TaskTable,
  file: Slot,
  kind: Kind,
  cookie: u64 = 0,
  subject: Subject? = none,
) {
  proved require files.standing(file) is not none and are_flagged(files, watches)
  claim tasks.only_hears(old tasks) and every task: TaskId {
    listener = listener_of(own_watch(files, watches, file, task), kind)
    tasks.inbox(task)
      .follows_news((old tasks).inbox(task), listener, News { kind, cookie, link: subject?.link })
  }

  // A file without the flag has no watches to tell.
  proof unflagged_is_unwatched(files, watches, file)
  if files.is_watched(file) {
    tell_watched_file(files, watches, edit tasks, file, kind, cookie, subject)
  }
}

fn tell_watched_file(
  files: Tree,
  watches: WatchTable,
  edit tasks: TaskTable,
  file: Slot,
  kind: Kind,
  cookie: u64,
  subject: Subject?,
) {
  list = watches.on(target_of(files, file)) else panic("a watched file has watches")
  if not list.wants(kind) { return }
  change = Change { kind, is_folder: files.is_folder(file), cookie }
  broadcast(change, subject, list.watches, edit tasks)
}

inline fn broadcast(change: Change, subject: Subject?, watches: [Watch], edit tasks: TaskTable) {
  spec news = News { kind: change.kind, cookie: change.cookie, link: subject?.link }
  proved require has_one_per_task(watches)
  claim tasks.only_hears(old tasks) and every task: TaskId {
    listener = listener_of(watch_among(watches, task), change.kind)
    tasks.inbox(task).follows_news((old tasks).inbox(task), listener, news)
  }

  for done, watch in watches {
    invariant tasks.only_hears(old tasks) and every task: TaskId {
      is_done = watches[..done].any(earlier => earlier.task == task)
      listener = listener_of(watch_among(watches, task), change.kind)
      if is_done {
        tasks.inbox(task).follows_news((old tasks).inbox(task), listener, news)
      } else {
        tasks.inbox(task) == (old tasks).inbox(task)
      }
    }

    if watch.wants(change.kind) { tasks.deliver(watch.task, change, watch.id, subject) }
  }
}

pub proof fn unflagged_is_unwatched(files: Tree, watches: WatchTable, file: Slot) {
  require are_flagged(files, watches)
  claim if files.standing(file)?.is_watched != true {
    every task: TaskId { own_watch(files, watches, file, task) is none }
  }
}

pub proof fn all_quiet_has_no_watches(
  files: Tree,
  lineage: Lineage,
  watches: WatchTable,
  file: Slot,
) {
  require files.is_whole(), are_flagged(files, watches)
  require lineage.follows(files, changed: none), are_marked(lineage, watches)
  claim if files.quiet(file) == all_quiet {
    every task: TaskId {
      own_watch(files, watches, file, task) is none and every kind: Kind {
        folder_listener(files, lineage, watches, file, task, kind) is none
      }
    }
  }

  // The stamp answers for the flags of the file and its folder, and they answer for the watches.
  if files.quiet(file) == all_quiet { tree.all_quiet_is_unwatched(files, file) }
  if files.standing(file)?.parent is some(folder) {
    reach.uncovered_is_unheard(lineage, watches, folder)
  }
}

pub proof fn targets_differ(files: Tree, file: Slot) {
  claim every other: Slot {
    if other != file and own_target(files, other) is some(target) {
      own_target(files, file) != target
    }
  }
}

// When a watch ends on a file, or on a folder outside any watched tree, no other takes its place.
proof fn nobody_takes_over(
  files: Tree,
  was: Lineage,
  had: WatchTable,
  now: Lineage,
  has: WatchTable,
  file: Slot,
  task: TaskId,
) {
  require are_marked(was, had), now.keeps_nesting(was, changed: none)
  require own_target(files, file) is some(target) and has.only_sets(had, target, task, none)
  require if files.standing(file)?.folder is some(folder) {
    was.top_of(folder) is none
  } else {
    true
  }

  claim gain_no_listeners(files, was, had, now, has)

  if files.standing(file)?.folder is some(folder) { reach.uncovered_is_unheard(was, had, folder) }
  reach.listeners_stay(was, had, now, has, none)
  prove every other: TaskId { reach.differ_at_leaf(was, had, now, has, other, none) }
}

pub proof fn ended_hears_nothing(
  files: Tree,
  lineage: Lineage,
  watches: WatchTable,
  tasks: TaskTable,
  task: TaskId,
  watch: WatchId,
) {
  require are_flagged(files, watches), are_held(files, watches, tasks)
  require tasks.watched(task, watch) is none
  claim every file: Slot {
    own_watch(files, watches, file, task)?.id != watch and every kind: Kind {
      folder_listener(files, lineage, watches, file, task, kind) != watch
    }
  }
}
