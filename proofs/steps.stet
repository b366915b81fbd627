// Why the steps of Kernel's calls add up to its claims. None of this is built into a program.

part of fsnotify

proof fn watches_are_held(kernel: Kernel, task: TaskId) {
  claim every file: Slot {
    if kernel.watch_on(file, task) is some(watch) { kernel.tasks.watched(task, watch.id) == file }
  }
}

proof fn listeners_want(kernel: Kernel, file: Slot, kind: Kind) {
  claim every task: TaskId {
    every watch: WatchId {
      if kernel.hears(file, task, watch, kind) { kernel.wants(task, watch, kind) }
    }
  }
}

proof fn wants_stay(now: Kernel, was: Kernel) {
  require now.keeps_watches(was)
  claim now.wants_no_more(was)
}

proof fn silence_stays(now: Kernel, was: Kernel) {
  require now.only_reports(was)
  claim now.keeps_silent(was, ended: none)
}

// A change that stops at an all quiet stamp had nobody to tell.
proof fn all_quiet_has_no_listeners(kernel: Kernel, file: FileId) {
  claim if kernel.files.slot_of(file) returns slot
      and kernel.files.quiet(slot) == stamps.all_quiet {
    every task: TaskId {
      kernel.watch_on(slot, task) is none
        and every kind: Kind { kernel.folder_listener(slot, task, kind) is none }
    }
  }

  if kernel.files.slot_of(file) returns slot {
    audience.all_quiet_has_no_watches(kernel.files, kernel.lineage, kernel.watches, slot)
  }
}

// A file that can be removed holds nothing, so no entry's listener depends on its watches or on its
// place in the lineage.
proof fn removal_keeps_listeners(start: Kernel, now: Lineage, has: WatchTable, file: Slot) {
  spec leaf = start.files.standing(file)?.folder

  require start.files.can_remove(file), now.keeps_nesting(start.lineage, changed: leaf)
  require own_target(start.files, file) is some(target) and has.only_clears(start.watches, target)

  claim keep_listeners(start.files, start.lineage, start.watches, now, has)

  tree.removable_is_leaf(start.files, file)
  prove every task: TaskId {
    reach.differ_at_leaf(start.lineage, start.watches, now, has, task, leaf)
  }

  reach.listeners_stay(start.lineage, start.watches, now, has, leaf)
}

// A departure, an arrival and the file's own record announce a move, and tell of nothing else.
proof fn move_is_announced(
  start: Kernel,
  departed: TaskTable,
  arrived: TaskTable,
  end: Kernel,
  file: Slot,
) {
  spec cookie = end.last_cookie

  require cookie > start.last_cookie, end.keeps_watches(start)
  require every task: TaskId {
    source = start.folder_listener(file, task, :moved_from)
    destination = end.folder_listener(file, task, :moved_to)
    own = end.own_listener(file, task, :self_moved)
    (first, second) = (departed.inbox(task), arrived.inbox(task))
    first.follows_news(start.inbox(task), source, News { kind: :moved_from, cookie })
      and second.follows_news(first, destination, News { kind: :moved_to, cookie })
      and end.inbox(task).follows_news(second, own, News { kind: :self_moved, cookie })
  }

  claim every task: TaskId { end.announces_move(start, file, task) }
  claim end.only_tells_of(start, file) and end.only_appends(start)

  listeners_want(start, file, :moved_from)
  listeners_want(end, file, :moved_to)
  listeners_want(end, file, :self_moved)
  wants_stay(end, start)
  prove every task: TaskId {
    every record in end.inbox(task).records {
      start.inbox(task).records.has(record)
        or (record.cookie == cookie and match record.kind {
          :moved_from => start.hears(file, task, record.watch, :moved_from)
          :moved_to => end.hears(file, task, record.watch, :moved_to)
          :self_moved => end.hears(file, task, record.watch, :self_moved)
          else => false
        })
    }
  }

  prove every task: TaskId {
    end.announces_move(start, file, task) and end.inbox(task).extends(start.inbox(task))
  } by {
    inbox.hears_move(
      start.inbox(task),
      departed.inbox(task),
      arrived.inbox(task),
      end.inbox(task),
      start.folder_listener(file, task, :moved_from),
      end.folder_listener(file, task, :moved_to),
      cookie,
    )
  }
}

// Removing the file that had the name can't put the destination inside the folder that's moving.
proof fn place_stays_outside(
  start: Kernel,
  cleared: Kernel,
  file: Slot,
  destination: FolderNumber,
) {
  require cleared.lineage.only_loses(start.lineage)
  claim if cleared.files.standing(file)?.folder is some(moved) {
    start.lineage.descends(destination, moved) or not cleared.lineage.descends(destination, moved)
  }

  // Each folder that's above the destination now was above it before.
  if cleared.files.standing(file)?.folder is some(moved)
      and not start.lineage.descends(destination, moved) {
    lineage.stays_outside(start.lineage, cleared.lineage, destination, moved)
  }
}

// Each file that's left is heard by the same watches as before.
spec fn Kernel.keeps_listeners(self, before: Kernel) -> Bool {
  @keeps_watches(before) and every file: Slot {
    every task: TaskId {
      every kind: Kind {
        @files.standing(file) is none
          or @folder_listener(file, task, kind) == before.folder_listener(file, task, kind)
      }
    }
  }
}

// A move may first remove the file that has the name. What each of those two steps announces is
// announced by the whole call.
proof fn move_follows_removal(start: Kernel, cleared: Kernel, end: Kernel, file: Slot) {
  require cleared.only_reports(start), cleared.keeps_listeners(start)
  require cleared.last_cookie == start.last_cookie, cleared.files.standing(file) is not none
  require end.only_reports(cleared), every task: TaskId { end.announces_move(cleared, file, task) }

  claim end.only_reports(start) and end.keeps_silent(start, ended: none)
  claim every task: TaskId {
    every record in end.inbox(task).records {
      if end.is_in_reach(cleared, file, task, record) { end.is_in_reach(start, file, task, record) }
    }
  }

  claim every task: TaskId {
    end.announces_move(start, file, task) and every other: Slot {
      if cleared.announces_removal(start, other, task) { end.announces_removal(start, other, task) }
    }
  } by {
    inbox.stays_heard(start.inbox(task), start.inbox(task), cleared.inbox(task), end.inbox(task))
    inbox.stays_heard(start.inbox(task), cleared.inbox(task), end.inbox(task), end.inbox(task))
  }

  // Only a watch that was held has a new record.
  wants_stay(cleared, start)
  silence_stays(end, start)
}
