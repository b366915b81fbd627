// The terms that Kernel's claims are written in. None of this is built into a program.

part of fsnotify

spec fn Kernel.watch_on(self, file: Slot, task: TaskId) -> Watch? {
  own_watch(@files, @watches, file, task)
}

spec fn Kernel.inbox(self, task: TaskId) -> Inbox { @tasks.inbox(task) }

// The task's watch on the file, if it wants this kind.
spec fn Kernel.own_listener(self, file: Slot, task: TaskId, kind: Kind) -> WatchId? {
  listener_of(@watch_on(file, task), kind)
}

// The task's nearest watch that covers the file as an entry, and wants this kind.
spec fn Kernel.folder_listener(self, file: Slot, task: TaskId, kind: Kind) -> WatchId? {
  audience.folder_listener(@files, @lineage, @watches, file, task, kind)
}

spec fn Kernel.hears(self, file: Slot, task: TaskId, watch: WatchId, kind: Kind) -> Bool {
  @folder_listener(file, task, kind) == watch or @own_listener(file, task, kind) == watch
}

// Each watch that wants this write or attribute change has a notice to read, or else a record of it
// from since the file last moved, with no different event for the file after it.
spec fn Kernel.has_reported(self, file: Slot, kind: Kind) -> Bool {
  link = @files.standing(file)?.link else return true
  every task: TaskId {
    @inbox(task).covers(@folder_listener(file, task, kind), link, kind)
      and @inbox(task).covers(@own_listener(file, task, kind), link, kind)
  }
}

spec fn Kernel.creates(self, before: Kernel, file: FileId, folder: FileId) -> Bool {
  @files.slot_of(file) returns slot
    and before.files.standing(slot) is none
    and @puts_in(before, slot, folder)
}

spec fn Kernel.puts_in(self, before: Kernel, file: Slot, folder: FileId) -> Bool {
  before.files.slot_of(folder) returns slot
    and before.files.standing(slot)?.folder is some(number)
    and @files.standing(file)?.parent == number
}

// Each watch that wants it has heard of every file that has appeared, gone or moved.
spec fn Kernel.announces_changes(self, before: Kernel) -> Bool {
  every file: Slot {
    every task: TaskId {
      match (before.files.standing(file), @files.standing(file)) {
        (none, none) => true
        (none, some(_)) => @announces_creation(before, file, task)
        (some(_), none) => @announces_removal(before, file, task)
        (some(was), some(now)) =>
          (was.link == now.link and was.parent == now.parent) or @announces_move(before, file, task)
      }
    }
  }
}

spec fn Kernel.announces_creation(self, before: Kernel, file: Slot, task: TaskId) -> Bool {
  @inbox(task)
    .has_heard(before.inbox(task), @folder_listener(file, task, :created), News { kind: :created })
}

spec fn Kernel.announces_removal(self, before: Kernel, file: Slot, task: TaskId) -> Bool {
  (was, now) = (before.inbox(task), @inbox(task))
  now.has_heard(was, before.folder_listener(file, task, :deleted), News { kind: :deleted })
    and now.has_heard(was, before.own_listener(file, task, :self_deleted), News {
      kind: :self_deleted,
    })
}

spec fn Kernel.announces_move(self, before: Kernel, file: Slot, task: TaskId) -> Bool {
  (was, now, cookie) = (before.inbox(task), @inbox(task), @last_cookie)
  source = before.folder_listener(file, task, :moved_from)
  destination = @folder_listener(file, task, :moved_to)
  cookie > before.last_cookie
    and now.has_heard(was, source, News { kind: :moved_from, cookie })
    and now.has_heard(was, destination, News { kind: :moved_to, cookie })
    and now.has_heard(was, @own_listener(file, task, :self_moved), News {
      kind: :self_moved,
      cookie,
    })
    and now.pairs(source, destination, cookie)
}

spec fn repeat_of(kind: Kind) -> Quiet? {
  match kind {
    :modified => quiet_writes
    :attributes_changed => quiet_attributes
    else => none
  }
}

// Each task's unread records are as they were, and any new ones come after them.
spec fn Kernel.only_appends(self, before: Kernel) -> Bool {
  @last_cookie >= before.last_cookie and every task: TaskId {
    (was, now) = (before.inbox(task), @inbox(task))
    now.extends(was) and every record in now.records {
      was.records.has(record)
        or (before.wants(task, record.watch, record.kind) and @numbers(before, record))
    }
  }
}

spec fn Kernel.only_tells_of(self, before: Kernel, file: Slot) -> Bool {
  every task: TaskId {
    every record in @inbox(task).records {
      before.inbox(task).records.has(record) or @is_in_reach(before, file, task, record)
    }
  }
}

// The record is from a watch that hears this file, or one that the call removed. A creation or an
// arrival goes by where the file is now, and the others by where it was.
spec fn Kernel.is_in_reach(self, before: Kernel, file: Slot, task: TaskId, record: Record) -> Bool {
  opaque

  match record.kind {
    :created | :moved_to => @hears(file, task, record.watch, record.kind)
    :deleted | :self_deleted => any removed: Slot {
      @files.standing(removed) is none and before.hears(removed, task, record.watch, record.kind)
    }
    else => before.hears(file, task, record.watch, record.kind)
  }
}

// What the steps of a change have in common.
spec fn Kernel.only_reports(self, before: Kernel) -> Bool {
  @only_appends(before) and @tasks.keeps_tasks(before.tasks)
}

spec fn Kernel.wants(self, task: TaskId, watch: WatchId, kind: Kind) -> Bool {
  opaque

  @tasks.watched(task, watch) is some(file) and @own_listener(file, task, kind) == watch
}

spec fn Kernel.wants_no_more(self, before: Kernel) -> Bool {
  every task: TaskId {
    every watch: WatchId {
      every kind: Kind {
        if @wants(task, watch, kind) { before.wants(task, watch, kind) }
      }
    }
  }
}

// A move's records have the latest number, which is new in this call, and all others have 0.
spec fn Kernel.numbers(self, before: Kernel, record: Record) -> Bool {
  if record.kind is :moved_from | :moved_to | :self_moved {
    record.cookie == @last_cookie > before.last_cookie
  } else {
    record.cookie == 0
  }
}

spec fn Kernel.keeps_inboxes(self, before: Kernel, changed: TaskId?) -> Bool {
  @last_cookie == before.last_cookie
    and every task: TaskId { task == changed or @inbox(task) == before.inbox(task) }
}

spec fn Kernel.keeps_watches(self, before: Kernel) -> Bool {
  every file: Slot {
    every task: TaskId {
      @files.standing(file) is none or @watch_on(file, task) == before.watch_on(file, task)
    }
  }
}

spec fn Kernel.keeps_everything(self, before: Kernel) -> Bool {
  @keeps_inboxes(before, changed: none)
    and @keeps_watches(before)
    and @tasks.keeps_tasks(before.tasks)
    and every file: Slot { @files.standing(file) == before.files.standing(file) }
}

// The task has a watch on the file with these kinds and this reach, and every other watch is as it
// was.
spec fn Kernel.begins_watch(
  self,
  before: Kernel,
  file: Slot,
  task: TaskId,
  id: WatchId,
  kinds: [Kind],
  is_tree: Bool,
) -> Bool {
  watch = @watch_on(file, task) else return false
  wants_kinds = every kind: Kind {
    watch.wants(kind) == (kinds.has(kind) or kind is :self_deleted)
  }

  watch.id == id and watch.is_tree == is_tree and wants_kinds and every slot: Slot {
    every owner: TaskId {
      (slot == file and owner == task) or @watch_on(slot, owner) == before.watch_on(slot, owner)
    }
  }
}

// Just this watch of the task's has ended, or with no id, all of them.
spec fn Kernel.ends_watches(self, before: Kernel, task: TaskId, id: WatchId?) -> Bool {
  every file: Slot {
    every owner: TaskId {
      watch = before.watch_on(file, owner)
      has_ended = owner == task and (id is none or id == watch?.id)
      @watch_on(file, owner) == if has_ended { none } else { watch }
    }
  }
}

// The watch has ended, and the task has no unread record with its number.
spec fn Kernel.is_silent(self, task: TaskId, watch: WatchId) -> Bool {
  @tasks.is_retired(task, watch) and every record in @inbox(task).records { record.watch != watch }
}

spec fn Kernel.keeps_silent(self, before: Kernel, ended: TaskId?) -> Bool {
  every task: TaskId {
    every watch: WatchId {
      if task != ended and before.is_silent(task, watch) { @is_silent(task, watch) }
    }
  }
}
