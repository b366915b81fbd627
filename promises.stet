// The terms that Kernel's claims are written in. None of this is built into a program.

part of fsnotify

spec fn Kernel.watch_on(self, file: Slot, task: TaskId) -> Watch? {
  own_watch(@files, @watches, file, task)
}

spec fn Kernel.keeps_watches(self, before: Kernel) -> Bool {
  every file: Slot {
    every task: TaskId {
      @files.standing(file) is none or @watch_on(file, task) == before.watch_on(file, task)
    }
  }
}

// The task has a watch on the file for these kinds, and every other watch is as it was.
spec fn Kernel.begins_watch(
  self,
  before: Kernel,
  file: Slot,
  task: TaskId,
  id: WatchId,
  kinds: [Kind],
) -> Bool {
  watch = @watch_on(file, task) else return false
  wants_kinds = every kind: Kind {
    watch.wants(kind) == (kinds.has(kind) or kind is :self_deleted)
  }

  watch.id == id and wants_kinds and every slot: Slot {
    every owner: TaskId {
      (slot == file and owner == task) or @watch_on(slot, owner) == before.watch_on(slot, owner)
    }
  }
}

// Just this watch of the task's has ended, or with no id, all of them.
spec fn Kernel.ends_watches(self, before: Kernel, task: TaskId, id: WatchId?) -> Bool {
  every file: Slot {
    every owner: TaskId {
      watch = before.watch_on(file, owner)
      has_ended = owner == task and (id is none or id == watch?.id)
      @watch_on(file, owner) == if has_ended { none } else { watch }
    }
  }
}
