// The private steps of Kernel's calls.

part of fsnotify

fn Kernel.start_watch(
  edit self,
  task: TaskId,
  file: FileId,
  kinds: [Kind],
  is_tree: Bool,
) -> WatchId fails Error {
  claim if succeeds {
    @begins_watch(old self, (old @files).slot_of(file), task, result, kinds, is_tree)
  } else {
    @keeps_everything(old self)
  }

  claim @files.only_flags(old @files) and @keeps_inboxes(old self, changed: none)
  claim @tasks.keeps_tasks(old @tasks)

  slot = @files.slot_of(file)
  top = if is_tree { some(@files.as_folder(slot) else fail :not_a_folder) } else { none }
  id = @watches.find(target_of(@files, slot), task) else @tasks.add_watch(task, slot)
  @files.set_watched(slot, true)

  // What would be a repeat to the other watches is news to this one.
  @files.forget_repeats()
  watch = Watch { task, id, mask: mask_of(kinds) | mask_of([:self_deleted]), is_tree }
  @watches.put(target_of(@files, slot), watch)
  if top is some(folder) {
    @lineage.set_top(edit @files, folder, true)
  } else {
    unmark_if_treeless(edit @files, edit @lineage, @watches, slot)
  }

  proof audience.targets_differ(@files, slot)
  prove every other: Slot { own_target(@files, other) == own_target(old @files, other) }
  prove every kind: Kind {
    watch.wants(kind) == (kinds.has(kind) or kind is :self_deleted)
  }

  prove @tasks.only_sets(old @tasks, task, id, slot)
  prove @begins_watch(old self, slot, task, id, kinds, is_tree)
  id
}

simd fn Kernel.create(edit self, folder: FileId, name: Str, is_folder: Bool) -> FileId fails Error {
  claim if succeeds { @creates(old self, result, folder) }
  claim if succeeds { @only_tells_of(old self, @files.slot_of(result)) }
  claim @keeps_watches(old self) and @only_reports(old self) and @announces_changes(old self)
  claim if fails { @keeps_everything(old self) }

  proof tree.nesting_is_true(@files)
  slot = @files.add(folder, name, is_folder)
  proof tree.nesting_is_true(@files)
  proof tree.files_differ(@files, slot)
  if @files.as_folder(slot) is some(number) { @lineage.add(edit @files, number) }
  proof reach.listeners_stay(
    old @lineage,
    @watches,
    @lineage,
    @watches,
    @files.standing(slot)?.folder,
  )
  prove @keeps_watches(old self)
  proof wants_stay(self, old self)
  @notify_folder(slot, :created)
  proof tree.id_leads_back(@files, slot)
  @files.id_of(slot)
}

fn Kernel.write_and_notify(edit self, file: FileId) fails Error {
  slot = @files.slot_of(file)
  @files.write(slot)
  @notify_if_news(slot, :modified, quiet_writes)
}

fn Kernel.set_and_notify(edit self, file: FileId, attributes: u32) fails Error {
  slot = @files.slot_of(file)
  @files.set_attributes(slot, attributes)
  @notify_if_news(slot, :attributes_changed, quiet_attributes)
}

inline fn Kernel.notify_if_news(edit self, file: Slot, kind: Kind, change: Quiet) {
  proved require @files.standing(file) is not none and repeat_of(kind) == change

  if @is_news(file, kind, change) {
    @notify_change(file, kind, change)
  } else {
    @note_unheard(file)
  }
}

// False means that no watch wants the change, or that all of them would merge it.
inline fn Kernel.is_news(self, file: Slot, kind: Kind, change: Quiet) -> Bool {
  proved require @files.standing(file) is not none and repeat_of(kind) == change
  claim result or @has_reported(file, kind)

  proof audience.all_quiet_has_no_watches(@files, @lineage, @watches, file)
  proof audience.unflagged_is_unwatched(@files, @watches, file)
  proof if @files.parent(file) is some(folder) {
    reach.uncovered_is_unheard(@lineage, @watches, folder)
  }

  if @files.is_quiet(file, change) { return false }
  @files.is_watched(file)
    or @lineage.is_covered(@files.parent(file))
    or (@files.parent(file) is some(folder) and @watches.on(:folder(folder))?.wants(kind) == true)
}

// A folder under a tree watch may have no watch of its own, but its entries mustn't become quiet.
inline fn Kernel.note_unheard(edit self, file: Slot) {
  proved require @files.standing(file) is not none
  claim @files.only_restamps(old @files)

  if not @lineage.is_covered(@files.parent(file)) { @files.note_unheard(file) }
}

inline fn Kernel.notify_change(edit self, file: Slot, kind: Kind, change: Quiet) {
  proved require @files.standing(file) is not none and repeat_of(kind) == change
  claim @has_reported(file, kind) and @keeps_watches(old self)
  claim @only_tells_of(old self, file)
  claim @only_reports(old self)

  proof listeners_want(self, file, kind)

  // Each watch that wants this will now have an unread record of it, or a notice.
  may_repeat = @files.note_report(file, change)
  subject = Subject { link: @files.link_of(file), may_repeat }
  tell_folder(@files, @lineage, @watches, edit @tasks, file, kind, subject: subject)
  tell_file(@files, @watches, edit @tasks, file, kind, subject: subject)
  proof tree.files_differ(@files, file)
  prove @has_reported(file, kind)
}

fn Kernel.delete(edit self, file: Slot) {
  proved require @files.can_remove(file)
  claim every task: TaskId { @announces_removal(old self, file, task) }
  claim every task: TaskId {
    every record in @inbox(task).records {
      (old self).inbox(task).records.has(record)
        or (record.kind is :deleted | :self_deleted
          and (old self).hears(file, task, record.watch, record.kind))
    }
  }

  claim own_target(old @files, file) is some(target) and @watches.only_clears(old @watches, target)
  claim @last_cookie == old @last_cookie and @lineage.only_loses(old @lineage)
  claim @files.standing(file) is none and @files.only_changes(old @files, file)
  claim @keeps_watches(old self) and @only_reports(old self)
  claim keep_listeners(@files, old @lineage, old @watches, @lineage, @watches)

  // The file's flag tells whether it has watches, and those are no other file's.
  proof audience.unflagged_is_unwatched(@files, @watches, file)
  proof audience.targets_differ(@files, file)

  @notify_folder(file, :deleted)
  if @files.is_watched(file) { @end_watches(file) }
  @remove_unwatched(file)
}

inline fn Kernel.remove_unwatched(edit self, file: Slot) {
  proved require @files.can_remove(file) and every task: TaskId { @watch_on(file, task) is none }
  claim keep_listeners(old @files, old @lineage, @watches, @lineage, @watches)

  proof tree.removable_is_leaf(@files, file)
  if @files.as_folder(file) is some(folder) { @lineage.remove(folder) }
  @files.remove(file)
  proof tree.nesting_is_true(@files)
  proof removal_keeps_listeners(old self, @lineage, @watches, file)
}

// Tells a file's watches that it's going, and ends them.
fn Kernel.end_watches(edit self, file: Slot) {
  proved require @files.can_remove(file)
  claim own_target(@files, file) is some(target) and @watches.only_clears(old @watches, target)
  claim every task: TaskId {
    listener = (old self).own_listener(file, task, :self_deleted)
    @inbox(task).follows_news((old self).inbox(task), listener, News { kind: :self_deleted })
  }

  claim @only_reports(old self)
  claim keep_listeners(@files, @lineage, old @watches, @lineage, @watches)

  @notify_file(file, :self_deleted)
  ended = @watches.remove_all(target_of(@files, file))
  take_from_tasks(ended, edit @tasks)
  proof removal_keeps_listeners(old self, @lineage, @watches, file)
}

// No file may have the place's name.
inline fn Kernel.move_to(edit self, file: Slot, place: Place) {
  proved require @files.standing(file)?.parent is not none and @files.has_folder(place.folder)
  proved require not (@files.standing(file)?.folder is some(moved)
    and @lineage.descends(place.folder, moved))
  claim every task: TaskId { @announces_move(old self, file, task) }
  claim @only_tells_of(old self, file)
  claim @files.standing(file)?.parent == place.folder and @files.only_changes(old @files, file)
  claim @keeps_watches(old self) and @only_reports(old self)

  @last_cookie += 1
  @notify_folder(file, :moved_from, @last_cookie)
  spec departed = @tasks
  @files.move(file, place)
  if @files.as_folder(file) is some(folder) {
    @lineage.move(edit @files, folder, @last_cookie)

    // To a tree watch above the folder, no change under it is a repeat any more.
    if @lineage.is_covered(place.folder) { @files.forget_repeats() }
    proof if @lineage.top_of(place.folder) is none {
      reach.listeners_only_leave(old @lineage, @lineage, @watches, folder)
    }
  }

  @notify_folder(file, :moved_to, @last_cookie)
  spec arrived = @tasks
  @notify_file(file, :self_moved, @last_cookie)
  proof move_is_announced(old self, departed, arrived, self, file)
}

inline fn Kernel.notify_folder(edit self, file: Slot, kind: Kind, cookie: u64 = 0) {
  proved require @files.standing(file) is not none and cookie <= @last_cookie
  claim @tasks.only_hears(old @tasks) and every task: TaskId {
    listener = @folder_listener(file, task, kind)
    @inbox(task).follows_news((old self).inbox(task), listener, News { kind, cookie })
  }

  claim if kind is :created | :deleted and cookie == 0 { @only_reports(old self) }
  claim @wants_no_more(old self)

  proof listeners_want(self, file, kind)
  tell_folder(@files, @lineage, @watches, edit @tasks, file, kind, cookie)
  proof wants_stay(self, old self)
}

inline fn Kernel.notify_file(edit self, file: Slot, kind: Kind, cookie: u64 = 0) {
  proved require @files.standing(file) is not none and cookie <= @last_cookie
  claim @tasks.only_hears(old @tasks) and every task: TaskId {
    listener = @own_listener(file, task, kind)
    @inbox(task).follows_news((old self).inbox(task), listener, News { kind, cookie })
  }

  tell_file(@files, @watches, edit @tasks, file, kind, cookie)
}
