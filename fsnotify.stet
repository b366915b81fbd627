// File change notifications for a simulated kernel. These are the public calls, and steps.stet has
// their private steps.

pub module

part promises, steps, proofs/steps

import ./kernel/accounts
import ./kernel/audience {
  are_flagged, are_held, detach_all, detach_and_hand_over, keep_listeners, own_target, own_watch,
  target_of, take_from_tasks, tell_file, tell_folder, unmark_if_treeless,
}
import ./kernel/backlog { Record }
import ./kernel/errors
import ./kernel/inbox { Inbox, News, listener_of }
import ./kernel/lineage { Lineage }
import ./kernel/reach { are_marked }
import ./kernel/records
import ./kernel/runs { Subject }
import ./kernel/stamps { Quiet, quiet_attributes, quiet_writes }
import ./kernel/task_table { TaskTable }
import ./kernel/tree { FolderNumber, Place, Slot, Tree }
import ./kernel/watch_table { Watch, WatchTable, mask_of }

pub type BadRecord = records.BadRecord
pub type Error = errors.Error
pub type Event = records.Event
pub type Events = records.Events
pub type FileId = tree.FileId
pub type FileStatus = tree.FileStatus
pub type Kind = records.Kind
pub type Limits = accounts.Limits
pub type TaskId = task_table.TaskId
pub type Usage = accounts.Usage
pub type UserId = task_table.UserId
pub type WatchId = records.WatchId

// The folder at the top of every kernel's tree.
pub const root: FileId = tree.root

// A read with a buffer of this size never fails as too small, since it holds both halves of any
// move.
pub const safe_buffer_size: Size = 2 * records.max_record_size

// A tree of files, and the tasks that watch it. Use an id only with the kernel that it came from.
// promises.stet defines the terms in its claims.
pub type Kernel {
  files: Tree,
  lineage: Lineage,
  watches: WatchTable,
  tasks: TaskTable,
  last_cookie: u64 = 0,
}
  // The tree, its cached flags, the files' watches and the tasks' watches all agree.
  claim @files.is_whole()
  claim are_flagged(@files, @watches)
  claim are_held(@files, @watches, @tasks)
  claim @lineage.follows(@files, changed: none)
  claim are_marked(@lineage, @watches)
  // A stamp only calls a change a repeat if every watch that wants it already has it to read.
  claim every file: Slot {
    every kind: Kind {
      if repeat_of(kind) is some(bit) and @files.quiet(file) == bit { @has_reported(file, kind) }
    }
  }
  // No unread record has a number or a link that a later move or a later file will get.
  claim every task: TaskId {
    every record in @inbox(task).records {
      record.cookie <= @last_cookie and not (record.link is some(link) and @files.is_fresh(link))
    }
  }
  // Events keep their order, go only to watches that want them, and have a new number for each
  // move.
  claim every pub method except [read, exit, cancel_watch] { @only_appends(old self) }
  // Only a change to a file queues anything. Each claims that it tells no watch that it's outside
  // of.
  claim every pub method except [
    read,
    exit,
    cancel_watch,
    create_file,
    create_folder,
    write,
    set_attributes,
    remove,
    move,
  ] { @keeps_inboxes(old self, changed: none) }
  // No creation, removal or move is lost without a notice.
  claim every pub method { @announces_changes(old self) }
  // A call that's refused reports nothing, and leaves every file, watch and task where it was.
  claim every pub method {
    if fails { @keeps_everything(old self) }
  }
  // A task that has gone to sleep has nothing to read, or else is in line for next_woken.
  claim every pub method except [exit, next_woken] { @tasks.keeps_waiters(old @tasks) }
  // A user's limits never change. TaskTable and Account claim that they're kept to.
  claim every pub method { @tasks.keeps_limits(old @tasks) }
  // A task lasts until it exits, and always counts against the user that it was spawned for.
  claim every pub method except [exit] { @tasks.keeps_owners(old @tasks, ended: none) }
  // A watch lasts until it's ended or replaced, or its task or its file is gone.
  claim every pub method except [watch, watch_tree, unwatch, cancel_watch, exit] {
    @keeps_watches(old self)
  }
  // A watch that has been cancelled never has a record again.
  claim every pub method except [exit] { @keeps_silent(old self, ended: none) }

pub fn Kernel.new() -> Kernel {
  Kernel { files: Tree(), lineage: Lineage(), watches: WatchTable(), tasks: TaskTable() }
}

// The limits are shared by all of the user's tasks.
pub fn Kernel.add_user(edit self, limits: Limits) -> UserId {
  claim @tasks.limits(result) == limits

  @tasks.add_user(limits)
}

pub fn Kernel.usage(self, user: UserId) -> Usage fails Error {
  claim fails == (@tasks.limits(user) is none)
  claim if succeeds and @tasks.limits(user) is some(limits) {
    @tasks.is_held_by(user, result)
      and result.watches <= limits.max_watches
      and result.queued_bytes <= limits.max_queued_bytes
  }

  @tasks.usage(user)
}

pub fn Kernel.spawn(edit self, user: UserId) -> TaskId fails Error {
  claim fails == (@tasks.limits(user) is none)
  claim if succeeds {
    (old @tasks).owner(result) is none and @tasks.owner(result) == user
  }

  @tasks.spawn(user)
}

// Ends a task, along with its watches and whatever it hadn't read.
pub fn Kernel.exit(edit self, task: TaskId) fails Error {
  claim if succeeds { @ends_watches(old self, task, none) }
  claim @keeps_inboxes(old self, changed: task) and @tasks.keeps_owners(old @tasks, ended: task)
  claim @keeps_silent(old self, ended: task)
  claim every other: TaskId {
    other == task or @tasks.is_waiting(other) == (old @tasks).is_waiting(other)
  }

  proof watches_are_held(self, task)
  held = @tasks.exit(task)
  detach_all(edit @files, edit @lineage, edit @watches, held, task)

  // The other tasks hear what they did, since they have the same tree watches.
  proof reach.listeners_stay(old @lineage, old @watches, @lineage, @watches, none)
}

// Watches a file, or a folder and its entries. If the task already watches it, this replaces that
// watch's kinds and reach, and returns its id. :self_deleted and :overflow are sent whatever the
// kinds are.
pub fn Kernel.watch(edit self, task: TaskId, file: FileId, kinds: [Kind] = Kind.all) -> WatchId
    fails Error {
  claim if succeeds {
    @begins_watch(old self, (old @files).slot_of(file), task, result, kinds, is_tree: false)
  }

  @start_watch(task, file, kinds, is_tree: false)
}

// Like `watch` on a folder, but it also hears about entries at any depth, and names each by its
// path from the folder. An event whose path has over 1,024 bytes is lost, with an overflow notice.
pub fn Kernel.watch_tree(
  edit self,
  task: TaskId,
  folder: FileId,
  kinds: [Kind] = Kind.all,
) -> WatchId fails Error {
  claim if succeeds {
    @begins_watch(old self, (old @files).slot_of(folder), task, result, kinds, is_tree: true)
  }

  @start_watch(task, folder, kinds, is_tree: true)
}

// Says whether the task still holds a watch. Ask this of each one after an overflow notice, since
// :self_deleted may be among the records that were lost.
pub fn Kernel.has_watch(self, task: TaskId, watch: WatchId) -> Bool fails Error {
  claim fails == (@tasks.owner(task) is none)
  claim if succeeds {
    result == any file: Slot { @watch_on(file, task)?.id == watch }
  }

  prove if @tasks.watched(task, watch) is some(file) { @watch_on(file, task)?.id == watch }
  @tasks.has_watch(task, watch)
}

// Ends a watch. What it has already queued can still be read.
pub fn Kernel.unwatch(edit self, task: TaskId, watch: WatchId) fails Error {
  claim if succeeds { @ends_watches(old self, task, watch) }

  file = @tasks.remove_watch(task, watch)
  detach_and_hand_over(edit @files, edit @lineage, edit @watches, file, task)
}

// Ends a watch as `unwatch` does, and throws away its unread records. If one of them was also
// wanted by a tree watch further out, which got no record of its own, the task gets an overflow
// notice. So to drop nested watches without one, cancel them from the outside in, by how their
// folders were nested when the change happened. That's only sure to work for 256 pairs of an inner
// and an outer watch since the task last read everything. Past those, a cancel may bring a notice
// until every tree watch that the task's records have stood in for since then has been cancelled.
pub fn Kernel.cancel_watch(edit self, task: TaskId, watch: WatchId) fails Error {
  claim fails == ((old @tasks).watched(task, watch) is none)
  claim if succeeds {
    @ends_watches(old self, task, watch)
      and @inbox(task).follows_cancel((old self).inbox(task), watch)
  }

  claim @keeps_inboxes(old self, changed: task)
  claim if succeeds { @is_silent(task, watch) }

  file = @tasks.cancel_watch(task, watch)
  detach_and_hand_over(edit @files, edit @lineage, edit @watches, file, task)

  // The stamps can stay, since each watch that's left still has its records.
  proof inbox.others_stay_covered((old self).inbox(task), @inbox(task), watch)
  proof audience.ended_hears_nothing(@files, @lineage, @watches, @tasks, task, watch)
}

// Moves as many whole records as fit into the buffer, and returns their size, or 0 if there's
// nothing to read. Go through them with Events(buffer[..size]). The halves of a move are never
// split between two reads.
pub fn Kernel.read(edit self, task: TaskId, edit buffer: [u8]) -> Size fails Error {
  claim if succeeds {
    @inbox(task).follows_read((old self).inbox(task), buffer[..result])
      and (result == 0) == (old self).inbox(task).is_empty()
  } else {
    @inbox(task).is_empty() or buffer.size < safe_buffer_size
  }

  claim @keeps_inboxes(old self, changed: task)

  // Nothing can be merged into a record, or left to a notice, once that has been read.
  @files.forget_repeats()
  @tasks.read(task, edit buffer)
}

// Puts a task to sleep until its next event or overflow notice. If it already has something to
// read, it stays awake and this returns false, so nothing slips in between a read and a sleep.
pub fn Kernel.sleep(edit self, task: TaskId) -> Bool fails Error {
  claim if succeeds {
    result == @inbox(task).is_empty() and (not result or @tasks.is_waiting(task))
  }

  @tasks.sleep(task)
}

// For the caller's scheduler: returns each task that has been woken, once, in the order they woke.
pub fn Kernel.next_woken(edit self) -> TaskId? {
  claim every task: TaskId {
    if (old @tasks).is_waiting(task) { @tasks.is_waiting(task) or result == task }
  }

  claim if result is none {
    every task: TaskId {
      if @tasks.is_waiting(task) { @inbox(task).is_empty() }
    }
  }

  @tasks.next_woken()
}

// Looks up a path such as "photos/vase.jpg", starting from a folder. Extra slashes are ignored,
// even at the start. Look up an event's name from its watch's folder, whose own path may change.
pub fn Kernel.find(self, path: Str, folder: FileId = root) -> FileId? {
  @files.id_of(try @files.find(path, folder))
}

// Returns a folder's entries, sorted by name.
pub fn Kernel.list(self, folder: FileId) -> List<(Text, FileId)> fails Error {
  @files.list(@files.slot_of(folder))
}

pub fn Kernel.status(self, file: FileId) -> FileStatus fails Error {
  @files.status(@files.slot_of(file))
}

pub fn Kernel.create_file(edit self, folder: FileId, name: Str) -> FileId fails Error {
  claim if succeeds { @creates(old self, result, folder) }
  claim if succeeds { @only_tells_of(old self, @files.slot_of(result)) }

  @create(folder, name, is_folder: false)
}

pub fn Kernel.create_folder(edit self, folder: FileId, name: Str) -> FileId fails Error {
  claim if succeeds { @creates(old self, result, folder) }
  claim if succeeds { @only_tells_of(old self, @files.slot_of(result)) }

  @create(folder, name, is_folder: true)
}

// Simulates a change to a file's contents, by adding one to its version.
pub inline fn Kernel.write(edit self, file: FileId) fails Error {
  claim if succeeds { @has_reported((old @files).slot_of(file), :modified) }
  claim if succeeds { @only_tells_of(old self, (old @files).slot_of(file)) }

  proof all_quiet_has_no_listeners(self, file)
  if not @files.write_if_quiet(file) { @write_and_notify(file) }
}

// The attributes stand for a mode, an owner or the like, and mean nothing to the kernel.
pub inline fn Kernel.set_attributes(edit self, file: FileId, attributes: u32) fails Error {
  claim if succeeds {
    @has_reported((old @files).slot_of(file), :attributes_changed)
  }

  claim if succeeds { @only_tells_of(old self, (old @files).slot_of(file)) }

  proof all_quiet_has_no_listeners(self, file)
  if not @files.set_attributes_if_quiet(file, attributes) { @set_and_notify(file, attributes) }
}

// Removes a file or an empty folder.
pub fn Kernel.remove(edit self, file: FileId) fails Error {
  claim if succeeds { @files.standing((old @files).slot_of(file)) is none }
  claim if succeeds { @only_tells_of(old self, (old @files).slot_of(file)) }

  proof all_quiet_has_no_listeners(self, file)
  if @files.remove_if_quiet(file) { return }

  slot = @files.slot_of(file)
  @files.check_remove(slot)
  @delete(slot)
}

// Moves or renames a file or a folder. As in POSIX, a file replaces any file that has the name, and
// a folder replaces an empty folder. A move to where the file already is does nothing.
pub simd fn Kernel.move(edit self, file: FileId, folder: FileId, name: Str) fails Error {
  claim if succeeds { @puts_in(old self, (old @files).slot_of(file), folder) }
  claim if succeeds { @only_tells_of(old self, (old @files).slot_of(file)) }

  // A new name is a move even within one folder, and only a file that had the name is replaced.
  claim if succeeds {
    moved = (old @files).slot_of(file)
    (old @files).is_named(moved, name)
      or every task: TaskId { @announces_move(old self, moved, task) }
  }

  claim every other: Slot {
    if (old @files).standing(other) is not none and @files.standing(other) is none {
      (old @files).is_named(other, name) and (old self).puts_in(old self, other, folder)
    }
  }

  slot = @files.slot_of(file)
  _ = @files.slot_of(folder)
  if @files.parent(slot) is none { fail :is_root }
  place = @files.place(folder, name)
  if @files.as_folder(slot) is some(moved) and @lineage.is_within(place.folder, moved) {
    fail :inside_itself
  }

  if @files.check_move(slot, place) is some(occupant) {
    if occupant == slot { return }
    @delete(occupant)
  }

  spec cleared = self
  proof place_stays_outside(old self, cleared, slot, place.folder)
  @move_to(slot, place)
  proof move_follows_removal(old self, cleared, self, slot)
}
