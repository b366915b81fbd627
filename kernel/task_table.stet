// The simulated tasks, each with its queue and the list of what it watches, and the accounts of
// the users that own them.

import idmap { Id, IdMap }
import ./accounts { Account, Limits, Usage }
import ./backlog { record_of }
import ./errors { Error }
import ./event_queue { EventQueue }
import ./inbox { Inbox }
import ./records { Change, Kind, WatchId, max_record_size }
import ./runs { Subject }
import ./tree { Slot }

pub type UserId { index: Size }

pub UserId is Equal

type Task {
  user: UserId,
  queue: EventQueue,
  watched: Map<WatchId, Slot> = Map(),
  // The most watches that the map has had since it was last shrunk.
  most_watched: Size = 0,
  last_watch: u32 = 0,
  is_asleep: Bool = false,
  is_in_run_queue: Bool = false,
}
  claim if @is_asleep { @queue.is_empty() }
  claim if @watched.is_empty() and @queue.is_empty() { @queue.is_small() }
  claim every watch, _ in @watched { 0 < u32(watch) <= @last_watch }

pub type TaskId { key: Id<Task> }

pub TaskId is Equal

pub type TaskTable {
  tasks: IdMap<Task>,
  accounts: List<Account>,
  // The tasks that events have woken. Some may have exited or gone back to sleep since.
  run_queue: Deque<TaskId>,
}
  claim every task in @tasks.values { task.user.index < @accounts.size }
  // An account counts just what its user's tasks hold.
  claim every user, account in @accounts {
    account.usage.watches == @tasks.values.sum(task => task.watches_for(user))
      and account.usage.queued_bytes == @tasks.values.sum(task => task.bytes_for(user))
  }
  claim every id: TaskId {
    if @tasks.get(id.key) is some(task) and task.is_in_run_queue { @run_queue.items().has(id) }
  }
  claim every pub method except [exit, deliver, lose, cancel_watch, read] {
    every id: TaskId { @inbox(id) == (old self).inbox(id) }
  }
  claim every pub method except [exit, add_watch, remove_watch, cancel_watch] {
    @holds_same_watches(old self)
  }
  claim every pub method except [exit, next_woken] { @keeps_waiters(old self) }
  claim every pub method { @keeps_limits(old self) }
  claim every pub method except [exit] { @keeps_owners(old self, ended: none) }
  claim every pub method except [exit] { @keeps_retired(old self, ended: none) }

spec fn Task.watches_for(self, user: Int) -> Int {
  if @user.index == user { @watched.size } else { 0 }
}

spec fn Task.bytes_for(self, user: Int) -> Int {
  if @user.index == user { @queue.queued_bytes() } else { 0 }
}

// A task that has exited has nothing to read.
pub spec fn TaskTable.inbox(self, id: TaskId) -> Inbox {
  opaque

  if @tasks.get(id.key) is some(task) { task.queue.inbox() } else { Inbox {} }
}

// The file that one of a task's watches is on.
pub spec fn TaskTable.watched(self, id: TaskId, watch: WatchId) -> Slot? {
  opaque

  if @tasks.get(id.key) is some(task) { task.watched.get(watch) } else { none }
}

// The task is asleep with nothing to read, or else is in line for next_woken.
pub spec fn TaskTable.is_waiting(self, id: TaskId) -> Bool {
  opaque

  @tasks.get(id.key) is some(task) and (task.is_asleep or task.is_in_run_queue)
}

pub spec fn TaskTable.holds_same_watches(self, before: TaskTable) -> Bool {
  every id: TaskId {
    every watch: WatchId { @watched(id, watch) == before.watched(id, watch) }
  }
}

pub spec fn TaskTable.keeps_waiters(self, before: TaskTable) -> Bool {
  every id: TaskId {
    if before.is_waiting(id) { @is_waiting(id) }
  }
}

pub spec fn TaskTable.limits(self, user: UserId) -> Limits? {
  opaque

  @accounts.get(user.index)?.limits
}

pub spec fn TaskTable.keeps_limits(self, before: TaskTable) -> Bool {
  every user: UserId {
    before.limits(user) is none or @limits(user) == before.limits(user)
  }
}

// The user whose limits a task counts against, or none if it has exited.
pub spec fn TaskTable.owner(self, id: TaskId) -> UserId? {
  opaque

  @tasks.get(id.key)?.user
}

pub spec fn TaskTable.keeps_owners(self, before: TaskTable, ended: TaskId?) -> Bool {
  every id: TaskId {
    id == ended or before.owner(id) is none or @owner(id) == before.owner(id)
  }
}

// The task has had a watch with this number, and that has ended.
pub spec fn TaskTable.is_retired(self, id: TaskId, watch: WatchId) -> Bool {
  opaque

  claim if result { u32(watch) > 0 and @watched(id, watch) is none }

  @tasks.get(id.key) is some(task)
    and 0 < u32(watch) <= task.last_watch
    and not task.watched.has(watch)
}

pub spec fn TaskTable.keeps_retired(self, before: TaskTable, ended: TaskId?) -> Bool {
  every id: TaskId {
    every watch: WatchId {
      if id != ended and before.is_retired(id, watch) { @is_retired(id, watch) }
    }
  }
}

// This is just what the user's tasks hold between them.
pub spec fn TaskTable.is_held_by(self, user: UserId, usage: Usage) -> Bool {
  usage.watches == @tasks.values.sum(task => task.watches_for(user.index))
    and usage.queued_bytes == @tasks.values.sum(task => task.bytes_for(user.index))
}

// No task has ended, changed hands, stopped waiting or used a watch's number again, and no user's
// limits have changed.
pub spec fn TaskTable.keeps_tasks(self, before: TaskTable) -> Bool {
  @keeps_owners(before, ended: none)
    and @keeps_waiters(before)
    and @keeps_limits(before)
    and @keeps_retired(before, ended: none)
}

pub spec fn TaskTable.only_hears(self, before: TaskTable) -> Bool {
  @holds_same_watches(before) and @keeps_tasks(before)
}

pub fn TaskTable.new() -> TaskTable {
  claim every id: TaskId {
    result.inbox(id).is_empty() and every watch: WatchId { result.watched(id, watch) is none }
  }

  TaskTable { tasks: IdMap.new(), accounts: [], run_queue: Deque() }
}

pub fn TaskTable.add_user(edit self, limits: Limits) -> UserId {
  claim @limits(result) == limits

  @accounts.push(Account(limits))
  UserId { index: @accounts.size - 1 }
}

pub fn TaskTable.usage(self, user: UserId) -> Usage fails Error {
  @accounts.get(user.index)?.usage else fail :no_such_user
}

pub fn TaskTable.spawn(edit self, user: UserId) -> TaskId fails Error {
  if user.index >= @accounts.size { fail :no_such_user }
  TaskId { key: @tasks.add(Task { user, queue: EventQueue() }) }
}

// Returns the files that the task was watching.
pub fn TaskTable.exit(edit self, id: TaskId) -> List<Slot> fails Error {
  claim if fails { identical(self, old self) }
  claim every other: TaskId {
    if other != id {
      @inbox(other) == (old self).inbox(other)
        and @is_waiting(other) == (old self).is_waiting(other)
    }
  }

  claim every other: TaskId {
    every watch: WatchId {
      @watched(other, watch) == if other == id { none } else { (old self).watched(other, watch) }
    }
  }

  claim @inbox(id).is_empty()
  claim @keeps_retired(old self, ended: id)
  claim if succeeds {
    every file: Slot {
      result.has(file) == any watch: WatchId { (old self).watched(id, watch) == file }
    }
  }

  task = @tasks.remove(id.key) else fail :no_such_task
  edit account = @accounts[task.user.index]
  account.refund_watches(task.watched.size)
  account.refund_bytes(task.queue.queued_bytes())

  // A caller that never asks next_woken mustn't collect exited tasks forever.
  if @run_queue.size > 2 * @tasks.size() { @run_queue.retain(woken => @tasks.has(woken.key)) }
  task.watched.values()
}

pub fn TaskTable.add_watch(edit self, id: TaskId, file: Slot) -> WatchId fails Error {
  claim if fails {
    identical(self, old self)
  } else {
    (old self).watched(id, result) is none and @only_sets(old self, id, result, file)
  }

  edit task = @tasks.get(id.key) else fail :no_such_task

  // A number is never used twice, since an ended watch's records may still be unread.
  number = task.last_watch.checked_add(1) else fail :out_of_watch_ids
  @accounts[task.user.index].charge_watch()
  task.last_watch = number
  watch = WatchId(number)
  task.watched[watch] = file
  task.most_watched = max(task.most_watched, task.watched.size)
  watch
}

pub fn TaskTable.has_watch(self, id: TaskId, watch: WatchId) -> Bool fails Error {
  claim fails == (@owner(id) is none)
  claim if succeeds { result == (@watched(id, watch) is not none) }

  task = @tasks.get(id.key) else fail :no_such_task
  task.watched.has(watch)
}

// Ends a watch, leaves its records, and returns the file that it was on.
pub fn TaskTable.remove_watch(edit self, id: TaskId, watch: WatchId) -> Slot fails Error {
  claim if fails {
    identical(self, old self) and @watched(id, watch) is none
  } else {
    (old self).watched(id, watch) == result and @only_sets(old self, id, watch, none)
  }

  claim if succeeds { @is_retired(id, watch) }

  edit task = @tasks.get(id.key) else fail :no_such_task
  file = task.watched.swap_remove(watch) else fail :no_such_watch
  @accounts[task.user.index].refund_watches(1)
  task.queue.end_watch(watch)
  release_if_idle(task.watched, edit task.queue)

  // Otherwise each of a user's tasks in turn could keep the whole limit's worth of memory.
  if task.watched.size < task.most_watched / 4 {
    task.watched.shrink_to_fit()
    task.most_watched = task.watched.size
  }

  file
}

// Throws away a watch's unread records, and then ends it as remove_watch does.
pub fn TaskTable.cancel_watch(edit self, id: TaskId, watch: WatchId) -> Slot fails Error {
  claim if fails {
    identical(self, old self) and @watched(id, watch) is none
  } else {
    (old self).watched(id, watch) == result and @only_sets(old self, id, watch, none)
  }

  claim if succeeds {
    @is_retired(id, watch) and @inbox(id).follows_cancel((old self).inbox(id), watch)
  }

  claim every other: TaskId { other == id or @inbox(other) == (old self).inbox(other) }

  edit task = @tasks.get(id.key) else fail :no_such_task
  if not task.watched.has(watch) { fail :no_such_watch }
  task.queue.cancel(watch, edit @accounts[task.user.index])
  @remove_watch(id, watch)
}

// A task with no watches gets no more events, so it needs no room for a next burst.
inline fn release_if_idle(watched: Map<WatchId, Slot>, edit queue: EventQueue) {
  if watched.is_empty() { queue.release_if_drained() }
}

pub spec fn TaskTable.only_sets(
  self,
  before: TaskTable,
  id: TaskId,
  watch: WatchId,
  file: Slot?,
) -> Bool {
  every task: TaskId {
    every other: WatchId {
      @watched(task, other)
        == if task == id and other == watch { file } else { before.watched(task, other) }
    }
  }
}

pub inline fn TaskTable.deliver(
  edit self,
  id: TaskId,
  change: Change,
  watch: WatchId,
  subject: Subject?,
) {
  claim @inbox(id).follows_offer((old self).inbox(id), record_of(change, watch, subject?.link))

  // A notice only begins when the record would take the task's user past their limit.
  claim if @inbox(id).has_notice and not (old self).inbox(id).has_notice {
    account = (old @accounts)[(old @tasks).at(id.key).user.index]
    account.usage.queued_bytes + record_of(change, watch, none).size()
      > account.limits.max_queued_bytes
  }

  claim every other: TaskId { other == id or @inbox(other) == (old self).inbox(other) }

  edit task = @tasks.at(id.key)
  task.queue.push(change, watch, subject, edit @accounts[task.user.index])
  wake(id, edit task.is_asleep, edit task.is_in_run_queue, edit @run_queue)
}

// Notes that a tree watch wanted the task's latest event too, and left it to a nearer one.
pub fn TaskTable.pass_over(edit self, id: TaskId, watch: WatchId) {
  @tasks.at(id.key).queue.pass_over(watch)
}

// Tells a task of an event that no record could hold.
pub fn TaskTable.lose(edit self, id: TaskId, kind: Kind, cookie: u64) {
  claim @inbox(id).follows_loss((old self).inbox(id), kind, cookie)
  claim every other: TaskId { other == id or @inbox(other) == (old self).inbox(other) }

  edit task = @tasks.at(id.key)
  task.queue.lose(kind, cookie, edit @accounts[task.user.index])
  wake(id, edit task.is_asleep, edit task.is_in_run_queue, edit @run_queue)
}

inline fn wake(
  id: TaskId,
  edit is_asleep: Bool,
  edit is_in_run_queue: Bool,
  edit run_queue: Deque<TaskId>,
) {
  if not is_asleep { return }

  is_asleep = false
  if not is_in_run_queue {
    is_in_run_queue = true
    run_queue.push_back(id)
  }
}

pub fn TaskTable.read(edit self, id: TaskId, edit buffer: [u8]) -> Size fails Error {
  claim if succeeds {
    @inbox(id).follows_read((old self).inbox(id), buffer[..result])
      and (result == 0) == (old self).inbox(id).is_empty()
  } else {
    @inbox(id) == (old self).inbox(id)
      and (@inbox(id).is_empty() or buffer.size < 2 * max_record_size)
  }

  claim every other: TaskId { other == id or @inbox(other) == (old self).inbox(other) }

  edit task = @tasks.get(id.key) else fail :no_such_task
  size = task.queue.read(edit buffer, edit @accounts[task.user.index])
  release_if_idle(task.watched, edit task.queue)
  size
}

pub fn TaskTable.sleep(edit self, id: TaskId) -> Bool fails Error {
  claim if succeeds {
    result == @inbox(id).is_empty() and (not result or @is_waiting(id))
  }

  edit task = @tasks.get(id.key) else fail :no_such_task
  task.is_asleep = task.queue.is_empty()
  task.is_asleep
}

pub fn TaskTable.next_woken(edit self) -> TaskId? {
  claim every id: TaskId {
    if (old self).is_waiting(id) { @is_waiting(id) or result == id }
  }

  claim if result is none {
    every id: TaskId {
      if @is_waiting(id) { @inbox(id).is_empty() }
    }
  }

  while @run_queue.pop_front() is some(id) {
    edit task = @tasks.get(id.key) else continue
    task.is_in_run_queue = false
    if not task.is_asleep { return id }
  }

  none
}
