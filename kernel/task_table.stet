// The simulated tasks, each with its queue and the list of what it watches, and the accounts of
// the users that own them.

import idmap { Id, IdMap }
import ./accounts { Account, Limits, Usage }
import ./errors { Error }
import ./event_queue { EventQueue, Subject }
import ./records { Change, WatchId }
import ./tree { Slot }

pub type UserId { index: Size }

pub UserId is Equal

type Task {
  user: UserId,
  queue: EventQueue,
  watched: Map<WatchId, Slot> = Map(),
  last_watch: u32 = 0,
  is_asleep: Bool = false,
  is_in_run_queue: Bool = false,
}
  claim if @is_asleep { @queue.is_empty() }

pub type TaskId { key: Id<Task> }

pub TaskId is Equal

pub type TaskTable {
  tasks: IdMap<Task>,
  accounts: List<Account>,
  // The tasks that events have woken. Some may have exited or gone back to sleep since.
  run_queue: Deque<TaskId>,
}

pub fn TaskTable.new() -> TaskTable {
  TaskTable { tasks: IdMap.new(), accounts: [], run_queue: Deque() }
}

pub fn TaskTable.add_user(edit self, limits: Limits) -> UserId {
  @accounts.push(Account(limits))
  UserId { index: @accounts.size - 1 }
}

pub fn TaskTable.usage(self, user: UserId) -> Usage fails Error {
  @accounts.get(user.index)?.usage else fail :no_such_user
}

pub fn TaskTable.spawn(edit self, user: UserId) -> TaskId fails Error {
  if user.index >= @accounts.size { fail :no_such_user }
  TaskId { key: @tasks.add(Task { user, queue: EventQueue() }) }
}

// Returns the files that the task was watching.
pub fn TaskTable.exit(edit self, id: TaskId) -> List<Slot> fails Error {
  task = @tasks.remove(id.key) else fail :no_such_task
  edit account = @accounts[task.user.index]
  account.refund_watches(task.watched.size)
  account.refund_bytes(task.queue.queued_bytes())
  task.watched.values()
}

pub fn TaskTable.add_watch(edit self, id: TaskId, file: Slot) -> WatchId fails Error {
  edit task = @tasks.get(id.key) else fail :no_such_task

  // A number is never used twice, since an ended watch's records may still be unread.
  number = task.last_watch.checked_add(1) else fail :out_of_watch_ids
  @accounts[task.user.index].charge_watch()
  task.last_watch = number
  watch = WatchId(number)
  task.watched[watch] = file
  watch
}

// Returns the file that the watch was on.
pub fn TaskTable.remove_watch(edit self, id: TaskId, watch: WatchId) -> Slot fails Error {
  edit task = @tasks.get(id.key) else fail :no_such_task
  file = task.watched.swap_remove(watch) else fail :no_such_watch
  @accounts[task.user.index].refund_watches(1)
  file
}

pub inline fn TaskTable.deliver(
  edit self,
  id: TaskId,
  change: Change,
  watch: WatchId,
  subject: Subject?,
) {
  edit task = @tasks.at(id.key)
  task.queue.push(change, watch, subject, edit @accounts[task.user.index])
  if not task.is_asleep { return }

  task.is_asleep = false
  if not task.is_in_run_queue {
    task.is_in_run_queue = true
    @run_queue.push_back(id)
  }
}

pub fn TaskTable.read(edit self, id: TaskId, edit buffer: [u8]) -> Size fails Error {
  edit task = @tasks.get(id.key) else fail :no_such_task
  task.queue.read(edit buffer, edit @accounts[task.user.index])
}

pub fn TaskTable.sleep(edit self, id: TaskId) -> Bool fails Error {
  edit task = @tasks.get(id.key) else fail :no_such_task
  task.is_asleep = task.queue.is_empty()
  task.is_asleep
}

pub fn TaskTable.next_woken(edit self) -> TaskId? {
  while @run_queue.pop_front() is some(id) {
    edit task = @tasks.get(id.key) else continue
    task.is_in_run_queue = false
    if not task.is_asleep { return id }
  }

  none
}
