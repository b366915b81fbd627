// The simulated tasks, each with its queue and the list of what it watches.

import idmap { Id, IdMap }
import ./errors { Error }
import ./event_queue { EventQueue }
import ./records { Event, WatchId }
import ./tree { Slot }

type Task { queue: EventQueue, watched: Map<WatchId, Slot> = Map(), last_watch: u32 = 0 }

pub type TaskId { key: Id<Task> }

pub TaskId is Equal

pub type TaskTable { tasks: IdMap<Task> }

pub fn TaskTable.new() -> TaskTable { TaskTable { tasks: IdMap.new() } }

pub fn TaskTable.spawn(edit self) -> TaskId {
  TaskId { key: @tasks.add(Task { queue: EventQueue() }) }
}

// Returns the files that the task was watching.
pub fn TaskTable.exit(edit self, id: TaskId) -> List<Slot> fails Error {
  task = @tasks.remove(id.key) else fail :no_such_task
  task.watched.values()
}

pub fn TaskTable.add_watch(edit self, id: TaskId, file: Slot) -> WatchId fails Error {
  edit task = @tasks.get(id.key) else fail :no_such_task

  // A number is never used twice, since an ended watch's records may still be unread.
  task.last_watch = task.last_watch.checked_add(1) else fail :out_of_watch_ids
  watch = WatchId(task.last_watch)
  task.watched[watch] = file
  watch
}

// Returns the file that the watch was on.
pub fn TaskTable.remove_watch(edit self, id: TaskId, watch: WatchId) -> Slot fails Error {
  edit task = @tasks.get(id.key) else fail :no_such_task
  task.watched.swap_remove(watch) else fail :no_such_watch
}

pub fn TaskTable.deliver(edit self, id: TaskId, event: Event) {
  @tasks.at(id.key).queue.push(event)
}

pub fn TaskTable.read(edit self, id: TaskId, edit buffer: [u8]) -> Size fails Error {
  edit task = @tasks.get(id.key) else fail :no_such_task
  task.queue.read(edit buffer)
}
