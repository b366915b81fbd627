// The watches on each file, with cached flags that say what any of them wants to hear.

import ./records { Kind, WatchId }
import ./task_table { TaskId }
import ./tree { FolderNumber, Slot }

// A set of kinds, with a bit for each.
pub type Mask = u16

fn bit(kind: Kind) -> Mask { u16(1) << Int(kind) }

fn has_kind(mask: Mask, kind: Kind) -> Bool { (mask & bit(kind)) != 0 }

pub fn mask_of(kinds: [Kind]) -> Mask {
  claim every kind: Kind { has_kind(result, kind) == kinds.has(kind) }

  var mask: Mask = 0
  for kind in kinds { mask |= bit(kind) }

  mask
}

pub data Watch { task: TaskId, id: WatchId, mask: Mask, is_tree: Bool }

pub fn Watch.wants(self, kind: Kind) -> Bool { has_kind(@mask, kind) }

// The watches on one file, oldest first.
pub type WatchList { flags: Mask = 0, pub readonly watches: List<Watch> = [] }
  claim is_union(@flags, @watches)
  claim has_one_per_task(@watches)

pub spec fn has_one_per_task(watches: [Watch]) -> Bool {
  every later in 0..watches.size {
    every earlier in 0..later { watches[earlier].task != watches[later].task }
  }
}

pub spec fn watch_among(watches: [Watch], task: TaskId) -> Watch? {
  opaque

  claim if result is some(found) { found.task == task and watches.has(found) }
  claim if has_one_per_task(watches) {
    every watch in watches { watch.task != task or result == watch }
  }

  watches.first_where(watch => watch.task == task)
}

spec fn is_union(mask: Mask, watches: [Watch]) -> Bool {
  every kind: Kind {
    has_kind(mask, kind) == watches.any(watch => watch.wants(kind))
  }
}

// Says whether any of the watches wants this kind, without looking at them.
pub fn WatchList.wants(self, kind: Kind) -> Bool {
  claim result == @watches.any(watch => watch.wants(kind))

  has_kind(@flags, kind)
}

// Adds a watch, or replaces the one that its task has.
fn WatchList.put(edit self, watch: Watch) {
  claim @only_sets(old self, watch.task, watch)

  if @watches.find_where(other => other.task == watch.task) is some(index) {
    @watches[index] = watch
    @flags = combined_mask(@watches)
  } else {
    @watches.push(watch)
    @flags |= watch.mask
  }
}

fn WatchList.remove(edit self, task: TaskId) {
  claim @only_sets(old self, task, none)

  index = @watches.find_where(watch => watch.task == task) else panic("the task has a watch here")
  @watches.remove(index)
  @flags = combined_mask(@watches)

  // A file mustn't keep room for a crowd of watches that have gone. Shrinking copies the list, so
  // that's only done each time that it has halved.
  if @watches.size.is_power_of_two() { @watches.shrink_to_fit() }
}

spec fn WatchList.only_sets(self, before: WatchList, task: TaskId, watch: Watch?) -> Bool {
  every other: TaskId {
    watch_among(@watches, other)
      == if other == task { watch } else { watch_among(before.watches, other) }
  }
}

fn combined_mask(watches: [Watch]) -> Mask {
  claim is_union(result, watches)

  var mask: Mask = 0
  for watch in watches { mask |= watch.mask }

  mask
}

pub type Target = folder(FolderNumber) | file(Slot)

// Few files have watches of their own, so those are in a map. The list of folders ends at the last
// one that has ever been watched.
pub type WatchTable { on_folders: List<WatchList> = [], on_files: Map<Slot, WatchList> = Map() }

pub fn WatchTable.new() -> WatchTable {
  claim every target: Target { result.is_unwatched(target) }

  WatchTable {}
}

pub spec fn WatchTable.watch_of(self, target: Target, task: TaskId) -> Watch? {
  opaque

  if @on(target) is some(list) { watch_among(list.watches, task) } else { none }
}

pub spec fn WatchTable.is_unwatched(self, target: Target) -> Bool {
  every task: TaskId { @watch_of(target, task) is none }
}

pub spec fn WatchTable.only_sets(
  self,
  before: WatchTable,
  target: Target,
  task: TaskId,
  watch: Watch?,
) -> Bool {
  every place: Target {
    every owner: TaskId {
      @watch_of(place, owner)
        == if place == target and owner == task { watch } else { before.watch_of(place, owner) }
    }
  }
}

pub spec fn WatchTable.only_clears(self, before: WatchTable, target: Target) -> Bool {
  every place: Target {
    every task: TaskId {
      @watch_of(place, task) == if place == target { none } else { before.watch_of(place, task) }
    }
  }
}

pub inline fn WatchTable.on(self, target: Target) -> edit WatchList? {
  match target {
    :folder(folder) => @on_folders.get(folder)
    :file(file) => @on_files.get(file)
  }
}

pub fn WatchTable.find(self, target: Target, task: TaskId) -> WatchId? {
  claim result == @watch_of(target, task)?.id

  (try @on(target)).watches.first_where(watch => watch.task == task)?.id
}

pub fn WatchTable.has_tree_watch(self, folder: FolderNumber) -> Bool {
  claim result or every task: TaskId { @watch_of(:folder(folder), task)?.is_tree != true }

  @on(:folder(folder)) is some(list) and list.watches.any(watch => watch.is_tree)
}

pub fn WatchTable.tasks_wanting(self, folder: FolderNumber, kind: Kind) -> Set<TaskId> {
  claim every task: TaskId {
    result.has(task) == (@watch_of(:folder(folder), task)?.wants(kind) == true)
  }

  var tasks = Set<TaskId>()
  list = @on(:folder(folder)) else return tasks
  for watch in list.watches {
    if watch.wants(kind) { tasks.add(watch.task) }
  }

  tasks
}

pub fn WatchTable.put(edit self, target: Target, watch: Watch) {
  claim @only_sets(old self, target, watch.task, watch)

  match target {
    :folder(folder) => {
      @on_folders.grow_to(Int(folder) + 1, WatchList {})
      @on_folders[folder].put(watch)
    }
    :file(file) => @on_files.get_or_insert(file, WatchList {}).put(watch)
  }
}

// Returns true if that was the target's last watch.
pub fn WatchTable.remove(edit self, target: Target, task: TaskId) -> Bool {
  claim @only_sets(old self, target, task, none)
  claim if result { @is_unwatched(target) }

  edit list = @on(target) else panic("the task has a watch here")
  list.remove(task)
  if not list.watches.is_empty() { return false }
  _ = @remove_all(target)
  true
}

pub fn WatchTable.remove_all(edit self, target: Target) -> List<Watch> {
  claim @only_clears(old self, target) and has_one_per_task(result)
  claim every task: TaskId {
    watch_among(result, task) == (old self).watch_of(target, task)
  }

  edit list = @on(target) else panic("a watched file has watches")
  removed = replace(edit list, WatchList {})
  if target is :file(file) { @on_files.swap_remove(file) }
  removed.watches
}
