// The watches on each file, with cached flags that say what any of them wants to hear.

import ./records { Kind, WatchId }
import ./task_table { TaskId }
import ./tree { Slot }

// A set of kinds, with a bit for each.
pub type Mask = u16

fn bit(kind: Kind) -> Mask { u16(1) << Int(kind) }

fn has_kind(mask: Mask, kind: Kind) -> Bool { (mask & bit(kind)) != 0 }

pub fn mask_of(kinds: [Kind]) -> Mask {
  var mask: Mask = 0
  for kind in kinds { mask |= bit(kind) }
  mask
}

pub data Watch { task: TaskId, id: WatchId, mask: Mask }

pub fn Watch.wants(self, kind: Kind) -> Bool { has_kind(@mask, kind) }

// Both lists are indexed by slot, and end at the last one that has ever been watched. The flags are
// kept apart so that they stay in the processor's cache.
pub type WatchTable { flags: List<Mask>, watches: List<List<Watch>> }
  claim @flags.size == @watches.size
  claim every file, watches in @watches { is_union(@flags[file], watches) }

spec fn is_union(mask: Mask, watches: [Watch]) -> Bool {
  every kind: Kind {
    has_kind(mask, kind) == watches.any(watch => watch.wants(kind))
  }
}

pub fn WatchTable.new() -> WatchTable { WatchTable { flags: [], watches: [] } }

// Says whether any watch on the file wants this kind, without looking at the watches.
pub fn WatchTable.is_wanted(self, file: Slot, kind: Kind) -> Bool {
  claim result == @on(file).any(watch => watch.wants(kind))

  file < @flags.size and has_kind(@flags[file], kind)
}

// Returns the watches on a file, oldest first.
pub fn WatchTable.on(self, file: Slot) -> [Watch] {
  if file < @watches.size { @watches[file][..] } else { [] }
}

pub fn WatchTable.find(self, file: Slot, task: TaskId) -> WatchId? {
  @on(file).first_where(watch => watch.task == task)?.id
}

// Adds a watch, or replaces the one that its task has on the file.
pub fn WatchTable.put(edit self, file: Slot, watch: Watch) {
  @flags.grow_to(Int(file) + 1, 0)
  @watches.grow_to(Int(file) + 1, [])
  edit watches = @watches[file]
  if watches.find_where(other => other.task == watch.task) is some(index) {
    watches[index] = watch
  } else {
    watches.push(watch)
  }

  @flags[file] = combined_mask(watches)
}

pub fn WatchTable.remove(edit self, file: Slot, task: TaskId) {
  @watches[file].retain(watch => watch.task != task)
  @flags[file] = combined_mask(@watches[file])
}

pub fn WatchTable.remove_all(edit self, file: Slot) -> List<Watch> {
  if file >= @watches.size { return [] }
  @flags[file] = 0
  @watches[file].take()
}

fn combined_mask(watches: [Watch]) -> Mask {
  claim is_union(result, watches)

  var mask: Mask = 0
  for watch in watches { mask |= watch.mask }

  mask
}
