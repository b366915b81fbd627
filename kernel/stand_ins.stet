// Where a task's watches nest, only the nearest reports a change, and its record stands in for the
// tree watches further out. This remembers who would miss a change if such a record were cancelled.

import ./compaction { Compaction }
import ./records { WatchId }

// Each record could stand in for all of its task's watches. So that memory follows the queue's
// size, it only tells apart this many pairs, and one more for every few bytes.
const spare_pairs = 256
const bytes_per_pair = 8

// The outer watch of the pairs after those. No watch has this number.
const unknown_watch = WatchId(0)

data Pair { inner: WatchId, outer: WatchId }

pub type StandIns {
  // The position of the inner watch's last record that stands in for the outer one.
  latest: Map<Pair, Int> = Map(),
  // The outer watches that unknown_watch stands for, less those that have been cancelled.
  untracked: Set<WatchId> = Set(),
}

pub fn StandIns.new() -> StandIns { StandIns {} }

pub fn StandIns.add(edit self, inner: WatchId, outer: WatchId, position: Int, queue_size: Size) {
  is_full = @latest.size >= spare_pairs + queue_size / bytes_per_pair
  var pair = Pair { inner, outer }
  if is_full and not @latest.has(pair) {
    @untracked.add(outer)
    pair.outer = unknown_watch
  }

  // A repeat may have merged into an earlier record.
  edit latest = @latest.get_or_insert(pair, position)
  latest = max(latest, position)
}

// Says whether any of a watch's records, from the front on, stands in for another watch.
pub fn StandIns.is_relied_on(self, watch: WatchId, front: Int) -> Bool {
  @latest.any((pair, position) => pair.inner == watch and position >= front)
}

// Call this for each watch that ends, and before `cancel` if it was cancelled.
pub fn StandIns.end_watch(edit self, watch: WatchId, is_cancelled: Bool) {
  if not @untracked.swap_remove(watch) { return }

  // Any number of watches may end in other ways. None can be cancelled, so one item does for all.
  if not is_cancelled { @untracked.add(unknown_watch) }
  if @untracked.is_empty() { @latest.retain((pair, _) => pair.outer != unknown_watch) }
  if @untracked.size.is_power_of_two() { @untracked.shrink_to_fit() }
}

// Forgets a cancelled watch, and follows the other watches' records to where they are now.
pub fn StandIns.cancel(edit self, watch: WatchId, compaction: Compaction) {
  @latest.retain(
    (pair, position) => pair.outer != watch and compaction.new_position(position) is not none
  )
  for _, edit position in @latest {
    position = compaction.new_position(position) else panic("the record was kept")
  }
}

pub fn StandIns.forget_before(edit self, front: Int) {
  @latest.retain((_, position) => position >= front)
}

pub fn StandIns.clear(edit self) {
  @latest.clear()
  if not @untracked.is_empty() { @untracked = Set() }
}

pub fn StandIns.shrink_to_fit(edit self) { @latest.shrink_to_fit() }
