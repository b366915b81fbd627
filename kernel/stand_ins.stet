// Where a task's watches nest, only the nearest reports a change, and its record stands in for the
// tree watches further out. This remembers who would miss a change if such a record were cancelled.

import ./compaction { Compaction }
import ./records { WatchId }

// Each record could stand in for all of its task's watches. So that memory follows the queue's
// size, it only tells apart this many pairs, and one more for every few bytes.
const spare_pairs = 256
const bytes_per_pair = 8

// A pair past that bound has this in place of its outer watch. No watch has this number.
const any_untracked = WatchId(0)

data Pair { inner: WatchId, outer: WatchId }

pub type StandIns {
  // The position of the inner watch's last record that stands in for the outer one.
  latest: Map<Pair, Int> = Map(),
  // The outer watches of the pairs past the bound, for as long as the task holds them.
  untracked: Set<WatchId> = Set(),
  // Whether one of those has ended without a cancel. It's still owed a notice, but it can't be
  // cancelled any more, so its number needn't be kept.
  owes_ended_watch: Bool = false,
}

pub fn StandIns.new() -> StandIns { StandIns {} }

pub fn StandIns.add(edit self, inner: WatchId, outer: WatchId, position: Int, queue_size: Size) {
  is_full = @latest.size >= spare_pairs + queue_size / bytes_per_pair
  var pair = Pair { inner, outer }
  if is_full and not @latest.has(pair) {
    @untracked.add(outer)
    pair.outer = any_untracked
  }

  // A repeat may have merged into an earlier record.
  edit latest = @latest.get_or_insert(pair, position)
  latest = max(latest, position)
}

// Stops keeping a watch's number, but not what it's owed.
pub fn StandIns.end_watch(edit self, watch: WatchId) {
  if @remove_untracked(watch) { @owes_ended_watch = true }
}

// Forgets a cancelled watch, and follows the other watches' records to where they are now. Returns
// true if one of its unread records stood in for another watch, which calls for a notice.
pub fn StandIns.cancel(edit self, watch: WatchId, compaction: Compaction) -> Bool {
  if @remove_untracked(watch) and @untracked.is_empty() and not @owes_ended_watch {
    @latest.retain((pair, _) => pair.outer != any_untracked)
  }

  if @latest.any((pair, position) => pair.inner == watch and position >= compaction.front) {
    // The notice will answer for the other stand-ins too.
    @clear()
    return true
  }

  @latest.retain(
    (pair, position) => pair.outer != watch and compaction.new_position(position) is not none
  )
  for _, edit position in @latest {
    position = compaction.new_position(position) else panic("the record was kept")
  }

  false
}

// Returns false if the watch wasn't in the set.
inline fn StandIns.remove_untracked(edit self, watch: WatchId) -> Bool {
  if @untracked.is_empty() or not @untracked.swap_remove(watch) { return false }

  // The set mustn't keep room for watches that have gone. Shrinking copies it, so that's only done
  // each time that it has halved.
  if @untracked.size.is_power_of_two() { @untracked.shrink_to_fit() }
  true
}

pub fn StandIns.forget_before(edit self, front: Int) {
  @latest.retain((_, position) => position >= front)
}

pub fn StandIns.clear(edit self) {
  @latest.clear()
  if not @untracked.is_empty() { @untracked = Set() }
  @owes_ended_watch = false
}

pub fn StandIns.shrink_to_fit(edit self) { @latest.shrink_to_fit() }
