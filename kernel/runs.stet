// A queue's index of the records that a write or an attribute change could be merged into.

part proofs/runs

import ./backlog { Record, count_within, has_repeat, is_open, size_of, spells, without }
import ./compaction { Compaction }
import ./records { Change, Kind, WatchId }
import ./tree { Link }

const no_position = -1

// What a write or an attribute change is about. If it's the link's first of that kind, no queue has
// a record that it could repeat.
pub data Subject {
  link: Link,
  may_repeat: Bool,
  // If there are folders between the watched one and the file, the latest move of any of them.
  last_move_between: u64? = none,
}

// A task may hear one change from two sides: its watch on a folder, and the file's own watch.
pub type Side = u8

const folder_side: Side = 0
const own_side: Side = 1

// A record's name leads from the watched file to the one that changed. So it's only empty if those
// are the same file.
inline fn side_of(change: Change) -> Side {
  if change.name_size == 0 { own_side } else { folder_side }
}

// The kind of a file's latest event, and where its record of that kind is on each Side. A task has
// at most one watch on the file's folder, and one on the file.
pub type Run {
  kind: Kind,
  positions: [Int; 2] = [no_position; 2],
  // A route to an earlier position than this is left over from another run.
  start: Int,
}

// A file as a tree watch sees it, from above the file's own folder. The last move is the latest of
// any folder between them, so no route comes back once one of those has moved.
pub data Route { watch: WatchId, link: Link, last_move: u64 }

pub type Routes = Map<Route, Int>

// Where the record of a write or an attribute change is.
pub data Placement { link: Link, position: Int, kind: Kind, side: Side }

pub type Runs {
  pub readonly indexed: Map<Link, Run> = Map(),
  // These are only indexed when a possible repeat has to be looked up.
  pub readonly unindexed: List<Placement> = [],
  // Where each route's latest record is. These don't fit in a Run, since any number of a task's
  // watches can take turns to be the nearest.
  pub readonly routes: Routes = Map(),
}

pub fn Runs.new() -> Runs { Runs {} }

// Every unread position that's on offer has a record that a repeat may merge into. The list's
// first record is at `front`.
pub spec fn Runs.describes(self, list: [Record], front: Int) -> Bool {
  opaque

  @ends_by(front + size_of(list)) and every spot: Placement {
    if spot.position >= front and @offers(spot) {
      is_open_at(list, spot.position - front, spot.link, spot.kind)
    }
  }
}

// This index offers the new record, and otherwise only what was on offer and isn't cut off by it.
pub spec fn Runs.follows(self, before: Runs, link: Link, kind: Kind, position: Int) -> Bool {
  @ends_by(position) and every spot: Placement {
    if spot.position >= 0 and @offers(spot) {
      (spot.link != link or spot.kind == kind)
        and (before.offers(spot) or (spot.link == link and spot.position == position))
    }
  }
}

// If a change repeats one of the unread records, this returns where that one is. If not, it notes
// that a new one will go at their end.
pub inline fn Runs.merge(
  edit self,
  change: Change,
  watch: WatchId,
  subject: Subject,
  unread: [u8],
  end: Int,
  list: ProofOnly<List<Record>>,
) -> Int? {
  spec start = end - unread.size
  proved require start >= 0 and spells(unread, list) and @describes(list, start)
  claim if result is not none {
    has_repeat(list, watch, subject.link, change.kind) and @describes(list, start)
  } else {
    @follows(old self, subject.link, change.kind, end)
  }

  link = subject.link
  placement = Placement { link, position: end, kind: change.kind, side: side_of(change) }
  if subject.last_move_between is some(last_move) {
    return @merge_by_route(placement, Route { watch, link, last_move }, unread, list)
  }

  if subject.may_repeat { return @merge_by_side(placement, watch, unread, list) }
  @add(placement)
  none
}

// Notes where a record will go, when it can't be a repeat.
inline fn Runs.add(edit self, placement: Placement) {
  proved require placement.position >= 0 and @ends_by(placement.position)
  claim @follows(old self, placement.link, placement.kind, placement.position)

  @unindexed.push(placement)
}

// This is `merge` for a watch on the file or on its folder.
fn Runs.merge_by_side(
  edit self,
  placement: Placement,
  watch: WatchId,
  unread: [u8],
  list: ProofOnly<List<Record>>,
) -> Int? {
  spec start = placement.position - unread.size
  proved require start >= 0 and spells(unread, list) and @describes(list, start)
  claim if result is not none {
    has_repeat(list, watch, placement.link, placement.kind) and @describes(list, start)
  } else {
    @follows(old self, placement.link, placement.kind, placement.position)
  }

  if not @unindexed.is_empty() { @index(proof_only(placement.position)) }
  spec indexed = self
  edit run = run_for(edit @indexed, placement)
  earlier = run.positions[placement.side] - (placement.position - unread.size)
  if earlier >= 0 and records.watch_at(unread, earlier) == watch {
    prove indexed.offers(Placement { ..placement, position: earlier + start })
    prove (old self).offers(Placement { ..placement, position: earlier + start })
    proof repeat_is_at(unread, list, earlier, placement.link, placement.kind)
    return run.positions[placement.side]
  }

  run.positions[placement.side] = placement.position
  none
}

// This is `merge` for a tree watch that's above the file's own folder.
fn Runs.merge_by_route(
  edit self,
  placement: Placement,
  route: Route,
  unread: [u8],
  list: ProofOnly<List<Record>>,
) -> Int? {
  spec start = placement.position - unread.size
  proved require start >= 0 and spells(unread, list) and @describes(list, start)
  proved require route.link == placement.link
  claim if result is not none {
    has_repeat(list, route.watch, placement.link, placement.kind) and @describes(list, start)
  } else {
    @follows(old self, placement.link, placement.kind, placement.position)
  }

  if not @unindexed.is_empty() { @index(proof_only(placement.position)) }
  spec indexed = self
  run_start = run_for(edit @indexed, placement).start
  front = placement.position - unread.size
  edit position = @routes.get_or_insert(route, no_position)
  if position >= max(front, run_start) {
    if records.watch_at(unread, position - front) != route.watch {
      panic("a route has its watch's record")
    }

    prove indexed.offers(Placement { ..placement, position })
    prove (old self).offers(Placement { ..placement, position })
    proof repeat_is_at(unread, list, position - front, placement.link, placement.kind)
    return position
  }

  position = placement.position
  none
}

fn Runs.index(edit self, end: ProofOnly<Int>) {
  proved require end >= 0 and @ends_by(end)
  claim @ends_by(end)
  claim @unindexed.size == 0 and is_within(@indexed, old @indexed, @routes, old @unindexed)

  proof all_end_by(@indexed, @routes, @unindexed, end)
  for done, placement in @unindexed {
    invariant is_in_order(@indexed, @routes, [], end)
    invariant is_within(@indexed, old @indexed, old @routes, @unindexed[..done])

    run_for(edit @indexed, placement).positions[placement.side] = placement.position
  }

  @unindexed.clear()
}

// Returns the run that a record belongs to, which is a new one if the last was of another kind.
inline fn run_for(edit runs: Map<Link, Run>, placement: Placement) -> edit Run {
  fresh = Run { kind: placement.kind, start: placement.position }
  edit run = runs.get_or_insert(placement.link, fresh)
  if run.kind != placement.kind { run = fresh }
  run
}

pub fn Runs.forget_before(edit self, front: Int, list: ProofOnly<List<Record>>) {
  claim if (old self).describes(list, front) { @describes(list, front) }

  @routes.retain((_, position) => position >= front)
  routed = Set.of(@routes.map((route, _) => route.link))
  @indexed.retain(
    (link, run) => run.positions.any(position => position >= front) or routed.has(link)
  )
  @unindexed.retain(placement => placement.position >= front)
  proof if (old self).describes(list, front) {
    only_forgets(
      old @indexed,
      @indexed,
      old @routes,
      @routes,
      old @unindexed,
      front,
      front + size_of(list),
    )
  }
}

// Follows the records that were kept to where they are now. A run keeps its kind even if its
// records have gone, so nothing merges that wouldn't have.
pub fn Runs.relocate(
  edit self,
  compaction: Compaction,
  end: Int,
  watch: ProofOnly<WatchId>,
  list: ProofOnly<List<Record>>,
) {
  spec front = compaction.front
  proved require front >= 0 and front + size_of(list) == end
  proved require @describes(list, front) and compaction.describes(list, watch)
  claim @describes(without(list, watch), front)

  @index(proof_only(end))
  spec before = self
  relocate_routes(edit @routes, @indexed, compaction)
  relocate_runs(edit @indexed, compaction)
  proof describes_the_kept(before, self, compaction, list, watch)
}

// It drops the routes that are left over from earlier runs.
fn relocate_routes(edit routes: Routes, runs: Map<Link, Run>, compaction: Compaction) {
  claim routes_follow(routes, old routes, runs, compaction)

  routes.retain((route, position) => runs.get(route.link) is some(run) and position >= run.start)
  for _, edit position in routes { position = relocated(position, compaction) }
}

fn relocate_runs(edit runs: Map<Link, Run>, compaction: Compaction) {
  claim runs_follow(runs, old runs, compaction)

  for _, edit run in runs {
    run.positions = [
      relocated(run.positions[0], compaction),
      relocated(run.positions[1], compaction),
    ]
    run.start = compaction.front
  }
}

fn relocated(position: Int, compaction: Compaction) -> Int {
  claim is_relocated(result, position, compaction)

  compaction.new_position(position) else no_position
}

pub fn Runs.clear(edit self) {
  claim @indexed.size == 0 and @unindexed.size == 0 and @routes.size == 0

  @routes.clear()
  @indexed.clear()
  @unindexed.clear()
}

pub fn Runs.shrink_to_fit(edit self, front: ProofOnly<Int>, list: ProofOnly<List<Record>>) {
  claim if front >= 0 and (old self).describes(list, front) { @describes(list, front) }

  @indexed.shrink_to_fit()
  @unindexed.shrink_to_fit()
  @routes.shrink_to_fit()
  proof if (old self).describes(list, front) {
    all_end_by(old @indexed, old @routes, @unindexed, front + size_of(list))
  }
}
