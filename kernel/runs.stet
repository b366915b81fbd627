// A queue's index of the records that a write or an attribute change could be merged into.

import ./backlog { Record, count_within, has_repeat, is_open, size_of, spells, without }
import ./compaction { Compaction }
import ./records { Kind, WatchId }
import ./tree { Link }

const no_position = -1

// The kind of a file's latest event, and where its records of that kind are: first the one for its
// folder's watch, and then the one for its own. A task has at most one watch on each.
pub type Run {
  kind: Kind,
  positions: [Int; 2] = [no_position; 2],
  // A route to an earlier position than this is left over from another run.
  start: Int,
}

// A file as a tree watch sees it, from above the file's own folder. The last move is the latest of
// any folder between them, so no route comes back once one of those has moved.
pub data Route { watch: WatchId, link: Link, last_move: u64 }

pub type Routes = Map<Route, Int>

// Where the record of a write or an attribute change is. The side is an index into a Run's
// positions.
pub data Placement { link: Link, position: Int, kind: Kind, side: u8 }

pub type Runs {
  pub readonly indexed: Map<Link, Run> = Map(),
  // These are only indexed when a possible repeat has to be looked up.
  pub readonly unindexed: List<Placement> = [],
  // Where each route's latest record is. These don't fit in a Run, since any number of a task's
  // watches can take turns to be the nearest.
  pub readonly routes: Routes = Map(),
}

pub fn Runs.new() -> Runs { Runs {} }

// A repeat of this link and kind could be sent to this position, whichever its side.
spec fn Runs.offers(self, spot: Placement) -> Bool { offers(@indexed, @routes, @unindexed, spot) }

spec fn offers(
  indexed: Map<Link, Run>,
  routes: Routes,
  later: [Placement],
  spot: Placement,
) -> Bool {
  last = later.last()
    else return indexed.get(spot.link) is some(run)
      and run.kind == spot.kind
      and (run.positions[0] == spot.position
        or run.positions[1] == spot.position
        or (spot.position >= run.start and is_routed(routes, spot.link, spot.position)))

  if last.link == spot.link and last.kind != spot.kind { return false }
  (last.link == spot.link and last.position == spot.position)
    or offers(indexed, routes, later[..later.size - 1], spot)
}

spec fn is_routed(routes: Routes, link: Link, position: Int) -> Bool {
  any route: Route { route.link == link and routes.get(route) == position }
}

// Every unread position that's on offer has a record that a repeat may merge into. The list's
// first record is at `front`.
pub spec fn Runs.describes(self, list: [Record], front: Int) -> Bool {
  opaque

  @ends_by(front + size_of(list)) and every spot: Placement {
    if spot.position >= front and @offers(spot) {
      is_open_at(list, spot.position - front, spot.link, spot.kind)
    }
  }
}

spec fn Runs.ends_by(self, end: Int) -> Bool { is_in_order(@indexed, @routes, @unindexed, end) }

spec fn is_in_order(indexed: Map<Link, Run>, routes: Routes, later: [Placement], end: Int) -> Bool {
  last = later.last()
    else return (every _, position in routes { position <= end })
      and every _, run in indexed { run.positions[0] <= end and run.positions[1] <= end }

  0 <= last.position <= end and is_in_order(indexed, routes, later[..later.size - 1], last.position)
}

spec fn is_open_at(list: [Record], offset: Int, link: Link, kind: Kind) -> Bool {
  opaque

  any index in 0..list.size {
    size_of(list[..index]) == offset and is_open(list, index, link, kind)
  }
}

// Notes where a record will go, when it can't be a repeat.
pub inline fn Runs.add(edit self, placement: Placement) {
  proved require placement.position >= 0 and @ends_by(placement.position)
  claim @follows(old self, placement.link, placement.kind, placement.position)

  @unindexed.push(placement)
}

// If the change repeats one of the unread records, which end at its position, this returns where
// that one is. If not, it notes where the new one will go.
pub fn Runs.merge(
  edit self,
  placement: Placement,
  watch: WatchId,
  unread: [u8],
  list: ProofOnly<List<Record>>,
) -> Int? {
  spec start = placement.position - unread.size
  proved require start >= 0 and spells(unread, list) and @describes(list, start)
  claim if result is not none {
    has_repeat(list, watch, placement.link, placement.kind) and @describes(list, start)
  } else {
    @follows(old self, placement.link, placement.kind, placement.position)
  }

  if not @unindexed.is_empty() { @index(proof_only(placement.position)) }
  spec indexed = self
  edit run = run_for(edit @indexed, placement)
  earlier = run.positions[placement.side] - (placement.position - unread.size)
  if earlier >= 0 and records.watch_at(unread, earlier) == watch {
    prove indexed.offers(Placement { ..placement, position: earlier + start })
    prove (old self).offers(Placement { ..placement, position: earlier + start })
    proof repeat_is_at(unread, list, earlier, placement.link, placement.kind)
    return run.positions[placement.side]
  }

  run.positions[placement.side] = placement.position
  none
}

// The same, for a watch that's above the file's own folder.
pub fn Runs.merge_by_route(
  edit self,
  placement: Placement,
  route: Route,
  unread: [u8],
  list: ProofOnly<List<Record>>,
) -> Int? {
  spec start = placement.position - unread.size
  proved require start >= 0 and spells(unread, list) and @describes(list, start)
  proved require route.link == placement.link
  claim if result is not none {
    has_repeat(list, route.watch, placement.link, placement.kind) and @describes(list, start)
  } else {
    @follows(old self, placement.link, placement.kind, placement.position)
  }

  if not @unindexed.is_empty() { @index(proof_only(placement.position)) }
  spec indexed = self
  run_start = run_for(edit @indexed, placement).start
  front = placement.position - unread.size
  edit position = @routes.get_or_insert(route, no_position)
  if position >= max(front, run_start) {
    if records.watch_at(unread, position - front) != route.watch {
      panic("a route has its watch's record")
    }

    prove indexed.offers(Placement { ..placement, position })
    prove (old self).offers(Placement { ..placement, position })
    proof repeat_is_at(unread, list, position - front, placement.link, placement.kind)
    return position
  }

  position = placement.position
  none
}

// This index offers the new record, and otherwise only what was on offer and isn't cut off by it.
pub spec fn Runs.follows(self, before: Runs, link: Link, kind: Kind, position: Int) -> Bool {
  @ends_by(position) and every spot: Placement {
    if spot.position >= 0 and @offers(spot) {
      (spot.link != link or spot.kind == kind)
        and (before.offers(spot) or (spot.link == link and spot.position == position))
    }
  }
}

fn Runs.index(edit self, end: ProofOnly<Int>) {
  proved require end >= 0 and @ends_by(end)
  claim @ends_by(end)
  claim @unindexed.size == 0 and is_within(@indexed, old @indexed, @routes, old @unindexed)

  proof all_end_by(@indexed, @routes, @unindexed, end)
  for done, placement in @unindexed {
    invariant is_in_order(@indexed, @routes, [], end)
    invariant is_within(@indexed, old @indexed, old @routes, @unindexed[..done])

    run_for(edit @indexed, placement).positions[placement.side] = placement.position
  }

  @unindexed.clear()
}

spec fn is_within(
  now: Map<Link, Run>,
  indexed: Map<Link, Run>,
  routes: Routes,
  later: [Placement],
) -> Bool {
  every spot: Placement {
    if spot.position >= 0 and offers(now, routes, [], spot) { offers(indexed, routes, later, spot) }
  }
}

// Returns the run that a record belongs to, which is a new one if the last was of another kind.
inline fn run_for(edit runs: Map<Link, Run>, placement: Placement) -> edit Run {
  fresh = Run { kind: placement.kind, start: placement.position }
  edit run = runs.get_or_insert(placement.link, fresh)
  if run.kind != placement.kind { run = fresh }
  run
}

pub fn Runs.forget_before(edit self, front: Int, list: ProofOnly<List<Record>>) {
  claim if (old self).describes(list, front) { @describes(list, front) }

  @routes.retain((_, position) => position >= front)
  routed = Set.of(@routes.map((route, _) => route.link))
  @indexed.retain(
    (link, run) => run.positions.any(position => position >= front) or routed.has(link)
  )
  @unindexed.retain(placement => placement.position >= front)
  proof if (old self).describes(list, front) {
    only_forgets(
      old @indexed,
      @indexed,
      old @routes,
      @routes,
      old @unindexed,
      front,
      front + size_of(list),
    )
  }
}

// Follows the records that were kept to where they are now. A run keeps its kind even if its
// records have gone, so nothing merges that wouldn't have.
pub fn Runs.relocate(
  edit self,
  compaction: Compaction,
  end: Int,
  watch: ProofOnly<WatchId>,
  list: ProofOnly<List<Record>>,
) {
  spec front = compaction.front
  proved require front >= 0 and front + size_of(list) == end
  proved require @describes(list, front) and compaction.describes(list, watch)
  claim @describes(without(list, watch), front)

  @index(proof_only(end))
  spec before = self
  relocate_routes(edit @routes, @indexed, compaction)
  relocate_runs(edit @indexed, compaction)
  proof describes_the_kept(before, self, compaction, list, watch)
}

// It drops the routes that are left over from earlier runs.
fn relocate_routes(edit routes: Routes, runs: Map<Link, Run>, compaction: Compaction) {
  claim routes_follow(routes, old routes, runs, compaction)

  routes.retain((route, position) => runs.get(route.link) is some(run) and position >= run.start)
  for _, edit position in routes { position = relocated(position, compaction) }
}

fn relocate_runs(edit runs: Map<Link, Run>, compaction: Compaction) {
  claim runs_follow(runs, old runs, compaction)

  for _, edit run in runs {
    run.positions = [
      relocated(run.positions[0], compaction),
      relocated(run.positions[1], compaction),
    ]
    run.start = compaction.front
  }
}

fn relocated(position: Int, compaction: Compaction) -> Int {
  claim is_relocated(result, position, compaction)

  compaction.new_position(position) else no_position
}

spec fn is_relocated(now: Int, was: Int, compaction: Compaction) -> Bool {
  now == no_position or compaction.moves(was, now)
}

spec fn routes_follow(
  now: Routes,
  before: Routes,
  runs: Map<Link, Run>,
  compaction: Compaction,
) -> Bool {
  every route, position in now {
    position == no_position
      or (before.get(route) is some(was)
        and runs.get(route.link) is some(run)
        and was >= run.start
        and compaction.moves(was, position))
  }
}

spec fn runs_follow(now: Map<Link, Run>, before: Map<Link, Run>, compaction: Compaction) -> Bool {
  every link, run in now {
    before.get(link) is some(was)
      and run.kind == was.kind
      and is_relocated(run.positions[0], was.positions[0], compaction)
      and is_relocated(run.positions[1], was.positions[1], compaction)
  }
}

pub fn Runs.clear(edit self) {
  claim @indexed.size == 0 and @unindexed.size == 0 and @routes.size == 0

  @routes.clear()
  @indexed.clear()
  @unindexed.clear()
}

pub fn Runs.shrink_to_fit(edit self, front: ProofOnly<Int>, list: ProofOnly<List<Record>>) {
  claim if front >= 0 and (old self).describes(list, front) { @describes(list, front) }

  @indexed.shrink_to_fit()
  @unindexed.shrink_to_fit()
  @routes.shrink_to_fit()
  proof if (old self).describes(list, front) {
    all_end_by(old @indexed, old @routes, @unindexed, front + size_of(list))
  }
}

proof fn repeat_is_at(bytes: [u8], list: [Record], offset: Int, link: Link, kind: Kind) {
  require spells(bytes, list), is_open_at(list, offset, link, kind)
  claim has_repeat(list, records.watch_at(bytes, offset), link, kind)
}

proof fn all_end_by(indexed: Map<Link, Run>, routes: Routes, later: [Placement], end: Int) {
  require is_in_order(indexed, routes, later, end)
  claim is_in_order(indexed, routes, [], end)
    and every placement in later { 0 <= placement.position <= end }
  claim every placement in later {
    every _, position in routes { position <= placement.position }
  }

  claim every spot: Placement {
    if offers(indexed, routes, later, spot) { spot.position <= end }
  }

  if later.last() is some(last) {
    all_end_by(indexed, routes, later[..later.size - 1], last.position)
  }
}

proof fn only_forgets(
  indexed: Map<Link, Run>,
  kept: Map<Link, Run>,
  routes: Routes,
  kept_routes: Routes,
  later: [Placement],
  front: Int,
  end: Int,
) {
  require is_in_order(indexed, routes, later, end),
    every link, run in kept { indexed.get(link) == run }
  require every route, position in kept_routes { routes.get(route) == position }

  spec unread = later.filter(placement => placement.position >= front)
  claim is_in_order(kept, kept_routes, unread, end)
  claim every spot: Placement {
    if spot.position >= front and offers(kept, kept_routes, unread, spot) {
      offers(indexed, routes, later, spot)
    }
  }

  if later.last() is some(last) {
    only_forgets(indexed, kept, routes, kept_routes, later[..later.size - 1], front, last.position)
  }
}

pub proof fn describes_one_more(
  before: Runs,
  after: Runs,
  list: [Record],
  front: Int,
  record: Record,
) {
  require front >= 0, before.describes(list, front)
  require if record.link is some(link) {
    after.follows(before, link, record.kind, front + size_of(list))
  } else {
    identical(after, before)
  }

  claim after.describes(list + [record], front)

  prove every spot: Placement {
    if spot.position >= front and after.offers(spot) {
      is_open_at(list + [record], spot.position - front, spot.link, spot.kind)
    }
  }
}

pub proof fn describes_the_rest(runs: Runs, list: [Record], front: Int, count: Int) {
  require runs.describes(list, front), 0 <= count <= list.size

  spec cut = front + size_of(list[..count])
  claim runs.describes(list[count..], cut)

  prove every spot: Placement {
    if spot.position >= cut and runs.offers(spot) {
      is_open_at(list[count..], spot.position - cut, spot.link, spot.kind)
    }
  }
}

// Each position that's now on offer came from one that was, and its record is still open.
proof fn describes_the_kept(
  before: Runs,
  after: Runs,
  compaction: Compaction,
  list: [Record],
  watch: WatchId,
) {
  spec front = compaction.front

  require front >= 0, before.describes(list, front), compaction.describes(list, watch)
  require before.unindexed.size == 0, after.unindexed.size == 0
  require routes_follow(after.routes, before.routes, before.indexed, compaction)
  require runs_follow(after.indexed, before.indexed, compaction)

  spec kept = without(list, watch)
  claim after.describes(kept, front)

  prove every spot: Placement {
    every now: Int {
      if before.offers(spot) and compaction.moves(spot.position, now) {
        now <= front + size_of(kept) and is_open_at(kept, now - front, spot.link, spot.kind)
      }
    }
  } by {
    moves_open(compaction, list, watch, spot, now)
  }

  prove every link, run in after.indexed {
    every side in 0..2 {
      now = run.positions[side]
      now == no_position
        or (now <= front + size_of(kept) and is_open_at(kept, now - front, link, run.kind))
    }
  } by {
    prove before.offers(Placement {
      link,
      position: before.indexed[link].positions[side],
      kind: run.kind,
      side: 0,
    })
  }

  prove every route, now in after.routes {
    if now != no_position {
      now <= front + size_of(kept)
        and before.indexed.get(route.link) is some(run)
        and is_open_at(kept, now - front, route.link, run.kind)
    }
  } by {
    prove before.offers(Placement {
      link: route.link,
      position: before.routes[route],
      kind: before.indexed[route.link].kind,
      side: 0,
    })
  }
}

proof fn moves_open(
  compaction: Compaction,
  list: [Record],
  watch: WatchId,
  spot: Placement,
  now: Int,
) {
  spec offset = spot.position - compaction.front

  require compaction.describes(list, watch), compaction.moves(spot.position, now)
  require is_open_at(list, offset, spot.link, spot.kind)

  claim is_open_at(without(list, watch), now - compaction.front, spot.link, spot.kind)
  claim now - compaction.front <= size_of(without(list, watch))

  // The offset tells which record it is.
  prove every index in 0..list.size { count_within(list, size_of(list[..index])) == index } by {
    backlog.count_is_exact(list, index)
  }

  spec index = count_within(list, offset)
  backlog.stays_open(list, watch, index)
}
