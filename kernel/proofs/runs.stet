// What the merge index offers, and why that stays true as records are queued, read and cancelled.

part of runs

// A repeat of this link and kind could be sent to this position, whichever its side.
spec fn Runs.offers(self, spot: Placement) -> Bool { offers(@indexed, @routes, @unindexed, spot) }

spec fn offers(
  indexed: Map<Link, Run>,
  routes: Routes,
  later: [Placement],
  spot: Placement,
) -> Bool {
  last = later.last()
    else return indexed.get(spot.link) is some(run)
      and run.kind == spot.kind
      and (run.positions[0] == spot.position
        or run.positions[1] == spot.position
        or (spot.position >= run.start and is_routed(routes, spot.link, spot.position)))

  if last.link == spot.link and last.kind != spot.kind { return false }
  (last.link == spot.link and last.position == spot.position)
    or offers(indexed, routes, later[..later.size - 1], spot)
}

spec fn is_routed(routes: Routes, link: Link, position: Int) -> Bool {
  any route: Route { route.link == link and routes.get(route) == position }
}

spec fn Runs.ends_by(self, end: Int) -> Bool { is_in_order(@indexed, @routes, @unindexed, end) }

spec fn is_in_order(indexed: Map<Link, Run>, routes: Routes, later: [Placement], end: Int) -> Bool {
  last = later.last()
    else return (every _, position in routes { position <= end })
      and every _, run in indexed { run.positions[0] <= end and run.positions[1] <= end }

  0 <= last.position <= end and is_in_order(indexed, routes, later[..later.size - 1], last.position)
}

spec fn is_open_at(list: [Record], offset: Int, link: Link, kind: Kind) -> Bool {
  opaque

  any index in 0..list.size {
    size_of(list[..index]) == offset and is_open(list, index, link, kind)
  }
}

spec fn is_within(
  now: Map<Link, Run>,
  indexed: Map<Link, Run>,
  routes: Routes,
  later: [Placement],
) -> Bool {
  every spot: Placement {
    if spot.position >= 0 and offers(now, routes, [], spot) { offers(indexed, routes, later, spot) }
  }
}

spec fn is_relocated(now: Int, was: Int, compaction: Compaction) -> Bool {
  now == no_position or compaction.moves(was, now)
}

spec fn routes_follow(
  now: Routes,
  before: Routes,
  runs: Map<Link, Run>,
  compaction: Compaction,
) -> Bool {
  every route, position in now {
    position == no_position
      or (before.get(route) is some(was)
        and runs.get(route.link) is some(run)
        and was >= run.start
        and compaction.moves(was, position))
  }
}

spec fn runs_follow(now: Map<Link, Run>, before: Map<Link, Run>, compaction: Compaction) -> Bool {
  every link, run in now {
    before.get(link) is some(was)
      and run.kind == was.kind
      and is_relocated(run.positions[0], was.positions[0], compaction)
      and is_relocated(run.positions[1], was.positions[1], compaction)
  }
}

proof fn repeat_is_at(bytes: [u8], list: [Record], offset: Int, link: Link, kind: Kind) {
  require spells(bytes, list), is_open_at(list, offset, link, kind)
  claim has_repeat(list, records.watch_at(bytes, offset), link, kind)
}

proof fn all_end_by(indexed: Map<Link, Run>, routes: Routes, later: [Placement], end: Int) {
  require is_in_order(indexed, routes, later, end)
  claim is_in_order(indexed, routes, [], end)
    and every placement in later { 0 <= placement.position <= end }
  claim every placement in later {
    every _, position in routes { position <= placement.position }
  }

  claim every spot: Placement {
    if offers(indexed, routes, later, spot) { spot.position <= end }
  }

  if later.last() is some(last) {
    all_end_by(indexed, routes, later[..later.size - 1], last.position)
  }
}

proof fn only_forgets(
  indexed: Map<Link, Run>,
  kept: Map<Link, Run>,
  routes: Routes,
  kept_routes: Routes,
  later: [Placement],
  front: Int,
  end: Int,
) {
  require is_in_order(indexed, routes, later, end),
    every link, run in kept { indexed.get(link) == run }
  require every route, position in kept_routes { routes.get(route) == position }

  spec unread = later.filter(placement => placement.position >= front)
  claim is_in_order(kept, kept_routes, unread, end)
  claim every spot: Placement {
    if spot.position >= front and offers(kept, kept_routes, unread, spot) {
      offers(indexed, routes, later, spot)
    }
  }

  if later.last() is some(last) {
    only_forgets(indexed, kept, routes, kept_routes, later[..later.size - 1], front, last.position)
  }
}

pub proof fn describes_one_more(
  before: Runs,
  after: Runs,
  list: [Record],
  front: Int,
  record: Record,
) {
  require front >= 0, before.describes(list, front)
  require if record.link is some(link) {
    after.follows(before, link, record.kind, front + size_of(list))
  } else {
    identical(after, before)
  }

  claim after.describes(list + [record], front)

  prove every spot: Placement {
    if spot.position >= front and after.offers(spot) {
      is_open_at(list + [record], spot.position - front, spot.link, spot.kind)
    }
  }
}

pub proof fn describes_the_rest(runs: Runs, list: [Record], front: Int, count: Int) {
  require runs.describes(list, front), 0 <= count <= list.size

  spec cut = front + size_of(list[..count])
  claim runs.describes(list[count..], cut)

  prove every spot: Placement {
    if spot.position >= cut and runs.offers(spot) {
      is_open_at(list[count..], spot.position - cut, spot.link, spot.kind)
    }
  }
}

// Each position that's now on offer came from one that was, and its record is still open.
proof fn describes_the_kept(
  before: Runs,
  after: Runs,
  compaction: Compaction,
  list: [Record],
  watch: WatchId,
) {
  spec front = compaction.front

  require front >= 0, before.describes(list, front), compaction.describes(list, watch)
  require before.unindexed.size == 0, after.unindexed.size == 0
  require routes_follow(after.routes, before.routes, before.indexed, compaction)
  require runs_follow(after.indexed, before.indexed, compaction)

  spec kept = without(list, watch)
  claim after.describes(kept, front)

  prove every spot: Placement {
    every now: Int {
      if before.offers(spot) and compaction.moves(spot.position, now) {
        now <= front + size_of(kept) and is_open_at(kept, now - front, spot.link, spot.kind)
      }
    }
  } by {
    moves_open(compaction, list, watch, spot, now)
  }

  prove every link, run in after.indexed {
    every side in 0..2 {
      now = run.positions[side]
      now == no_position
        or (now <= front + size_of(kept) and is_open_at(kept, now - front, link, run.kind))
    }
  } by {
    prove before.offers(Placement {
      link,
      position: before.indexed[link].positions[side],
      kind: run.kind,
      side: folder_side,
    })
  }

  prove every route, now in after.routes {
    if now != no_position {
      now <= front + size_of(kept)
        and before.indexed.get(route.link) is some(run)
        and is_open_at(kept, now - front, route.link, run.kind)
    }
  } by {
    prove before.offers(Placement {
      link: route.link,
      position: before.routes[route],
      kind: before.indexed[route.link].kind,
      side: folder_side,
    })
  }
}

proof fn moves_open(
  compaction: Compaction,
  list: [Record],
  watch: WatchId,
  spot: Placement,
  now: Int,
) {
  spec offset = spot.position - compaction.front

  require compaction.describes(list, watch), compaction.moves(spot.position, now)
  require is_open_at(list, offset, spot.link, spot.kind)

  claim is_open_at(without(list, watch), now - compaction.front, spot.link, spot.kind)
  claim now - compaction.front <= size_of(without(list, watch))

  // The offset tells which record it is.
  prove every index in 0..list.size { count_within(list, size_of(list[..index])) == index } by {
    backlog.count_is_exact(list, index)
  }

  spec index = count_within(list, offset)
  backlog.stays_open(list, watch, index)
}
