import ./accounts { Limits }
import ./records { Event, Events }
import ./tree { Link, root }

fn large_account() -> Account {
  Account(Limits { max_watches: 0, max_queued_bytes: 1 << 20 })
}

// A write or an attribute change is about the file with this number. If it has a last move, it
// comes by a route, as from a tree watch above the file's folder.
fn EventQueue.offer(
  edit self,
  event: Event,
  edit account: Account,
  file: Int = 0,
  last_move: u64? = none,
) {
  change = Change {
    kind: event.kind,
    padded_name: event.name.bytes,
    name_size: u16(event.name.size),
  }

  link = Link { file: root, moves: file }
  subject = Subject { link, may_repeat: true, last_move_between: last_move }
  may_merge = event.kind is :modified | :attributes_changed
  @push(change, event.watch, if may_merge { subject } else { none }, edit account)
}

fn creation(name: Str) -> Event { Event { watch: WatchId(1), kind: :created, name } }

// Its record takes 24 bytes.
fn write_for(watch: u32) -> Event {
  Event { watch: WatchId(watch), kind: :modified, name: "a/b" }
}

test "a read stops before a record that doesn't fit" {
  var queue = EventQueue(), account = large_account(), buffer = [u8(0); 64]
  queue.offer(creation("vase"), edit account)
  queue.offer(creation("amphora.jpg"), edit account)
  expect queue.read(edit buffer[..each(0, 23)], edit account) fails :buffer_too_small(24)
  expect queue.read(edit buffer[..each(24, 55)], edit account) == 24
  expect Events(buffer[..24]).list() == [creation("vase")]
  expect queue.read(edit buffer, edit account) == 32
  expect Events(buffer[..32]).list() == [creation("amphora.jpg")]
  expect queue.read(edit buffer, edit account) == 0
}

test "the longest path is queued whole, however little storage is left" {
  var queue = EventQueue(), account = large_account(), buffer = [u8(0); 4096]
  path = "x".repeat(1024)
  events = List.filled(each(0..50), creation("vase")) + [creation(path), creation("coin")]
  for event in events { queue.offer(event, edit account) }
  size = queue.read(edit buffer, edit account)
  expect Events(buffer[..size]).list() == events
}

test "a read takes all the records that fit, however large the buffer" {
  var queue = EventQueue(), account = large_account()
  for _ in 0..10_000 { queue.offer(creation("vase"), edit account) }
  var buffer = List.filled(each(10_000, 66_000, 239_999), u8(0))
  expect queue.read(edit buffer, edit account) == buffer.size / 24 * 24
}

test "a reader that's always a little behind gets events in order, from bounded storage" {
  var queue = EventQueue(), account = large_account(), buffer = [u8(0); 24]
  for number in 0..1000 {
    queue.offer(creation("{number}"), edit account)
    if number < 10 { continue }
    expect queue.read(edit buffer, edit account) == 24
    expect Events(buffer).list() == [creation("{number - 10}")]
  }

  expect queue.storage.size < 1000
}

test "a burst's storage is given back once it has been read" {
  var queue = EventQueue(), account = large_account(), buffer = [u8(0); 4096]
  for _ in 0..10_000 { queue.offer(creation("vase"), edit account) }
  while queue.read(edit buffer, edit account) > 0 {}
  expect queue.storage.size <= kept_capacity
}

test "a queue that never empties still merges, and forgets the files that have been read" {
  var queue = EventQueue(), account = large_account(), buffer = [u8(0); 24]
  for newest in 0..1000 {
    for file in max(0, newest - 10)..=newest { queue.offer(write_for(1), edit account, file) }
    if newest < 10 { continue }
    expect queue.queued_bytes() == 11 * 24
    expect queue.read(edit buffer, edit account) == 24
  }

  expect queue.runs.indexed.size < 50
}

test "one unread record doesn't hold on to a burst's storage" {
  var queue = EventQueue(), account = large_account(), buffer = [u8(0); 24]
  for file in 0..10_000 { queue.offer(write_for(1), edit account, file) }
  for _ in 0..9_999 { expect queue.read(edit buffer, edit account) == 24 }
  expect queue.storage.size <= kept_capacity

  queue.offer(write_for(1), edit account, file: 9_999)
  expect queue.queued_bytes() == 24
}

test "a queue that never empties forgets first writes too, once they've been read" {
  var queue = EventQueue(), account = large_account(), buffer = [u8(0); 16]
  for moves in 0..1000 {
    subject = Subject { link: Link { file: root, moves }, may_repeat: false }
    queue.push(Change { kind: :modified }, WatchId(1), subject, edit account)
    if moves >= 10 { expect queue.read(edit buffer, edit account) == 16 }
  }

  expect queue.runs.unindexed.size < 50
}

test "each route merges into its own record, until a different event for the file" {
  var queue = EventQueue(), account = large_account()
  routes: List<(u32, u64?)> = [(1, 0), (2, 0), (3, none), (1, 7)]
  other_kind = Event { ..write_for(4), kind: :attributes_changed }
  interruption: u64? = each(none, 0)
  for round in 0..2 {
    for (watch, last_move) in routes + routes {
      queue.offer(write_for(watch), edit account, last_move: last_move)
    }

    expect queue.queued_bytes() == (5 * round + 4) * 24
    queue.offer(other_kind, edit account, last_move: interruption)
  }
}

test "a queue that never empties still merges by routes, and forgets those that have been read" {
  var queue = EventQueue(), account = large_account(), buffer = [u8(0); 24]
  for newest in 0..1000 {
    for file in max(0, newest - 10)..=newest {
      queue.offer(write_for(1), edit account, file, last_move: 0)
    }

    if newest < 10 { continue }
    expect queue.queued_bytes() == 11 * 24
    expect queue.read(edit buffer, edit account) == 24
  }

  expect queue.runs.indexed.size < 50 and queue.runs.routes.size < 50
}

test "a lost arrival takes back just its own departure, and leaves one notice" {
  var queue = EventQueue(), account = large_account(), buffer = [u8(0); 64]
  queue.offer(creation("vase"), edit account)
  queue.push(Change { kind: :moved_from, cookie: 7 }, WatchId(1), none, edit account)
  for _ in 0..2 { queue.lose(:moved_to, 7, edit account) }
  expect account.usage.queued_bytes == 24
  size = queue.read(edit buffer, edit account)
  expect Events(buffer[..size]).list()
    == [creation("vase"), Event { watch: no_watch, kind: :overflow }]
}

test "a cancel leaves the other watches' unread records in their order, whatever their sizes" (
  drawn: List<(Bool, u8)>,
) {
  var queue = EventQueue(), account = large_account()
  events = drawn.map(((is_kept, size)) => (WatchId(if is_kept { 1 } else { 2 }), "x".repeat(size)))
  queue.offer(creation("read"), edit account)
  for (watch, name) in events {
    queue.offer(Event { watch, kind: :created, name }, edit account)
  }

  var buffer = List.filled(queue.queued_bytes(), u8(0))
  expect queue.read(edit buffer[..24], edit account) == 24

  queue.cancel(WatchId(2), edit account)
  size = account.usage.queued_bytes
  expect queue.read(edit buffer, edit account) == size
  expect Events(buffer[..size]).map(event => (event.watch, copy event.name))
    == events.filter(((watch, _)) => watch == WatchId(1))
}

test "repeats merge into the records that a cancel has moved, and the rest leave the index" {
  var queue = EventQueue(), account = large_account()
  last_move: u64? = each(none, 0)
  for file in 0..100 {
    queue.offer(write_for(u32(1 + file % 2)), edit account, file, last_move)
  }

  queue.cancel(WatchId(1), edit account)
  for file in 1..100 by 2 { queue.offer(write_for(2), edit account, file, last_move) }
  expect queue.queued_bytes() == 50 * 24
  expect queue.runs.indexed.size == 50 and queue.runs.routes.size <= 50
}

test "a burst's storage is given back once it has been cancelled" {
  var queue = EventQueue(), account = large_account()
  for file in 0..10_000 { queue.offer(write_for(1), edit account, file) }
  if each(false, true) { queue.offer(write_for(2), edit account, last_move: 0) }
  queue.cancel(WatchId(1), edit account)
  expect queue.storage.size <= kept_capacity
}
