import ./records { Events, WatchId }

fn creation(name: Str) -> Event { Event { watch: WatchId(1), kind: :created, name } }

test "a read stops before a record that doesn't fit" {
  var queue = EventQueue(), buffer = [u8(0); 64]
  queue.push(creation("vase"))
  queue.push(creation("amphora.jpg"))
  expect queue.read(edit buffer[..each(0, 23)]) fails :buffer_too_small(24)
  expect queue.read(edit buffer[..each(24, 55)]) == 24
  expect Events(buffer[..24]).list() == [creation("vase")]
  expect queue.read(edit buffer) == 32
  expect Events(buffer[..32]).list() == [creation("amphora.jpg")]
  expect queue.read(edit buffer) == 0
}

test "a reader that's always a little behind gets events in order, from bounded storage" {
  var queue = EventQueue(), buffer = [u8(0); 24]
  for number in 0..1000 {
    queue.push(creation("{number}"))
    if number < 10 { continue }
    expect queue.read(edit buffer) == 24
    expect Events(buffer).list() == [creation("{number - 10}")]
  }

  expect queue.storage.size < 1000
}

test "a burst's storage is given back once it has been read" {
  var queue = EventQueue(), buffer = [u8(0); 4096]
  for _ in 0..10_000 { queue.push(creation("vase")) }
  while queue.read(edit buffer) > 0 {}
  expect queue.storage.size <= kept_capacity
}
