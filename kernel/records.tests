type Name = Text where it.size <= max_path_size

fn packed(event: Event, is_padded: Bool = false) -> List<u8> {
  var space = [u8(0xff); max_record_size], name = copy event.name.bytes
  if is_padded { name.grow_to(padded_name_size, 0) }
  change = Change {
    kind: event.kind,
    padded_name: name,
    name_size: u16(event.name.size),
    is_folder: event.is_folder,
    cookie: event.cookie,
  }

  pack(change, event.watch, edit space[..space_for(change.name_size)])
  space[..record_size(event.name.size)]
}

fn arrival() -> Event {
  Event { watch: WatchId(0x0102), kind: :moved_to, name: "vases", is_folder: true, cookie: 0x0304 }
}

test record_size {
  0    => 16
  1    => 24
  8    => 24
  9    => 32
  255  => 272
  1024 => 1040
}

expect max_record_size == record_size(max_path_size)

test "a record has the documented layout, with no stale bytes in its padding" {
  record = packed(arrival(), is_padded: each(false, true))
  expect record[..16] == [2, 1, 0, 0, 5, 1, 5, 0, 4, 3, 0, 0, 0, 0, 0, 0]
  expect record[16..] == ['v', 'a', 's', 'e', 's', 0, 0, 0]
}

test "events read back as they were packed" (
  watch: WatchId,
  kind: Kind,
  name: Name,
  is_folder: Bool,
  cookie: u64,
  is_padded: Bool,
) {
  event = Event { watch, kind, name, is_folder, cookie }
  bytes = packed(event, is_padded) + packed(arrival())
  expect Events(bytes).list() == [event, arrival()]
}

test "a record that's cut short is refused" {
  bytes = packed(arrival()) + packed(arrival())
  expect Events(bytes[..each(25..48)]).list() fails BadRecord { offset: 24 }
}

test "a record with a bad kind, flag, size or name is refused" {
  var bytes = packed(arrival())
  bytes[each(4, 5, 6, 7, 16)] = 0xff
  expect Events(bytes).list() fails BadRecord { offset: 0 }
}

test "a path's size takes two bytes, and is at most 1,024" {
  (size, low, high) = each((255, 255, 0), (256, 0, 1), (1023, 255, 3), (1024, 0, 4))
  path = "x".repeat(size)
  event = Event { ..arrival(), name: path }
  var bytes = packed(event)
  expect bytes[6] == low and bytes[7] == high
  expect Events(bytes).list() == [event]

  bytes.grow_to(record_size(1025), 'x')
  bytes.store_le16(6, 1025)
  expect Events(bytes).list() fails BadRecord { offset: 0 }
}
