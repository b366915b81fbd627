// Describes packed bytes as a list of records, so that claims can talk about events. None of this
// is built into a program.

import ./records { Change, Event, Kind, WatchId, header_size, max_path_size }
import ./tree { Link }

pub spec data Record {
  watch: WatchId,
  kind: Kind,
  name: List<u8> = [],
  is_folder: Bool = false,
  cookie: u64 = 0,
  // What a write or an attribute change was about. The bytes don't have this.
  link: Link? = none,
}

pub spec fn record_of(change: Change, watch: WatchId, link: Link?) -> Record {
  Record {
    watch,
    kind: change.kind,
    name: change.padded_name[..change.name_size],
    is_folder: change.is_folder,
    cookie: change.cookie,
    link,
  }
}

pub spec fn overflow_notice() -> Record { Record { watch: WatchId(0), kind: :overflow } }

pub spec fn Record.size(self) -> Int {
  claim result >= header_size + @name.size

  header_size + (@name.size + 7) / 8 * 8
}

pub spec fn size_of(list: [Record]) -> Int { list.sum(record => record.size()) }

pub spec fn Record.is_packed_as(self, bytes: [u8]) -> Bool {
  opaque

  @name.size <= max_path_size
    and bytes.size == @size()
    and WatchId(bytes.load_le32(0)) == @watch
    and bytes[4] == Int(@kind)
    and bytes[5] == Int(@is_folder)
    and bytes.load_le16(6) == @name.size
    and bytes.load_le64(8) == @cookie
    and bytes[header_size..header_size + @name.size] == @name
}

// The bytes are just these records, whole and in this order.
pub spec fn spells(bytes: [u8], list: [Record]) -> Bool {
  claim if result { list.size <= bytes.size == size_of(list) }

  last = list.last() else return bytes.size == 0
  start = bytes.size - last.size()
  start >= 0 and last.is_packed_as(bytes[start..]) and spells(bytes[..start], list[..list.size - 1])
}

// Returns how many of the first records fit in this many bytes.
pub spec fn count_within(list: [Record], size: Int) -> Int {
  claim 0 <= result <= list.size

  if list.size == 0 or size_of(list) <= size { return list.size }
  count_within(list[..list.size - 1], size)
}

// Says whether a cut after this many records would come between the halves of a move.
pub spec fn splits_move(list: [Record], count: Int) -> Bool {
  0 < count < list.size
    and list[count - 1].kind is :moved_from
    and list[count].kind is :moved_to
    and list[count].cookie == list[count - 1].cookie
}

// This record is of that change, and no different event for the link has followed it.
pub spec fn is_open(list: [Record], index: Int, link: Link, kind: Kind) -> Bool {
  0 <= index < list.size and list[index].link == link and every later in index..list.size {
    if list[later].link == link { list[later].kind == kind }
  }
}

// The watch has a record that another such change may be merged into.
pub spec fn has_repeat(list: [Record], watch: WatchId, link: Link, kind: Kind) -> Bool {
  any index in 0..list.size {
    list[index].watch == watch and is_open(list, index, link, kind)
  }
}

// The other watches' records, in their order.
pub spec fn without(list: [Record], watch: WatchId) -> List<Record> {
  list.filter(record => record.watch != watch)
}

// A repeat may still merge into another watch's record, which now follows just those that were
// kept.
pub proof fn stays_open(list: [Record], watch: WatchId, index: Int) {
  require 0 <= index < list.size, list[index].watch != watch

  spec kept = without(list, watch)
  spec earlier = without(list[..index], watch)
  claim earlier.size < kept.size
    and kept[..earlier.size] == earlier
    and kept[earlier.size] == list[index]
  claim every link: Link {
    every kind: Kind {
      if is_open(list, index, link, kind) { is_open(kept, earlier.size, link, kind) }
    }
  }

  if index < list.size - 1 { stays_open(list[..list.size - 1], watch, index) }
}

pub proof fn count_is_exact(list: [Record], count: Int) {
  require 0 <= count <= list.size
  claim count_within(list, size_of(list[..count])) == count

  if count < list.size { count_is_exact(list[..list.size - 1], count) }
}

pub proof fn spells_one_more(bytes: [u8], list: [Record], more: [u8], record: Record) {
  require spells(bytes, list), record.is_packed_as(more)
  claim spells(bytes + more, list + [record])
}

pub proof fn spells_both_parts(bytes: [u8], list: [Record], count: Int) {
  require spells(bytes, list), 0 <= count <= list.size

  spec cut = size_of(list[..count])
  claim 0 <= cut <= bytes.size and (cut == bytes.size) == (count == list.size)
  claim spells(bytes[..cut], list[..count]) and spells(bytes[cut..], list[count..])

  if count < list.size {
    last = list[list.size - 1]
    start = bytes.size - last.size()
    spells_both_parts(bytes[..start], list[..list.size - 1], count)
  }
}

// The code can read a record's header where the records before it end.
pub proof fn header_is_at(bytes: [u8], list: [Record], index: Int) {
  require spells(bytes, list), 0 <= index < list.size

  spec start = size_of(list[..index])
  spec record = list[index]
  claim 0 <= start and start + record.size() == size_of(list[..index + 1]) <= bytes.size
  claim (start + record.size() == bytes.size) == (index + 1 == list.size)
  claim records.size_at(bytes, start) == record.size() <= records.max_record_size
  claim records.watch_at(bytes, start) == record.watch
  claim records.kind_at(bytes, start) == record.kind
  claim records.cookie_at(bytes, start) == record.cookie

  spells_both_parts(bytes, list, index + 1)
  prove record.is_packed_as(bytes[start..start + record.size()])
}

// A reader that unpacks a record gets its event.
pub proof fn unpacks_as_packed(record: Record, bytes: [u8], name: Str) {
  require record.size() <= bytes.size, record.is_packed_as(bytes[..record.size()])
  require name.bytes == record.name
  claim records.unpack(bytes) == Event {
    watch: record.watch,
    kind: record.kind,
    name,
    is_folder: record.is_folder,
    cookie: record.cookie,
  }
}
