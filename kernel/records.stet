// The packed form of an event. Numbers are little-endian.
//
//   offset  size  field
//        0     4  watch
//        4     1  kind, as its position in Kind
//        5     1  1 for a folder, and otherwise 0
//        6     2  the name's size in bytes
//        8     8  cookie
//       16        the name, and then zeros up to a multiple of 8

import ./backlog { record_of }

pub const header_size = 16
pub const max_name_size = 255

// A record's name is a path, which has several files' names if it's from a tree watch.
pub const max_path_size = 1024
pub const max_record_size = header_size + max_path_size

pub type PathSize = u16 where it <= max_path_size

pub type Kind =
  | created
  | modified
  | attributes_changed
  | deleted
  | moved_from
  | moved_to
  | self_moved
  | self_deleted
  | overflow

// Tells one task's watches apart. They count up from 1, and an overflow notice has 0.
pub type WatchId = distinct u32

pub data Event {
  watch: WatchId,
  kind: Kind,
  // The path from the watched folder to the entry that changed, as it was then. It's empty if the
  // watched file itself changed.
  name: Str = "",
  is_folder: Bool = false,
  // The number that the records of one move share. It's 0 in all other records.
  cookie: u64 = 0,
}

// A name of up to this size may be padded out to it with zeros, and is then copied in a few fixed
// steps.
pub const padded_name_size = 40

// What an event says to every watch that hears it.
pub data Change {
  kind: Kind,
  // Either just the name, or the name and zeros up to padded_name_size.
  padded_name: [u8] = [],
  name_size: PathSize = 0,
  is_folder: Bool = false,
  cookie: u64 = 0,
}
  where (padded_name.size == padded_name_size and name_size <= padded_name_size)
    or name_size == padded_name.size

// This is none if the change's name isn't text.
pub spec fn Change.event(self, watch: WatchId) -> Event? {
  if @padded_name[..@name_size].utf8() is some(name) {
    Event { watch, kind: @kind, name, is_folder: @is_folder, cookie: @cookie }
  } else {
    none
  }
}

pub fn record_size(name_size: Size) -> Size {
  require name_size <= u16.max_value()

  header_size + (name_size + 7) / 8 * 8
}

// The room that `pack` needs. It's the same for any one name, so only a path has to work it out.
pub inline fn space_for(name_size: PathSize) -> Size { record_size(max(name_size, max_name_size)) }

// Returns the size of the record that starts at the given offset.
pub fn size_at(bytes: [u8], start: Int) -> Size { record_size(bytes.load_le16(start + 6)) }

pub fn watch_at(bytes: [u8], start: Int) -> WatchId { WatchId(bytes.load_le32(start)) }

pub fn kind_at(bytes: [u8], start: Int) -> Kind { Kind.all[bytes[start + 4]] }

pub fn cookie_at(bytes: [u8], start: Int) -> u64 { bytes.load_le64(start + 8) }

// Writes a record at the start of a space, and may change the bytes after it.
pub inline fn pack(change: Change, watch: WatchId, edit space: [u8]) {
  require space.size == space_for(change.name_size)
  claim unpack(space[..record_size(change.name_size)]) == change.event(watch)
  claim record_of(change, watch, none).is_packed_as(space[..record_size(change.name_size)])

  name = change.padded_name
  if name.size == padded_name_size {
    for at in 0..padded_name_size by 8 { space.store_le64(header_size + at, name.load_le64(at)) }
  } else {
    pack_unpadded(name, edit space)
  }

  description =
    u64(Int(change.kind)) | (u64(Int(change.is_folder)) << 8) | (u64(change.name_size) << 16)
  space.store_le64(0, u64(u32(watch)) | (description << 32))
  space.store_le64(8, change.cookie)
}

fn pack_unpadded(name: [u8], edit space: [u8]) {
  require name.size <= max_path_size and space.size >= record_size(name.size)

  // The padding is all in the last word. With no name that's the cookie's, which is written later.
  space.store_le64(record_size(name.size) - 8, 0)
  space[header_size..header_size + name.size].copy_from(name)
}

// Returns the first event, or none if the bytes don't begin with a whole record.
pub fn unpack(bytes: [u8]) -> Event? {
  claim never panics

  if bytes.size < header_size or bytes.size < size_at(bytes, 0) or bytes[5] > 1 { return none }
  name_size = Int(bytes.load_le16(6))
  if name_size > max_path_size { return none }
  Event {
    watch: WatchId(bytes.load_le32(0)),
    kind: try Kind.all.get(bytes[4]),
    name: try bytes[header_size..header_size + name_size].utf8(),
    is_folder: bytes[5] == 1,
    cookie: bytes.load_le64(8),
  }
}

// The bytes at this offset aren't a whole record, so they aren't what a read returned.
pub data BadRecord { offset: Size }

pub BadRecord is Shown {
  fn text(self) -> Text { "there's no whole record at byte {@offset}" }
}

// Goes through packed records. Each event borrows its name from them.
pub type Events { bytes: [u8], offset: Size } where offset <= bytes.size

pub fn Events.new(bytes: [u8]) -> Events { Events { bytes, offset: 0 } }

pub Events is Iterator {
  fn next(edit self) -> Event? fails BadRecord {
    claim never panics

    if @offset == @bytes.size { return none }
    event = unpack(@bytes[@offset..]) else fail BadRecord { offset: @offset }
    @offset += record_size(event.name.size)
    event
  }
}
