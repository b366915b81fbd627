// Takes one watch's records out of a queue's bytes, and says where the others went.

import ./records { WatchId, header_size }

pub type Compaction {
  // The position of the first record, both before and after.
  pub readonly front: Int,
  // How many bytes are left.
  pub readonly size: Size,
  pub readonly last_record_size: Size,
  // Each kept record's new offset, at its old one divided by header_size. No record is smaller than
  // that, so no two share an item.
  offsets: List<Size?>,
}

// Moves the other watches' records to the start of the bytes, in their order.
pub fn compact(edit bytes: [u8], front: Int, watch: WatchId) -> Compaction {
  var offsets = List<Size?>(), start = 0, kept = 0, last_record_size = 0
  while start < bytes.size {
    size = records.size_at(bytes, start)
    if records.watch_at(bytes, start) != watch {
      bytes.copy_items(start, kept, size)
      offsets.push(kept)
      kept += size
      last_record_size = size
    }

    start += size
    offsets.grow_to(start / header_size, none)
  }

  Compaction { front, size: kept, last_record_size, offsets }
}

// Returns where a record is now, or none if it had been read or has been taken out.
pub fn Compaction.new_position(self, position: Int) -> Int? {
  if position < @front { return none }
  offset = try @offsets[(position - @front) / header_size]
  @front + offset
}
