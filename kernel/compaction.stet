// Takes one watch's records out of a queue's bytes, and says where the others went.

import ./backlog { Record, size_of, spells, without }
import ./records { WatchId, header_size }

pub type Compaction {
  // The position of the first record, both before and after.
  pub readonly front: Int,
  // How many bytes are left.
  pub readonly size: Size,
  pub readonly last_record_size: Size,
  // Each kept record's new offset, at its old one divided by header_size. No record is smaller than
  // that, so no two share an item.
  offsets: List<Size?>,
}

// Moves the other watches' records to the start of the bytes, in their order.
pub fn compact(
  edit bytes: [u8],
  front: Int,
  watch: WatchId,
  list: ProofOnly<List<Record>>,
) -> Compaction {
  proved require spells(bytes, list)
  claim result.front == front and result.describes(list, watch)
  claim result.size <= bytes.size and spells(bytes[..result.size], without(list, watch))
  claim if result.size == bytes.size { without(list, watch) == list }
  claim if without(list, watch).last() is some(last) { last.size() == result.last_record_size }

  var offsets = List<Size?>(), start = 0, kept = 0, last_record_size = 0
  spec var count = 0
  proof backlog.spells_both_parts(bytes, list, 0)
  while start < bytes.size {
    invariant 0 <= count <= list.size and start == size_of(list[..count])
    invariant (start == bytes.size) == (count == list.size)
    invariant 0 <= kept <= start <= bytes.size and bytes[start..] == (old bytes)[start..]
    invariant spells(bytes[..kept], without(list[..count], watch))
    invariant if without(list[..count], watch).last() is some(last) {
      last.size() == last_record_size
    }

    invariant offsets.size == start / header_size and are_offsets(offsets, list, count, watch)

    proof backlog.header_is_at(old bytes, list, count)
    proof backlog.spells_both_parts(old bytes, list, count + 1)
    size = records.size_at(bytes, start)
    if records.watch_at(bytes, start) != watch {
      spec before = bytes[..kept]
      bytes.copy_items(start, kept, size)
      prove bytes[..kept + size] == before + (old bytes)[start..start + size]
      offsets.push(kept)
      kept += size
      last_record_size = size
    }

    spec count += 1
    start += size
    offsets.grow_to(start / header_size, none)
  }

  Compaction { front, size: kept, last_record_size, offsets }
}

// Returns where a record is now, or none if it had been read or has been taken out.
pub fn Compaction.new_position(self, position: Int) -> Int? {
  claim if result is some(now) { @moves(position, now) }

  if position < @front { return none }
  offset = try @offsets[(position - @front) / header_size]
  @front + offset
}

pub spec fn Compaction.moves(self, from: Int, to: Int) -> Bool {
  from >= @front
    and @offsets.get((from - @front) / header_size) is some(some(offset))
    and to == @front + offset
}

pub spec fn Compaction.describes(self, list: [Record], watch: WatchId) -> Bool {
  are_offsets(@offsets, list, list.size, watch)
}

// They're right for this many of the first records.
spec fn are_offsets(offsets: [Size?], list: [Record], count: Int, watch: WatchId) -> Bool {
  count <= list.size and every index in 0..count {
    item = size_of(list[..index]) / header_size
    0 <= item < offsets.size and match offsets[item] {
      some(offset) =>
        list[index].watch != watch and offset == size_of(without(list[..index], watch))
      none => list[index].watch == watch
    }
  }
}
