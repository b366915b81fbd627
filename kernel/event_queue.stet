// One task's unread events. They're stored already packed, so a read is a single copy.

import ./errors { Error }
import ./records { Event }

// A queue that empties gives back any more storage than this, so that idle tasks stay small.
const kept_capacity = 64 * 1024

// The unread records are storage[head..tail].
pub type EventQueue { storage: List<u8>, head: Size, tail: Size } where head <= tail <= storage.size

pub fn EventQueue.new() -> EventQueue { EventQueue { storage: [], head: 0, tail: 0 } }

pub fn EventQueue.queued_bytes(self) -> Size { @tail - @head }

pub fn EventQueue.push(edit self, event: Event) {
  size = records.record_size(event.name.size)
  if @tail + size > @storage.size { @make_room(size) }
  records.pack(event, edit @storage[@tail..@tail + size])
  @tail += size
}

// Moves as many whole records as fit into the buffer, and returns their size.
pub fn EventQueue.read(edit self, edit buffer: [u8]) -> Size fails Error {
  unread = @storage[@head..@tail]
  size = readable_size(unread, buffer.size)
  if size == 0 and not unread.is_empty() { fail :buffer_too_small(unit_end(unread, 0)) }

  buffer[..size].copy_from(unread[..size])
  @head += size
  if @head == @tail { @discard_read_records() }
  size
}

fn readable_size(unread: [u8], room: Size) -> Size {
  if unread.size <= room { return unread.size }

  var size = 0
  loop {
    end = unit_end(unread, size)
    if end > room { return size }
    size = end
  }
}

// Returns the next place after start where a read may stop, which isn't between a move's halves.
fn unit_end(unread: [u8], start: Size) -> Size {
  end = start + records.size_at(unread, start)
  is_paired = records.kind_at(unread, start) is :moved_from
    and end < unread.size
    and records.kind_at(unread, end) is :moved_to
    and records.cookie_at(unread, end) == records.cookie_at(unread, start)

  if is_paired { end + records.size_at(unread, end) } else { end }
}

// Leaves at least half of the storage free, so that moving records costs constant time per push.
fn EventQueue.make_room(edit self, size: Size) {
  @discard_read_records()
  @storage.grow_to(2 * (@tail + size), 0)
}

fn EventQueue.discard_read_records(edit self) {
  size = @queued_bytes()
  @storage.copy_items(@head, 0, size)
  @head = 0
  @tail = size
  if size == 0 and @storage.size > kept_capacity { @storage = [] }
}
