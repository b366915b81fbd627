// One task's unread events. They're stored already packed, so a read is a single copy.

import ./accounts { Account }
import ./backlog {
  Record, count_within, overflow_notice, record_of, spells, size_of, splits_move, without,
}
import ./compaction { compact }
import ./errors { Error }
import ./inbox { Inbox, completes_move }
import ./records { Change, Kind, WatchId, header_size, max_record_size }
import ./runs { Runs, Subject }
import ./stand_ins { StandIns }

// A queue may keep this much storage however little it holds, so a prompt reader's never allocates.
const kept_capacity = 64 * 1024

// Once its task has no watches and nothing to read, it may only keep this much. That's enough for a
// task that watches one file after another.
const idle_capacity = 512

const no_watch = WatchId(0)

pub type EventQueue {
  // The unread records are storage[head..tail].
  storage: List<u8> = [],
  head: Size = 0,
  tail: Size = 0,
  last_record_size: Size = 0,
  // How many bytes have left the front of the storage. A record's position is this plus its offset,
  // and so only changes when one before it is cancelled.
  discarded: Int = 0,
  // The position of the record that the latest event was queued as, or merged into.
  last_heard: Int = 0,
  runs: Runs,
  stand_ins: StandIns,
  // Whether an overflow notice follows the records. It's only packed when it's read, so there's
  // always room for it.
  has_overflowed: Bool = false,
  // The unread records, for claims to read.
  pending: ProofOnly<List<Record>> = proof_only([]),
} where head <= tail <= storage.size
  claim spells(@storage[@head..@tail], @pending)
  claim @discarded >= 0 and (@has_overflowed or @runs.describes(@pending, @discarded + @head))
  claim @has_overflowed or ends_with_size(@pending, @last_record_size)

pub fn EventQueue.new() -> EventQueue { EventQueue { runs: Runs(), stand_ins: StandIns() } }

pub spec fn EventQueue.inbox(self) -> Inbox {
  Inbox { records: @pending, has_notice: @has_overflowed }
}

pub spec fn EventQueue.is_small(self) -> Bool { @storage.size <= idle_capacity }

pub fn EventQueue.queued_bytes(self) -> Size { @tail - @head }

pub fn EventQueue.is_empty(self) -> Bool { @head == @tail and not @has_overflowed }

// Merges an event if it's a repeat, or queues it, or marks it as lost if the account can't pay.
// Only a write or an attribute change has a subject. The other kinds begin or end a link, so no run
// can span them and they needn't touch one.
pub inline fn EventQueue.push(
  edit self,
  change: Change,
  watch: WatchId,
  subject: Subject?,
  edit account: Account,
) {
  require (subject is not none) == (change.kind is :modified | :attributes_changed)
  require change.kind is not :overflow

  spec before = (old self).unread()
  spec record = record_of(change, watch, subject?.link)
  spec room = old account.limits.max_queued_bytes - old account.usage.queued_bytes

  claim @inbox().follows_offer((old self).inbox(), record)
  claim if @has_overflowed and not old @has_overflowed {
    records.record_size(change.name_size) > room
  }

  claim account.usage.queued_bytes - old account.usage.queued_bytes
    == @queued_bytes() - (old self).queued_bytes()

  // An Inbox says nothing of the earlier records' padding, which is left alone too.
  claim if @has_overflowed == old @has_overflowed { before.is_prefix_of(@unread()) }

  // The rescan that follows an unread notice will find this change too.
  if @has_overflowed { return }

  // This may drop old runs, so it has to happen before one is looked up.
  space = records.space_for(change.name_size)
  if @tail + space > @storage.size { @make_room(space) }

  // The index notes a new record before it's paid for. If it's then lost, nothing is queued until
  // the queue has emptied and forgotten that.
  spec earlier_runs = @runs
  end = @discarded + @tail
  repeated = if subject is some(about) {
    @runs.merge(change, watch, about, @storage[@head..@tail], end, @pending)
  } else {
    none
  }

  @last_heard = repeated else end
  if repeated is not none { return }

  size = records.record_size(change.name_size)
  if not account.charge_bytes(size) {
    @has_overflowed = true
    return @take_back_departure(change.kind, change.cookie, edit account)
  }

  records.pack(change, watch, edit @storage[@tail..@tail + space])
  @tail += size
  @last_record_size = size
  @pending = proof_only(@pending + [record])
  proof backlog.spells_one_more(before, old @pending, @storage[@tail - size..@tail], record)
  proof runs.describes_one_more(earlier_runs, @runs, old @pending, @discarded + @head, record)
}

// Notes that a tree watch wanted the latest event too, and left it to a nearer one.
pub fn EventQueue.pass_over(edit self, outer: WatchId) {
  if @has_overflowed { return }
  inner = records.watch_at(@storage, @last_heard - @discarded)
  @stand_ins.add(inner, outer, @last_heard, queue_size: @tail)
}

pub fn EventQueue.end_watch(edit self, watch: WatchId) { @stand_ins.end_watch(watch) }

// Marks an event as lost, whatever room there is.
pub fn EventQueue.lose(edit self, kind: Kind, cookie: u64, edit account: Account) {
  claim @inbox().follows_loss((old self).inbox(), kind, cookie)
  claim account.usage.queued_bytes - old account.usage.queued_bytes
    == @queued_bytes() - (old self).queued_bytes()

  if @has_overflowed { return }
  @has_overflowed = true
  @take_back_departure(kind, cookie, edit account)
}

// A lost arrival takes its departure with it, or the file would seem to have left for good.
fn EventQueue.take_back_departure(edit self, kind: Kind, cookie: u64, edit account: Account) {
  proved require @has_overflowed and ends_with_size(@pending, @last_record_size)
  spec kept = old @pending.size - Int(completes_move(old @pending, kind, cookie))
  claim @has_overflowed and @pending == (old @pending)[..kept]
  claim account.usage.queued_bytes - old account.usage.queued_bytes
    == @queued_bytes() - (old self).queued_bytes()

  // The code reads the last record's cookie, and the records before that one are still whole.
  proof if @pending.size > 0 {
    backlog.header_is_at(@unread(), @pending, @pending.size - 1)
    backlog.spells_both_parts(@unread(), @pending, @pending.size - 1)
  }

  if kind is :moved_to
      and @head < @tail
      and records.cookie_at(@storage, @tail - @last_record_size) == cookie {
    @tail -= @last_record_size
    @pending = proof_only(@pending[..@pending.size - 1])
    account.refund_bytes(@last_record_size)
  }
}

// Throws away a watch's unread records. If one stood in for another watch, that's marked as a loss.
pub fn EventQueue.cancel(edit self, watch: WatchId, edit account: Account) {
  claim @inbox().follows_cancel((old self).inbox(), watch)
  claim account.usage.queued_bytes - old account.usage.queued_bytes
    == @queued_bytes() - (old self).queued_bytes()

  kept = compact(edit @storage[@head..@tail], @discarded + @head, watch, @pending)
  freed = @tail - @head - kept.size

  // A notice answers for every stand-in, including a departure that was taken back.
  if @has_overflowed { @stand_ins.clear() }
  is_loss = @stand_ins.cancel(watch, kept)
  if freed == 0 { return }
  if is_loss { @has_overflowed = true }

  // Nothing merges while a notice is waiting, and the index may point at the record that was lost.
  if @has_overflowed {
    @runs.clear()
  } else {
    @runs.relocate(kept, @discarded + @tail, proof_only(watch), @pending)
  }

  account.refund_bytes(freed)
  @tail -= freed
  @last_record_size = kept.last_record_size
  @pending = proof_only(without(@pending, watch))
  if @is_oversized() { @shrink() } else { @discard_read_records() }
}

// Moves as many whole records as fit into the buffer, and returns their size.
pub fn EventQueue.read(edit self, edit buffer: [u8], edit account: Account) -> Size fails Error {
  spec before = (old self).unread()

  claim if succeeds { @inbox().follows_read((old self).inbox(), buffer[..result]) }
  claim if fails { identical(self, old self) } else { (result == 0) == (old self).is_empty() }
  claim if fails { buffer.size < 2 * max_record_size }
  claim account.usage.queued_bytes - old account.usage.queued_bytes
    == @queued_bytes() - (old self).queued_bytes()

  // An Inbox says nothing of the records' padding, which is copied too.
  claim before == buffer[..before.size - @unread().size] + @unread()

  if @is_empty() { return 0 }
  unread = @storage[@head..@tail]
  proof if @pending.size > 0 { backlog.header_is_at(unread, @pending, 0) }
  proof if @pending.size > 1 { backlog.header_is_at(unread, @pending, 1) }
  needed = if unread.is_empty() { header_size } else { unit_end(unread, 0) }
  if buffer.size < needed { fail :buffer_too_small(needed) }

  size = readable_size(unread, buffer.size, @pending)
  spec count = count_within(@pending, size)
  proof backlog.spells_both_parts(unread, @pending, count)
  proof if not @has_overflowed {
    runs.describes_the_rest(@runs, @pending, @discarded + @head, count)
  }

  buffer[..size].copy_from(unread[..size])
  account.refund_bytes(size)
  @head += size
  @pending = proof_only(@pending[count..])
  if @is_oversized() { @shrink() }
  if @head < @tail { return size }

  @discard_read_records()
  size + @read_notice(edit buffer[size..])
}

fn EventQueue.read_notice(edit self, edit buffer: [u8]) -> Size {
  proved require @head == @tail and @runs.describes(@pending, @discarded + @head)
  claim @head == @tail and @pending == old @pending and result <= buffer.size
  claim if result == 0 {
    @has_overflowed == old @has_overflowed and (not @has_overflowed or buffer.size < header_size)
  } else {
    old @has_overflowed and not @has_overflowed and overflow_notice().is_packed_as(buffer[..result])
  }

  if not @has_overflowed or buffer.size < header_size { return 0 }
  var notice = [u8(0); max_record_size]
  records.pack(Change { kind: :overflow }, no_watch, edit notice[..records.space_for(0)])
  buffer[..header_size].copy_from(notice[..header_size])
  @has_overflowed = false
  header_size
}

fn readable_size(unread: [u8], room: Size, list: ProofOnly<List<Record>>) -> Size {
  proved require spells(unread, list)
  claim result == size_of(list[..count_within(list, result)])
  claim not splits_move(list, count_within(list, result))
  claim if unread.size > 0 and unit_end(unread, 0) <= room { result > 0 }

  if unread.size <= room { return unread.size }

  var last = 0, size = 0, end = records.size_at(unread, 0)
  spec var count = 0
  proof backlog.header_is_at(unread, list, 0)
  while end <= room {
    invariant 0 <= count < list.size and last == size_of(list[..max(count - 1, 0)])
    invariant size == size_of(list[..count]) <= room and end == size_of(list[..count + 1])

    spec count += 1
    proof backlog.header_is_at(unread, list, count)
    (last, size, end) = (size, end, end + records.size_at(unread, end))
  }

  proof {
    backlog.header_is_at(unread, list, count)
    backlog.count_is_exact(list, count)
    backlog.header_is_at(unread, list, max(count - 1, 0))
  }

  // If the last record that fits is the first half of a move, it waits for the second.
  if unit_end(unread, last) > room { last } else { size }
}

// Returns the next place after start where a read may stop, which isn't between a move's halves.
fn unit_end(unread: [u8], start: Size) -> Size {
  end = start + records.size_at(unread, start)
  is_paired = records.kind_at(unread, start) is :moved_from
    and end < unread.size
    and records.kind_at(unread, end) is :moved_to
    and records.cookie_at(unread, end) == records.cookie_at(unread, start)

  if is_paired { end + records.size_at(unread, end) } else { end }
}

// Leaves at least half of the storage free, so that moving records costs constant time per push.
fn EventQueue.make_room(edit self, space: Size) {
  claim @has_same_events(old self)

  @discard_read_records()
  @storage.grow_to(2 * @tail + space, 0)
}

fn EventQueue.discard_read_records(edit self) {
  claim @head == 0
  claim if @head == @tail { @runs.describes(@pending, @discarded + @head) }
  claim @has_same_events(old self)

  size = @queued_bytes()
  @storage.copy_items(@head, 0, size)
  @discarded += @head
  @head = 0
  @tail = size
  if size == 0 {
    @runs.clear()
    @stand_ins.clear()
  } else {
    @runs.forget_before(@discarded, @pending)
    @stand_ins.forget_before(@discarded)
  }
}

inline fn EventQueue.is_oversized(self) -> Bool {
  @storage.size > max(kept_capacity, 8 * @queued_bytes())
}

// Without this, each of a user's tasks in turn could fill up, read all but one record, and go on
// holding the whole limit's worth of memory.
fn EventQueue.shrink(edit self) {
  claim @has_same_events(old self) and @storage.size <= 2 * @queued_bytes()

  @discard_read_records()
  @storage.truncate(2 * @tail)
  @storage.shrink_to_fit()
  @runs.shrink_to_fit(proof_only(@discarded), @pending)
  @stand_ins.shrink_to_fit()
}

// Call this when no more events can come. If no record is left, it gives back what was being kept
// for the next burst.
pub fn EventQueue.release_if_drained(edit self) {
  claim @has_same_events(old self)
  claim if @queued_bytes() == 0 { @is_small() }

  if @head < @tail { return }

  // The merge index is small whenever the storage is, but one record can have hundreds of these.
  @stand_ins = StandIns()
  if @storage.size > idle_capacity { @shrink() }
}

spec fn EventQueue.unread(self) -> [u8] { @storage[@head..@tail] }

spec fn EventQueue.has_same_events(self, other: EventQueue) -> Bool {
  @unread() == other.unread() and @inbox() == other.inbox()
}

spec fn ends_with_size(list: [Record], size: Int) -> Bool {
  if list.last() is some(last) { last.size() == size } else { true }
}
