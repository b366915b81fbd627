// What a task has yet to read, and the ways in which claims let that change. None of this is built
// into a program.

import ./backlog { Record, has_repeat, overflow_notice, spells, splits_move }
import ./records { Kind }

// The overflow notice comes after the records.
pub spec data Inbox { records: List<Record> = [], has_notice: Bool = false }

pub spec fn Inbox.is_empty(self) -> Bool { @records.size == 0 and not @has_notice }

// The record has been put last, or merged as a repeat, or left to a notice.
pub spec fn Inbox.follows_offer(self, before: Inbox, record: Record) -> Bool {
  if before.has_notice { return self == before }
  if @has_notice {
    is_taken_back = completes_move(before.records, record.kind, record.cookie)
    return @records == before.records[..before.records.size - Int(is_taken_back)]
  }

  @records == before.records + [record]
    or (self == before
      and record.link is some(link)
      and has_repeat(@records, record.watch, link, record.kind))
}

pub spec fn completes_move(list: [Record], kind: Kind, cookie: u64) -> Bool {
  kind is :moved_to and list.last() is some(last) and last.cookie == cookie
}

// The bytes are the oldest records, whole, and only those have left. A notice leaves only by being
// read, after all of them.
pub spec fn Inbox.follows_read(self, before: Inbox, bytes: [u8]) -> Bool {
  count = before.records.size - @records.size
  if @has_notice != before.has_notice {
    return @is_empty() and spells(bytes, before.records + [overflow_notice()])
  }

  count >= 0
    and spells(bytes, before.records[..count])
    and @records == before.records[count..]
    and not splits_move(before.records, count)
}
