// What a task has yet to read, and the ways in which claims let that change. None of this is built
// into a program.

import ./backlog { Record, has_repeat, overflow_notice, spells, splits_move, without }
import ./records { Kind, WatchId }
import ./tree { Link }
import ./watch_table { Watch }

// The overflow notice comes after the records.
pub spec data Inbox { records: List<Record> = [], has_notice: Bool = false }

pub spec fn Inbox.is_empty(self) -> Bool { @records.size == 0 and not @has_notice }

// The record has been put last, or merged as a repeat, or left to a notice.
pub spec fn Inbox.follows_offer(self, before: Inbox, record: Record) -> Bool {
  if before.has_notice or @has_notice { return @follows_loss(before, record.kind, record.cookie) }

  @records == before.records + [record]
    or (self == before
      and record.link is some(link)
      and has_repeat(@records, record.watch, link, record.kind))
}

// There's a notice, and if it's for an arrival then that has taken back its departure.
pub spec fn Inbox.follows_loss(self, before: Inbox, kind: Kind, cookie: u64) -> Bool {
  if before.has_notice { return self == before }
  is_taken_back = completes_move(before.records, kind, cookie)
  @has_notice and @records == before.records[..before.records.size - Int(is_taken_back)]
}

pub spec fn completes_move(list: [Record], kind: Kind, cookie: u64) -> Bool {
  kind is :moved_to and list.last() is some(last) and last.cookie == cookie
}

// The bytes are the oldest records, whole, and only those have left. A notice leaves only by being
// read, after all of them.
pub spec fn Inbox.follows_read(self, before: Inbox, bytes: [u8]) -> Bool {
  count = before.records.size - @records.size
  if @has_notice != before.has_notice {
    return @is_empty() and spells(bytes, before.records + [overflow_notice()])
  }

  count >= 0
    and spells(bytes, before.records[..count])
    and @records == before.records[count..]
    and not splits_move(before.records, count)
}

// Just the watch's records have left. A notice stays, and none begins unless a record has left.
pub spec fn Inbox.follows_cancel(self, before: Inbox, watch: WatchId) -> Bool {
  @records == without(before.records, watch)
    and if before.has_notice { @has_notice } else { not @has_notice or @records != before.records }
}

// Nothing unread has changed, and anything new comes after it. Nothing comes after a notice.
pub spec fn Inbox.extends(self, before: Inbox) -> Bool {
  if before.has_notice { self == before } else { before.records.is_prefix_of(@records) }
}

// An event, less its name and whether it's about a folder.
pub spec data News { kind: Kind, cookie: u64 = 0, link: Link? = none }

pub spec fn tells(record: Record, watch: WatchId, news: News) -> Bool {
  record.watch == watch
    and record.kind == news.kind
    and record.cookie == news.cookie
    and record.link == news.link
}

// Returns the watch's id, if there is a watch and it wants this kind.
pub spec fn listener_of(watch: Watch?, kind: Kind) -> WatchId? {
  if watch is some(found) and found.wants(kind) { found.id } else { none }
}

// If there's a listener it was offered a record of the news, and otherwise nothing has changed.
pub spec fn Inbox.follows_news(self, before: Inbox, listener: WatchId?, news: News) -> Bool {
  opaque

  claim if result and news.kind is not :moved_to { @extends(before) }
  claim if result and news.link is none { @has_heard(before, listener, news) }
  claim if result { @keeps_repeats(before, news) }
  claim if result and news.link is some(link) { @covers(listener, link, news.kind) }
  claim if result {
    every record in @records {
      before.records.has(record) or (listener is some(id) and tells(record, id, news))
    }
  }

  watch = listener else return self == before
  if @records.size <= before.records.size {
    return @follows_offer(before, Record {
      watch,
      kind: news.kind,
      cookie: news.cookie,
      link: news.link,
    })
  }

  record = @records[@records.size - 1]
  tells(record, watch, news) and @follows_offer(before, record)
}

// Any listener has a notice, or a new record of the news.
pub spec fn Inbox.has_heard(self, before: Inbox, listener: WatchId?, news: News) -> Bool {
  opaque

  watch = listener else return true
  @has_notice
    or any index in before.records.size..@records.size { tells(@records[index], watch, news) }
}

// A task that listens for both halves of a move has them side by side, or a notice and neither.
pub spec fn Inbox.pairs(self, source: WatchId?, destination: WatchId?, cookie: u64) -> Bool {
  opaque

  (some(left), some(entered)) = (source, destination) else return true
  if @has_notice and @records.all(record => record.cookie != cookie) { return true }
  any index in 1..@records.size {
    tells(@records[index - 1], left, News { kind: :moved_from, cookie })
      and tells(@records[index], entered, News { kind: :moved_to, cookie })
  }
}

// Any listener has a notice, or an unread record of this change that no different event for the
// link has followed.
pub spec fn Inbox.covers(self, listener: WatchId?, link: Link, kind: Kind) -> Bool {
  opaque

  watch = listener else return true
  @has_notice or has_repeat(@records, watch, link, kind)
}

pub spec fn Inbox.keeps_repeats(self, before: Inbox, news: News) -> Bool {
  every listener: WatchId? {
    every link: Link {
      every kind: Kind {
        if (link != news.link or kind == news.kind) and before.covers(listener, link, kind) {
          @covers(listener, link, kind)
        }
      }
    }
  }
}

pub proof fn others_stay_covered(before: Inbox, after: Inbox, watch: WatchId) {
  require after.follows_cancel(before, watch)
  claim every listener: WatchId? {
    every link: Link {
      every kind: Kind {
        if listener != watch and before.covers(listener, link, kind) {
          after.covers(listener, link, kind)
        }
      }
    }
  }

  prove every index in 0..before.records.size {
    other = before.records[index].watch
    every link: Link {
      every kind: Kind {
        if other != watch and backlog.is_open(before.records, index, link, kind) {
          has_repeat(after.records, other, link, kind)
        }
      }
    }
  } by {
    if before.records[index].watch != watch { backlog.stays_open(before.records, watch, index) }
  }
}

// What was heard in one part of a call was heard in the whole of it.
pub proof fn stays_heard(start: Inbox, before: Inbox, after: Inbox, end: Inbox) {
  require before.extends(start), end.extends(after)
  claim every listener: WatchId? {
    every news: News {
      if after.has_heard(before, listener, news) { end.has_heard(start, listener, news) }
    }
  }
}

// Follows one inbox through a move's departure, its arrival and then any other records. An arrival
// can take back its own departure, but nothing from before the move.
pub proof fn hears_move(
  start: Inbox,
  departed: Inbox,
  arrived: Inbox,
  end: Inbox,
  source: WatchId?,
  destination: WatchId?,
  cookie: u64,
) {
  require every record in start.records { record.cookie != cookie }
  require departed.follows_news(start, source, News { kind: :moved_from, cookie })
  require arrived.follows_news(departed, destination, News { kind: :moved_to, cookie })
  require end.extends(arrived)
  claim arrived.extends(start) and end.pairs(source, destination, cookie)
  claim end.has_heard(start, source, News { kind: :moved_from, cookie })
  claim end.has_heard(start, destination, News { kind: :moved_to, cookie })
}
