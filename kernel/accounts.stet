// What one user's tasks hold between them, and how much they may.

import ./errors { Error }

pub data Limits { max_watches: Size, max_queued_bytes: Size }

pub data Usage { watches: Size = 0, queued_bytes: Size = 0 }

pub type Account { pub readonly limits: Limits, pub readonly usage: Usage }
  claim @usage.watches <= @limits.max_watches
  claim @usage.queued_bytes <= @limits.max_queued_bytes

pub fn Account.new(limits: Limits) -> Account { Account { limits, usage: Usage {} } }

pub fn Account.charge_watch(edit self) fails Error {
  claim fails == (old @usage.watches == @limits.max_watches)
  claim @usage.watches == old @usage.watches + Int(succeeds)

  if @usage.watches == @limits.max_watches { fail :too_many_watches }
  @usage.watches += 1
}

pub fn Account.refund_watches(edit self, count: Size) {
  require count <= @usage.watches

  @usage.watches -= count
}

// Returns false if the bytes don't fit.
pub fn Account.charge_bytes(edit self, size: Size) -> Bool {
  claim result == (old @usage.queued_bytes + size <= @limits.max_queued_bytes)
  claim @usage.queued_bytes == old @usage.queued_bytes + if result { size } else { 0 }

  if @usage.queued_bytes + size > @limits.max_queued_bytes { return false }
  @usage.queued_bytes += size
  true
}

pub fn Account.refund_bytes(edit self, size: Size) {
  require size <= @usage.queued_bytes

  @usage.queued_bytes -= size
}
