// What one user's tasks hold between them, and how much they may.

import ./errors { Error }

pub data Limits { max_watches: Size }

pub data Usage { watches: Size = 0 }

pub type Account { pub readonly limits: Limits, pub readonly usage: Usage }
  claim @usage.watches <= @limits.max_watches

pub fn Account.new(limits: Limits) -> Account { Account { limits, usage: Usage {} } }

pub fn Account.charge_watch(edit self) fails Error {
  claim fails == (old @usage.watches == @limits.max_watches)
  claim @usage.watches == old @usage.watches + Int(succeeds)

  if @usage.watches == @limits.max_watches { fail :too_many_watches }
  @usage.watches += 1
}

pub fn Account.refund_watches(edit self, count: Size) {
  require count <= @usage.watches

  @usage.watches -= count
}
