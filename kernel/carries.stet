// Lets each file keep a count in one byte, by holding the rest of the few counts that outgrow it.

import ./tree { Slot }

pub type Carries { carried: Map<Slot, Int> = Map() }
  claim every _, count in @carried { count >= 0 and count % 256 == 0 }

pub fn Carries.new() -> Carries { Carries {} }

pub inline fn Carries.increment(edit self, file: Slot, edit low_byte: u8) {
  claim @total(file, low_byte) == (old self).total(file, old low_byte) + 1
  claim @keeps_others(old self, file)

  low_byte = low_byte +% 1
  if low_byte == 0 { @carried.get_or_insert(file, 0) += 256 }
}

pub inline fn Carries.total(self, file: Slot, low_byte: u8) -> Int {
  if @carried.is_empty() { Int(low_byte) } else { (@carried.get(file) else 0) + low_byte }
}

pub inline fn Carries.remove(edit self, file: Slot) {
  claim @total(file, 0) == 0 and @keeps_others(old self, file)

  if not @carried.is_empty() { @carried.swap_remove(file) }
}

spec fn Carries.keeps_others(self, before: Carries, file: Slot) -> Bool {
  every other: Slot {
    other == file or @carried.get(other) == before.carried.get(other)
  }
}
