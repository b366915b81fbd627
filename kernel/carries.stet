// Lets each file keep a count in one byte, by holding the rest of the few counts that outgrow it.

import ./tree { Slot }

pub type Carries { carried: Map<Slot, Int> = Map() }

pub fn Carries.new() -> Carries { Carries {} }

pub inline fn Carries.increment(edit self, file: Slot, edit low_byte: u8) {
  low_byte = low_byte +% 1
  if low_byte == 0 { @carried.get_or_insert(file, 0) += 256 }
}

pub inline fn Carries.total(self, file: Slot, low_byte: u8) -> Int {
  if @carried.is_empty() { Int(low_byte) } else { (@carried.get(file) else 0) + low_byte }
}

pub inline fn Carries.remove(edit self, file: Slot) {
  if not @carried.is_empty() { @carried.swap_remove(file) }
}
