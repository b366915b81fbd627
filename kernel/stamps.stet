// Two bytes for each file, which are all that a write has to touch if nobody needs to hear of it. A
// million stamps stay in the processor's cache, where a million nodes don't.

import ./carries { Carries }
import ./tree { Generation, Slot }

// The changes to a file that nobody needs to hear of, with a bit for each. Both are set if nobody
// watches it. One alone means that such a change was just reported, so another would be merged.
pub type Quiet = u8 where it <= 3

pub const quiet_writes: Quiet = 1
pub const quiet_attributes: Quiet = 2
pub const all_quiet: Quiet = quiet_writes | quiet_attributes
pub const not_quiet: Quiet = 0

const quiet_bits = 2
const max_short_generation = 255 >> quiet_bits

type Stamp {
  // The file's generation, or 0 if that doesn't fit, and below it the Quiet bits.
  pass: u8 = 0,
  // The low byte of its version.
  writes: u8 = 0,
}

pub type Stamps {
  stamps: List<Stamp> = [],
  versions: Carries,
  // This has every file with just one Quiet bit, and may have others.
  repeating: List<Slot> = [],
}

pub fn Stamps.new() -> Stamps { Stamps { versions: Carries() } }

pub fn Stamps.add_slot(edit self) { @stamps.push(Stamp {}) }

// True means that this generation is alive and the change is quiet. After false, ask the node.
pub inline fn Stamps.admits(self, file: Slot, generation: Generation, change: Quiet) -> Bool {
  stamp = @stamps.get(file) else return false
  Int(stamp.pass | (all_quiet ^ change)) == (Int(generation) << quiet_bits) + all_quiet
}

pub inline fn Stamps.is_quiet(self, file: Slot, change: Quiet) -> Bool {
  (@stamps[file].pass & change) == change
}

pub inline fn Stamps.set_quiet(edit self, file: Slot, generation: Generation, quiet: Quiet) {
  short_generation = if generation <= max_short_generation { u8(generation) } else { 0 }
  @stamps[file].pass = (short_generation << quiet_bits) | quiet
}

// Makes repeats of a change quiet, until forget_repeats or the file's next change of another kind.
pub inline fn Stamps.quiet_repeats(edit self, file: Slot, change: Quiet) {
  // The list mustn't grow forever if nobody reads.
  if @repeating.size >= @stamps.size { @forget_repeats() }
  @repeating.push(file)
  edit stamp = @stamps[file]
  stamp.pass = (stamp.pass & ~all_quiet) | change
}

pub fn Stamps.forget_repeats(edit self) {
  for file in @repeating {
    edit stamp = @stamps[file]
    stamp.pass &= if (stamp.pass & all_quiet) == all_quiet { 0xff } else { ~all_quiet }
  }

  @repeating.clear()
}

pub inline fn Stamps.count_write(edit self, file: Slot) {
  @versions.increment(file, edit @stamps[file].writes)
}

pub inline fn Stamps.version(self, file: Slot) -> Int {
  @versions.total(file, @stamps[file].writes)
}

pub inline fn Stamps.clear(edit self, file: Slot) {
  @stamps[file] = Stamp {}
  @versions.remove(file)
}

pub inline fn Stamps.prefetch(self, file: Slot) { @stamps.prefetch(file) }
