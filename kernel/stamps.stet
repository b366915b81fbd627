// Two bytes for each file, which are all that a write has to touch if nobody needs to hear of it. A
// million stamps stay in the processor's cache, where a million nodes don't.

import ./carries { Carries }
import ./tree { Generation, Slot }

// The changes to a file that nobody needs to hear of, with a bit for each. Both are set if nobody
// watches it. One alone means that such a change was just reported, so another would be merged.
pub type Quiet = u8 where it <= 3

pub const quiet_writes: Quiet = 1
pub const quiet_attributes: Quiet = 2
pub const all_quiet: Quiet = quiet_writes | quiet_attributes
pub const not_quiet: Quiet = 0

const quiet_bits = 2
const max_short_generation = 255 >> quiet_bits

type Stamp {
  // The file's generation, or 0 if that doesn't fit, and below it the Quiet bits.
  pass: u8 = 0,
  // The low byte of its version.
  writes: u8 = 0,
}

pub type Stamps {
  stamps: List<Stamp> = [],
  versions: Carries,
  // This has every file with just one Quiet bit, and may have others.
  repeating: List<Slot> = [],
}
  claim every file: Slot {
    if is_repeat(@quiet(file)) { @repeating.has(file) }
  }
  claim every method except [add_slot] { @size() == (old self).size() }
  claim every method except [set_quiet, clear] {
    every file: Slot { @short_generation(file) == (old self).short_generation(file) }
  }

pub spec fn is_repeat(quiet: Int) -> Bool { quiet == quiet_writes or quiet == quiet_attributes }

pub spec fn Stamps.size(self) -> Int { @stamps.size }

pub spec fn Stamps.quiet(self, file: Slot) -> Int {
  opaque

  claim 0 <= result <= all_quiet and (file < @size() or result == not_quiet)

  if @stamps.get(file) is some(stamp) { stamp.pass & all_quiet } else { not_quiet }
}

pub spec fn Stamps.short_generation(self, file: Slot) -> Int {
  opaque

  if @stamps.get(file) is some(stamp) { stamp.pass >> quiet_bits } else { 0 }
}

spec fn Stamps.only_sets(self, before: Stamps, file: Slot, quiet: Quiet) -> Bool {
  @quiet(file) == quiet and every other: Slot {
    if other != file {
      @quiet(other) == before.quiet(other)
        and @short_generation(other) == before.short_generation(other)
    }
  }
}

pub fn Stamps.new() -> Stamps { Stamps { versions: Carries() } }

pub fn Stamps.add_slot(edit self) {
  claim every other: Slot { @quiet(other) == (old self).quiet(other) }

  @stamps.push(Stamp {})
}

// True means that this generation is alive and the change is quiet. After false, ask the node.
pub inline fn Stamps.admits(self, file: Slot, generation: Generation, change: Quiet) -> Bool {
  claim if result and change != not_quiet {
    @short_generation(file) == generation and (@quiet(file) == change or @quiet(file) == all_quiet)
  }

  stamp = @stamps.get(file) else return false
  Int(stamp.pass | (all_quiet ^ change)) == (Int(generation) << quiet_bits) + all_quiet
}

pub inline fn Stamps.is_quiet(self, file: Slot, change: Quiet) -> Bool {
  claim result == (change == not_quiet or @quiet(file) == change or @quiet(file) == all_quiet)

  (@stamps[file].pass & change) == change
}

pub inline fn Stamps.set_quiet(edit self, file: Slot, generation: Generation, quiet: Quiet) {
  proved require not is_repeat(quiet)
  claim @only_sets(old self, file, quiet)
  claim @short_generation(file) == generation or @short_generation(file) == 0

  short_generation = if generation <= max_short_generation { u8(generation) } else { 0 }
  @stamps[file].pass = (short_generation << quiet_bits) | quiet
}

// Makes repeats of a change quiet, until forget_repeats or the file's next change of another kind.
pub inline fn Stamps.quiet_repeats(edit self, file: Slot, change: Quiet) {
  claim @quiet(file) == change
  claim every other: Slot {
    other == file or @quiet(other) == (old self).quiet(other) or @quiet(other) == not_quiet
  }

  // The list mustn't grow forever if nobody reads.
  if @repeating.size >= @stamps.size { @forget_repeats() }
  @repeating.push(file)
  edit stamp = @stamps[file]
  stamp.pass = (stamp.pass & ~all_quiet) | change
}

pub fn Stamps.forget_repeats(edit self) {
  claim every file: Slot {
    @quiet(file) == if (old self).quiet(file) == all_quiet { all_quiet } else { not_quiet }
  }

  for done, file in @repeating {
    invariant @size() == (old self).size() and every at in 0..@size() {
      was = (old @stamps)[at].pass
      @stamps[at].pass
        == if @repeating[..done].any(slot => slot == at) and is_repeat(was & all_quiet) {
          was & ~all_quiet
        } else {
          was
        }
    }

    edit stamp = @stamps[file]
    stamp.pass &= if (stamp.pass & all_quiet) == all_quiet { 0xff } else { ~all_quiet }
  }

  @repeating.clear()
}

pub inline fn Stamps.count_write(edit self, file: Slot) {
  claim every other: Slot { @quiet(other) == (old self).quiet(other) }
  claim @version(file) == (old self).version(file) + 1

  @versions.increment(file, edit @stamps[file].writes)
}

pub inline fn Stamps.version(self, file: Slot) -> Int {
  @versions.total(file, @stamps[file].writes)
}

pub inline fn Stamps.clear(edit self, file: Slot) {
  claim @only_sets(old self, file, not_quiet) and @short_generation(file) == 0

  @stamps[file] = Stamp {}
  @versions.remove(file)
}

pub inline fn Stamps.prefetch(self, file: Slot) { @stamps.prefetch(file) }
