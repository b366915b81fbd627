// The rules for stamps, which let a change skip the search for watches to tell. Four words
// sound alike here, and each is said of a different thing:
//
// - A file's stamp is *quiet* for a kind of change if nobody need be told of one. It's all quiet if
//   no watch can hear the file, and quiet for just one kind if that would be a repeat.
// - A folder is *covered* if a tree watch is on it or above it. Lineage keeps track of that.
// - A folder is *hushed* if its entries' stamps may be all quiet. One that's watched or covered
//   never is, and one whose watches have ended may not be for a while.
// - A change is *unheard* if it got past the stamp, and then there was nobody to tell. Enough of
//   those hush a folder that's no longer watched.

part of tree

pub fn Tree.set_watched(edit self, file: Slot, is_watched: Bool) {
  proved require @is_whole() and @standing(file) is not none
  claim @only_changes(old self, file)
  claim (old self).standing(file) is some(was) and @standing(file) == Standing { ..was, is_watched }

  @nodes[file].is_watched = is_watched
  folder = @as_folder(file) else return @restamp(file)
  if @folders[folder].is_hushed { @restamp_entries(folder, is_hushed: false) }
}

// Call this when a folder's entries come under a tree watch, or are no longer under any.
pub fn Tree.set_covered(edit self, folder: FolderNumber, is_covered: Bool) {
  proved require @is_whole() and @has_folder(folder)
  claim @only_hushes(old self, folder) and not (is_covered and @is_hushed(folder))

  is_hushed = not is_covered and not @nodes[@folders[folder].slot].is_watched
  if @folders[folder].is_hushed == is_hushed { return }
  @finish_removal()
  @restamp_entries(folder, is_hushed)
}

// Counts a change that nobody wanted, though the file's stamp didn't show it. The file mustn't be
// under a tree watch.
pub fn Tree.note_unheard(edit self, file: Slot) {
  proved require @is_whole() and @standing(file) is not none
  claim @only_hushes(old self, @standing(file)?.parent)

  number = @parent(file) else return
  edit folder = @folders[number]
  if folder.is_hushed or @nodes[folder.slot].is_watched { return }
  folder.unheard_changes += 1
  if folder.unheard_changes < @entries.size(number) { return }

  // A departing file's stamp would let its id be used again.
  @finish_removal()
  @restamp_entries(number, is_hushed: true)
}

inline fn Tree.restamp_entries(edit self, folder: FolderNumber, is_hushed: Bool) {
  proved require is_open(@folders, folder) and (not is_hushed or @departing is none)
  claim if (old self).is_whole() and not (is_hushed and @is_watched(@folders[folder].slot)) {
    @is_whole()
  }

  claim @only_hushes(old self, if is_hushed { folder } else { none }) and @renews_no_links(old self)

  @folders[folder].is_hushed = is_hushed
  @folders[folder].unheard_changes = 0
  entries = @entries.all(folder)
  for done, entry in entries {
    invariant every other: Slot {
      if entries[..done].has(other) {
        @is_stamp_true(other) and not is_repeat(@quiet(other))
      } else {
        @quiet(other) == (old self).quiet(other)
          and @stamps.short_generation(other) == (old @stamps).short_generation(other)
      }
    }

    @restamp(entry)
  }
}

// A folder is never all quiet, since a write to it has to be refused.
inline fn Tree.restamp(edit self, file: Slot) {
  node = @nodes[file]
  is_plain = (not (@is_folder(file) | node.is_watched)) & @folders[node.parent].is_hushed
  @stamps.set_quiet(file, node.generation, if is_plain { all_quiet } else { not_quiet })
}

pub inline fn Tree.is_quiet(self, file: Slot, change: Quiet) -> Bool {
  claim if change != not_quiet { result == @skips(file, change) }

  @stamps.is_quiet(file, change)
}

// Returns true if such a change had been reported already, since the file last moved.
pub inline fn Tree.note_report(edit self, file: Slot, change: Quiet) -> Bool {
  proved require @is_whole() and @standing(file) is not none and is_repeat(change)
  claim @quiet(file) == change
  claim every other: Slot {
    if other != file and is_repeat(@quiet(other)) { @quiet(other) == (old self).quiet(other) }
  }

  @stamps.quiet_repeats(file, change)
  earlier = @nodes[file].reported
  @nodes[file].reported = earlier | change
  (earlier & change) != 0
}

pub fn Tree.forget_repeats(edit self) {
  claim every file: Slot { not is_repeat(@quiet(file)) }

  @stamps.forget_repeats()
}

// The node is only read if the stamp can't tell, as when the generation has outgrown it.
inline fn Tree.admits(self, file: FileId, change: Quiet) -> Bool {
  claim if result and @is_whole() and change != not_quiet {
    @slot_of(file) == file.index and @skips(file.index, change)
  }

  @stamps.admits(file.index, file.generation, change)
    or (@nodes.get(file.index)?.generation == file.generation and @is_quiet(file.index, change))
}

// Makes the change and returns true, if the file's stamp shows that nobody need be told.
pub inline fn Tree.write_if_quiet(edit self, file: FileId) -> Bool {
  proved require @is_whole()
  claim if result {
    (old self).skips((old self).slot_of(file), quiet_writes)
  } else {
    identical(self, old self)
  }

  if not @admits(file, quiet_writes) { return false }
  @stamps.count_write(file.index)
  true
}

pub inline fn Tree.set_attributes_if_quiet(edit self, file: FileId, attributes: u32) -> Bool {
  proved require @is_whole()
  claim if result {
    (old self).skips((old self).slot_of(file), quiet_attributes)
  } else {
    identical(self, old self)
  }

  if not @admits(file, quiet_attributes) { return false }
  @set_attributes(file.index, attributes)
  true
}

// Removes the file and returns true, if its stamp alone shows that nobody need be told.
pub inline fn Tree.remove_if_quiet(edit self, file: FileId) -> Bool {
  proved require @is_whole()
  claim if result {
    slot = (old self).slot_of(file)
    (old self).quiet(slot) == all_quiet
      and @standing(slot) is none
      and @only_changes(old self, slot)
  } else {
    identical(self, old self)
  }

  @nodes.prefetch(file.index)
  if not @stamps.admits(file.index, file.generation, all_quiet) { return false }
  @finish_removal()
  @stamps.clear(file.index)
  @departing = file.index
  true
}
