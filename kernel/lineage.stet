// Which watched trees each folder is in. A top is a folder with a tree watch. Each folder knows the
// nearest one, so a change finds its tree watches without climbing past the folders that have none.

import ./tree { FolderNumber, Slot, Tree }

type Folder {
  parent: FolderNumber? = none,
  is_top: Bool = false,
  nearest_top: FolderNumber? = none,
  // The cookie of its latest move, or 0 if it has never moved.
  last_move: u64 = 0,
}

// This has to be told of each folder that's created, moved or removed.
pub type Lineage {
  folders: List<Folder>,
  // Until the first tree watch, no change has to read the list.
  has_had_top: Bool = false,
  // For claims: a number for each folder that's higher than its parent's, so none is inside itself.
  ranks: ProofOnly<List<Rank>> = proof_only([]),
}
  claim every folder: FolderNumber {
    if at(@folders, folder).parent is some(parent) {
      rank_in(@ranks, parent) < rank_in(@ranks, folder)
    }
  }
  claim every folder: FolderNumber { is_settled(@folders, folder) }
  claim @has_had_top or has_no_tops(@folders)

spec data Rank { value: Int }

spec fn rank_in(ranks: [Rank], folder: Int) -> Int { max(ranks.get(folder)?.value else 0, 0) }

spec fn at(folders: [Folder], folder: FolderNumber) -> Folder { folders.get(folder) else Folder {} }

spec fn is_settled(folders: [Folder], folder: FolderNumber) -> Bool {
  Folder { parent, is_top, nearest_top, .. } = at(folders, folder)
  if is_top { return nearest_top == folder }
  if parent is some(outer) {
    nearest_top == at(folders, outer).nearest_top
  } else {
    nearest_top is none
  }
}

spec fn has_no_tops(folders: [Folder]) -> Bool {
  every folder in folders { not folder.is_top and folder.nearest_top is none }
}

pub spec fn Lineage.rank(self, folder: FolderNumber) -> Int {
  opaque

  claim result >= 0

  rank_in(@ranks, folder)
}

// For claims: `parent`, for any number.
pub spec fn Lineage.outer(self, folder: FolderNumber) -> FolderNumber? {
  opaque

  claim if result is some(parent) { @rank(parent) < @rank(folder) }

  at(@folders, folder).parent
}

// For claims: `nearest_top`, for any number.
pub spec fn Lineage.top_of(self, folder: FolderNumber) -> FolderNumber? {
  opaque

  at(@folders, folder).nearest_top
}

// For claims: `is_top`, for any number.
pub spec fn Lineage.is_marked(self, folder: FolderNumber) -> Bool {
  opaque

  at(@folders, folder).is_top
}

pub spec fn Lineage.descends(self, folder: FolderNumber, ancestor: FolderNumber) -> Bool {
  decreases @rank(folder)

  folder == ancestor or (@outer(folder) is some(parent) and @descends(parent, ancestor))
}

// Apart from one that has just changed, folders nest as they do in the tree. And no stamp can be
// all quiet under a top.
pub spec fn Lineage.follows(self, files: Tree, changed: FolderNumber?) -> Bool {
  every folder: FolderNumber {
    (folder == changed or @outer(folder) == files.outer(folder))
      and (@top_of(folder) is none or not files.is_hushed(folder))
  }
}

pub spec fn Lineage.keeps_nesting(self, before: Lineage, changed: FolderNumber?) -> Bool {
  every folder: FolderNumber { folder == changed or @outer(folder) == before.outer(folder) }
}

pub spec fn Lineage.keeps_marks(self, before: Lineage, changed: FolderNumber?) -> Bool {
  every folder: FolderNumber {
    folder == changed or @is_marked(folder) == before.is_marked(folder)
  }
}

pub spec fn Lineage.only_loses(self, before: Lineage) -> Bool {
  every folder: FolderNumber {
    @outer(folder) is none or @outer(folder) == before.outer(folder)
  }
}

pub spec fn Lineage.is_leaf(self, folder: FolderNumber) -> Bool {
  every inner: FolderNumber { @outer(inner) != folder }
}

pub fn Lineage.new() -> Lineage {
  claim every folder: FolderNumber {
    result.outer(folder) is none and result.top_of(folder) is none
  }

  Lineage { folders: [Folder {}] }
}

pub fn Lineage.parent(self, folder: FolderNumber) -> FolderNumber? {
  claim result == @outer(folder)

  @folders[folder].parent
}

pub fn Lineage.is_top(self, folder: FolderNumber) -> Bool { @folders[folder].is_top }

pub fn Lineage.last_move(self, folder: FolderNumber) -> u64 { @folders[folder].last_move }

// Returns the folder itself if it's a top, or else the nearest one above it.
inline fn Lineage.nearest_top(self, folder: FolderNumber?) -> FolderNumber? {
  @folders[try folder].nearest_top
}

pub fn Lineage.top_above(self, folder: FolderNumber) -> FolderNumber? {
  claim result == if @outer(folder) is some(parent) { @top_of(parent) } else { none }

  @nearest_top(@parent(folder))
}

// Says whether any tree watch covers the folder's entries.
pub inline fn Lineage.is_covered(self, folder: FolderNumber?) -> Bool {
  claim result == (folder is some(number) and @top_of(number) is not none)

  @has_had_top and @nearest_top(folder) is not none
}

pub fn Lineage.is_within(self, folder: FolderNumber, ancestor: FolderNumber) -> Bool {
  claim result == @descends(folder, ancestor)

  var current = folder
  while current != ancestor { current = @parent(current) else return false }

  true
}

// Puts each top after those above it. If their watches ended from the inside out, each would visit
// the inner folders again.
pub fn Lineage.outermost_first(self, files: Tree, take watched: List<Slot>) -> List<Slot> {
  claim every file: Slot { result.has(file) == (old watched).has(file) }

  if not @has_had_top { return watched }
  tops = watched.filter_map(file => files.as_folder(file)).filter(folder => @is_top(folder))
  if tops.size < 2 { return watched }

  levels = @levels(tops)
  watched.sorted_by(file => if files.as_folder(file) is some(folder) {
    levels.get(folder) else 0
  } else {
    0
  })
}

// Returns how many tops are at or above each of these.
fn Lineage.levels(self, tops: [FolderNumber]) -> Map<FolderNumber, Int> {
  var levels = Map<FolderNumber, Int>(), pending = copy tops
  while pending.pop() is some(top) {
    match @top_above(top) {
      none => levels[top] = 1
      some(outer) if levels.has(outer) => levels[top] = levels[outer] + 1
      some(outer) => pending.extend([top, outer])
    }
  }

  levels
}

pub fn Lineage.add(edit self, edit files: Tree, folder: FolderNumber) {
  proved require files.is_whole() and files.has_folder(folder) and files.outer(folder) != folder
  proved require @is_leaf(folder) and @follows(files, changed: folder)
  claim @follows(files, changed: none) and files.only_restamps(old files)
  claim @keeps_nesting(old self, changed: folder) and @keeps_marks(old self, changed: none)

  @folders.grow_to(Int(folder) + 1, Folder {})
  proof if files.outer(folder) is some(parent) { leaf_holds_nothing(self, parent, folder) }
  @move(edit files, folder, 0)
}

pub fn Lineage.move(edit self, edit files: Tree, folder: FolderNumber, cookie: u64) {
  proved require files.is_whole() and files.has_folder(folder) and @follows(files, changed: folder)
  proved require not (files.outer(folder) is some(parent) and @descends(parent, folder))
  claim @follows(files, changed: none) and files.only_restamps(old files)
  claim @keeps_nesting(old self, changed: folder) and @keeps_marks(old self, changed: none)

  @ranks = proof_only(@raised_ranks(folder, above: files.outer(folder) else folder))
  @folders[folder].parent = files.folder_parent(folder)
  @folders[folder].last_move = cookie
  prove @folders[folder].parent == files.outer(folder)
  spread(edit @folders, edit files, folder)
}

// The folder and all that it holds are ranked above another.
spec fn Lineage.raised_ranks(self, folder: FolderNumber, above: FolderNumber) -> List<Rank> {
  opaque

  claim every other: FolderNumber {
    rank_in(result, other)
      == @rank(other) + if @descends(other, folder) { @rank(above) + 1 } else { 0 }
  }

  range_list(0, 1 << 32).map(index => {
    other = u32.wrap(index)
    Rank { value: @rank(other) + if @descends(other, folder) { @rank(above) + 1 } else { 0 } }
  })
}

pub fn Lineage.remove(edit self, folder: FolderNumber) {
  proved require @is_leaf(folder)
  claim @outer(folder) is none and @top_of(folder) is none
  claim @keeps_nesting(old self, changed: folder) and @keeps_marks(old self, changed: folder)
  claim every other: FolderNumber {
    other == folder or @top_of(other) == (old self).top_of(other)
  }

  @folders[folder] = Folder {}
}

pub fn Lineage.set_top(edit self, edit files: Tree, folder: FolderNumber, is_top: Bool) {
  proved require files.is_whole() and files.has_folder(folder) and @follows(files, changed: none)
  claim @follows(files, changed: none)
    and files.only_restamps(old files)
    and @is_marked(folder) == is_top
  claim @keeps_nesting(old self, changed: none) and @keeps_marks(old self, changed: folder)

  @has_had_top = true
  @folders[folder].is_top = is_top
  spread(edit @folders, edit files, folder)
}

// Corrects a folder's nearest top, and goes on downward wherever that changes. So a move within one
// tree visits nothing.
fn spread(edit folders: [Folder], edit files: Tree, start: FolderNumber) {
  proved require files.is_whole() and files.has_folder(start) and mirrors(folders, files)
  proved require every folder: FolderNumber { folder == start or is_settled(folders, folder) }
  claim every folder: FolderNumber { is_settled(folders, folder) }
  claim mirrors(folders, files) and files.only_restamps(old files)
  claim only_inherits(folders, old folders)

  var pending = List<FolderNumber>(), next: FolderNumber? = start
  while next is some(folder) {
    invariant mirrors(folders, files) and files.only_restamps(old files)
    invariant only_inherits(folders, old folders)
    invariant every other: FolderNumber {
      if other == next or pending.has(other) {
        (old files).has_folder(other)
      } else {
        is_settled(folders, other)
      }
    }

    top = inherited_top(folders, folder)
    if folders[folder].nearest_top != top {
      folders[folder].nearest_top = top
      files.set_covered(folder, top is not none)
      pending.append(files.subfolders(folder))
    }

    next = pending.pop()
  }
}

fn inherited_top(folders: [Folder], folder: FolderNumber) -> FolderNumber? {
  if folders[folder].is_top { folder } else { folders[try folders[folder].parent].nearest_top }
}

spec fn mirrors(folders: [Folder], files: Tree) -> Bool {
  every folder: FolderNumber {
    at(folders, folder).parent == files.outer(folder)
      and (at(folders, folder).nearest_top is none or not files.is_hushed(folder))
  }
}

spec fn only_inherits(now: [Folder], was: [Folder]) -> Bool {
  (has_no_tops(now) or not has_no_tops(was)) and every folder: FolderNumber {
    at(now, folder) == Folder { ..at(was, folder), nearest_top: at(now, folder).nearest_top }
  }
}

proof fn leaf_holds_nothing(lineage: Lineage, folder: FolderNumber, leaf: FolderNumber) {
  require lineage.is_leaf(leaf), folder != leaf
  claim not lineage.descends(folder, leaf)
  decreases lineage.rank(folder)

  if lineage.outer(folder) is some(parent) { leaf_holds_nothing(lineage, parent, leaf) }
}

pub proof fn stays_outside(was: Lineage, now: Lineage, folder: FolderNumber, other: FolderNumber) {
  require now.only_loses(was), not was.descends(folder, other)
  claim not now.descends(folder, other)
  decreases now.rank(folder)

  if now.outer(folder) is some(parent) { stays_outside(was, now, parent, other) }
}

pub proof fn top_is_inherited(lineage: Lineage, folder: FolderNumber) {
  claim lineage.top_of(folder)
    == if lineage.is_marked(folder) {
      some(folder)
    } else if lineage.outer(folder) is some(parent) {
      lineage.top_of(parent)
    } else {
      none
    }
}
