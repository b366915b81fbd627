import random
import ./stamps { all_quiet }
import ./tree { Slot, root }

fn number_of(files: Tree, folder: Slot) -> FolderNumber {
  files.as_folder(folder) else panic("it's a folder")
}

test "each folder knows its nearest top, and just the files under none are quiet" (seed: u64) {
  var files = Tree(), lineage = Lineage(), rng = random.new(seed), tops = Set<FolderNumber>()

  // Each folder holds one photograph.
  var rooms: List<(Slot, Slot)> = [(files.slot_of(root), files.add(root, "vase", is_folder: false))]
  for step in 1..60 {
    (room, other) = (rooms[rng.below(rooms.size)].0, rooms[rng.below(rooms.size)].0)
    name = "{step}"
    match rng.below(3) {
      0 => {
        made = files.add(files.id_of(room), name, is_folder: true)
        lineage.add(edit files, number_of(files, made))
        rooms.push((made, files.add(files.id_of(made), "vase", is_folder: false)))
      }
      1 => {
        place = files.place(files.id_of(other), name)
        if lineage.is_within(place.folder, number_of(files, room)) { continue }
        files.move(room, place)
        lineage.move(edit files, number_of(files, room), u64(step))
      }
      else => {
        folder = number_of(files, room)
        if not tops.add(folder) { tops.swap_remove(folder) }
        lineage.set_top(edit files, folder, tops.has(folder))
      }
    }

    for (_, vase) in rooms {
      var top = files.parent(vase)
      while top is some(folder) and not tops.has(folder) { top = files.folder_parent(folder) }
      expect lineage.nearest_top(files.parent(vase)) == top
      expect files.is_quiet(vase, all_quiet) == (top is none)
    }
  }
}
