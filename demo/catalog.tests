// The harm to rule out is a catalog that sleeps while it's out of date. These tests know nothing
// about how events are merged or lost, and just compare each catalog with the files at the end.

import fsnotify { Limits, root }
import random
import tasks

const paths: List<Text> = ["inbox/a", "inbox/b", "inbox/c", "greek/a", "greek/amphora.jpg"]

shared port Museum = Building { curate, run_next, is_up_to_date }

// The folders are listed by their first names, which are those in `paths`.
type Building { kernel: Kernel, folders: Map<Text, FileId>, catalogs: List<Catalog> }

// Two catalogs compete for a small limit, and a third never runs out.
fn Building.new() -> Building {
  var kernel = Kernel(), folders = Map<Text, FileId>()
  for name in ["inbox", "greek"] { folders[name] = kernel.create_folder(root, name) }
  poor = kernel.add_user(Limits { max_watches: 4, max_queued_bytes: 200 })
  rich = kernel.add_user(Limits { max_watches: 2, max_queued_bytes: 1 << 20 })
  catalogs = [poor, poor, rich].map(user => Catalog(edit kernel, user, ["inbox", "greek"]))
  Building { kernel, folders, catalogs }
}

fn Building.place(self, path: Str) -> (FileId, Text) {
  (folder, name) = path.cut('/')
  (@folders[folder], name else panic("a path has two parts"))
}

fn Building.find(self, path: Str) -> FileId? fails fsnotify.Error {
  (folder, name) = @place(path)
  for (entry, file) in @kernel.list(folder) {
    if entry == name { return file }
  }

  none
}

fn Building.curate(edit self, path: Str, other_path: Str, choice: Int) fails fsnotify.Error {
  file = @find(path) else {
    (folder, name) = @place(path)
    _ = @kernel.create_file(folder, name)
    return
  }

  (destination, new_name) = @place(other_path)
  match choice {
    0 => @kernel.remove(file)
    1 => @kernel.move(file, destination, new_name)
    2 => {
      // Either folder may take a name that the other had.
      free = ["inbox", "greek", "annex"].filter(name => @kernel.find(name) is none)
      @kernel.move(destination, root, free[0])
    }
    else => @kernel.write(file)
  }
}

fn Building.run_next(edit self) -> Bool fails fsnotify.Error | fsnotify.BadRecord {
  task = @kernel.next_woken() else return false
  for edit catalog in @catalogs {
    if catalog.task == task { _ = catalog.run(edit @kernel) }
  }

  true
}

fn Building.is_up_to_date(self) -> Bool fails fsnotify.Error {
  var photos = Map<Text, Int>()
  for path in paths {
    if @find(path) is some(file) { photos[path] = @kernel.status(file).version }
  }

  @catalogs.all(catalog => catalog.photos == photos)
}

fn curator(seed: u64, number: Int) {
  var rng = random.stream(seed, number)
  for _ in 0..15 {
    Museum.curate(paths[rng.below(paths.size)], paths[rng.below(paths.size)], rng.below(6))
    _ = tasks.sleep(1ms * rng.below(3))
  }
}

fn scheduler() {
  for _ in 0..20 {
    _ = Museum.run_next()
    _ = tasks.sleep(1ms)
  }
}

test "catalogs end up right while three curators work at once" (seed: u64)
    with Museum = Building() {
  simulate(only: [], () => {
    _ = tasks.map_index(4, number => if number == 0 { scheduler() } else { curator(seed, number) })
  })

  while Museum.run_next() {}
  expect Museum.is_up_to_date()
}

test "a catalog keeps up with a folder that has been renamed" {
  var kernel = Kernel()
  inbox = kernel.create_folder(root, "inbox")
  vase = kernel.create_file(inbox, "vase")
  user = kernel.add_user(Limits { max_watches: 1, max_queued_bytes: 4096 })
  var catalog = Catalog(edit kernel, user, ["inbox"])
  kernel.move(inbox, root, "intake")
  kernel.write(vase)
  _ = kernel.create_file(inbox, "coin")
  _ = catalog.run(edit kernel)
  expect catalog.photos.into_list() == [("inbox/vase", 1), ("inbox/coin", 0)]
}

test "a catalog can start after one with a mistyped folder was refused" {
  var kernel = Kernel()
  _ = kernel.create_folder(root, "inbox")
  user = kernel.add_user(Limits { max_watches: 1, max_queued_bytes: 4096 })
  expect Catalog(edit kernel, user, ["inbox", "geek"]) fails fsnotify.Error.no_such_file
  expect Catalog(edit kernel, user, ["inbox"]) succeeds
}

test "a catalog that can't start leaves its user holding nothing, whatever the reason" {
  var kernel = Kernel()
  for name in ["inbox", "greek", "roman"] { _ = kernel.create_folder(root, name) }
  _ = kernel.create_file(root, "vase")
  user = kernel.add_user(Limits { max_watches: 2, max_queued_bytes: 4096 })
  folders = ["inbox", each("inbox", "greek"), each("roman", "missing", "vase")]
  _ = Catalog(edit kernel, user, folders) catch _ {
    expect kernel.usage(user).watches == 0
    return
  }

  expect folders == ["inbox", "inbox", "roman"]
}
