// The harm to rule out is a catalog that sleeps while it's out of date. These tests know nothing
// about how events are merged or lost, and just compare each catalog with the files at the end.

import fsnotify { Limits, root }
import random
import tasks

// Starts a catalog for a new user, who may hold a watch for each path.
fn new_catalog(edit kernel: Kernel, given: [Str], max_queued_bytes: Size = 65_536) -> Catalog {
  Catalog(edit kernel, kernel.add_user(Limits { max_watches: given.size, max_queued_bytes }), given)
}

const paths: List<Text> = ["inbox/a", "inbox/b", "inbox/c", "greek/a", "greek/amphora.jpg"]

shared port Museum = Building { curate, run_next, is_up_to_date }

// The folders are listed by their first names, which are those in `paths`.
type Building { kernel: Kernel, folders: Map<Text, FileId>, catalogs: List<Catalog> }

// Two catalogs compete for a small limit, and a third never runs out.
fn Building.new() -> Building {
  var kernel = Kernel(), folders = Map<Text, FileId>()
  for name in ["inbox", "greek"] { folders[name] = kernel.create_folder(root, name) }
  poor = kernel.add_user(Limits { max_watches: 4, max_queued_bytes: 200 })
  rich = kernel.add_user(Limits { max_watches: 2, max_queued_bytes: 1 << 20 })
  catalogs = [poor, poor, rich].map(user => Catalog(edit kernel, user, ["inbox", "greek"]))
  Building { kernel, folders, catalogs }
}

fn Building.place(self, path: Str) -> (FileId, Text) {
  (folder, name) = path.cut('/')
  (@folders[folder], name else panic("a path has two parts"))
}

fn Building.find(self, path: Str) -> FileId? fails fsnotify.Error {
  (folder, name) = @place(path)
  for (entry, file) in @kernel.list(folder) {
    if entry == name { return file }
  }

  none
}

fn Building.curate(edit self, path: Str, other_path: Str, choice: Int) fails fsnotify.Error {
  file = @find(path) else {
    (folder, name) = @place(path)
    _ = @kernel.create_file(folder, name)
    return
  }

  (destination, new_name) = @place(other_path)
  match choice {
    0 => @kernel.remove(file)
    1 => @kernel.move(file, destination, new_name)
    2 => {
      // Either folder may take a name that the other had.
      free = ["inbox", "greek", "annex"].filter(name => @kernel.find(name) is none)
      @kernel.move(destination, root, free[0])
    }
    else => @kernel.write(file)
  }
}

fn Building.run_next(edit self) -> Bool fails fsnotify.Error | fsnotify.BadRecord {
  task = @kernel.next_woken() else return false
  for edit catalog in @catalogs {
    if catalog.task == task { _ = catalog.run(edit @kernel) }
  }

  true
}

fn Building.is_up_to_date(self) -> Bool fails fsnotify.Error {
  var photos = Map<Text, Int>()
  for path in paths {
    if @find(path) is some(file) { photos[path] = @kernel.status(file).version }
  }

  @catalogs.all(catalog => catalog.photos == photos)
}

fn curator(seed: u64, number: Int) {
  var rng = random.stream(seed, number)
  for _ in 0..15 {
    Museum.curate(paths[rng.below(paths.size)], paths[rng.below(paths.size)], rng.below(6))
    _ = tasks.sleep(1ms * rng.below(3))
  }
}

fn scheduler() {
  for _ in 0..20 {
    _ = Museum.run_next()
    _ = tasks.sleep(1ms)
  }
}

test "catalogs end up right while three curators work at once" (seed: u64)
    with Museum = Building() {
  simulate(only: [], () => {
    _ = tasks.map_index(4, number => if number == 0 { scheduler() } else { curator(seed, number) })
  })

  while Museum.run_next() {}
  expect Museum.is_up_to_date()
}

test "a catalog keeps up with a folder that has been renamed" {
  var kernel = Kernel()
  inbox = kernel.create_folder(root, "inbox")
  vase = kernel.create_file(inbox, "vase")
  var catalog = new_catalog(edit kernel, ["inbox"])
  kernel.move(inbox, root, "intake")
  kernel.write(vase)
  _ = kernel.create_file(inbox, "coin")
  _ = catalog.run(edit kernel)
  expect catalog.photos.into_list() == [("inbox/vase", 1), ("inbox/coin", 0)]
}

test "a catalog can start after one with a mistyped folder was refused" {
  var kernel = Kernel()
  _ = kernel.create_folder(root, "inbox")
  user = kernel.add_user(Limits { max_watches: 1, max_queued_bytes: 4096 })
  expect Catalog(edit kernel, user, ["inbox", "geek"]) fails fsnotify.Error.no_such_file
  expect Catalog(edit kernel, user, ["inbox"]) succeeds
}

test "a catalog that can't start leaves its user holding nothing, whatever the reason" {
  var kernel = Kernel()
  for name in ["inbox", "greek", "roman"] { _ = kernel.create_folder(root, name) }
  _ = kernel.create_file(root, "vase")
  user = kernel.add_user(Limits { max_watches: 2, max_queued_bytes: 4096 })
  folders = ["inbox", each("inbox", "greek"), each("roman", "missing", "vase")]
  _ = Catalog(edit kernel, user, folders) catch _ {
    expect kernel.usage(user).watches == 0
    return
  }

  expect folders == ["inbox", "inbox", "roman"]
}

// Returns the path and version of each photograph, leaving out those in the other folders.
fn photos_under(kernel: Kernel, folder: FileId, path: Str, others: [FileId]) -> List<(Text, Int)> {
  var photos = List<(Text, Int)>()
  for (name, file) in kernel.list(folder) {
    status = kernel.status(file)
    if not status.is_folder {
      photos.push(("{path}/{name}", status.version))
    } else if not others.has(file) {
      photos.append(photos_under(kernel, file, "{path}/{name}", others))
    }
  }

  photos
}

// The tops are the catalog's folders, and the starts are the paths that they had at first.
fn expect_each_listed_once(catalog: Catalog, kernel: Kernel, tops: [FileId], starts: [Str]) {
  var expected = List<(Text, Int)>()
  for index, top in tops {
    if kernel.find("", top) is not none {
      expected.append(photos_under(kernel, top, starts[index], tops))
    }
  }

  listed = catalog.photos.map((path, version) => (path.replace("//", "/"), version))
  expect listed.sorted() == expected.sorted()
}

// Creates folders for a catalog, one of them inside another, and returns their ids and their paths.
fn create_three_tops(edit kernel: Kernel) -> (List<FileId>, List<Text>) {
  outer = kernel.create_folder(root, "a")
  ([outer, kernel.create_folder(outer, "b"), kernel.create_folder(root, "b")], ["a", "a/b", "b"])
}

// Makes up to 30 changes among the files and folders, and keeps the list to those that exist.
fn change_at_random(edit kernel: Kernel, edit files: List<FileId>, edit rng: random.Rng) {
  for _ in 0..rng.below(30) {
    (file, folder) = (files[rng.below(files.size)], files[rng.below(files.size)])
    name = ["a", "b", "a.", "a0"][rng.below(4)]

    // Many of these are refused, and then change nothing.
    match rng.below(8) {
      0 => files.push(kernel.create_folder(folder, name) catch _ { continue })
      1 => files.push(kernel.create_file(folder, name) catch _ { continue })
      2 => kernel.remove(file) catch _ { continue }
      3 | 4 => kernel.write(file) catch _ { continue }
      else => kernel.move(file, folder, name) catch _ { continue }
    }

    files.retain(each => kernel.find("", each) is not none)
  }
}

test "a catalog is right about whole trees however folders move, even into each other" (seed: u64) {
  set_time_limit(120s)
  var kernel = Kernel(), rng = random.new(seed)
  (tops, starts) = create_three_tops(edit kernel)
  var catalog = new_catalog(edit kernel, starts, [200, 1 << 20][rng.below(2)])
  var files: List<FileId> = [root] + tops
  for _ in 0..20 {
    change_at_random(edit kernel, edit files, edit rng)
    _ = catalog.run(edit kernel)
    expect_each_listed_once(catalog, kernel, tops, starts)
  }
}

test "a catalog scans only the folder that has arrived or moved" {
  var kernel = Kernel()
  photos = kernel.create_folder(root, "photos")
  (greek, roman) = (kernel.create_folder(photos, "greek"), kernel.create_folder(photos, "roman"))
  box = kernel.create_folder(root, "box")
  for folder in [greek, roman, kernel.create_folder(box, "old")] {
    _ = kernel.create_file(folder, "a")
  }

  var catalog = new_catalog(edit kernel, ["photos"])

  // A scan of greek would correct this.
  catalog.photos["photos/greek/a"] = -1
  kernel.move(box, greek, "box")
  kernel.move(roman, greek, "copies")
  _ = kernel.create_file(kernel.create_folder(greek, "dig"), "a")
  _ = catalog.run(edit kernel)
  expect catalog.photos.into_list().sorted() == [
    ("photos/greek/a", -1),
    ("photos/greek/box/old/a", 0),
    ("photos/greek/copies/a", 0),
    ("photos/greek/dig/a", 0),
  ]
}

test "a catalog follows a photograph that's 100,000 folders down" {
  set_time_limit(120s)
  var kernel = Kernel(), deepest = root
  for _ in 0..100_000 { deepest = kernel.create_folder(deepest, "box") }
  vase = kernel.create_file(deepest, "vase")
  var catalog = new_catalog(edit kernel, ["box"])
  kernel.write(vase)
  expect catalog.run(edit kernel) == ["missed some changes, and rescanned 1 photographs"]
  expect catalog.photos.into_list() == [("box/".repeat(100_000) + "vase", 1)]
}

fn create_and_remove(edit kernel: Kernel, folder: FileId, count: Size) {
  for _ in 0..count { kernel.remove(kernel.create_file(folder, "x.jpg")) }
}

test "a catalog says once that its folder went, even if the record was lost" {
  var kernel = Kernel()
  (inbox, greek) = (kernel.create_folder(root, "inbox"), kernel.create_folder(root, "greek"))
  var catalog = new_catalog(edit kernel, ["inbox", "greek"])
  (rescanned, is_lost) = ("missed some changes, and rescanned 0 photographs", each(true, false))
  create_and_remove(edit kernel, inbox, if is_lost { 1400 } else { 10 })
  kernel.remove(inbox)
  _ = kernel.create_file(kernel.create_folder(root, "inbox"), "a.jpg")
  first = catalog.run(edit kernel)
  expect first.last_items(2)
    == [if is_lost { rescanned } else { "deleted inbox/x.jpg" }, "self_deleted inbox/"]
  expect first.has(rescanned) == is_lost

  create_and_remove(edit kernel, greek, 1400)
  second = catalog.run(edit kernel)
  expect second.last() == rescanned and not second.any(line => line.contains("inbox"))
}

test "each run tells of just the folders that have gone since the last, however they went" (
  seed: u64,
) {
  set_time_limit(120s)
  var kernel = Kernel(), rng = random.new(seed)
  (tops, starts) = create_three_tops(edit kernel)
  var catalog = new_catalog(edit kernel, starts, [0, 48, 200, 1 << 20][rng.below(4)])
  var files: List<FileId> = [root] + tops
  for _ in 0..10 {
    before = files
    change_at_random(edit kernel, edit files, edit rng)
    gone = [0, 1, 2].filter(at => before.has(tops[at]) and not files.has(tops[at]))
    said = catalog.run(edit kernel).filter(line => line.starts_with("self_deleted"))
    expect said.sorted() == gone.map(at => "self_deleted {starts[at]}/")
  }
}

// Enough to scan the 2,000 photographs below. A test's CPU time is counted in calls and loop
// passes, so it's the same on any machine.
const one_scan = 2ms

test "any backlog of folder moves takes about as long as one scan, and leaves the same list" (
  seed: u64,
) {
  set_time_limit(120s)
  var kernel = Kernel(), rng = random.new(seed)
  tops: List<FileId> = [kernel.create_folder(root, "photos"), kernel.create_folder(root, "annex")]
  var boxes = List<FileId>()
  for level in 0..8 {
    boxes.push(kernel.create_folder(boxes.last() else tops[0], "{level}"))
  }

  for number in 0..2000 { _ = kernel.create_file(boxes[number % 8], "{number}.jpg") }
  behind = new_catalog(edit kernel, ["photos", "annex"])

  // The boxes keep taking each other's old names, and end up nested again in any order.
  places = tops.repeat(6) + [root, root] + boxes
  for _ in 0..200 {
    (box, place) = (boxes[rng.below(boxes.size)], places[rng.below(places.size)])
    kernel.move(box, place, "{rng.below(2)}") catch _ { continue }
  }

  for number, box in boxes { kernel.move(box, root, "box{number}") }
  rng.shuffle(edit boxes)
  var parent = tops[rng.below(2)]
  for box in boxes {
    kernel.move(box, parent, "{rng.below(2)}")
    parent = box
  }

  fresh = tasks.isolated(limits: tasks.Limits { cpu: :total(one_scan) }, () => {
    var copied = copy kernel
    new_catalog(edit copied, ["photos", "annex"]).photos
  })

  caught_up = tasks.isolated(limits: tasks.Limits { cpu: :total(one_scan * 2) }, () => {
    var copied = copy kernel, catalog = copy behind
    _ = catalog.run(edit copied)
    catalog.photos
  })

  expect caught_up == fresh
}

test "a catalog loses nothing when a folder is given with extra slashes" {
  var kernel = Kernel()
  photos = kernel.create_folder(root, "photos")
  greek = kernel.create_folder(photos, "greek")
  first = kernel.create_file(greek, "a.jpg")
  given: List<Text> =
    each(["photos", "photos/greek", "photos//greek"], ["/photos/", "photos//greek/"])
  var catalog = new_catalog(edit kernel, given)
  kernel.write(first)
  kernel.move(greek, root, "attic")
  second = kernel.create_file(kernel.create_folder(photos, "greek"), "a.jpg")
  lines = catalog.run(edit kernel)
  expect catalog.photos == Map.of_pairs([("photos/greek/a.jpg", 1), ("photos//greek/a.jpg", 0)])
  expect lines == [
    "modified photos/greek/a.jpg",
    "moved_from photos/greek",
    "created photos/greek",
    "created photos//greek/a.jpg",
  ]

  kernel.remove(second)
  expect catalog.run(edit kernel) == ["deleted photos//greek/a.jpg"]
  expect catalog.photos.into_list() == [("photos/greek/a.jpg", 1)]
}

test "the root's photographs are listed with one slash, however it's given" {
  var kernel = Kernel()
  _ = kernel.create_file(root, "a.jpg")
  expect new_catalog(edit kernel, [each("", "/", "//")]).photos.into_list() == [("/a.jpg", 0)]
}

test "what takes a folder's place in the root is kept apart from it by just the first slash" {
  var kernel = Kernel()
  photos = kernel.create_folder(root, "photos")
  first = kernel.create_file(photos, "a.jpg")
  var catalog = new_catalog(edit kernel, ["/", "photos"])
  kernel.write(first)
  kernel.move(photos, root, "attic")
  _ = kernel.create_file(kernel.create_folder(root, "photos"), "a.jpg")
  expect catalog.run(edit kernel) == [
    "modified photos/a.jpg",
    "renamed /photos to /attic",
    "created /photos",
    "created /photos/a.jpg",
  ]

  expect catalog.photos == Map.of_pairs([("photos/a.jpg", 1), ("/photos/a.jpg", 0)])
}

fn with_extra_slashes(path: Str, edit rng: random.Rng) -> Text {
  var spelled = "/".repeat(rng.below(3))
  for name in path.split('/') { spelled.add(name + "/".repeat(1 + rng.below(2))) }
  if rng.chance(0.5) { _ = spelled.pop() }
  spelled
}

test "however its folders are spelled, a catalog says the same, and lists each photograph once" (
  seed: u64,
) {
  set_time_limit(120s)
  var kernel = Kernel(), rng = random.new(seed), files: List<FileId> = [root]
  for depth, name in ["a", "b", "a"] { files.push(kernel.create_folder(files[depth], name)) }
  starts = ["", "a", "a/b", "a/b/a"].filter(_ => rng.chance(0.7))
  tops = starts.filter_map(path => kernel.find(path))
  var spellings = List<Text>()
  for path in starts {
    for _ in 0..=rng.below(2) { spellings.push(with_extra_slashes(path, edit rng)) }
  }

  limit = [200, 1 << 20][rng.below(2)]
  var plain = new_catalog(edit kernel, starts, limit)
  var slashed = new_catalog(edit kernel, spellings, limit)
  for _ in 0..10 {
    change_at_random(edit kernel, edit files, edit rng)
    expect slashed.run(edit kernel) == plain.run(edit kernel)
    expect slashed.photos == plain.photos
    expect_each_listed_once(slashed, kernel, tops, starts)
  }
}
