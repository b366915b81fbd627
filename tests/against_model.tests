// Runs the same random calls on a Kernel and on the model, and compares all that they return.

import fsnotify {
  Error, FileStatus, Event, Events, FileId, Kernel, Kind, Limits, TaskId, UserId, WatchId, root,
}
import random { Rng }
import ./helpers { read_lines }
import ./model { Model, Record, Task }

table Action     | weight: F64 {
  create         | 6.0
  write          | 20.0
  set_attributes | 6.0
  remove         | 2.0
  move           | 8.0
  watch          | 8.0
  unwatch        | 2.0
  cancel         | 2.0
  read           | 14.0
  sleep          | 3.0
  restart        | 0.3
}

const names: List<Text> = ["a", "b", "8-bytes!", "étrusque", "x".repeat(40), "x".repeat(41), "a/b"]
const owners = [0, 0, 1]
const model_root = 0

// Four of the long ones and a short one come to just under 1,024 bytes, just that, or just over.
const long_names: List<Text> = ["a", "bb", "x".repeat(254), "y".repeat(255), "z".repeat(255)]

// The lists give the kernel's id for each of the model's numbers.
type Pair {
  kernel: Kernel,
  model: Model,
  rng: Rng,
  users: List<UserId>,
  tasks: List<TaskId>,
  files: List<FileId> = [root],
  names: List<Text> = names,
  root_share: F64 = 0.4,
  tree_share: F64 = 0.0,
}

fn Pair.new(seed: u64) -> Pair {
  var rng = random.new(seed)
  limits = List.filled_by(2, _ => Limits {
    max_watches: rng.below(12),
    max_queued_bytes: if rng.chance(0.5) { rng.below(300) } else { 2000 },
  })

  Pair.with_limits(rng, limits)
}

fn Pair.with_limits(take rng: Rng, take limits: List<Limits>) -> Pair {
  var kernel = Kernel()
  users = limits.map(each => kernel.add_user(each))
  tasks = owners.map(user => kernel.spawn(users[user]))
  model = Model { limits, tasks: owners.map(user => Task { user }) }
  Pair { kernel, model, rng, users, tasks }
}

fn refusal(call: fn() fails Error) -> Error? {
  call() catch error { return error }
  none
}

// Now and then, this picks from among the removed files too.
fn Pair.pick_file(edit self) -> Int {
  if @rng.chance(0.05) { return @rng.below(@files.size) }
  @model.files.key_at(@rng.below(@model.files.size))
}

fn Pair.pick_name(edit self) -> Text { @names[@rng.below(@names.size)] }

fn Pair.pick_watch(edit self, task: Int) -> Int {
  held = @model.watches.filter(watch => watch.task == task)
  @rng.choice(held)?.id else 0
}

fn Pair.step(edit self) {
  task = @rng.below(@tasks.size)
  file = @pick_file()
  folder = if @rng.chance(@root_share) { model_root } else { @pick_file() }
  name = @pick_name()
  choice = @rng.weighted(Action.all.map(action => action.weight)) else panic("there are weights")
  match Action.all[choice] {
    :create => @create(folder, name, is_folder: @rng.chance(0.3))
    :write => @write(file)
    :set_attributes => @set_attributes(file, u32.wrap(@rng.next()))
    :remove => @remove(file)
    :move => @move(file, folder, name)
    :watch => @watch(task, folder)
    :unwatch => @unwatch(task, @rng.below(@model.tasks[task].watches_made + 2))
    :cancel => @cancel(task, @rng.below(@model.tasks[task].watches_made + 2))
    :read => @read(task, room: if @rng.chance(0.2) { 4096 } else { @rng.below(100) })
    :sleep => expect @kernel.sleep(@tasks[task]) == @model.sleep(task)
    :restart => {
      @kernel.exit(@tasks[task])
      @tasks[task] = @kernel.spawn(@users[owners[task]])
      @model.restart(task)
    }
  }
}

// Does one thing until a counter of a byte would be about back where it began. Single random steps
// never get that far.
fn Pair.burst(edit self) {
  task = @rng.below(@tasks.size)
  file = @pick_file()
  folder = @model.files.get(file)?.parent else model_root
  choice = @rng.below(4)
  for count in 0..255 + @rng.below(2) {
    match choice {
      0 => @write(file)
      1 => @move(file, folder, "{count % 2}")
      2 => {
        @create(folder, "scratch", is_folder: false)
        @remove(@files.size - 1)
      }
      else => {
        @unwatch(task, @model.tasks[task].watches_made)
        @watch(task, file)
      }
    }
  }
}

fn Pair.write(edit self, file: Int) {
  expect refusal(() => @kernel.write(@files[file])) == refusal(() => @model.write(file))
}

fn Pair.set_attributes(edit self, file: Int, attributes: u32) {
  expected = refusal(() => @model.set_attributes(file, attributes))
  expect refusal(() => @kernel.set_attributes(@files[file], attributes)) == expected
}

fn Pair.remove(edit self, file: Int) {
  expect refusal(() => @kernel.remove(@files[file])) == refusal(() => @model.remove(file))
}

fn Pair.move(edit self, file: Int, folder: Int, name: Str) {
  expected = refusal(() => @model.move(file, folder, name))
  expect refusal(() => @kernel.move(@files[file], @files[folder], name)) == expected
}

fn Pair.unwatch(edit self, task: Int, watch: Int) {
  expected = refusal(() => @model.unwatch(task, watch))
  expect refusal(() => @kernel.unwatch(@tasks[task], WatchId(u32(watch)))) == expected
}

fn Pair.cancel(edit self, task: Int, watch: Int) {
  expected = refusal(() => @model.cancel_watch(task, watch))
  expect refusal(() => @kernel.cancel_watch(@tasks[task], WatchId(u32(watch)))) == expected
}

fn Pair.create(edit self, folder: Int, name: Str, is_folder: Bool) {
  answer = refusal(
    () => @files.push(
      if is_folder {
        @kernel.create_folder(@files[folder], name)
      } else {
        @kernel.create_file(@files[folder], name)
      }
    )
  )

  expect answer == refusal(() => @model.create(folder, name, is_folder))
}

fn Pair.watch(edit self, task: Int, file: Int) {
  kinds = Kind.all.filter(_ => @rng.chance(0.8))
  is_tree = @rng.chance(@tree_share)
  if not @model.files.has(file) {
    expect @start_watch(task, file, kinds, is_tree) fails :no_such_file
  } else if is_tree and not @model.files[file].is_folder {
    expect @start_watch(task, file, kinds, is_tree) fails :not_a_folder
  } else if @model.watch(task, file, kinds, is_tree) is some(id) {
    expect @start_watch(task, file, kinds, is_tree) == WatchId(u32(id))
  } else {
    expect @start_watch(task, file, kinds, is_tree) fails :too_many_watches
  }
}

fn Pair.start_watch(edit self, task: Int, file: Int, kinds: [Kind], is_tree: Bool) -> WatchId {
  if is_tree { return @kernel.watch_tree(@tasks[task], @files[file], kinds) }
  @kernel.watch(@tasks[task], @files[file], kinds)
}

fn Pair.read(edit self, task: Int, room: Int) {
  var buffer = List.filled(room, u8(0xff))
  records = @model.read(task, room) else {
    answer = refusal(() => { _ = @kernel.read(@tasks[task], edit buffer) })
    expect answer == :buffer_too_small(@model.least_room(task))
    return
  }

  size = @kernel.read(@tasks[task], edit buffer)
  expect size == records.sum(record => record.size())
  expect Events(buffer[..size]).list() == records.map(record => Event {
    watch: WatchId(u32(record.watch)),
    kind: record.kind,
    name: record.name,
    is_folder: record.is_folder,
    cookie: u64(record.cookie),
  })

  if records.last()?.kind == Kind.overflow { @compare_watches(task) }
}

fn Pair.compare_watches(self, task: Int) {
  for id in 0..@model.tasks[task].watches_made + 2 {
    expect @kernel.has_watch(@tasks[task], WatchId(u32(id))) == @model.has_watch(task, id)
  }
}

fn Pair.compare_usage(self) {
  for user, id in @users {
    expect @kernel.usage(id).watches == @model.watch_count(user)
    expect @kernel.usage(id).queued_bytes == @model.queued_bytes(user)
  }
}

fn Pair.compare_woken(edit self) {
  while @model.next_woken() is some(task) { expect @kernel.next_woken() == @tasks[task] }
  expect @kernel.next_woken() is none
}

fn Pair.compare_trees(self) {
  for number, file in @model.files {
    status = FileStatus {
      is_folder: file.is_folder,
      version: file.version,
      attributes: file.attributes,
    }

    expect @kernel.status(@files[number]) == status
    expect @kernel.find(@model.path(number)) == @files[number]
    if file.parent is some(folder) {
      expect @kernel.find(file.name, @files[folder]) == @files[number]
    }

    if not file.is_folder { continue }
    entries = @model.entries(number).map(entry => (@model.files[entry].name, @files[entry]))
    expect @kernel.list(@files[number]) == entries.sorted_by(entry => entry.0[..])
  }
}

fn compare_run(take pair: Pair, burst_share: F64) {
  for _ in 0..400 {
    if pair.rng.chance(burst_share) { pair.burst() } else { pair.step() }
    pair.compare_usage()

    // A scheduler that's late lets tasks read, sleep again or exit while they're in the run queue.
    if pair.rng.chance(0.1) { pair.compare_woken() }
  }

  pair.compare_trees()
  for task in 0..pair.tasks.size { pair.read(task, room: 4096) }
}

test "the kernel agrees with the model" (seed: u64) {
  set_time_limit(120s)
  compare_run(Pair(seed), burst_share: 0.0)
}

test "it still agrees when bursts carry its counters past a byte" (seed: u64) {
  set_time_limit(120s)
  compare_run(Pair(seed), burst_share: 0.02)
}

test "it agrees when trees are watched, among nested folders and overlong paths" (
  seed: u64,
  has_long_names: Bool,
) {
  set_time_limit(120s)
  var pair = Pair { ..Pair(seed), root_share: 0.05, tree_share: 0.6 }
  if has_long_names { pair.names = long_names }
  valid = pair.names.filter(name => not name.has('/'))
  for depth in 0..7 {
    pair.create(depth, valid[pair.rng.below(valid.size)], is_folder: depth < 6)
  }

  compare_run(pair, burst_share: 0.002)
}

// Nobody reads until the end, and few things happen, so nearly every write is a possible repeat.
test "it agrees on what merges while nested watches come and go, and folders move" (seed: u64) {
  set_time_limit(120s)
  var pair = Pair { ..Pair(seed), tree_share: 0.7 }
  for depth in 0..5 { pair.create(depth, "{depth + 1}", is_folder: depth < 4) }
  for _ in 0..150 {
    (task, file) = (pair.rng.below(pair.tasks.size), pair.pick_file())
    match pair.rng.below(16) {
      0..=2 => pair.watch(task, file)
      3..=5 => pair.unwatch(task, pair.model.tasks[task].watches_made)
      6 => pair.move(file, pair.pick_file(), "{file}{names[pair.rng.below(2)]}")
      7 => pair.set_attributes(5, 1)
      else => pair.write(5)
    }

    pair.compare_usage()
  }

  for task in 0..pair.tasks.size { pair.read(task, room: 4096) }
}

// One task does all the watching, so a cancel usually has other watches' records to go around.
test "it agrees on what's left, and what merges, when overlapping watches are cancelled" (
  seed: u64,
) {
  set_time_limit(120s)
  var pair = Pair { ..Pair(seed), tree_share: 0.6 }
  for folder in [0, 1, 2, 0, 4] { pair.create(folder, "{pair.files.size}", is_folder: true) }
  for folder in [2, 3, 5] { pair.create(folder, "{pair.files.size}", is_folder: false) }
  for _ in 0..400 {
    (file, photo) = (pair.pick_file(), 6 + pair.rng.below(3))
    match pair.rng.below(24) {
      0..=4 => pair.watch(0, file)
      5 | 6 => pair.cancel(0, pair.pick_watch(0))
      7 => pair.unwatch(0, pair.pick_watch(0))
      8 | 9 => pair.move(file, pair.rng.below(6), "{file}{names[pair.rng.below(3)]}")
      10 | 11 => pair.read(0, room: if pair.rng.chance(0.3) { 4096 } else { pair.rng.below(100) })
      12..=14 => pair.set_attributes(photo, 1)
      else => pair.write(photo)
    }

    pair.compare_usage()
  }

  pair.read(0, room: 4096)
}

fn Pair.watch_writes(edit self, folder: Int, is_tree: Bool) {
  id = @model.watch(0, folder, [:modified], is_tree) else panic("the limit is ample")
  expect @start_watch(0, folder, [:modified], is_tree) == WatchId(u32(id))
}

// Where the notes let the kernel choose whether to give a notice, the model follows it.
fn Pair.cancel_within_allowance(edit self, watch: Int) {
  @cancel(0, watch)
  var trial = copy @kernel
  has_notice = read_lines(edit trial, @tasks[0], 65_536).has("0 overflow")
  notice = Record { kind: :overflow }
  if has_notice and @model.allows_needless_notice(0) {
    _ = @model.tasks[0].queue.push_unique(notice)
  }

  expect has_notice == @model.tasks[0].queue.has(notice)
}

// With a watch on each, the boxes and the digs make well over 256 pairs.
const box_count = 24
const dig_count = 24

// Creates a file or a folder, and returns the model's number for it.
fn Pair.add_to(edit self, folder: Int, is_folder: Bool) -> Int {
  number = @files.size
  @create(folder, "{number}", is_folder)
  number
}

fn Pair.pick_from(edit self, files: [Int]) -> Int { files[@rng.below(files.size)] }

// The boxes are nested, the deepest holds the digs, and each dig holds a photograph.
test "it agrees on which cancels bring a notice, past the pairs that a task keeps track of" (
  seed: u64,
) {
  set_time_limit(120s)
  ample = Limits { max_watches: 100, max_queued_bytes: 60_000 }
  var pair = Pair.with_limits(random.new(seed), [ample, ample])
  var boxes = List<Int>()
  for _ in 0..box_count {
    boxes.push(pair.add_to(boxes.last() else model_root, is_folder: true))
  }

  digs = List.filled_by(dig_count, _ => pair.add_to(boxes[box_count - 1], is_folder: true))
  photos = digs.map(dig => pair.add_to(dig, is_folder: false))
  outer_folders = [model_root] + boxes

  for _ in 0..3 {
    for box in boxes {
      if pair.rng.chance(0.9) { pair.watch_writes(box, is_tree: true) }
    }

    for dig in digs { pair.watch_writes(dig, is_tree: false) }
    for _ in 0..60 {
      match pair.rng.below(30) {
        0 | 1 => pair.watch_writes(pair.pick_from(outer_folders), is_tree: true)
        2 => pair.read(0, room: pair.rng.below(60))
        3 => pair.move(
          pair.pick_from(digs),
          pair.pick_from(outer_folders),
          "moved{pair.model.moves}",
        )
        else => pair.write(pair.pick_from(photos))
      }
    }

    // The watches are cancelled from the outside in, though one may be kept or just unwatched.
    held = pair.model.watches.sorted_by(watch => watch.file)
    spared = if pair.rng.chance(0.5) {
      pair.model.tasks[0].watches_made - pair.rng.below(3)
    } else {
      0
    }

    for watch in held {
      if watch.id != spared {
        pair.cancel_within_allowance(watch.id)
      } else if pair.rng.chance(0.5) {
        pair.unwatch(0, watch.id)
      }

      if pair.rng.chance(0.02) { pair.write(pair.pick_from(photos)) }
    }

    pair.read(0, room: 65_536)
  }
}
