// A slow, plain version of the service, written from SPEC.md and README.md. It caches and packs
// nothing, and calls none of the package's code. Files, tasks and users are numbered from 0.

import fsnotify { Error, Kind, Limits }

pub data File {
  parent: Int?,
  name: Text,
  is_folder: Bool,
  moves: Int = 0,
  version: Int = 0,
  attributes: u32 = 0,
}

pub data Record {
  watch: Int = 0,
  kind: Kind,
  name: Text = "",
  is_folder: Bool = false,
  cookie: Int = 0,
  // The file that it's about, and how many times that had moved.
  subject: (Int, Int)? = none,
  // The same for each folder between the watched one and the file.
  between: List<(Int, Int)> = [],
  // A different event for the file came after it, and has been thrown away.
  is_cut_off: Bool = false,
  // All of the task's folder watches that asked for it, or for a repeat that it took in.
  wanted_by: List<Int> = [],
}

pub data Task {
  user: Int,
  queue: List<Record> = [],
  watches_made: Int = 0,
  is_asleep: Bool = false,
  // Each inner watch and outer one that it has stood in for, since the task last read everything.
  pairs: Set<(Int, Int)> = Set(),
  cancelled: Set<Int> = Set(),
}

pub data Watch { task: Int, file: Int, id: Int, kinds: List<Kind>, is_tree: Bool }

pub data Model {
  limits: List<Limits>,
  tasks: List<Task>,
  files: Map<Int, File> = Map.of_pairs([(0, File { parent: none, name: "", is_folder: true })]),
  watches: List<Watch> = [],
  run_queue: List<Int> = [],
  files_made: Int = 0,
  moves: Int = 0,
}

pub fn Record.size(self) -> Int { 16 + @name.size.round_up(8) }

fn Record.interrupts(self, other: Record) -> Bool {
  @subject == other.subject and @kind != other.kind
}

pub fn Model.queued_bytes(self, user: Int) -> Int {
  records = @tasks.filter(task => task.user == user).flat_map(task => task.queue)
  records.filter(record => record.kind != :overflow).sum(record => record.size())
}

pub fn Model.watch_count(self, user: Int) -> Int {
  @watches.count(watch => @tasks[watch.task].user == user)
}

pub fn Model.entries(self, folder: Int) -> List<Int> {
  @files.keys().filter(file => @files[file].parent == folder)
}

pub fn Model.watch(edit self, task: Int, file: Int, kinds: [Kind], is_tree: Bool) -> Int? {
  for edit watch in @watches {
    if watch.task == task and watch.file == file {
      watch.kinds = kinds
      watch.is_tree = is_tree
      return watch.id
    }
  }

  user = @tasks[task].user
  if @watch_count(user) >= @limits[user].max_watches { return none }
  @tasks[task].watches_made += 1
  @watches.push(Watch { task, file, id: @tasks[task].watches_made, kinds, is_tree })
  @tasks[task].watches_made
}

pub fn Model.has_watch(self, task: Int, id: Int) -> Bool {
  @watches.any(watch => watch.task == task and watch.id == id)
}

pub fn Model.unwatch(edit self, task: Int, id: Int) fails Error {
  index = @watches.find_where(watch => watch.task == task and watch.id == id)
  @watches.remove(index else fail :no_such_watch)
}

pub fn Model.cancel_watch(edit self, task: Int, id: Int) fails Error {
  @unwatch(task, id)
  var kept = List<Record>(), is_loss = false
  for record in @tasks[task].queue {
    wanted_by = record.wanted_by.filter(other => other != id)
    if record.watch != id {
      kept.push(Record { ..record, wanted_by })
      continue
    }

    if not wanted_by.is_empty() { is_loss = true }
    for edit earlier in kept {
      if record.interrupts(earlier) { earlier.is_cut_off = true }
    }
  }

  if is_loss { _ = kept.push_unique(Record { kind: :overflow }) }
  @tasks[task].queue = kept
  @tasks[task].cancelled.add(id)
}

// Says whether NOTES.md lets the cancel that was just made bring a notice that nobody needs.
pub fn Model.allows_needless_notice(self, task: Int) -> Bool {
  pairs = @tasks[task].pairs
  pairs.size > 256 and pairs.any(((_, outer)) => not @tasks[task].cancelled.has(outer))
}

// The task exits, and a new one of the same user takes its number.
pub fn Model.restart(edit self, task: Int) {
  @watches.retain(watch => watch.task != task)
  @run_queue.retain(other => other != task)
  @tasks[task] = Task { user: @tasks[task].user }
}

pub fn Model.sleep(edit self, task: Int) -> Bool {
  @tasks[task].is_asleep = @tasks[task].queue.is_empty()
  @tasks[task].is_asleep
}

pub fn Model.next_woken(edit self) -> Int? {
  while not @run_queue.is_empty() {
    task = @run_queue.remove(0)
    if not @tasks[task].is_asleep { return task }
  }

  none
}

// Returns the size of the smallest buffer that a read would accept.
pub fn Model.least_room(self, task: Int) -> Int {
  var trial = Model { limits: [], tasks: [@tasks[task]] }, room = 0
  while trial.read(0, room) is none { room += 8 }
  room
}

// Returns none if the room is too small.
pub fn Model.read(edit self, task: Int, room: Int) -> List<Record>? {
  edit queue = @tasks[task].queue
  if queue.is_empty() { return [] }
  for count in reverse 1..=queue.size {
    splits_move = count < queue.size
      and queue[count].kind == :moved_to
      and queue[count].cookie == queue[count - 1].cookie

    if not splits_move and queue[..count].sum(record => record.size()) <= room {
      rest = queue.split_off(count)
      taken = replace(edit queue, rest)
      if queue.is_empty() { @tasks[task].pairs.clear() }
      return taken
    }
  }

  none
}

pub fn Model.create(edit self, folder: Int, name: Str, is_folder: Bool) fails Error {
  @check_exists(folder)
  @check_place(folder, name)
  if @named(folder, name) is not none { fail :already_exists }
  @files_made += 1
  @files[@files_made] = File { parent: folder, name, is_folder }
  @tell_folders(@files_made, :created)
}

pub fn Model.write(edit self, file: Int) fails Error {
  @check_exists(file)
  if @files[file].is_folder { fail :is_a_folder }
  @files[file].version += 1
  @tell_folders(file, :modified)
  @tell_file(file, :modified)
}

pub fn Model.set_attributes(edit self, file: Int, attributes: u32) fails Error {
  @check_exists(file)
  @files[file].attributes = attributes
  @tell_folders(file, :attributes_changed)
  @tell_file(file, :attributes_changed)
}

pub fn Model.remove(edit self, file: Int) fails Error {
  @check_exists(file)
  if file == 0 { fail :is_root }
  if not @entries(file).is_empty() { fail :not_empty }
  @tell_folders(file, :deleted)
  @tell_file(file, :self_deleted)
  @watches.retain(watch => watch.file != file)
  @files.swap_remove(file)
}

pub fn Model.move(edit self, file: Int, folder: Int, name: Str) fails Error {
  @check_exists(file)
  @check_exists(folder)
  if file == 0 { fail :is_root }
  @check_place(folder, name)
  if @contains(file, folder) { fail :inside_itself }
  if @named(folder, name) is some(other) {
    if other == file { return }
    if @files[file].is_folder and not @files[other].is_folder { fail :not_a_folder }
    if @files[other].is_folder and not @files[file].is_folder { fail :is_a_folder }
    @remove(other)
  }

  @moves += 1
  @tell_folders(file, :moved_from, @moves)
  @files[file] = File { ..@files[file], parent: folder, name, moves: @files[file].moves + 1 }
  @tell_folders(file, :moved_to, @moves)
  @tell_file(file, :self_moved, @moves)
}

pub fn Model.path(self, file: Int) -> Text {
  parent = @files[file].parent else return ""
  "{@path(parent)}/{@files[file].name}"
}

fn Model.check_exists(self, file: Int) fails Error {
  if not @files.has(file) { fail :no_such_file }
}

fn Model.check_place(self, folder: Int, name: Str) fails Error {
  if not @files[folder].is_folder { fail :not_a_folder }
  if name is "" | "." | ".." or name.size > 255 or name.has('/') or name.has(0) { fail :bad_name }
}

fn Model.named(self, folder: Int, name: Str) -> Int? {
  @entries(folder).first_where(file => @files[file].name == name)
}

fn Model.contains(self, outer: Int, inner: Int) -> Bool {
  outer == inner or (@files[inner].parent is some(parent) and @contains(outer, parent))
}

fn Model.tell_folders(edit self, number: Int, kind: Kind, cookie: Int = 0) {
  var record = Record { ..@record_about(number, kind, cookie), name: @files[number].name }
  var next = @files[number].parent, candidates = List<(Int, Record)>()
  while next is some(folder) {
    for watch in @watches.filter(each => each.file == folder and each.kinds.has(kind)) {
      reaches = watch.is_tree or record.between.is_empty()
      if reaches {
        candidates.push((watch.task, Record { ..record, watch: watch.id }))
      }
    }

    record.name = "{@files[folder].name}/{record.name}"
    record.between.push((folder, @files[folder].moves))
    next = @files[folder].parent
  }

  var told = Set<Int>()
  for (task, nearest) in candidates {
    wanted_by = candidates.filter(each => each.0 == task).map(each => each.1.watch)
    if not told.add(task) { continue }
    @offer(task, Record { ..nearest, wanted_by })
    for outer in wanted_by[1..] { @tasks[task].pairs.add((nearest.watch, outer)) }
  }
}

fn Model.tell_file(edit self, number: Int, kind: Kind, cookie: Int = 0) {
  for watch in @watches.filter(each => each.file == number) {
    if kind != :self_deleted and not watch.kinds.has(kind) { continue }
    @offer(watch.task, Record { ..@record_about(number, kind, cookie), watch: watch.id })
  }
}

fn Model.record_about(self, number: Int, kind: Kind, cookie: Int) -> Record {
  file = @files[number]
  Record { kind, is_folder: file.is_folder, cookie, subject: (number, file.moves) }
}

fn Model.offer(edit self, task: Int, record: Record) {
  user = @tasks[task].user
  fits = record.name.size <= 1024
    and @queued_bytes(user) + record.size() <= @limits[user].max_queued_bytes
  edit queue = @tasks[task].queue
  if queue.any(earlier => earlier.kind == :overflow) { return }
  for edit earlier in reverse queue {
    is_same = Record { ..earlier, wanted_by: record.wanted_by } == record
    if is_same { return earlier.wanted_by.extend(record.wanted_by) }
    if earlier.interrupts(record) { break }
  }

  if not fits and record.kind == :moved_to { queue.retain(half => half.cookie != record.cookie) }
  queue.push(if fits { record } else { Record { kind: :overflow } })
  if replace(edit @tasks[task].is_asleep, false) { _ = @run_queue.push_unique(task) }
}
