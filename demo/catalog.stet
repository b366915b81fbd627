// A museum's catalog of the photographs in a few folders, at any depth. It scans them all when it
// starts or is told that it has missed events, and otherwise only a folder that has arrived or
// moved.

import fsnotify { Event, Events, FileId, Kernel, TaskId, UserId, WatchId }
import sorted { SortedSet }

type Folder {
  path: Text,
  id: FileId,
  // Its photographs' paths from it. They're sorted so that one subfolder's can be dropped quickly.
  names: SortedSet<Text> = SortedSet(),
  // Where the catalog's other folders were inside this one at the start, each with a final slash.
  reserved: List<Text>,
  // Whether the catalog has said that it went.
  is_gone: Bool = false,
}

pub type Catalog {
  pub readonly task: TaskId,
  // The version of each photograph that has been indexed, by path. A folder that moves is followed,
  // and is still listed under the path that it had at the start, even inside another of them.
  pub readonly photos: Map<Text, Int> = Map(),
  folders: Map<WatchId, Folder>,
  watched: Set<FileId> = Set(),
  // Where folders have arrived during this run, each with a final slash. They're scanned at its
  // end, since many arrivals may lead to the same photographs.
  arrivals: Map<WatchId, SortedSet<Text>> = Map(),
}

pub fn Catalog.new(edit kernel: Kernel, user: UserId, paths: [Str]) -> Catalog {
  var catalog = Catalog { task: kernel.spawn(user), folders: Map() }
  plain_paths = paths.map(without_extra_slashes)
  catalog.start(edit kernel, plain_paths) catch error {
    // Nobody else has the task's id, so its watches would count against the user for good.
    kernel.exit(catalog.task)
    fail error
  }

  catalog
}

// Paths are compared as text, and a second slash has a meaning of its own. The root's is empty.
fn without_extra_slashes(path: Str) -> Text {
  path.split('/').filter(name => not name.is_empty()).join("/")
}

fn Catalog.start(edit self, edit kernel: Kernel, paths: [Str]) {
  for path in paths {
    id = kernel.find(path) else fail fsnotify.Error.no_such_file
    watch = kernel.watch_tree(@task, id, [:created, :modified, :deleted, :moved_from, :moved_to])
    reserved = paths.filter_map(other => other.strip_prefix("{path}/").map(rest => rest + "/"))
    @folders[watch] = Folder { path, id, reserved }
    @watched.add(id)
  }

  // Watching before scanning leaves no gap for a change to fall into.
  @scan(kernel)
  _ = @run(edit kernel)
}

// Handles events until the task can sleep, and returns a line about each thing that it learned.
pub fn Catalog.run(edit self, edit kernel: Kernel) -> List<Text> {
  var buffer = [u8(0); 4096], news = List<Text>()
  while not kernel.sleep(@task) {
    size = kernel.read(@task, edit buffer)
    events = Events(buffer[..size]).list()
    var next = 0
    while next < events.size {
      if events[next..] is [from, to, ..] and to.kind is :moved_to and from.cookie == to.cookie {
        @index(kernel, from)
        @index(kernel, to)
        news.push("renamed {@path(from)} to {@path(to)}")
        next += 2
      } else if events[next].kind is :overflow {
        news.append(@recover(kernel))
        next += 1
      } else {
        news.push(@handle(kernel, events[next]))
        next += 1
      }
    }
  }

  @scan_arrivals(kernel)
  news
}

fn Catalog.handle(edit self, kernel: Kernel, event: Event) -> Text {
  if event.kind is :self_deleted { @folders[event.watch].is_gone = true }
  @index(kernel, event)
  "{event.kind.name} {@path(event)}"
}

// A scan can't show that a watch has ended, and the record that said so may have been lost.
fn Catalog.recover(edit self, kernel: Kernel) -> List<Text> {
  @scan(kernel)
  var news: List<Text> = ["missed some changes, and rescanned {@photos.size} photographs"]
  for watch in @folders.keys() {
    if @folders[watch].is_gone or kernel.has_watch(@task, watch) { continue }
    news.push(@handle(kernel, Event { watch, kind: :self_deleted, is_folder: true }))
  }

  news
}

fn Catalog.path(self, event: Event) -> Text { @folders[event.watch].path_of(event.name) }

// What takes the place of another of the catalog's folders gets a second slash, to keep them apart.
fn Folder.path_of(self, name: Str) -> Text {
  is_reserved = @reserved.any(start => name.starts_with(start))
  if is_reserved { "{@path}//{name}" } else { "{@path}/{name}" }
}

// An event only says where to look. The file may have changed again, or gone, since then. A folder
// is empty when it's created or deleted, so only its moves matter.
fn Catalog.index(edit self, kernel: Kernel, event: Event) {
  if not event.is_folder {
    @drop(event.watch, event.name)
    found = kernel.find(event.name, @folders[event.watch].id)
    if found is some(file) { @add(kernel, event.watch, event.name, file) }
  } else if event.kind is :moved_from | :moved_to {
    @drop_under(event.watch, event.name)
    if event.kind is :moved_to {
      _ = @arrivals.get_or_insert(event.watch, SortedSet()).add("{event.name}/")
    }
  }
}

// The paths are sorted, so those inside another come just after it, and are left to its scan.
fn Catalog.scan_arrivals(edit self, kernel: Kernel) {
  for watch, paths in replace(edit @arrivals, Map()) {
    var outer: Text? = none
    for path in paths.iter() {
      if outer is some(start) and path.starts_with(start) { continue }
      outer = path
      if kernel.find(path, @folders[watch].id) is some(file) and @is_subfolder(kernel, file) {
        @scan_under(kernel, watch, path, file)
      }
    }
  }
}

fn Catalog.scan(edit self, kernel: Kernel) {
  @photos.clear()
  @arrivals.clear()
  for watch in @folders.keys() {
    @folders[watch].names.clear()
    @scan_under(kernel, watch, "", @folders[watch].id) catch :no_such_file { continue }
  }
}

// Folders may nest too deeply to recurse, or to copy a path for each. So an entry waits with just
// the size of its folder's path.
fn Catalog.scan_under(edit self, kernel: Kernel, watch: WatchId, take path: Text, folder: FileId) {
  var pending = kernel.list(folder).reversed().map(entry => (path.size, entry))
  while pending.pop() is some((size, (name, file))) {
    path.truncate(size)
    path.add(name)
    @add(kernel, watch, path, file)
    if @is_subfolder(kernel, file) {
      path.add("/")
      for entry in reverse kernel.list(file) { pending.push((path.size, entry)) }
    }
  }
}

// One of the catalog's own folders isn't part of another, since only its own watch reports on it.
fn Catalog.is_subfolder(self, kernel: Kernel, file: FileId) -> Bool {
  kernel.status(file).is_folder and not @watched.has(file)
}

fn Catalog.add(edit self, kernel: Kernel, watch: WatchId, name: Str, file: FileId) {
  status = kernel.status(file)
  if status.is_folder { return }
  _ = @folders[watch].names.add(name)
  @photos[@folders[watch].path_of(name)] = status.version
}

fn Catalog.drop(edit self, watch: WatchId, name: Str) {
  if @folders[watch].names.remove(name) { @photos.swap_remove(@folders[watch].path_of(name)) }
}

fn Catalog.drop_under(edit self, watch: WatchId, folder: Str) {
  // The digit 0 is the byte after a slash.
  (low, high) = (folder + "/", folder + "0")
  var names = List<Text>()
  for name in @folders[watch].names.iter().at_least(low).less_than(high) { names.push(name) }
  for name in names { @drop(watch, name) }
}
