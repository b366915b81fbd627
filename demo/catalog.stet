// A museum's catalog of the photographs in a few folders, at any depth. It scans them all when it
// starts or is told that it has missed events, and otherwise only a folder that has arrived or
// moved.
//
// A *path* is what the catalog lists a file under, such as photos/greek/a.jpg. A *subpath* leads
// there from one of its folders, as greek/a.jpg does. A *prefix* is how all the subpaths in one
// subfolder begin, such as greek/, so it ends with a slash unless it's empty.

import fsnotify { Event, Events, FileId, Kernel, TaskId, UserId, WatchId }
import sorted { SortedSet }

type Folder {
  path: Text,
  id: FileId,
  // Its photographs. They're sorted so that those with one prefix can be dropped quickly.
  subpaths: SortedSet<Text> = SortedSet(),
  // Where the catalog's other folders were inside this one at the start.
  reserved_prefixes: List<Text>,
  // Whether the catalog has learned, and said, that it went.
  is_gone: Bool = false,
}

pub type Catalog {
  pub readonly task: TaskId,
  // The version of each photograph that has been indexed, by path. A folder that moves is followed,
  // and is still listed under the path that it had at the start, even inside another of them.
  pub readonly photos: Map<Text, Int> = Map(),
  folders: Map<WatchId, Folder>,
  watched: Set<FileId> = Set(),
  // The prefixes of the folders that have arrived during this run. They're scanned at its end,
  // since many arrivals may lead to the same photographs.
  arrivals: Map<WatchId, SortedSet<Text>> = Map(),
}

pub fn Catalog.new(edit kernel: Kernel, user: UserId, paths: [Str]) -> Catalog {
  var catalog = Catalog { task: kernel.spawn(user), folders: Map() }
  plain_paths = paths.map(without_extra_slashes)
  catalog.start(edit kernel, plain_paths) catch error {
    // Nobody else has the task's id, so its watches would count against the user for good.
    kernel.exit(catalog.task)
    fail error
  }

  catalog
}

// Paths are compared as text, and a second slash has a meaning of its own. The root's is empty.
fn without_extra_slashes(path: Str) -> Text {
  path.split('/').filter(name => not name.is_empty()).join("/")
}

fn Catalog.start(edit self, edit kernel: Kernel, paths: [Str]) {
  for path in paths {
    id = kernel.find(path) else fail fsnotify.Error.no_such_file
    watch = kernel.watch_tree(@task, id, [:created, :modified, :deleted, :moved_from, :moved_to])
    inside = paths.filter_map(other => other.strip_prefix("{path}/").map(rest => rest + "/"))
    @folders[watch] = Folder { path, id, reserved_prefixes: inside }
    @watched.add(id)
  }

  // Watching before scanning leaves no gap for a change to fall into.
  @scan(kernel)
  _ = @run(edit kernel)
}

// Handles events until the task can sleep, and returns a line about each thing that it learned.
pub fn Catalog.run(edit self, edit kernel: Kernel) -> List<Text> {
  var buffer = [u8(0); 4096], news = List<Text>()
  while not kernel.sleep(@task) {
    size = kernel.read(@task, edit buffer)
    events = Events(buffer[..size]).list()
    var next = 0
    while next < events.size {
      if events[next..] is [from, to, ..] and to.kind is :moved_to and from.cookie == to.cookie {
        @index(kernel, from)
        @index(kernel, to)
        news.push("renamed {@path(from)} to {@path(to)}")
        next += 2
      } else if events[next].kind is :overflow {
        news.append(@recover(kernel))
        next += 1
      } else {
        news.push(@handle(kernel, events[next]))
        next += 1
      }
    }
  }

  @scan_arrivals(kernel)
  news
}

fn Catalog.handle(edit self, kernel: Kernel, event: Event) -> Text {
  if event.kind is :self_deleted { return @folders[event.watch].report_gone() }
  @index(kernel, event)
  "{event.kind.name} {@path(event)}"
}

// The record that said that a folder went may have been lost, so this asks about each one's watch.
fn Catalog.recover(edit self, kernel: Kernel) -> List<Text> {
  var news = List<Text>()
  for watch, edit folder in @folders {
    if not folder.is_gone and not kernel.has_watch(@task, watch) { news.push(folder.report_gone()) }
  }

  @scan(kernel)
  news.insert(0, "missed some changes, and rescanned {@photos.size} photographs")
  news
}

// Marks the folder as gone, and returns the line that says so.
fn Folder.report_gone(edit self) -> Text {
  @is_gone = true
  "self_deleted {@path}/"
}

fn Catalog.path(self, event: Event) -> Text { @folders[event.watch].path_of(event.name) }

// What takes the place of another of the catalog's folders gets a second slash, to keep them apart.
fn Folder.path_of(self, subpath: Str) -> Text {
  is_reserved = @reserved_prefixes.any(prefix => subpath.starts_with(prefix))
  if is_reserved { "{@path}//{subpath}" } else { "{@path}/{subpath}" }
}

// An event only says where to look. The file may have changed again, or gone, since then. A folder
// is empty when it's created or deleted, so only its moves matter.
fn Catalog.index(edit self, kernel: Kernel, event: Event) {
  (watch, subpath) = (event.watch, event.name)
  if not event.is_folder {
    @drop(watch, subpath)
    found = kernel.find(subpath, @folders[watch].id)
    if found is some(file) { @add(kernel, watch, subpath, file) }
  } else if event.kind is :moved_from | :moved_to {
    prefix = subpath + "/"
    @drop_under(watch, prefix)
    if event.kind is :moved_to { _ = @arrivals.get_or_insert(watch, SortedSet()).add(prefix) }
  }
}

// The prefixes are sorted, so the folders inside another come just after it, and are left to its
// scan.
fn Catalog.scan_arrivals(edit self, kernel: Kernel) {
  for watch, prefixes in replace(edit @arrivals, Map()) {
    var outer: Text? = none
    for prefix in prefixes.iter() {
      if outer is some(scanned) and prefix.starts_with(scanned) { continue }
      outer = prefix
      if kernel.find(prefix, @folders[watch].id) is some(file) and @is_subfolder(kernel, file) {
        @scan_under(kernel, watch, prefix, file)
      }
    }
  }
}

fn Catalog.scan(edit self, kernel: Kernel) {
  @photos.clear()
  @arrivals.clear()
  for watch in @folders.keys() {
    @folders[watch].subpaths.clear()
    if not @folders[watch].is_gone { @scan_under(kernel, watch, "", @folders[watch].id) }
  }
}

// Folders may nest too deeply to recurse, or to copy a prefix for each. So an entry waits with just
// the size of its folder's prefix.
fn Catalog.scan_under(edit self, kernel: Kernel, watch: WatchId, prefix: Str, folder: FileId) {
  var subpath: Text = copy prefix
  var pending = kernel.list(folder).reversed().map(entry => (prefix.size, entry))
  while pending.pop() is some((prefix_size, (name, file))) {
    subpath.truncate(prefix_size)
    subpath.add(name)
    @add(kernel, watch, subpath, file)
    if @is_subfolder(kernel, file) {
      subpath.add("/")
      for entry in reverse kernel.list(file) { pending.push((subpath.size, entry)) }
    }
  }
}

// One of the catalog's own folders isn't part of another, since only its own watch reports on it.
fn Catalog.is_subfolder(self, kernel: Kernel, file: FileId) -> Bool {
  kernel.status(file).is_folder and not @watched.has(file)
}

fn Catalog.add(edit self, kernel: Kernel, watch: WatchId, subpath: Str, file: FileId) {
  status = kernel.status(file)
  if status.is_folder { return }
  _ = @folders[watch].subpaths.add(subpath)
  @photos[@folders[watch].path_of(subpath)] = status.version
}

fn Catalog.drop(edit self, watch: WatchId, subpath: Str) {
  if @folders[watch].subpaths.remove(subpath) {
    @photos.swap_remove(@folders[watch].path_of(subpath))
  }
}

fn Catalog.drop_under(edit self, watch: WatchId, prefix: Str) {
  // The digit 0 is the byte after a slash.
  end = prefix.trim_suffix("/") + "0"
  var dropped = List<Text>()
  for subpath in @folders[watch].subpaths.iter().at_least(prefix).less_than(end) {
    dropped.push(subpath)
  }

  for subpath in dropped { @drop(watch, subpath) }
}
