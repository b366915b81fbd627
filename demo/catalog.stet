// A museum's catalog of the photographs in a few folders. It follows events, and only scans the
// folders when it starts or is told that it has missed some.

import fsnotify { Event, Events, FileId, Kernel, TaskId, UserId, WatchId }

type Folder { path: Text, id: FileId }

pub type Catalog {
  pub readonly task: TaskId,
  // The version of each photograph that has been indexed, by path. A folder that moves is followed,
  // and is still listed under the path that it had at the start.
  pub readonly photos: Map<Text, Int> = Map(),
  folders: Map<WatchId, Folder>,
}

pub fn Catalog.new(edit kernel: Kernel, user: UserId, paths: [Str]) -> Catalog {
  var catalog = Catalog { task: kernel.spawn(user), folders: Map() }
  catalog.start(edit kernel, paths) catch error {
    // Nobody else has the task's id, so its watches would count against the user for good.
    kernel.exit(catalog.task)
    fail error
  }

  catalog
}

fn Catalog.start(edit self, edit kernel: Kernel, paths: [Str]) {
  for path in paths {
    id = kernel.find(path) else fail fsnotify.Error.no_such_file
    watch = kernel.watch(@task, id, [:created, :modified, :deleted, :moved_from, :moved_to])
    @folders[watch] = Folder { path, id }
  }

  // Watching before scanning leaves no gap for a change to fall into.
  @scan(kernel)
  _ = @run(edit kernel)
}

// Handles events until the task can sleep, and returns a line about each thing that it learned.
pub fn Catalog.run(edit self, edit kernel: Kernel) -> List<Text> {
  var buffer = [u8(0); 4096], news = List<Text>()
  while not kernel.sleep(@task) {
    size = kernel.read(@task, edit buffer)
    events = Events(buffer[..size]).list()
    var next = 0
    while next < events.size {
      if events[next..] is [from, to, ..] and to.kind is :moved_to and from.cookie == to.cookie {
        @index(kernel, from)
        @index(kernel, to)
        news.push("renamed {@path(from)} to {@path(to)}")
        next += 2
      } else {
        news.push(@handle(kernel, events[next]))
        next += 1
      }
    }
  }

  news
}

fn Catalog.handle(edit self, kernel: Kernel, event: Event) -> Text {
  if event.kind is :overflow {
    @scan(kernel)
    return "missed some changes, and rescanned {@photos.size} photographs"
  }

  @index(kernel, event)
  "{event.kind.name} {@path(event)}"
}

fn Catalog.path(self, event: Event) -> Text { "{@folders[event.watch].path}/{event.name}" }

// An event only says where to look. The file may have changed again, or gone, since then.
fn Catalog.index(edit self, kernel: Kernel, event: Event) {
  path = @path(event)
  @photos.swap_remove(path)
  if kernel.find(event.name, @folders[event.watch].id) is some(file) { @add(kernel, path, file) }
}

fn Catalog.scan(edit self, kernel: Kernel) {
  @photos.clear()
  for _, folder in copy @folders {
    entries = kernel.list(folder.id) catch :no_such_file { continue }
    for (name, file) in entries { @add(kernel, "{folder.path}/{name}", file) }
  }
}

fn Catalog.add(edit self, kernel: Kernel, path: Str, file: FileId) {
  status = kernel.status(file)
  if not status.is_folder { @photos[path] = status.version }
}
