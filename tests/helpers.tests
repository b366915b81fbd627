import fsnotify {
  Event, Events, FileId, Kernel, Kind, Limits, TaskId, Usage, UserId, WatchId, root,
}

// No small test reaches these limits.
const ample_watches = 1000
pub const ample_bytes = 65_536

pub fn new_user(
  edit kernel: Kernel,
  max_watches: Size = ample_watches,
  max_queued_bytes: Size = ample_bytes,
) -> UserId {
  kernel.add_user(Limits { max_watches, max_queued_bytes })
}

// Starts a task for a new user.
pub fn new_task(
  edit kernel: Kernel,
  max_watches: Size = ample_watches,
  max_queued_bytes: Size = ample_bytes,
) -> TaskId {
  user = new_user(edit kernel, max_watches, max_queued_bytes)
  kernel.spawn(user)
}

// Returns a line such as "1 moved_to greek/ #7", with the watch first and the cookie last.
pub fn describe(event: Event) -> Text {
  var line: Text = "{u32(event.watch)} {event.kind.name}"
  if not event.name.is_empty() { line.add(" {event.name}") }
  if event.is_folder { line.add("/") }
  if event.cookie != 0 { line.add(" #{event.cookie}") }
  line
}

// Reads once, and describes each event.
pub fn read_lines(edit kernel: Kernel, task: TaskId, buffer_size: Size = 4096) -> List<Text> {
  var buffer = List.filled(buffer_size, u8(0xff))
  size = kernel.read(task, edit buffer)
  Events(buffer[..size]).map(event => describe(event))
}

// It has the folders photos, photos/greek and scratch, and a task whose watch 1 is a tree watch on
// photos. Its one file is the vase, which is named a.jpg.
pub data Museum {
  kernel: Kernel,
  user: UserId,
  task: TaskId,
  photos: FileId,
  greek: FileId,
  scratch: FileId,
  vase: FileId,
}

pub fn Museum.new(
  kinds: [Kind] = Kind.all,
  vase_in: Str = "photos/greek",
  max_watches: Size = ample_watches,
  max_queued_bytes: Size = ample_bytes,
) -> Museum {
  var kernel = Kernel()
  photos = kernel.create_folder(root, "photos")
  greek = kernel.create_folder(photos, "greek")
  scratch = kernel.create_folder(root, "scratch")
  vase = kernel.create_file(kernel.find(vase_in) else panic("there's no such folder"), "a.jpg")
  user = new_user(edit kernel, max_watches, max_queued_bytes)
  task = kernel.spawn(user)
  expect kernel.watch_tree(task, photos, kinds) == WatchId(1)
  Museum { kernel, user, task, photos, greek, scratch, vase }
}

pub fn Museum.read(edit self, buffer_size: Size = 4096) -> List<Text> {
  read_lines(edit @kernel, @task, buffer_size)
}

pub fn Museum.usage(self) -> Usage { @kernel.usage(@user) }
