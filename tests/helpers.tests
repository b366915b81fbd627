import fsnotify { Event, Events, Kernel, Limits, TaskId }

// Starts a task for a new user, whose limits no small test reaches.
pub fn new_task(edit kernel: Kernel) -> TaskId {
  kernel.spawn(kernel.add_user(Limits { max_watches: 100, max_queued_bytes: 4096 }))
}

// Returns a line such as "1 moved_to greek/ #7", with the watch first and the cookie last.
pub fn describe(event: Event) -> Text {
  var line: Text = "{u32(event.watch)} {event.kind.name}"
  if not event.name.is_empty() { line.add(" {event.name}") }
  if event.is_folder { line.add("/") }
  if event.cookie != 0 { line.add(" #{event.cookie}") }
  line
}

// Reads once, and describes each event.
pub fn read_lines(edit kernel: Kernel, task: TaskId, buffer_size: Size = 4096) -> List<Text> {
  var buffer = List.filled(buffer_size, u8(0xff))
  size = kernel.read(task, edit buffer)
  Events(buffer[..size]).map(event => describe(event))
}
