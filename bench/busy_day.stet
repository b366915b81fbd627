// A museum's busy day, as an ordinary caller would write it. It prints a digest of all that the
// tasks saw, so that two builds can be compared, and logs how long each part took.
//
// busy_day [PHOTOGRAPHS]

import fsnotify { Events, FileId, Kernel, Limits, TaskId, WatchId, root }
import random { Rng }

const uploads_at_once = 8
const writes_per_upload = 20
const changes_per_upload = 20
const viewer_count = 20
const limits = Limits { max_watches: 1 << 20, max_queued_bytes: 1 << 20 }

const subjects: List<Text> = [
  "amphora_attic_black_figure_a",
  "amphora_panathenaic_prize_ii",
  "bronze_helmet_corinthian_top",
  "coin_tetradrachm_athens_owl_",
  "DSC_conservation_lab_raking_",
  "IMG_2027_excavation_trench_4",
  "mosaic_floor_antioch_detail_",
  "textile_coptic_tunic_border_",
]

type Photo { id: FileId, folder: u32 }

// A viewer's watch on one photograph.
type View { task: TaskId, watch: WatchId, photo: Photo }

type Museum {
  kernel: Kernel,
  rng: Rng,
  inbox: FileId,
  // The catalogs watch the even ones.
  folders: List<FileId>,
  slow_catalog: TaskId? = none,
  // Each photograph is in just one of these three lists.
  unwatched: List<Photo> = [],
  cataloged: List<Photo> = [],
  views: List<View> = [],
  name: Text = "",
  names_made: Int = 0,
  events: Int = 0,
  rescanned: Int = 0,
  digest: u64 = 0,
}

fn Museum.new(photo_count: Size) -> Museum {
  var kernel = Kernel()
  inbox = kernel.create_folder(root, "inbox")
  folders = List.filled_by(max(2, photo_count / 500), n => kernel.create_folder(root, "room{n}"))
  var museum = Museum { kernel, rng: random.new(2027), inbox, folders }
  for number in 0..photo_count {
    folder = number * folders.size / photo_count
    museum.make_name()
    id = museum.kernel.create_file(folders[folder], museum.name)
    museum.shelve(Photo { id, folder: u32(folder) })
  }

  museum.start_catalogs()
  museum.start_viewers(views_each: photo_count / 2000)
  museum
}

// Makes a name of 12 to 40 bytes that hasn't been used.
fn Museum.make_name(edit self) {
  @names_made += 1
  @name.clear()
  @name.add(subjects[@rng.below(subjects.size)][..@rng.below(29)])
  @name.add("{10_000_000 + @names_made}.jpg")
}

fn Museum.shelve(edit self, photo: Photo) {
  if photo.folder % 2 == 0 { @cataloged.push(photo) } else { @unwatched.push(photo) }
}

fn Museum.unshelve_any(edit self) -> Photo {
  index = @rng.below(@unwatched.size + @cataloged.size)
  if index < @unwatched.size { return @unwatched.swap_remove(index) }
  @cataloged.swap_remove(index - @unwatched.size)
}

fn Museum.start_catalogs(edit self) {
  for _ in 0..3 {
    task = @kernel.spawn(@kernel.add_user(limits))
    _ = @kernel.watch(task, @inbox)
    for folder in 0..@folders.size by 2 { _ = @kernel.watch(task, @folders[folder]) }
    _ = @kernel.sleep(task)
    @slow_catalog = task
  }
}

fn Museum.start_viewers(edit self, views_each: Size) {
  user = @kernel.add_user(limits)
  for _ in 0..viewer_count {
    task = @kernel.spawn(user)
    for _ in 0..views_each {
      view = @view_any(task)
      @views.push(view)
    }

    _ = @kernel.sleep(task)
  }
}

fn Museum.view_any(edit self, task: TaskId) -> View {
  photo = @unshelve_any()
  View { task, watch: @kernel.watch(task, photo.id), photo }
}

fn Museum.swap_view(edit self) {
  if @views.is_empty() { return }
  index = @rng.below(@views.size)
  view = @views[index]
  @kernel.unwatch(view.task, view.watch)
  @views[index] = @view_any(view.task)
  @shelve(view.photo)
}

fn Museum.remove_any(edit self) {
  index = @rng.below(@views.size + @unwatched.size + @cataloged.size)
  if index < @views.size {
    @kernel.remove(@views[index].photo.id)
    @views[index] = @view_any(@views[index].task)
  } else {
    photo = @unshelve_any()
    @kernel.remove(photo.id)
  }
}

fn Museum.upload_batch(edit self) {
  var files = [root; uploads_at_once]
  for edit file in files {
    @make_name()
    file = @kernel.create_file(@inbox, @name)
  }

  for _ in 0..writes_per_upload {
    for file in files { @kernel.write(file) }
  }

  for file in files {
    folder = @rng.below(@folders.size)
    @kernel.set_attributes(file, 0o444)
    @make_name()
    @kernel.move(file, @folders[folder], @name)
    @remove_any()
    @shelve(Photo { id: file, folder: u32(folder) })
  }
}

fn Museum.change_unwatched(edit self) {
  if @unwatched.is_empty() { return }
  for _ in 0..uploads_at_once * changes_per_upload {
    photo = @unwatched[@rng.below(@unwatched.size)]
    choice = @rng.below(20)
    match choice {
      0 => {
        @make_name()
        @kernel.move(photo.id, @folders[photo.folder], @name)
      }
      1..=6 => @kernel.set_attributes(photo.id, u32(choice))
      else => @kernel.write(photo.id)
    }
  }
}

fn Museum.run_woken(edit self) {
  while @kernel.next_woken() is some(task) {
    if task != @slow_catalog { @run(task) }
  }
}

fn Museum.run(edit self, task: TaskId) {
  var buffer = [u8(0); 4096]
  while not @kernel.sleep(task) {
    size = @kernel.read(task, edit buffer)
    for event in Events(buffer[..size]) {
      @events += 1
      @note(event.name, u64(u32(event.watch)) + u64(Int(event.kind)) + event.cookie)
      if event.kind is :overflow { @rescan() }
    }
  }
}

fn Museum.rescan(edit self) {
  @scan(@inbox)
  for folder in 0..@folders.size by 2 { @scan(@folders[folder]) }
}

fn Museum.scan(edit self, folder: FileId) {
  for (name, file) in @kernel.list(folder) {
    status = @kernel.status(file)
    @rescanned += 1
    @note(name, u64(status.version) + status.attributes)
  }
}

fn Museum.note(edit self, name: Str, number: u64) {
  ending = name.bytes.le64(name.size - 8) else 0
  @digest = (@digest.rotate_left(5) ^ ending ^ number) *% 0x9e37_79b9_7f4a_7c15 +% u64(name.size)
}

fn Museum.summary(self) -> Text {
  "{@events} events, {@rescanned} rescanned, {@digest.hex(16)}"
}

// Adds the time since the last lap to a total.
fn lap(edit start: MonotonicTime, edit total: Duration) {
  now = Clock.monotonic()
  total += now - start
  start = now
}

fn main() {
  count = match Env.args() {
    [word] => Size.of(word.to_int() else -1) else panic("the argument is a count of photographs")
    else => 1_000_000
  }

  var start = Clock.monotonic()
  var building = 0s, uploading = 0s, changing = 0s, reading = 0s, rescanning = 0s
  var museum = Museum(count)
  lap(edit start, edit building)
  for uploads in uploads_at_once..=count by uploads_at_once {
    museum.upload_batch()
    lap(edit start, edit uploading)
    museum.change_unwatched()
    lap(edit start, edit changing)
    if uploads % 50 < uploads_at_once {
      museum.swap_view()
      museum.run_woken()
      lap(edit start, edit reading)
    }

    if uploads % 100_000 == 0 and museum.slow_catalog is some(task) {
      museum.run(task)
      lap(edit start, edit rescanning)
    }
  }

  Console.print(museum.summary())
  total = building + uploading + changing + reading + rescanning
  Log.line("build {building.ms()}, upload {uploading.ms()}, unwatched {changing.ms()}")
  Log.line("read {reading.ms()}, rescan {rescanning.ms()}, in all {total.ms()} ms")
}
