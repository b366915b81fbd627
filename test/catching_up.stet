// Times catalogs that are hundreds of folder moves behind, with up to a million photographs.

import fsnotify { FileId, Kernel, Limits, root }
import ../demo/catalog { Catalog }

// Each pair of times should be about equal. This leaves room for a busy machine.
const tolerance = 8

fn main() {
  rename_back_and_forth()
  upload_through_one_name()
}

fn new_catalog(edit kernel: Kernel) -> Catalog {
  Catalog(edit kernel, kernel.add_user(Limits { max_watches: 1, max_queued_bytes: 65_536 }), [
    "photos",
  ])
}

fn filled_folder(edit kernel: Kernel, parent: FileId, name: Str, count: Size) -> FileId {
  folder = kernel.create_folder(parent, name)
  for number in 0..count { _ = kernel.create_file(folder, "{number}.jpg") }
  folder
}

fn time_run(edit catalog: Catalog, edit kernel: Kernel, line_count: Size) -> Duration {
  start = Clock.monotonic()
  if catalog.run(edit kernel).size != line_count { panic("there should be a line for each move") }
  Clock.monotonic() - start
}

fn compare(label: Str, taken: Duration, fair: Duration) {
  Console.print("{label} took {taken}, against {fair}")
  if taken > fair * tolerance { panic("the catalog took too long to catch up") }
}

fn rename_back_and_forth() {
  var kernel = Kernel()
  photos = kernel.create_folder(root, "photos")
  folder = filled_folder(edit kernel, photos, "name1", 200_000)
  var catalog = new_catalog(edit kernel)
  kernel.move(folder, photos, "name0")
  one_rename = time_run(edit catalog, edit kernel, 1)

  for _ in 0..100 {
    for name in ["name1", "name0"] { kernel.move(folder, photos, name) }
  }

  compare("200 renames", time_run(edit catalog, edit kernel, 200), one_rename)
  is_right = catalog.photos.size == 200_000
    and catalog.photos.all((path, _) => path.starts_with("photos/name0/"))
  if not is_right {
    panic("each photograph should be under the folder's last name")
  }
}

fn upload_through_one_name() {
  var kernel = Kernel()
  photos = kernel.create_folder(root, "photos")
  var catalog = new_catalog(edit kernel)
  for number in 0..200 {
    upload = filled_folder(edit kernel, root, "upload", 1)
    for name in ["incoming", "dig{number}"] { kernel.move(upload, photos, name) }
  }

  kernel.move(filled_folder(edit kernel, root, "upload", 1_000_000), photos, "incoming")
  taken = time_run(edit catalog, edit kernel, 401)
  start = Clock.monotonic()
  fresh = new_catalog(edit kernel)
  compare("201 uploads", taken, Clock.monotonic() - start)
  if catalog.photos.size != 1_000_200 or catalog.photos != fresh.photos {
    panic("it should list what a new catalog does")
  }
}
