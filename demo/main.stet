// A curator's morning, as the museum's catalog hears about it.

import fsnotify { Kernel, Limits, root }
import ./catalog { Catalog }

// Stands in for a scheduler, which runs each task that the kernel has woken.
fn run_woken(edit kernel: Kernel, edit museum: Catalog) {
  while kernel.next_woken() == museum.task {
    for line in museum.run(edit kernel) { Console.print("  catalog: {line}") }
  }
}

fn main() {
  var kernel = Kernel()
  inbox = kernel.create_folder(root, "inbox")
  greek = kernel.create_folder(root, "greek")
  user = kernel.add_user(Limits { max_watches: 8, max_queued_bytes: 128 })
  var museum = Catalog(edit kernel, user, ["inbox", "greek"])

  Console.print("A curator uploads two scans at once, in 500 pieces each.")
  first = kernel.create_file(inbox, "scan1.jpg")
  second = kernel.create_file(inbox, "scan2.jpg")
  for _ in 0..500 {
    kernel.write(first)
    kernel.write(second)
  }

  run_woken(edit kernel, edit museum)

  Console.print("She files one, and throws the other away.")
  kernel.move(first, greek, "amphora.jpg")
  kernel.remove(second)
  run_woken(edit kernel, edit museum)

  Console.print("She drops in 200 more while the catalog is busy.")
  for number in 0..200 { _ = kernel.create_file(inbox, "dig{number}.jpg") }
  run_woken(edit kernel, edit museum)

  Console.print("She makes a folder for the amphora, renames it, and retouches the photograph.")
  vases = kernel.create_folder(greek, "pots")
  kernel.move(first, vases, "amphora.jpg")
  run_woken(edit kernel, edit museum)
  kernel.move(vases, greek, "vases")
  kernel.write(first)
  run_woken(edit kernel, edit museum)
}
