// A caller can only tell by the clock whether a change was nearly free, so these ask the stamps.

import ./tests/helpers { new_task }

fn Kernel.is_nearly_free(self, file: FileId) -> Bool {
  @files.is_quiet(@files.slot_of(file), stamps.all_quiet)
}

test "a file's changes become nearly free again after its folder's last watch ends" {
  var kernel = Kernel()
  vase = kernel.create_file(root, "vase")
  expect kernel.is_nearly_free(vase)
  task = new_task(edit kernel)
  watch = kernel.watch(task, root)
  kernel.unwatch(task, watch)
  for _ in 0..1000 { kernel.write(vase) }
  expect kernel.is_nearly_free(vase)
}
