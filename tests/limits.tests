import fsnotify { Events, Kernel, root }
import ./helpers { new_task, new_user, read_lines }

test "a user's tasks share a limit on watches, which doesn't bind other users" {
  var kernel = Kernel()
  user = new_user(edit kernel, max_watches: 1)
  first = kernel.spawn(user)
  second = kernel.spawn(user)
  watch = kernel.watch(first, root)
  expect kernel.watch(second, root) fails :too_many_watches
  expect kernel.watch(first, root, [:created]) == watch
  expect kernel.watch(new_task(edit kernel), root) succeeds
  _ = kernel.create_file(root, "vase")
  expect read_lines(edit kernel, second).is_empty()
}

type Ending = unwatched | removed | replaced | exited

test "a watch stops counting however it ends" {
  var kernel = Kernel()
  user = new_user(edit kernel, max_watches: 1)
  task = kernel.spawn(user)
  vase = kernel.create_file(root, "vase")
  watch = kernel.watch(task, vase)
  match each(Ending.all) {
    :unwatched => kernel.unwatch(task, watch)
    :removed => kernel.remove(vase)
    :replaced => kernel.move(kernel.create_file(root, "retake"), root, "vase")
    :exited => kernel.exit(task)
  }

  expect kernel.usage(user).watches == 0
  expect kernel.watch(kernel.spawn(user), root) succeeds
}

test "an unknown user is refused" {
  var kernel = Kernel(), other = Kernel()
  stranger = new_user(edit other)
  expect kernel.spawn(stranger) fails :no_such_user
  expect kernel.usage(stranger) fails :no_such_user
}

fn error_text<E: Shown>(call: fn() fails E) -> Text? {
  call() catch error { return "{error}" }
  none
}

test "an error's text names the size, the limit or the byte that's at fault" {
  var kernel = Kernel(), buffer = [u8(0); 48]
  task = new_task(edit kernel, max_watches: 1)
  _ = kernel.watch(task, root)
  photo = kernel.create_file(root, "a.jpg")
  kernel.write(photo)
  expect error_text(() => { _ = kernel.read(task, edit buffer[..23]) })
    == "the next read needs a buffer of 24 bytes"
  expect error_text(() => { _ = kernel.watch(task, photo) })
    == "the user has as many watches as max_watches allows"
  expect kernel.read(task, edit buffer) == 48
  expect error_text(() => { _ = Events(buffer[..47]).list() })
    == "there's no whole record at byte 24"
}
