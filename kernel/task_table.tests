test "a task's watch numbers run out rather than wrap around" {
  var table = TaskTable()
  task = table.spawn(table.add_user(Limits { max_watches: 9, max_queued_bytes: 4096 }))
  table.tasks.at(task.key).last_watch = u32.max_value() - 1
  expect table.add_watch(task, 0) == WatchId(u32.max_value())
  expect table.add_watch(task, 1) fails :out_of_watch_ids
}
