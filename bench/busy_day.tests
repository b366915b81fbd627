// The digest is what the package gave before it was tuned.
test "a small museum's tasks see what they always have" {
  var museum = Museum(2000)
  for batch in 1..=700 {
    museum.upload_batch()
    museum.change_unwatched()
    if batch % 6 == 0 {
      museum.swap_view()
      museum.run_woken()
    }
  }

  museum.run(try museum.slow_catalog)
  expect museum.summary() == "78753 events, 964 rescanned, c8781771f0cd7a53"
}
