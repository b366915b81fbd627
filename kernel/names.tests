fn check_name(text: Str) {
  expect (Name.of(text) is not none) == is_valid(text)
  name = Name.of(text) else return
  var store = NameStore(), stored = StoredName { bytes: [0xff; short_size] }
  store.store(name, edit stored)
  expect store.text(stored) == text and store.hash(stored) == name.hash
  if not stored.is_long() { expect stored.bytes[text.size..].all(byte => byte == 0) }
  store.release(stored)
  expect store.long_names.size == store.vacant.size and store.long_names.join("").is_empty()
}

test "any valid name is stored whole, with the hash that it's looked up by" (text: Text) {
  check_name(text)
}

test "so is a name of each size" {
  text = each("abcdefghijk", "é.0", ".").repeat(256)
  for size in 0..=256 { check_name(text.first_bytes(size)) }
}
