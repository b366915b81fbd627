// Files' names. A short one is kept in its file's node, padded with zeros, so that it's checked,
// hashed and copied a word at a time, with no branch on its size.

import ./records { max_name_size, padded_name_size }

// This is what's left of a node's cache line.
const short_size = padded_name_size
const short_words = short_size / 8

type Words = [u64; short_words]

// A valid name, ready to be looked up or stored. The words are only used if it's short.
pub type Name { pub readonly text: Str, pub readonly hash: u64, words: Words }
  claim 1 <= @text.size <= max_name_size
  claim @text.size > short_size or are_padded(@words, @text.bytes)

// The words are the bytes, and then zeros.
spec fn are_padded(words: Words, bytes: [u8]) -> Bool {
  every index in 0..short_words { is_word_at(words[index], bytes, 8 * index) }
}

spec fn is_word_at(word: u64, bytes: [u8], start: Int) -> Bool {
  every at in 0..8 {
    ((word >> (8 * at)) & 0xff) == (bytes.get(start + at) else 0)
  }
}

spec fn is_clean(bytes: [u8], start: Int, end: Int) -> Bool {
  every at in start..end { bytes.get(at) is some(byte) and byte != '/' and byte != 0 }
}

// Returns none if no file could have this name.
pub inline fn Name.of(text: Str) -> Name? {
  claim (result is not none)
    == (1 <= text.size <= 255
      and text != "."
      and text != ".."
      and is_clean(text.bytes, 0, text.size))
  claim if result is some(name) { name.text == text }

  bytes = text.bytes
  if not 8 <= bytes.size <= short_size { return unusual_name(text) }

  var words: Words = [0; short_words], forbidden: u64 = 0
  for index in 0..short_words {
    invariant ((forbidden & top_bits) == 0) == is_clean(bytes, 0, min(8 * index, bytes.size))

    // A word that would run past the end is loaded from further back, and shifted down.
    start = min(8 * index, bytes.size - 8)
    word = bytes.load_le64(start)
    forbidden |= forbidden_marks(word)
    half_shift = 4 * min(8 * index - start, 8)
    words[index] = (word >> half_shift) >> half_shift
    prove is_word_at(words[index], bytes, 8 * index)
  }

  if (forbidden & top_bits) != 0 { return none }
  Name { text, hash: short_hash(words), words }
}

fn unusual_name(text: Str) -> Name? {
  proved require not 8 <= text.size <= short_size

  if not is_valid(text) { return none }
  var words: Words = [0; short_words]
  words[0] = text.bytes.load_le64_padded()
  hash = if text.size > short_size { long_hash(text.bytes) } else { short_hash(words) }
  Name { text, hash, words }
}

const forbidden_bytes = ascii_set_where(c => c == '/' or c == 0)

fn is_valid(name: Str) -> Bool {
  1 <= name.size <= max_name_size
    and name != "."
    and name != ".."
    and name.find_in(forbidden_bytes) is none
}

const ones: u64 = 0x0101_0101_0101_0101
const top_bits: u64 = 0x8080_8080_8080_8080
const slashes: u64 = 0x2f2f_2f2f_2f2f_2f2f

// Sets the top bit of some byte just if the word has a NUL or a slash.
fn forbidden_marks(word: u64) -> u64 {
  claim ((result & top_bits) == 0) == every at in 0..8 { u8.wrap(word >> (8 * at)) is not 0 | '/' }

  ((word -% ones) | ((word ^ slashes) -% ones)) & ~word
}

// Names that are chosen to collide do no harm, since a Directory passes those on to a Map.
const salts: Words = [
  0x9e37_79b9_7f4a_7c15,
  0xbf58_476d_1ce4_e5b9,
  0x94d0_49bb_1331_11eb,
  0xd6e8_feb8_6659_fd93,
  0xff51_afd7_ed55_8ccd,
]

fn mix(a: u64, b: u64) -> u64 { a.mul_high(b) ^ (a *% b) }

inline fn short_hash(words: Words) -> u64 {
  first = mix(words[0] ^ salts[0], words[1] ^ salts[1])
  second = mix(words[2] ^ salts[2], words[3] ^ salts[3])
  mix(first ^ second ^ words[4], salts[4])
}

fn long_hash(bytes: [u8]) -> u64 {
  var hash = u64(bytes.size) ^ salts[1]
  for start in 0..bytes.size by 16 {
    at = min(start, bytes.size - 16)
    hash = mix(bytes.load_le64(at) ^ salts[0], bytes.load_le64(at + 8) ^ hash)
  }

  mix(hash, salts[4])
}

// The bytes are a short name and its padding, or else begin with a long name's index.
pub type StoredName { bytes: [u8; short_size] = [0; short_size], pub readonly size: u8 = 0 }

pub const no_name = StoredName {}

// Holds the names that are too long for a node.
pub type NameStore { long_names: List<Text> = [], vacant: List<u32> = [] }

pub fn NameStore.new() -> NameStore { NameStore {} }

pub inline fn NameStore.store(edit self, name: Name, edit stored: StoredName) {
  claim @bytes(stored) == name.text.bytes

  stored.size = u8(name.text.size)
  for index in 0..short_words { stored.bytes.store_le64(8 * index, name.words[index]) }
  if stored.is_long() { stored.bytes.store_le32(0, @add_long(name.text)) }
}

fn NameStore.add_long(edit self, name: Str) -> u32 {
  if @vacant.pop() is some(index) {
    @long_names[index] = name
    return index
  }

  @long_names.push(name)
  u32(@long_names.size - 1)
}

pub inline fn NameStore.release(edit self, name: StoredName) {
  if name.is_long() {
    @long_names[name.long_index()] = ""
    @vacant.push(name.long_index())
  }
}

pub inline fn NameStore.bytes(self, name: StoredName) -> [u8] {
  if name.is_long() { @long_names[name.long_index()].bytes } else { name.bytes[..name.size] }
}

pub spec fn NameStore.holds(self, name: StoredName, text: Str) -> Bool {
  (not name.is_long() or name.long_index() < @long_names.size) and @bytes(name) == text.bytes
}

pub inline fn NameStore.padded_bytes(self, name: StoredName) -> [u8] {
  if name.is_long() { @bytes(name) } else { name.bytes[..] }
}

pub fn NameStore.hash(self, name: StoredName) -> u64 {
  if name.is_long() { return long_hash(@bytes(name)) }
  var words: Words = [0; short_words]
  for index in 0..short_words { words[index] = name.bytes.load_le64(8 * index) }
  short_hash(words)
}

// Returns 8 bytes from the offset on, big-endian and padded with zeros.
pub inline fn NameStore.word_at(self, name: StoredName, offset: Size) -> u64 {
  if name.is_long() or offset > short_size - 8 { return @unusual_word_at(name, offset) }
  name.bytes.load_be64(offset)
}

fn NameStore.unusual_word_at(self, name: StoredName, offset: Size) -> u64 {
  @bytes(name)[min(offset, name.size)..].load_le64_padded().swap_bytes()
}

pub inline fn NameStore.text(self, name: StoredName) -> Text {
  if name.is_long() { return @long_names[name.long_index()] }

  // Checking and copying the padding too avoids branches on the size.
  if name.bytes.ascii() is some(padded) {
    var letters = copy padded
    letters.truncate(name.size)
    return Text.of(letters)
  }

  @bytes(name).utf8() else panic("a name is stored from text")
}

pub fn StoredName.is_long(self) -> Bool { @size > short_size }

fn StoredName.long_index(self) -> u32 { @bytes.load_le32(0) }
