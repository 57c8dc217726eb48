// Counts characters by scanning for their first bytes, so the bytes needn't be whole characters.
// Each form keeps enough counts that looking up an index only scans a few kilobytes.

import ./short { is_continuation }

// The most bytes that are counted together. Their count has to fit in a byte.
const batch_size = 128

// A search passes over this many bytes at a time.
const step = 64

// A word whose bytes are all 1.
const ones: u64 = 0x0101_0101_0101_0101

// How many characters start in `text`.
pub spec fn length_of(text: [u8]) -> Int { text.count(byte => not 128 <= byte < 192) }

// Whether the character with this index starts at offset `at`.
pub spec fn starts_at(text: [u8], index: Int, at: Int) -> Bool {
  0 <= at < text.size and text.is_boundary(at) and length_of(text[..at]) == index
}

// How many bytes the first `wanted` characters of `text` take.
pub spec fn size_of_first(text: [u8], wanted: Int) -> Int {
  claim 0 <= result <= text.size and text.is_boundary(result) or wanted < 0
  claim if 0 <= wanted <= length_of(text) { length_of(text[..result]) == wanted }
  decreases text.size

  if text.size == 0 or length_of(text) <= wanted { return text.size }
  size_of_first(text[..text.size - 1], wanted)
}

pub simd fn count(bytes: [u8]) -> Size {
  claim result == length_of(bytes)

  var seen = 0
  batches = bytes.size / batch_size
  for batch in 0..batches {
    invariant seen == length_of(bytes[..batch * batch_size]) and 0 <= seen <= batch * batch_size

    start = batch * batch_size
    seen += count_batch(bytes[start..start + batch_size])
  }

  seen + count_batch(bytes[batches * batch_size..])
}

// Going a word at a time keeps this quick in a build that has no vectors, such as `stet run`'s.
// Each byte of `tallies` counts for one place in the words, and the product adds them up.
inline fn count_batch(bytes: [u8]) -> Size {
  proved require bytes.size <= batch_size
  claim result == length_of(bytes) and result <= bytes.size

  var tallies: u64 = 0
  words = bytes.size / 8
  for word in 0..words {
    invariant sum_of_bytes(tallies) == length_of(bytes[..8 * word])
    invariant every k in 0..8 { byte_of(tallies, k) <= word }

    proof {
      counts_word(bytes, 8 * word)
      tallies_add(tallies, bytes.load_le64(8 * word))
    }

    tallies = tallies +% starts_in(bytes.load_le64(8 * word))
  }

  proof product_adds_bytes(tallies)
  Int((tallies *% ones) >> 56) + bytes[8 * words..].count(byte => not is_continuation(byte))
}

// Turns each byte that starts a character into 1, and the others, whose top bits are 10, into 0.
inline fn starts_in(word: u64) -> u64 {
  claim every k in 0..8 { byte_of(result, k) == Int(not 128 <= byte_of(word, k) < 192) } by bits

  ((~word >> 7) | (word >> 6)) & ones
}

// Returns the offset of the character with this index.
pub simd fn char_start(bytes: [u8], index: Size) -> Size {
  proved require index < length_of(bytes)
  claim starts_at(bytes, index, result)

  var at = 0, seen = 0
  while at + step <= bytes.size {
    invariant 0 <= at <= bytes.size and seen == length_of(bytes[..at]) and seen <= index

    more = count_batch(bytes[at..at + step])
    if seen + more > index { break }
    seen += more
    at += step
  }

  loop {
    invariant 0 <= at < bytes.size and seen == length_of(bytes[..at]) and seen <= index
    decreases bytes.size - at

    seen += Int(not is_continuation(bytes[at]))
    if seen > index { return at }
    at += 1
  }
}

spec fn sum_of_bytes(word: u64) -> Int {
  Int(byte_of(word, 0))
    + Int(byte_of(word, 1))
    + Int(byte_of(word, 2))
    + Int(byte_of(word, 3))
    + Int(byte_of(word, 4))
    + Int(byte_of(word, 5))
    + Int(byte_of(word, 6))
    + Int(byte_of(word, 7))
}

proof fn counts_word(text: [u8], at: Int) {
  require 0 <= at and at + 8 <= text.size <= batch_size
  claim length_of(text[..at + 8])
    == length_of(text[..at]) + sum_of_bytes(starts_in(text.load_le64(at)))

  prove every k in 0..8 { byte_of(text.load_le64(at), k) == text[at + k] }
  prove every k in 0..8 {
    length_of(text[..at + k + 1]) == length_of(text[..at + k]) + Int(not 128 <= text[at + k] < 192)
  }
}

// No tally carries into the next.
proof fn tallies_add(tallies: u64, word: u64) {
  require every k in 0..8 { byte_of(tallies, k) <= batch_size / 8 }
  claim every k in 0..8 {
    byte_of(tallies +% starts_in(word), k) == byte_of(tallies, k) + byte_of(starts_in(word), k)
  } by bits
}

proof fn product_adds_bytes(tallies: u64) {
  require every k in 0..8 { byte_of(tallies, k) <= batch_size / 8 }
  claim Int((tallies *% ones) >> 56) == sum_of_bytes(tallies) by bits
}

pub proof fn counts_code_points(text: [u8]) {
  require is_utf8(text)
  claim length_of(text) == utf8_chars(text).size
}

// Counting up to an offset of a part is counting up to the part, and then within it.
pub proof fn counts_within(text: [u8], start: Int, part: [u8], at: Int) {
  require 0 <= start and start + part.size <= text.size and text[start..start + part.size] == part
  require 0 <= at <= part.size
  claim length_of(text[..start + at]) == length_of(text[..start]) + length_of(part[..at])
}

// A later offset has as many characters before it, and more if one starts at the earlier offset.
pub proof fn counts_rise(text: [u8], early: Int, late: Int) {
  claim if 0 <= early < late <= text.size {
    length_of(text[..early]) + Int(text.is_boundary(early)) <= length_of(text[..late])
  }
}

// Going from an offset to its index and back gives the same offset.
pub proof fn offset_comes_back(text: [u8], at: Int) {
  require text.is_boundary(at)
  claim size_of_first(text, length_of(text[..at])) == at
}

// The character that's decoded from the start of some bytes is written with just those bytes.
pub proof fn decoded_appears(text: [u8], character: Char) {
  require text.decode_char(0) is some((first, _)) and first == character
  claim appears_at(text, "{character}", 0)
}
