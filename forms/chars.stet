// Counts characters by scanning for their first bytes, so the bytes needn't be whole characters.
// Each form keeps enough counts that looking up an index only scans a few kilobytes.

import ./short { is_continuation }

// A search passes over this many bytes at a time, which vector instructions count together.
const step = 64

// How many characters start in `text`.
pub spec fn length_of(text: [u8]) -> Int { text.count(byte => not 128 <= byte < 192) }

// Whether the character with this index starts at offset `at`.
pub spec fn starts_at(text: [u8], index: Int, at: Int) -> Bool {
  0 <= at < text.size and text.is_boundary(at) and length_of(text[..at]) == index
}

// How many bytes the first `wanted` characters of `text` take.
pub spec fn size_of_first(text: [u8], wanted: Int) -> Int {
  claim 0 <= result <= text.size and text.is_boundary(result) or wanted < 0
  claim if 0 <= wanted <= length_of(text) { length_of(text[..result]) == wanted }
  decreases text.size

  if text.size == 0 or length_of(text) <= wanted { return text.size }
  size_of_first(text[..text.size - 1], wanted)
}

pub simd fn count(bytes: [u8]) -> Size {
  claim result == length_of(bytes)

  bytes.count(byte => not is_continuation(byte))
}

// Returns the offset of the character with this index.
pub simd fn char_start(bytes: [u8], index: Size) -> Size {
  proved require index < length_of(bytes)
  claim starts_at(bytes, index, result)

  var at = 0, seen = 0
  while at + step <= bytes.size {
    invariant 0 <= at <= bytes.size and seen == length_of(bytes[..at]) and seen <= index

    more = bytes[at..at + step].count(byte => not is_continuation(byte))
    if seen + more > index { break }
    seen += more
    at += step
  }

  loop {
    invariant 0 <= at < bytes.size and seen == length_of(bytes[..at]) and seen <= index
    decreases bytes.size - at

    seen += Int(not is_continuation(bytes[at]))
    if seen > index { return at }
    at += 1
  }
}

pub proof fn counts_code_points(text: [u8]) {
  require is_utf8(text)
  claim length_of(text) == utf8_chars(text).size
}

// Counting up to an offset of a part is counting up to the part, and then within it.
pub proof fn counts_within(text: [u8], start: Int, part: [u8], at: Int) {
  require 0 <= start and start + part.size <= text.size and text[start..start + part.size] == part
  require 0 <= at <= part.size
  claim length_of(text[..start + at]) == length_of(text[..start]) + length_of(part[..at])
}

// A later offset has as many characters before it, and more if one starts at the earlier offset.
pub proof fn counts_rise(text: [u8], early: Int, late: Int) {
  claim if 0 <= early < late <= text.size {
    length_of(text[..early]) + Int(text.is_boundary(early)) <= length_of(text[..late])
  }
}

// Going from an offset to its index and back gives the same offset.
pub proof fn offset_comes_back(text: [u8], at: Int) {
  require text.is_boundary(at)
  claim size_of_first(text, length_of(text[..at])) == at
}
