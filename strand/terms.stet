// The terms that strand.stet's claims are written in. They're kept apart from the code that they
// check, even where the two look alike. None of this is compiled.

part of strand

// ## Offsets and indexes

// Why `at` is refused as an offset into `text`, if it is.
pub spec fn offset_refusal(text: [u8], at: Int) -> Refusal? {
  if not 0 <= at <= text.size { return :out_of_range(at) }
  if text.is_boundary(at) { none } else { :inside_character(at) }
}

// Why a range of `text` is refused, if it is.
pub spec fn range_refusal(text: [u8], start: Int, end: Int) -> Refusal? {
  if offset_refusal(text, start) is some(refusal) { return refusal }
  if offset_refusal(text, end) is some(refusal) { return refusal }
  if end < start { :ends_before_start } else { none }
}

// Why no character can be read at offset `at` of `text`, if none can.
pub spec fn char_refusal(text: [u8], at: Int) -> Refusal? {
  if at == text.size { :out_of_range(at) } else { offset_refusal(text, at) }
}

// Why `index` is refused as an index into `text`, if it is.
pub spec fn index_refusal(text: [u8], index: Int) -> Refusal? {
  if -length_of(text) <= index <= length_of(text) { none } else { :index_out_of_range(index) }
}

// Why no character can be read at `index` of `text`, if none can.
pub spec fn char_index_refusal(text: [u8], index: Int) -> Refusal? {
  if index == length_of(text) { :index_out_of_range(index) } else { index_refusal(text, index) }
}

// Why a range of indexes into `text` is refused, if it is.
pub spec fn part_refusal(text: [u8], start: Int, end: Int) -> Refusal? {
  if index_refusal(text, start) is some(refusal) { return refusal }
  if index_refusal(text, end) is some(refusal) { return refusal }
  if place_of(text, end) < place_of(text, start) { :ends_before_start } else { none }
}

// How many characters come before the place that `index` stands for.
pub spec fn place_of(text: [u8], index: Int) -> Int {
  if index < 0 { length_of(text) + index } else { index }
}

// The offset of an index that isn't refused.
pub spec fn offset_of(text: [u8], index: Int) -> Int {
  chars.size_of_first(text, place_of(text, index))
}

// ## Trimming

// What's left of `text` once no white space can be taken off either end.
pub spec fn trimmed(text: [u8]) -> [u8] {
  decreases text.size

  if text.size == 0 { return text }
  if is_white_space(text[0]) { return trimmed(text[1..]) }
  if is_white_space(text[text.size - 1]) { trimmed(text[..text.size - 1]) } else { text }
}

// In UTF-8, these bytes are never part of another character.
pub spec fn is_white_space(byte: u8) -> Bool { byte == 32 or 9 <= byte <= 13 }

// Whether the bytes from `start` up to `end` are all white space.
pub spec fn is_blank(text: [u8], start: Int, end: Int) -> Bool {
  0 <= start <= end <= text.size and every at in start..end { is_white_space(text[at]) }
}

// ## Comparing and searching

pub spec fn order_of(text: [u8], other: [u8]) -> Int {
  if text == other { 0 } else if text.less(other) { -1 } else { 1 }
}

pub spec fn is_first_match(found: Size?, text: [u8], needle: [u8], start: Int) -> Bool {
  match found {
    some(at) => start <= at and appears_at(text, needle, at) and is_absent(text, needle, start, at)
    none => is_absent(text, needle, start, text.size + 1)
  }
}

// Whether `found` is the index of the match that a search by offsets would give.
pub spec fn is_first_match_by_index(found: Size?, text: [u8], needle: [u8], start: Int) -> Bool {
  first = offset_of(text, start)
  index = found else return is_absent(text, needle, first, text.size + 1)
  at = offset_of(text, index)
  first <= at and appears_at(text, needle, at) and is_absent(text, needle, first, at)
}

// Whether no match begins at an offset from `start` up to `end`.
pub spec fn is_absent(text: [u8], needle: [u8], start: Int, end: Int) -> Bool {
  every at in start..end { not appears_at(text, needle, at) }
}

// ## Memory

// How many bytes of text the string keeps alive outside its value, and of room for a rope's
// appends. It counts any end that was cut off a buffer. It leaves out a tree's branches, and a
// buffer's counts and the capacity that it has never used, which test/memory.stet measures.
pub spec fn Strand.kept_alive(self) -> Int {
  // No string, however it was cut, keeps a much larger one alive.
  claim result <= 4 * @content().size + 2048

  match @storage {
    :inline(_) => 0
    :flat(buffer) => buffer.peak_size
    :slice(part) => part.kept_alive()
    :rope(joined) => joined.kept_alive()
  }
}

// How many leaves and branches of a tree the string keeps alive. Each takes some memory of its own,
// and some time when the string is read through.
pub spec fn Strand.nodes(self) -> Int {
  // They go by the string's size, and not by how many edits it's had.
  claim result <= 1 + @content().size / 100

  if @storage is :rope(joined) { joined.nodes() } else { 0 }
}
