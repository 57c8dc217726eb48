// The loops behind `find`, which search a string where it lies.

part of strand

fn Strand.find_any(self, needle: Strand, start: Int) -> Size? fails Refusal {
  claim succeeds == @content().is_boundary(start)
  claim if succeeds { is_first_match(result, @content(), needle.content(), start) }
  claim if fails refusal { offset_refusal(@content(), start) == refusal }

  if needle.only_byte() is some(byte) and 0 <= start < @size() { return @find_byte(byte, start) }

  first = @check_offset(start)
  if needle.size() > @size() - first { return none }
  if needle.size() == 0 { return first }
  if needle.storage is :inline(small) { return @find_bytes(small.bytes(), first) }
  if needle.flat_text() is some(text) { return @find_bytes(text, first) }
  @find_bytes(needle.text(), first)
}

inline fn Strand.only_byte(self) -> u8? {
  if @storage is :inline(small) and small.bytes() is [byte] { byte } else { none }
}

inline fn Strand.find_byte(self, byte: u8, start: Size) -> Size? fails Refusal {
  proved require start < @content().size
  claim if @content().is_boundary(start) { succeeds } else { fails :inside_character(start) }
  claim if succeeds { is_first_match(result, @content(), [byte], start) }

  var at = start
  while at < @size() {
    decreases @size() - at

    run = @run_at(at)
    if at == start and is_continuation(run[0]) { fail :inside_character(start) }
    if first_index(run, byte) is some(offset) { return at + offset }
    at += run.size
  }

  none
}

// Most matches are within a line of text, and that much is searched with no branch to mispredict.
inline fn first_index(run: [u8], byte: u8) -> Int? {
  claim result == run.find(byte)

  if run.size < 64 { return run.find(byte) }
  matches = masks.bitmask_x64(lane => run[lane] == byte)
  if matches != 0 { return matches.trailing_zeros() }
  64 + (try run[64..].find(byte))
}

// Searches spans that overlap by one byte less than the needle, so that no match is missed. Each
// but the last is at least twice as long as the needle, which keeps the total work linear.
fn Strand.find_bytes(self, needle: [u8], start: Size) -> Size? {
  require needle.size > 0
  claim is_first_match(result, @content(), needle, start)

  var at = start, seam = List<u8>()
  while at + needle.size <= @size() {
    invariant start <= at and is_absent(@content(), needle, start, at)
    decreases @size() - at

    least = min(2 * needle.size, @size() - at)
    run = @run_at(at)
    if run.size < least { @copy_bytes(at, at + least, edit seam) }
    span: [u8] = if run.size < least { seam } else { run }
    if span.find_bytes(needle) is some(offset) { return at + offset }
    at += span.size - needle.size + 1
  }

  none
}

// Sets `out` to the bytes from `start` up to `end`, which needn't be whole characters.
fn Strand.copy_bytes(self, start: Size, end: Size, edit out: List<u8>) {
  require start <= end <= @size()
  claim out == @content()[start..end]

  out.clear()
  while start + out.size < end {
    decreases end - out.size

    at = start + out.size
    out.extend(@run_at(at).first_items(end - at))
  }
}
