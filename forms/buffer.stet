// The flat form: a text, with running counts of its characters so that no lookup scans far. The
// counts live and die with the text, so a slice that's copied keeps neither.

import ./chars { length_of, starts_at }

// There's a count for each this many bytes, so the counts take a 64th of the text's size.
const stride = 512

// A text keeps its memory when its end is cut off, so `peak_size` is the largest size it has had.
pub type Buffer { pub readonly text: Text, pub readonly peak_size: Size, counts: List<Size> }
  claim @counts.size == @text.size / stride and are_counts_of(@counts, @text)

  // Whoever keeps a buffer alive keeps little else with it.
  claim 512 * @counts.size <= @text.size
    and @text.size <= @peak_size
    and 7 * @peak_size <= 8 * @text.size

spec fn are_counts_of(counts: [Size], text: [u8]) -> Bool {
  counts.size * stride <= text.size
    and every index, count in counts { count == length_of(text[..(index + 1) * stride]) }
}

pub fn Buffer.of(take text: Text) -> Frozen<Buffer> {
  claim result.text == old text and result.peak_size == result.text.size

  var counts = List<Size>()
  counts.reserve_exact(text.size / stride)
  extend_counts(edit counts, text)
  Frozen.of(Buffer { peak_size: text.size, text, counts })
}

// Whether the buffer is worth keeping for just its first `kept` bytes. If it isn't, an eighth of it
// has been cut off, so copying them takes time by what was cut.
pub fn Buffer.can_keep(self, kept: Size) -> Bool { 8 * kept >= 7 * @peak_size }

pub fn Buffer.add(edit self, piece: Str) {
  claim @text.bytes == (old @text).bytes + piece.bytes

  @replace_end(@text.size, piece)
}

// Keeps the first `kept` bytes, and adds `piece` after them. This only counts what's new, so it
// takes no longer for a large buffer.
pub fn Buffer.replace_end(edit self, kept: Size, piece: Str) {
  proved require @text.is_boundary(kept) and @can_keep(kept)
  claim @text.bytes == (old @text).bytes[..kept] + piece.bytes
  claim @peak_size == max(old @peak_size, @text.size)

  @text.truncate(kept)
  @text.add(piece)
  @peak_size = max(@peak_size, @text.size)
  @counts.truncate(kept / stride)
  extend_counts(edit @counts, @text)
}

fn extend_counts(edit counts: List<Size>, text: [u8]) {
  proved require are_counts_of(counts, text)
  claim counts.size == text.size / stride and are_counts_of(counts, text)

  for strides in counts.size..text.size / stride {
    invariant counts.size == strides and are_counts_of(counts, text)

    start = strides * stride
    counts.push(count_in(counts, strides) + chars.count(text[start..start + stride]))
  }
}

// How many characters start in the first `strides` strides.
inline fn count_in(counts: [Size], strides: Size) -> Size {
  proved require strides <= counts.size

  if strides == 0 { 0 } else { counts[strides - 1] }
}

pub fn Buffer.chars_before(self, at: Size) -> Size {
  proved require at <= @text.size
  claim result == length_of(@text.bytes[..at])

  strides = at / stride
  count_in(@counts, strides) + chars.count(@text.bytes[strides * stride..at])
}

// Returns the offset of the character with this index.
pub fn Buffer.char_start(self, index: Size) -> Size {
  proved require index < length_of(@text)
  claim starts_at(@text, index, result)

  strides = @counts.partition_point(count => count <= index)
  start = strides * stride
  start + chars.char_start(@text.bytes[start..], index - count_in(@counts, strides))
}
