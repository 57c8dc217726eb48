// The sliced form: a range of a buffer that other strings may share.

import ./buffer { Buffer }
import ./chars { length_of, starts_at }

// A view keeps its whole buffer alive, so the buffer may be at most this many times its size.
pub const max_waste = 4

pub type View { buffer: Frozen<Buffer>, start: Size, end: Size }
  where start <= end <= buffer.text.size
  // No view keeps more than four times its own text alive, or has half of a character.
  claim @buffer.peak_size <= 4 * (@end - @start)
  claim @buffer.text.is_boundary(@start) and @buffer.text.is_boundary(@end)

pub spec fn View.content(self) -> [u8] { @buffer.text.bytes[@start..@end] }

pub spec fn View.kept_alive(self) -> Int { @buffer.peak_size }

// Returns a view of all of `buffer`.
pub fn View.of(take buffer: Frozen<Buffer>) -> View {
  claim result.content() == (old buffer).text.bytes

  View { start: 0, end: buffer.text.size, buffer }
}

pub fn View.size(self) -> Size { @end - @start }

pub fn View.str(self) -> Str { @buffer.text[@start..@end] }

pub fn View.chars_before(self, at: Size) -> Size {
  proved require at <= @size()
  claim result == length_of(@content()[..at])

  @buffer.chars_before(@start + at) - @buffer.chars_before(@start)
}

// Returns the offset of the character with this index.
pub fn View.char_start(self, index: Size) -> Size {
  proved require index < length_of(@content())
  claim starts_at(@content(), index, result)

  @buffer.char_start(@buffer.chars_before(@start) + index) - @start
}

// How much text the view keeps alive besides its own.
pub fn View.waste(self) -> Size {
  claim result == @kept_alive() - @content().size

  @buffer.peak_size - @size()
}

// Returns the buffer, if the view covers all of it.
pub fn View.whole_buffer(self) -> Frozen<Buffer>? {
  if @size() == @buffer.text.size { @buffer } else { none }
}

// Returns the buffer, if the view starts where that does.
pub fn View.buffer_if_prefix(self) -> Frozen<Buffer>? {
  if @start == 0 { @buffer } else { none }
}

// Whether a part of this size is too small to borrow. It's measured against the buffer and not
// against this view, or a chain of slices could shrink to nothing and still hold it.
pub fn View.is_tiny(self, size: Size) -> Bool { size * max_waste < @buffer.peak_size }

// Borrows a large part of the buffer, and copies a tiny one.
pub fn View.slice(self, start: Size, end: Size) -> View {
  require start <= end <= @size()
  require @str().is_boundary(start) and @str().is_boundary(end)
  claim result.content() == @content()[start..end]

  if @is_tiny(end - start) { return View.of(Buffer.of(copy @str()[start..end])) }

  View { buffer: @buffer, start: @start + start, end: @start + end }
}
