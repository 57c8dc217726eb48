// A few bytes that live inside a value, with no allocation: an inline string, or a rope's tail.

// Copying this many bytes is one instruction, and no branch depends on how many of them matter.
pub const block = 16

// The bytes after the first `size` mean nothing, and are often what a block copy left there.
pub type Short<capacity> { buffer: [u8; capacity], size: u8 } where size <= capacity
  tested claim is_utf8(@buffer[..@size])

pub fn Short.empty() -> Short<capacity> { Short { buffer: [u8(0); capacity], size: 0 } }

pub inline fn Short.of(text: Str) -> Short<capacity> {
  require text.size <= capacity
  tested claim result.bytes() == text.bytes

  var buffer = [u8(0); capacity]
  buffer[..text.size].copy_from(text.bytes)
  Short { size: u8(text.size), buffer }
}

pub fn Short.length(self) -> Size { @size }

pub fn Short.bytes(self) -> [u8] { @buffer[..@size] }

pub fn Short.str(self) -> Str {
  @bytes().utf8() else panic("a Short is made of whole strings")
}

pub inline fn Short.append<capacity, other>(edit self, piece: Short<other>) {
  require @size + piece.size <= capacity
  tested claim @bytes() == (old self).bytes() + piece.bytes()

  @buffer[@size..@size + piece.size].copy_from(piece.bytes())
  @size += piece.size
}

pub fn Short.has_room_for_block(self) -> Bool { @size <= capacity - block }

// Appends a piece of at most one block, if there's room for a whole one. Returns whether it did.
pub inline fn Short.append_block<capacity, other>(edit self, piece: Short<other>) -> Bool {
  tested claim @bytes()
    == if result { (old self).bytes() + piece.bytes() } else { (old self).bytes() }

  (at, more) = (@size, piece.size)
  if more > block or not @has_room_for_block() { return false }
  @buffer[at..at + block].copy_from(piece.buffer[..block])
  @size = at + more
  true
}

pub fn Short.clear(edit self) { @size = 0 }

// Cuts the string off at `end`, unless that's outside it or inside a character. Returns whether it
// did.
pub inline fn Short.truncate(edit self, end: Int) -> Bool {
  tested claim result == (old self).bytes().is_boundary(end)
  tested claim @bytes() == if result { (old self).bytes()[..end] } else { (old self).bytes() }

  if not 0 <= end < @size { return end == @size }
  if is_continuation(@buffer[end]) { return false }
  @size = u8(end)
  true
}

// Whether this is one of the bytes that follow the first of a character.
pub fn is_continuation(byte: u8) -> Bool { i8.wrap(byte) < -0x40 }
