// A few bytes that live inside a value, with no allocation: an inline string, or a rope's tail.

import masks

// Copying this many bytes takes two moves, and no branch depends on how many of them matter.
pub const block = 16

// The bytes after the first `size` mean nothing, and are often what a block copy left there.
pub type Short<capacity> { buffer: [u8; capacity], size: u8 } where size <= capacity
  tested claim is_utf8(@buffer[..@size])

pub fn Short.empty() -> Short<capacity> { Short { buffer: [u8(0); capacity], size: 0 } }

pub inline fn Short.of(text: Str) -> Short<capacity> {
  require text.size <= capacity
  tested claim result.bytes() == text.bytes

  var buffer = [u8(0); capacity]

  // A processor stalls if it reads a word that was just written in parts, as `append_block` would.
  if text.size == 1 {
    buffer.store_le64(0, text.bytes[0])
  } else if text.size <= 8 {
    buffer.store_le64(0, text.bytes.load_le64_padded())
  } else {
    buffer[..text.size].copy_from(text.bytes)
  }

  Short { size: u8(text.size), buffer }
}

// Returns the first `size` bytes of `text`, or none if a character doesn't start there. It's only
// for a text that can fill the whole buffer, which is quicker than copying an exact amount.
pub inline fn Short.start_of(text: Str, size: Size) -> Short<capacity>? {
  require size <= capacity < text.size
  tested claim (result is none) == not text.is_boundary(size)
  tested claim if result is some(part) { part.bytes() == text.bytes[..size] }

  if is_continuation(text.bytes[size]) { return none }
  Short { buffer: copy text.bytes[..capacity], size: u8(size) }
}

pub fn Short.length(self) -> Size { @size }

pub fn Short.bytes(self) -> [u8] { @buffer[..@size] }

pub fn Short.str(self) -> Str {
  @bytes().utf8() else panic("a Short is made of whole strings")
}

pub inline fn Short.append<capacity, other>(edit self, piece: Short<other>) {
  require @size + piece.size <= capacity
  tested claim @bytes() == (old self).bytes() + piece.bytes()

  @buffer[@size..@size + piece.size].copy_from(piece.bytes())
  @size += piece.size
}

pub fn Short.has_room_for_block(self) -> Bool { @size <= capacity - block }

// Appends a piece of at most one block, if there's room for a whole one. Returns whether it did.
pub inline fn Short.append_block<capacity, other>(edit self, piece: Short<other>) -> Bool {
  tested claim @bytes()
    == if result { (old self).bytes() + piece.bytes() } else { (old self).bytes() }

  (at, more) = (@size, piece.size)
  if more > block or not @has_room_for_block() { return false }
  @buffer.store_le64(at, piece.buffer.load_le64(0))
  @buffer.store_le64(at + 8, piece.buffer.load_le64(8))
  @size = at + more
  true
}

pub inline fn Short.truncate(edit self, end: Int) {
  require @is_boundary(end)
  tested claim @bytes() == (old self).bytes()[..end]

  @size = u8(end)
}

pub inline fn Short.is_boundary(self, at: Int) -> Bool {
  tested claim result == @bytes().is_boundary(at)

  if 0 <= at < @size { not is_continuation(@buffer[at]) } else { at == @size }
}

// Returns the part from `start` up to `end`, or none if that isn't a range of whole characters.
pub inline fn Short.slice(self, start: Int, end: Int) -> Short<capacity>? {
  tested claim (result is not none) == (start <= end and @is_boundary(start) and @is_boundary(end))
  tested claim if result is some(part) { part.bytes() == @bytes()[start..end] }

  if not (start <= end and @is_boundary(start) and @is_boundary(end)) { return none }
  var part = Short { buffer: [u8(0); capacity], size: u8(end - start) }
  if end - start <= 2 * block and start <= capacity - 2 * block {
    part.buffer[..2 * block].copy_from(@buffer[start..start + 2 * block])
  } else {
    part.buffer[..end - start].copy_from(@buffer[start..end])
  }

  part
}

// Returns the first offset, from `start` on, that holds `byte`.
pub inline fn Short.find(self, byte: u8, start: Size) -> Size? {
  require start <= @size
  tested claim result == @bytes()[start..].find(byte).map(offset => start + offset)

  var at = start
  loop {
    // The last window starts early, so that it stays inside the buffer.
    window = min(at, capacity - 32)
    matches = masks.bitmask_x32(lane => @buffer[window + lane] == byte)
    at = min(at + (u64(matches) >> (at - window)).trailing_zeros(), window + 32)
    if at >= @size { return none }
    if at < window + 32 { return at }
  }
}

// Returns how many bytes of their first blocks agree, counting those that mean nothing.
inline fn Short.agreement(self, other: Short<capacity>) -> Int {
  same = masks.bitmask_x16(lane => @buffer[lane] == other.buffer[lane])
  (~u32(same)).trailing_zeros()
}

pub inline fn Short.equals(self, other: Short<capacity>) -> Bool {
  tested claim result == (@bytes() == other.bytes())

  agreement = @agreement(other)
  if agreement < block { return (@size == other.size) & (agreement >= @size) }
  @bytes() == other.bytes()
}

// Returns -1, 0 or 1 as this string sorts before, with or after `other`.
pub inline fn Short.compare(self, other: Short<capacity>) -> Int {
  tested claim (result == 0) == (@bytes() == other.bytes())
  tested claim result == 0 or result == if @bytes().less(other.bytes()) { -1 } else { 1 }

  shared_size = Int(min(@size, other.size))
  var same = @agreement(other)
  if same == block { same = @bytes().common_prefix(other.bytes()).size }
  if same >= shared_size { return (Int(@size) - Int(other.size)).sign() }
  2 * Int(@buffer[same] > other.buffer[same]) - 1
}

// Whether this is one of the bytes that follow the first of a character.
pub fn is_continuation(byte: u8) -> Bool { i8.wrap(byte) < -0x40 }
