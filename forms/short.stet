// The inline form: a string that's short enough to live inside the value, with no allocation.

// With its size and the tag of its form, this fills the 32 bytes that a slice needs anyway.
pub const capacity = 30

pub type Short { size: u8, buffer: [u8; capacity] } where size <= capacity
  tested claim is_utf8(@buffer[..@size])

pub fn Short.of(text: Str) -> Short {
  require text.size <= capacity
  tested claim result.bytes() == text.bytes

  var buffer = [u8(0); capacity]
  buffer[..text.size].copy_from(text.bytes)
  Short { size: u8(text.size), buffer }
}

pub fn Short.bytes(self) -> [u8] { @buffer[..@size] }

pub fn Short.str(self) -> Str {
  @bytes().utf8() else panic("a Short is made of whole strings")
}

pub fn Short.append(edit self, piece: Str) {
  require @size + piece.size <= capacity
  tested claim @bytes() == (old self).bytes() + piece.bytes

  @buffer[@size..@size + piece.size].copy_from(piece.bytes)
  @size += u8(piece.size)
}
