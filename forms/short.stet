// A few bytes that live inside a value, with no allocation: an inline string, or a rope's tail.

import masks
import xxh

import ./hash

pub const block_size = 16

// A string of up to 16 bytes, which fits in the processor's registers. Moving one takes the same
// instructions whatever its size, so there's no branch to mispredict. The words are little-endian.
pub type Block { low: u64, high: u64, size: Int where 0 <= it <= block_size }
  claim is_utf8((@low.le_bytes()[..] + @high.le_bytes()[..])[..@size])

pub spec fn Block.bytes(self) -> [u8] { (@low.le_bytes()[..] + @high.le_bytes()[..])[..@size] }

pub inline fn Block.of_char(character: Char) -> Block {
  claim result.bytes() == "{character}".bytes

  code = u64(Int(character))
  if code < 0x80 { return Block { low: code, high: 0, size: 1 } }

  // These are the groups of six bits, from the highest, which each get the mark of a continuation.
  groups = (code >> 18) | ((code >> 12 & 63) << 8) | ((code >> 6 & 63) << 16) | ((code & 63) << 24)
  match character.utf8_size() {
    2 => Block { low: (groups >> 16) | 0x80c0, high: 0, size: 2 }
    3 => Block { low: (groups >> 8) | 0x80_80e0, high: 0, size: 3 }
    else => Block { low: groups | 0x8080_80f0, high: 0, size: 4 }
  }
}

// Returns the digits of a number from 0 to 99,999,999, or none for any other.
pub inline fn Block.of_number(number: Int) -> Block? {
  claim (result is none) == not 0 <= number < 100_000_000
  claim if result is some(digits) { digits.bytes() == "{number}".bytes }

  if not 0 <= number < 100_000_000 { return none }

  ones = eight_digits(u64(number / 10_000), u64(number % 10_000))
  zeros = (ones | (1 << 56)).trailing_zeros() >> 3
  low = ((ones >> (8 * zeros)) & 0x0f0f_0f0f_0f0f_0f0f) | 0x3030_3030_3030_3030
  proof digits_spell(ones, zeros, low, number)
  Block { low, high: 0, size: 8 - zeros }
}

// Returns the digits of two numbers of four each, one in each byte. Each step splits all of the
// word's groups of digits in half, with a multiplication that divides.
inline fn eight_digits(upper: u64, lower: u64) -> u64 {
  require upper < 10_000 and lower < 10_000
  claim every k in 0..8 { byte_of(result, k) <= 9 } by bits
  claim four_digits(result, 0) == upper by bits
  claim four_digits(result, 4) == lower by bits

  fours = upper | (lower << 32)
  hundreds = ((fours * 10_486) >> 20) & 0x7f_0000_007f
  twos = hundreds | ((fours - hundreds * 100) << 16)
  tens = ((twos * 103) >> 10) & 0x000f_000f_000f_000f
  tens | ((twos - tens * 10) << 8)
}

spec fn four_digits(word: u64, first: Int) -> Int {
  require 0 <= first <= 4

  1000 * Int(byte_of(word, first))
    + 100 * Int(byte_of(word, first + 1))
    + 10 * Int(byte_of(word, first + 2))
    + Int(byte_of(word, first + 3))
}

// The number that a word's first `count` digits make.
spec fn first_digits(word: u64, count: Int) -> Int {
  require 0 <= count <= 8

  if count == 0 {
    0
  } else {
    10 * first_digits(word, count - 1) + Int(byte_of(word, count - 1))
  }
}

proof fn digits_spell(ones: u64, zeros: Int, low: u64, number: Int) {
  require every k in 0..8 { byte_of(ones, k) <= 9 }
  require number == 10_000 * four_digits(ones, 0) + four_digits(ones, 4)
  require zeros == (ones | (1 << 56)).trailing_zeros() >> 3
  require low == ((ones >> (8 * zeros)) & 0x0f0f_0f0f_0f0f_0f0f) | 0x3030_3030_3030_3030

  spec text = (low.le_bytes()[..] + u64(0).le_bytes()[..])[..8 - zeros]
  claim text == signed_decimal(number)

  prove 0 <= zeros <= 7 and (zeros == 7 or byte_of(ones, zeros) != 0)
  prove every k in 0..8 { k >= zeros or byte_of(ones, k) == 0 }
  prove every k in 0..8 - zeros { text[k] == '0' + byte_of(ones, zeros + k) } by {
    digit_at(ones, zeros, k)
  }

  prove first_digits(ones, 8) == number
  digits_read_back(ones, zeros, text)
  one_decimal(text)
}

proof fn digit_at(ones: u64, zeros: Int, k: Int) {
  require 0 <= zeros and 0 <= k and zeros + k < 8 and byte_of(ones, zeros + k) <= 9

  spec low = ((ones >> (8 * zeros)) & 0x0f0f_0f0f_0f0f_0f0f) | 0x3030_3030_3030_3030
  claim low.le_bytes()[k] == '0' + byte_of(ones, zeros + k)
}

proof fn digits_read_back(ones: u64, zeros: Int, text: [u8]) {
  require 0 <= zeros and zeros + text.size <= 8
  require every k in 0..8 {
    byte_of(ones, k) <= 9 and (k >= zeros or byte_of(ones, k) == 0)
  }

  require every k in 0..text.size { text[k] == '0' + byte_of(ones, zeros + k) }
  claim value_of_digits(text, 10) == first_digits(ones, zeros + text.size)
  decreases zeros + text.size

  if text.size > 0 {
    digits_read_back(ones, zeros, text[..text.size - 1])
  } else {
    prove every count in 0..zeros + 1 { first_digits(ones, count) == 0 }
  }
}

// The bytes after the first `used` mean nothing, and are often what a block copy left there.
pub type Short<capacity> { buffer: [u8; capacity], used: u8 } where used <= capacity
  claim is_utf8(@buffer[..@used])

pub fn Short.empty() -> Short<capacity> { Short { buffer: [u8(0); capacity], used: 0 } }

pub inline fn Short.of(text: Str) -> Short<capacity> {
  require text.size <= capacity
  claim result.bytes() == text.bytes

  var buffer = [u8(0); capacity]

  // A processor stalls if it reads a word that was just written in parts, as `append_block` would.
  if text.size == 1 {
    buffer.store_le64(0, text.bytes[0])
  } else if text.size <= 8 {
    buffer.store_le64(0, text.bytes.load_le64_padded())
  } else {
    buffer[..text.size].copy_from(text.bytes)
  }

  Short { used: u8(text.size), buffer }
}

// Returns the first `size` bytes of `text`, or none if a character doesn't start there. It's only
// for a text that can fill the whole buffer, which is quicker than copying an exact amount.
pub inline fn Short.start_of(text: Str, size: Size) -> Short<capacity>? {
  require size <= capacity < text.size
  claim (result is none) == not text.is_boundary(size)
  claim if result is some(part) { part.bytes() == text.bytes[..size] }

  if is_continuation(text.bytes[size]) { return none }
  Short { buffer: copy text.bytes[..capacity], used: u8(size) }
}

pub fn Short.size(self) -> Size { @used }

pub fn Short.bytes(self) -> [u8] { @buffer[..@used] }

pub fn Short.str(self) -> Str {
  @bytes().utf8() else panic("a Short is made of whole strings")
}

pub inline fn Short.append<capacity, other>(edit self, piece: Short<other>) {
  require @used + piece.used <= capacity
  claim @bytes() == (old self).bytes() + piece.bytes()

  @buffer[@used..@used + piece.used].copy_from(piece.bytes())
  @used += piece.used
}

// Appends `piece`, if there's room for a whole block. Returns whether it did.
pub inline fn Short.append_block(edit self, piece: Block) -> Bool {
  claim @bytes() == (old self).bytes() + if result { piece.bytes() } else { [] }

  at = Int(@used)
  if at > capacity - block_size { return false }
  @buffer.store_le64(at, piece.low)
  @buffer.store_le64(at + 8, piece.high)
  @used = u8(at + piece.size)
  true
}

pub inline fn Short.set(edit self, text: Block) {
  claim @bytes() == text.bytes()

  @buffer.store_le64(0, text.low)
  @buffer.store_le64(8, text.high)
  @used = u8(text.size)
}

// Returns the whole string, if it fits in a block.
pub inline fn Short.block(self) -> Block? {
  claim if result is some(text) { text.bytes() == @bytes() }

  if @used > block_size { return none }
  Block { low: @buffer.load_le64(0), high: @buffer.load_le64(8), size: @used }
}

// Returns the part from `start` up to `end`. It's none if that isn't a range of whole characters,
// and also if it can't be read as one block.
pub inline fn Short.block_slice(self, start: Int, end: Int) -> Block? {
  claim if result is some(part) { part.bytes() == @bytes()[start..end] }

  if not (0 <= start <= end <= @used and end - start <= block_size) { return none }
  if start >= capacity - block_size or is_continuation(@buffer[start]) { return none }
  if is_continuation(@buffer[end]) and end < @used { return none }
  Block { low: @buffer.load_le64(start), high: @buffer.load_le64(start + 8), size: end - start }
}

pub inline fn Short.truncate(edit self, end: Int) {
  require @is_boundary(end)
  claim @bytes() == (old self).bytes()[..end]

  @used = u8(end)
}

pub inline fn Short.is_boundary(self, at: Int) -> Bool {
  claim result == @bytes().is_boundary(at)

  if not 0 <= at <= @used { return false }
  at == capacity or not is_continuation(@buffer[at]) or at == @used
}

// Returns the part from `start` up to `end`, or none if that isn't a range of whole characters.
pub inline fn Short.slice(self, start: Int, end: Int) -> Short<capacity>? {
  claim (result is not none) == (start <= end and @is_boundary(start) and @is_boundary(end))
  claim if result is some(part) { part.bytes() == @bytes()[start..end] }

  if not (start <= end and @is_boundary(start) and @is_boundary(end)) { return none }
  var part = Short { buffer: [u8(0); capacity], used: u8(end - start) }
  if end - start <= 2 * block_size and start <= capacity - 2 * block_size {
    part.buffer[..2 * block_size].copy_from(@buffer[start..start + 2 * block_size])
  } else {
    part.buffer[..end - start].copy_from(@buffer[start..end])
  }

  part
}

// Returns the first offset, from `start` on, that holds `byte`.
pub inline fn Short.find(self, byte: u8, start: Size) -> Size? {
  require start <= @used
  claim result == @bytes()[start..].find(byte).map(offset => start + offset)

  var at = start
  loop {
    // The last window starts early, so that it stays inside the buffer.
    window = min(at, capacity - 32)
    matches = masks.bitmask_x32(lane => @buffer[window + lane] == byte)
    at = min(at + (u64(matches) >> (at - window)).trailing_zeros(), window + 32)
    if at >= @used { return none }
    if at < window + 32 { return at }
  }
}

// Returns the XXH64 hash of a string of under 16 bytes, or none for a longer one.
pub inline fn Short.quick_hash(self, seed: u64) -> u64? {
  claim if result is some(hashed) { hashed == xxh.xxh64_spec(@bytes(), seed) }

  if @used >= 16 { return none }
  proof hash.is_xxh64(@buffer, @used, seed)
  hash.of_words(@buffer.load_le64(0), @buffer.load_le64(8), @used, seed)
}

// Returns how many of their first eight bytes agree, counting those that mean nothing.
inline fn Short.agreement(self, other: Short<capacity>) -> Int {
  (@buffer.load_le64(0) ^ other.buffer.load_le64(0)).trailing_zeros() >> 3
}

pub inline fn Short.equals(self, other: Short<capacity>) -> Bool {
  claim result == (@bytes() == other.bytes())

  agreement = @agreement(other)
  if agreement < 8 { return (@used == other.used) & (agreement >= @used) }
  @bytes() == other.bytes()
}

// Returns -1, 0 or 1 as this string sorts before, with or after `other`.
pub inline fn Short.compare(self, other: Short<capacity>) -> Int {
  claim (result == 0) == (@bytes() == other.bytes())
  claim result == 0 or result == if @bytes().less(other.bytes()) { -1 } else { 1 }

  if @quick_compare(other) is some(order) { return order }
  shared_size = Int(min(@used, other.used))
  var same = 0
  while same < shared_size {
    // The buffers agree up to `same`, which may be past the end of either string.
    invariant 0 <= same <= capacity and @buffer[..same] == other.buffer[..same]

    // The last window starts early, so that it stays inside the buffer.
    window = min(same, capacity - 16)
    matches = masks.bitmask_x16(lane => @buffer[window + lane] == other.buffer[window + lane])
    same = window + (~u32(matches)).trailing_zeros()
    if same < window + 16 { break }
  }

  proof less_past(@bytes(), other.bytes(), min(same, shared_size))
  if same >= shared_size { return (Int(@used) - Int(other.used)).sign() }
  2 * Int(@buffer[same] > other.buffer[same]) - 1
}

// Like `compare`, but returns none unless the first bytes differ.
pub inline fn Short.quick_compare(self, other: Short<capacity>) -> Int? {
  (ours, theirs) = (@buffer[0], other.buffer[0])
  if ours == theirs or @used == 0 or other.used == 0 { return none }
  2 * Int(ours > theirs) - 1
}

// Whether this is one of the bytes that follow the first of a character.
pub fn is_continuation(byte: u8) -> Bool { i8.wrap(byte) < -0x40 }
