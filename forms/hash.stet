// XXH64 for a string of under 16 bytes. The usual code has several branches on the size, which a
// processor can't predict for a run of words. This works out every step, and picks among the
// results.

import xxh

const prime1: u64 = 0x9e37_79b1_85eb_ca87
const prime2: u64 = 0xc2b2_ae3d_27d4_eb4f
const prime3: u64 = 0x1656_67b1_9e37_79f9
const prime4: u64 = 0x85eb_ca77_c2b2_ae63
const prime5: u64 = 0x27d4_eb2f_1656_67c5

// Returns the hash of the first `size` bytes of two little-endian words.
pub inline fn of_words(low: u64, high: u64, size: Size, seed: u64) -> u64 {
  require size < 16
  claim result == by_steps(low, high, size, seed)

  start = seed +% prime5 +% u64(size)
  after_eight = pick(size & 8 != 0, add_eight(start, low), start)
  rest = pick(size & 8 != 0, high, low)
  after_four = pick(size & 4 != 0, add_four(after_eight, rest), after_eight)
  bytes = rest >> (8 * (size & 4))

  // Each pick stands for one of the branches in `by_steps`.
  proof {
    prove after_eight == if size >= 8 { with_eight(start, low) } else { start }
    prove rest == if size >= 8 { high } else { low }
    prove after_four
      == if size % 8 >= 4 { with_four(after_eight, rest & 0xffff_ffff) } else { after_eight }
    prove bytes == if size % 8 >= 4 { rest >> 32 } else { rest }
  }

  mix(add_bytes(after_four, bytes, size & 3))
}

// Each step has its own claim, so that the proof above needn't look at any of their arithmetic.
inline fn add_eight(hash: u64, word: u64) -> u64 {
  claim result == with_eight(hash, word)

  lane = (word *% prime2).rotate_left(31) *% prime1
  proof {
    rotates(word *% prime2)
    rotates(hash ^ lane)
  }

  (hash ^ lane).rotate_left(27) *% prime1 +% prime4
}

inline fn add_four(hash: u64, bytes: u64) -> u64 {
  claim result == with_four(hash, bytes & 0xffff_ffff)

  half = (bytes & 0xffff_ffff) *% prime1
  proof rotates(hash ^ half)
  (hash ^ half).rotate_left(23) *% prime2 +% prime3
}

inline fn add_bytes(hash: u64, bytes: u64, count: Size) -> u64 {
  require count < 4
  claim result == with_bytes(hash, bytes, count)

  after_one = add_byte(hash, bytes)
  after_two = add_byte(after_one, bytes >> 8)
  after_three = add_byte(after_two, bytes >> 16)
  [hash, after_one, after_two, after_three][count]
}

inline fn add_byte(hash: u64, bytes: u64) -> u64 {
  claim result == with_byte(hash, bytes & 0xff)

  proof rotates(hash ^ ((bytes & 0xff) *% prime5))
  (hash ^ ((bytes & 0xff) *% prime5)).rotate_left(11) *% prime1
}

inline fn mix(hash: u64) -> u64 {
  claim result == mixed(hash)

  once = (hash ^ (hash >> 33)) *% prime2
  twice = (once ^ (once >> 29)) *% prime3
  twice ^ (twice >> 32)
}

inline fn pick(condition: Bool, yes: u64, no: u64) -> u64 { [no, yes][Int(condition)] }

// The rest is proof. These are XXH64's steps, written as xxh's own specification has them.

spec fn rotated(word: u64, bits: Int) -> u64 {
  require 0 < bits < 64

  (word <<% bits) | (word >> (64 - bits))
}

proof fn rotates(word: u64) {
  claim word.rotate_left(11) == rotated(word, 11) and word.rotate_left(23) == rotated(word, 23)
  claim word.rotate_left(27) == rotated(word, 27) and word.rotate_left(31) == rotated(word, 31)
}

spec fn with_eight(hash: u64, word: u64) -> u64 {
  rotated(hash ^ (rotated(word *% prime2, 31) *% prime1), 27) *% prime1 +% prime4
}

spec fn with_four(hash: u64, word: u64) -> u64 {
  rotated(hash ^ (word *% prime1), 23) *% prime2 +% prime3
}

spec fn with_byte(hash: u64, byte: u64) -> u64 { rotated(hash ^ (byte *% prime5), 11) *% prime1 }

spec fn with_bytes(start: u64, bytes: u64, count: Int) -> u64 {
  var hash = start
  if count >= 1 { hash = with_byte(hash, bytes & 0xff) }
  if count >= 2 { hash = with_byte(hash, (bytes >> 8) & 0xff) }
  if count >= 3 { hash = with_byte(hash, (bytes >> 16) & 0xff) }
  hash
}

spec fn mixed(hash: u64) -> u64 {
  once = (hash ^ (hash >> 33)) *% prime2
  twice = (once ^ (once >> 29)) *% prime3
  twice ^ (twice >> 32)
}

pub spec fn by_steps(low: u64, high: u64, size: Int, seed: u64) -> u64 {
  require 0 <= size < 16

  var hash = seed +% prime5 +% u64(size), rest = low
  if size >= 8 { (hash, rest) = (with_eight(hash, low), high) }
  if size % 8 >= 4 {
    (hash, rest) = (with_four(hash, rest & 0xffff_ffff), rest >> 32)
  }

  mixed(with_bytes(hash, rest, size % 4))
}

spec fn by_bytes(text: [u8], seed: u64) -> u64 {
  require text.size < 16

  var hash = seed +% prime5 +% u64(text.size)
  if text.size >= 8 { hash = with_eight(hash, text.load_le64(0)) }
  if text.size % 8 >= 4 {
    hash = with_four(hash, u64(text.load_le32(text.size / 8 * 8)))
  }

  at = text.size / 4 * 4
  if text.size % 4 >= 1 { hash = with_byte(hash, u64(text[at])) }
  if text.size % 4 >= 2 { hash = with_byte(hash, u64(text[at + 1])) }
  if text.size % 4 >= 3 { hash = with_byte(hash, u64(text[at + 2])) }
  mixed(hash)
}

// This gets a short proof of its own for each size. One proof by cases takes a very long search.
proof fn agrees_at<size>(text: [u8], seed: u64) {
  claim if text.size == size { by_bytes(text, seed) == xxh.xxh64_spec(text, seed) }
}

proof fn by_bytes_is_xxh64(text: [u8], seed: u64) {
  require text.size < 16
  claim by_bytes(text, seed) == xxh.xxh64_spec(text, seed)

  // These are all the sizes that the text can have.
  agrees_at<0>(text, seed)
  agrees_at<1>(text, seed)
  agrees_at<2>(text, seed)
  agrees_at<3>(text, seed)
  agrees_at<4>(text, seed)
  agrees_at<5>(text, seed)
  agrees_at<6>(text, seed)
  agrees_at<7>(text, seed)
  agrees_at<8>(text, seed)
  agrees_at<9>(text, seed)
  agrees_at<10>(text, seed)
  agrees_at<11>(text, seed)
  agrees_at<12>(text, seed)
  agrees_at<13>(text, seed)
  agrees_at<14>(text, seed)
  agrees_at<15>(text, seed)
}

// The steps on two words give the XXH64 of the bytes that they were loaded from.
pub proof fn is_xxh64(buffer: [u8], size: Int, seed: u64) {
  require 0 <= size < 16 <= buffer.size <= 256
  claim by_steps(buffer.load_le64(0), buffer.load_le64(8), size, seed)
    == xxh.xxh64_spec(buffer[..size], seed)

  (low, high) = (buffer.load_le64(0), buffer.load_le64(8))
  text = buffer[..size]
  splits(buffer, 0)
  splits(buffer, 8)
  prove if size >= 12 { text.load_le32(8) == buffer.load_le32(8) }
  prove by_steps(low, high, size, seed) == by_bytes(text, seed)
  by_bytes_is_xxh64(text, seed)
}

proof fn splits(buffer: [u8], at: Int) {
  require 0 <= at and at + 8 <= buffer.size <= 256

  spec word = buffer.load_le64(at)
  claim word & 0xffff_ffff == buffer.load_le32(at) and word & 0xff == buffer[at]
  claim (word >> 8) & 0xff == buffer[at + 1] and (word >> 16) & 0xff == buffer[at + 2]
  claim (word >> 32) & 0xff == buffer[at + 4] and ((word >> 32) >> 8) & 0xff == buffer[at + 5]
  claim ((word >> 32) >> 16) & 0xff == buffer[at + 6]
}
