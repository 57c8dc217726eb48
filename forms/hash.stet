// XXH64 for a string of under 16 bytes. The usual code has several branches on the size, which a
// processor can't predict for a run of words. This works out every step, and picks among the
// results.

const prime1: u64 = 0x9e37_79b1_85eb_ca87
const prime2: u64 = 0xc2b2_ae3d_27d4_eb4f
const prime3: u64 = 0x1656_67b1_9e37_79f9
const prime4: u64 = 0x85eb_ca77_c2b2_ae63
const prime5: u64 = 0x27d4_eb2f_1656_67c5

// Returns the hash of the first `size` bytes of two little-endian words.
pub inline fn of_words(low: u64, high: u64, size: Size, seed: u64) -> u64 {
  require size < 16

  start = seed +% prime5 +% u64(size)
  lane = (low *% prime2).rotate_left(31) *% prime1
  after_eight = pick(size & 8 != 0, (start ^ lane).rotate_left(27) *% prime1 +% prime4, start)
  rest = pick(size & 8 != 0, high, low)

  half = (rest & 0xffff_ffff) *% prime1
  after_four =
    pick(size & 4 != 0, (after_eight ^ half).rotate_left(23) *% prime2 +% prime3, after_eight)
  bytes = rest >> (8 * (size & 4))

  after_one = add_byte(after_four, bytes)
  after_two = add_byte(after_one, bytes >> 8)
  after_three = add_byte(after_two, bytes >> 16)
  var hash = [after_four, after_one, after_two, after_three][size & 3]

  hash = (hash ^ (hash >> 33)) *% prime2
  hash = (hash ^ (hash >> 29)) *% prime3
  hash ^ (hash >> 32)
}

inline fn add_byte(hash: u64, bytes: u64) -> u64 {
  (hash ^ ((bytes & 0xff) *% prime5)).rotate_left(11) *% prime1
}

inline fn pick(condition: Bool, yes: u64, no: u64) -> u64 { [no, yes][Int(condition)] }
