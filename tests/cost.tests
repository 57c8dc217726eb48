// Checks how much a call copies, which no claim can see.
import random
import sim

import ../strand { Strand }

// This is room for a few leaves, and for a few paths down a tree.
const most_for_a_join = 64 << 10

const largest_piece = 4 << 20

// Returns a size of any magnitude up to `limit`.
fn random_size(edit rng: random.Rng, limit: Int) -> Int { rng.below(limit + 1) >> rng.below(16) }

// Returns a flat string, or one that's made from `one` and `other` by some call.
fn random_string(edit rng: random.Rng, one: Strand, other: Strand) -> Strand {
  var string = copy one
  match if one.size() > 4 * largest_piece { 0 } else { rng.below(9) } {
    0 | 1 | 2 => {
      start = rng.below(one.size() + 1) >> rng.below(3)
      end = one.size() - (rng.below(one.size() - start + 1) >> rng.below(3))
      string = one.slice([0, start, start][rng.below(3)], [end, end, one.size()][rng.below(3)])
    }
    3 | 4 => string.append(other)
    5 => string = Strand("x".repeat(largest_piece >> rng.below(4)))
    6 => for _ in 0..rng.below(100) {
      piece = Strand("y".repeat(random_size(edit rng, 20_000)))
      if rng.below(2) == 0 { string.append(piece) } else { string.prepend(piece) }
    }
    7 => string = Strand("z".repeat(random_size(edit rng, largest_piece)))
    else => string.flatten()
  }

  string
}

// The operands are kept, so a join that was slow here would be just as slow every time.
test "a join copies little, however large its strings are and however they were made" (seed: u64) {
  set_time_limit(120s)
  var rng = random.new(seed)
  var strings = List.filled_by(4, _ => Strand("-".repeat(largest_piece / 4)))
  for _ in 0..40 {
    string = random_string(edit rng, strings[rng.below(4)], strings[rng.below(4)])
    pieces = [1, 70, 500, 3000].map(size => Strand("+".repeat(size)))
    for other in strings + pieces {
      var appended = copy string, prepended = copy string
      expect sim.bytes_allocated(() => appended.append(other)) <= most_for_a_join
      expect sim.bytes_allocated(() => prepended.prepend(other)) <= most_for_a_join
    }

    strings[rng.below(4)] = string
  }
}
