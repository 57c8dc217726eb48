// Checks how much a call copies, which no claim can see.
import random
import sim

import ../strand { Strand }

// This is room for a few leaves, and for a few paths down a tree.
const most_for_a_join = 64 << 10

const largest_piece = 4 << 20

// Returns a size of any magnitude up to `limit`.
fn random_size(edit rng: random.Rng, limit: Int) -> Int { rng.below(limit + 1) >> rng.below(16) }

// Returns a flat string, or one that's made from `one` and `other` by some call.
fn random_string(edit rng: random.Rng, one: Strand, other: Strand) -> Strand {
  var string = copy one
  match if one.size() > 4 * largest_piece { 0 } else { rng.below(9) } {
    0 | 1 | 2 => {
      start = rng.below(one.size() + 1) >> rng.below(3)
      end = one.size() - (rng.below(one.size() - start + 1) >> rng.below(3))
      string = one.slice([0, start, start][rng.below(3)], [end, end, one.size()][rng.below(3)])
    }
    3 | 4 => string.append(other)
    5 => string = Strand("x".repeat(largest_piece >> rng.below(4)))
    6 => for _ in 0..rng.below(100) {
      piece = Strand("y".repeat(random_size(edit rng, 20_000)))
      if rng.below(2) == 0 { string.append(piece) } else { string.prepend(piece) }
    }
    7 => string = Strand("z".repeat(random_size(edit rng, largest_piece)))
    else => string.flatten()
  }

  string
}

// The operands are kept, so a join that was slow here would be just as slow every time.
test "a join copies little, however large its strings are and however they were made" (seed: u64) {
  set_time_limit(120s)
  var rng = random.new(seed)
  var strings = List.filled_by(4, _ => Strand("-".repeat(largest_piece / 4)))
  for _ in 0..40 {
    string = random_string(edit rng, strings[rng.below(4)], strings[rng.below(4)])
    pieces = [1, 70, 500, 3000].map(size => Strand("+".repeat(size)))
    for other in strings + pieces {
      var appended = copy string, prepended = copy string
      expect sim.bytes_allocated(() => appended.append(other)) <= most_for_a_join
      expect sim.bytes_allocated(() => prepended.prepend(other)) <= most_for_a_join
    }

    strings[rng.below(4)] = string
  }
}

// Appends, cuts the end or flattens, and does the same to `text`. Returns how much it allocated.
fn work_at_the_end(edit rng: random.Rng, edit string: Strand, edit text: Text, most: Int) -> Int {
  size = random_size(edit rng, most)
  match rng.below(7) {
    0 | 1 => {
      piece = Strand(["y", "é", "y "][rng.below(3)].repeat(size))
      text.add(piece.text())
      sim.bytes_allocated(() => string.append(piece))
    }
    2 => {
      text.truncate(text.first_bytes(text.size - size).size)
      sim.bytes_allocated(() => { string = string.slice(0, text.size) })
    }
    3 => {
      _ = text.pop()
      sim.bytes_allocated(() => { string = string.slice_by_index(0, -1) })
    }
    4 => {
      text.truncate(text.trim_end().size)
      sim.bytes_allocated(() => { string = string.trim() })
    }
    else => sim.bytes_allocated(() => string.flatten())
  }
}

test "appends, cuts of the end and flattenings copy little, in any order" (seed: u64) {
  set_time_limit(120s)
  var rng = random.new(seed), text = "x".repeat(1_000_000), string = Strand(text), allocated = 0
  most = [4, 100, 5000][rng.below(3)]
  for _ in 0..300 {
    allocated += work_at_the_end(edit rng, edit string, edit text, most)
  }

  // The buffer doubles once. Copying it for even a few of the flattenings would come to more.
  expect allocated < 4_000_000
  expect string.text() == text and string.length() == text.char_count()
}
