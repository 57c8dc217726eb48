// Runs each kind of loop a million times in a built program, and checks its text. Scripts aren't
// optimized, so the slowest takes about 6 s. One that copied its string at every step would move
// terabytes.
import random
import xxh

import ../machine { Machine }
import ../strand { Refusal, Strand }
import ./support/measure { Failed }

const steps = 1_000_000
const word = "héllo, "
const time_limit = 20s

fn repeat(name: Str, is_right: fn(Int) -> Bool fails Refusal) {
  start = Clock.monotonic()
  for done in 0..steps {
    if not is_right(done) {
      fail Failed { why: "{name}: a wrong answer after {done} steps" }
    }

    if done % 1000 == 0 and Clock.monotonic() - start > time_limit {
      fail Failed { why: "{name}: only {done} steps in {time_limit}" }
    }
  }
}

fn check(name: Str, step: fn(edit Strand) fails Refusal) {
  var string = Strand()
  repeat(name, _ => {
    step(edit string)
    true
  })

  expected = word.repeat(steps)
  if string.text() != expected or string != Strand(expected) {
    fail Failed { why: "{name}: wrong text" }
  }

  if string.hash() != xxh.xxh64(expected, 0) or string.find(Strand(",,")) is not none {
    fail Failed { why: "{name}: wrong hash or match" }
  }
}

// `string` is "é日😀a" a million times, less `skipped` characters, 0 or 1, at each end.
fn check_reads(name: Str, string: Strand, skipped: Int) {
  length = 4 * steps - 2 * skipped
  if string.length() != length
      or string.index_to_offset(3_000_002) != [7_500_005, 7_500_007][skipped]
      or string.char_at_index(3_000_002) != ['😀', 'a'][skipped] {
    fail Failed { why: "{name}: wrong length, offset or character" }
  }

  var rng = random.new(1)
  repeat(name, _ => {
    index = rng.below(length)
    (words, place) = ((index + skipped) / 4, (index + skipped) % 4)
    at = 10 * words + [0, 2, 5, 9][place] - 2 * skipped
    string.char_at_index(index) == ['é', '日', '😀', 'a'][place]
      and string.index_to_offset(index - length) == at
      and string.offset_to_index(at) == index
  })
}

fn check_indexes() {
  piece = Strand("é日😀a")
  var joined = Strand(), flattened = Strand()
  repeat("append and count", done => {
    joined.append(piece)
    joined.length() == 4 * (done + 1) and joined.char_at_index(-1) == 'a'
  })

  repeat("append, flatten and count", done => {
    flattened.append(piece)
    flattened.flatten()
    flattened.length() == 4 * (done + 1) and flattened.char_at_index(-1) == 'a'
  })

  for (name, string) in [("rope", joined), ("flat", Strand("é日😀a".repeat(steps)))] {
    check_reads("read a {name} string", string, 0)
    check_reads("read part of a {name} string", string.slice_by_index(1, -1), 1)
    repeat("cut, join and count a {name} string", done => {
      fresh = string.slice_by_index(done, -1).join(piece)
      fresh.length() == 4 * steps - done + 3 and fresh.char_at_index(2 * steps - done) == 'é'
    })
  }
}

fn check_indexes_on_the_machine() {
  var machine = Machine.new()
  (text, piece, last) = (machine.new_string(), machine.new_string("é日😀a"), machine.new_string())
  length = machine.new_number()
  machine.emit(:join(text, text, piece))
  machine.emit(:length(length, text))
  machine.emit(:char_at_index(last, text, machine.new_number(-1)))
  repeat("append and count on the machine", done => {
    machine.rewind()
    machine.run() catch fault { panic("{fault}") }
    machine.number(length) == 4 * (done + 1) and machine.string(last) == Strand("a")
  })
}

fn main() {
  piece = Strand(word)
  check("append", string => string.append(piece))
  check("prepend", string => string.prepend(piece))
  check("append and flatten", string => {
    string.append(piece)
    string.flatten()
  })

  var kept = Strand()
  check("keep a copy, append and search", string => {
    kept = string
    string.append(piece)
    if string.find(piece, kept.size()) != kept.size() { panic("the new piece wasn't found") }
  })

  // This slice starts and ends partway through a large piece.
  large = Strand("x".repeat(16 << 20))
  (prefix, line) = (large.join(large).join(large).slice(13 << 20, 35 << 20), Strand(word.repeat(9)))
  check("join to the same slice", string => {
    joined = prefix.join(line)
    string.append(joined.slice(joined.size() - word.size, joined.size()))
  })

  // This is how a simple compiler writes `text = text + word`, by way of a temporary.
  var machine = Machine.new()
  (text, sum, more) = (machine.new_string(), machine.new_string(), machine.new_string(word))
  machine.emit(:join(sum, text, more))
  machine.emit(:copy_string(text, sum))
  check("append on the machine", string => {
    machine.rewind()
    machine.run() catch fault { panic("{fault}") }
    string = copy machine.string(text)
  })

  check_indexes()
  check_indexes_on_the_machine()
}
