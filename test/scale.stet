// Runs each kind of loop a million times in a built program, and checks its text. Each takes a
// fraction of a second. One that copied its string at every step would move terabytes.
import xxh

import ../machine { Machine }
import ../strand { Refusal, Strand }

const steps = 1_000_000
const word = "héllo, "
const time_limit = 20s

data Failed { why: Text }

fn check(name: Str, step: fn(edit Strand) fails Refusal) {
  start = Clock.monotonic()
  var string = Strand()
  for done in 0..steps {
    step(edit string)
    if done % 1000 == 0 and Clock.monotonic() - start > time_limit {
      fail Failed { why: "{name}: only {done} steps in {time_limit}" }
    }
  }

  expected = word.repeat(steps)
  if string.text() != expected or string != Strand(expected) {
    fail Failed { why: "{name}: wrong text" }
  }

  if string.hash() != xxh.xxh64(expected, 0) or string.find(Strand(",,")) is not none {
    fail Failed { why: "{name}: wrong hash or match" }
  }
}

fn main() {
  piece = Strand(word)
  check("append", string => string.append(piece))
  check("prepend", string => string.prepend(piece))
  check("append and flatten", string => {
    string.append(piece)
    string.flatten()
  })

  var kept = Strand()
  check("keep a copy, append and search", string => {
    kept = string
    string.append(piece)
    if string.find(piece, kept.size()) != kept.size() { panic("the new piece wasn't found") }
  })

  // This slice starts and ends partway through a large piece.
  large = Strand("x".repeat(16 << 20))
  (prefix, line) = (large.join(large).join(large).slice(13 << 20, 35 << 20), Strand(word.repeat(9)))
  check("join to the same slice", string => {
    joined = prefix.join(line)
    string.append(joined.slice(joined.size() - word.size, joined.size()))
  })

  // This is how a simple compiler writes `text = text + word`, by way of a temporary.
  var machine = Machine.new()
  (text, sum, more) = (machine.new_string(), machine.new_string(), machine.new_string(word))
  machine.emit(:join(sum, text, more))
  machine.emit(:copy_string(text, sum))
  check("append on the machine", string => {
    machine.rewind()
    machine.run() catch fault { panic("{fault}") }
    string = copy machine.string(text)
  })
}
