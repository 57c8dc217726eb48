// Times the loops that scripts write. If a loop is linear, its time per step barely changes with
// the number of steps. Each loop returns a number, so that its work can't be optimized away.
import random

import ../machine { Machine }
import ../strand { Refusal, Strand }

const word = "héllo, "

fn report<E>(name: Str, work: fn(Int) -> Int fails E) {
  var line = name.pad_end(30)
  for steps in [100_000, 1_000_000, 4_000_000] {
    start = Clock.monotonic()
    if work(steps) <= 0 { panic("{name} did nothing") }
    nanoseconds = (Clock.monotonic() - start).float_seconds() * 1e9
    line.add((nanoseconds / F64(steps)).to_fixed(0).pad_start(10))
  }

  Console.print(line)
}

fn appended(steps: Int, each_step: fn(edit Strand) fails Refusal) -> Strand {
  piece = Strand(word)
  var string = Strand()
  for _ in 0..steps {
    string.append(piece)
    each_step(edit string)
  }

  string
}

fn append_to_text(steps: Int) -> Int {
  var text = ""
  for _ in 0..steps { text.add(word) }
  text.size
}

fn prepend(steps: Int) -> Int {
  piece = Strand(word)
  var string = Strand()
  for _ in 0..steps { string.prepend(piece) }
  string.size()
}

fn append_and_keep(steps: Int) -> Int {
  var kept = Strand()
  appended(steps, string => kept = string).size() + kept.size()
}

fn append_and_search(steps: Int) -> Int {
  needle = Strand("llo")
  var found = 0
  _ = appended(steps, string => found += string.find(needle, string.size() - word.size) else 0)
  found
}

fn append_and_count(steps: Int) -> Int {
  var total = 0
  _ = appended(steps, string => total += string.length() + Int(string.char_at_index(-1)))
  total
}

fn append_and_trim(steps: Int) -> Int { appended(steps, string => string = string.trim()).size() }

fn flatten_and_cut(edit string: Strand) {
  string.flatten()
  string = string.slice(0, string.size() - 1)
}

fn trim_again(steps: Int) -> Int {
  string = Strand("  {word.repeat(steps)}\n")
  var total = 0
  for _ in 0..steps { total += string.trim().size() }
  total
}

fn read_anywhere(string: Strand, steps: Int) -> Int {
  length = string.length()
  var total = 0, rng = random.new(1)
  for _ in 0..steps { total += Int(string.char_at_index(rng.below(length))) }
  total
}

fn insert_anywhere(steps: Int) -> Int {
  piece = Strand("x")
  var string = Strand("-".repeat(steps)), rng = random.new(1)
  for _ in 0..steps {
    at = rng.below(string.size())
    string = string.slice(0, at).join(piece).join(string.slice(at, string.size()))
  }

  string.size()
}

fn peel(steps: Int) -> Int {
  var string = Strand(word.repeat(steps))
  for _ in 1..steps { string = string.slice(word.size, string.size()) }
  string.size()
}

fn machine_loop(steps: Int) -> Int {
  var machine = Machine.new()
  (text, piece, again) = (machine.new_string(), machine.new_string(word), machine.new_label())
  (count, one, limit) = (machine.new_number(), machine.new_number(1), machine.new_number(steps))
  machine.place(again)
  machine.emit(:join(text, text, piece))
  machine.emit(:add(count, count, one))
  machine.emit(:jump_if_less(count, limit, again))
  machine.run()
  machine.string(text).size()
}

fn main() {
  Console.print("ns per step, with steps of       100,000 1,000,000 4,000,000")
  report("append to an unshared Text", append_to_text)
  report("append", steps => appended(steps, _ => {}).size())
  report("append on the machine", machine_loop)
  report("prepend", prepend)
  report("append and keep a copy", append_and_keep)
  report("append and flatten", steps => appended(steps, string => string.flatten()).size())
  report("append, flatten and cut", steps => appended(steps, flatten_and_cut).size())
  report("append and search the end", append_and_search)
  report("cut a word off the front", peel)
  report("insert anywhere", insert_anywhere)
  report("append, count and read the end", append_and_count)
  report("append and trim", append_and_trim)
  report("trim a large string", trim_again)
  report("read any index, if flat", steps => read_anywhere(Strand(word.repeat(steps)), steps))
  report("read any index of a rope", steps => read_anywhere(appended(steps, _ => {}), steps))
}
