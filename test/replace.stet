// Replaces every match in a large string that was made directly from one text, and measures the
// time and the memory. Scripts aren't optimized, so each time is held to that of the same work on a
// string that was built by appends.
import ../machine { Machine }
import ../strand { Strand }
import ./support/measure { Failed, check_peak, time_used }
import ./support/strings { appended }

const words = "the quick brown fox "

fn replaced(string: Strand, at: Int, size: Int, piece: Strand) -> Strand {
  string.slice(0, at).join(piece).join(string.slice(at + size, string.size()))
}

// Searches on from the last match.
fn replace_forwards(edit string: Strand, match_text: Str, new_text: Str) {
  (needle, piece) = (Strand(match_text), Strand(new_text))
  var from = 0
  while string.find(needle, from) is some(at) {
    string = replaced(string, at, needle.size(), piece)
    from = at + piece.size()
  }
}

fn time_to_search(string: Strand, needle: Str) -> Duration {
  start = time_used()
  if string.find(Strand(needle)) is not none { fail Failed { why: "a false match" } }
  time_used() - start
}

fn check_result(name: Str, string: Strand, expected: Strand, most_memory: Int) {
  if string != expected { fail Failed { why: "{name}: wrong text" } }
  check_peak(name, most_memory)

  // The two take turns, so that they're slowed alike if the processor is.
  var time = 0s, usual = 0s
  for number in 0..200 {
    time += time_to_search(string, "lazy{number}")
    usual += time_to_search(expected, "lazy{number}")
  }

  Console.print("{name}: the searches take {time}, and {usual} in an appended string")
  if time > usual * 3 { fail Failed { why: "{name}: the result is slow to search" } }
}

fn check_commas() {
  expected = appended("1;", 1_000_000)
  var string = Strand("1,".repeat(1_000_000))
  for pair in reverse 0..1_000_000 { string = replaced(string, 2 * pair + 1, 1, Strand(";")) }
  check_result("commas, backwards", string, expected, 25_000_000)

  string = Strand("1,".repeat(1_000_000))
  replace_forwards(edit string, ",", ";")
  check_result("commas, forwards", string, expected, 25_000_000)
}

fn check_spaces() {
  var string = Strand(words.repeat(500_000))
  replace_forwards(edit string, " ", "_")
  check_result("spaces", string, appended("the_quick_brown_fox_", 500_000), 60_000_000)
}

fn check_deleting() {
  original = "Grüße, ".repeat(100_000)
  var string = Strand(original)
  kept = copy string
  replace_forwards(edit string, ", ", "")

  direct = Strand("Grüße".repeat(100_000))
  if (string.size(), string.length()) != (700_000, 500_000)
      or string != direct
      or string.hash() != direct.hash() {
    fail Failed { why: "deleting: wrong text" }
  }

  if kept.size() != 900_000 or kept.text() != original {
    fail Failed { why: "deleting: the copy has changed" }
  }
}

// These two search from the start each time.
fn by_calls(take string: Strand) -> Strand {
  (space, bar) = (Strand(" "), Strand("_"))
  while string.find(space) is some(at) { string = replaced(string, at, 1, bar) }
  string
}

fn by_machine(take string: Strand) -> Strand {
  var machine = Machine.new()
  (text, space, bar) = (machine.new_string(), machine.new_string(" "), machine.new_string("_"))
  (front, back) = (machine.new_string(), machine.new_string())
  (zero, one) = (machine.new_number(0), machine.new_number(1))
  (at, size) = (machine.new_number(), machine.new_number())
  (again, done) = (machine.new_label(), machine.new_label())
  machine.string(text) = string
  machine.place(again)
  machine.emit(:find(at, text, space, zero))
  machine.emit(:jump_if_less(at, zero, done))
  machine.emit(:cut(front, text, zero, at))
  machine.emit(:add(at, at, one))
  machine.emit(:size(size, text))
  machine.emit(:cut(back, text, at, size))
  machine.emit(:join(front, front, bar))
  machine.emit(:join(text, front, back))
  machine.emit(:jump(again))
  machine.place(done)
  machine.run()
  machine.string(text)
}

fn check_from_the_start<E>(name: Str, replace_all: fn(Strand) -> Strand fails E) {
  var times = List<Duration>()
  for string in [Strand(words.repeat(25_000)), appended(words, 25_000)] {
    start = time_used()
    result = replace_all(string)
    times.push(time_used() - start)
    if result.text() != "the_quick_brown_fox_".repeat(25_000) {
      fail Failed { why: "{name}: wrong text" }
    }
  }

  Console.print("{name}: {times[0]}, and {times[1]} for an appended string")
  if times[0] > times[1] * 3 { fail Failed { why: "{name}: it's slow" } }
}

// The peak never falls, so the cases with the lowest limits go first.
fn main() {
  check_commas()
  check_spaces()
  check_deleting()
  check_from_the_start("from the start", string => by_calls(string))
  check_from_the_start("from the start, on the machine", string => by_machine(string))
}
