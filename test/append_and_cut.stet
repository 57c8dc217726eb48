// Checks in a built program that a loop which appends and then cuts or trims the end takes linear
// time, even if it flattens in between.
import ../machine { Machine }
import ../strand { Strand }
import ./support/measure { Failed, time_used }

type Cut = last_byte | trim

// Each round appends the piece, may flatten, and makes a cut that leaves the part that stays.
// `fewest` is how many rounds the shortest timed run has.
table Round        | piece: Str | flattens: Bool | cut: Cut   | stays: Str | fewest: Int {
  flatten_and_cut  | "é1,"      | true           | :last_byte | "é1"       | 62_500
  flatten_and_trim | "ab \n"    | true           | :trim      | "ab"       | 62_500
  just_trim        | "ab \n"    | false          | :trim      | "ab"       | 250_000
}

fn by_calls(round: Round, rounds: Int) -> Strand {
  piece = Strand(round.piece)
  var string = Strand()
  for _ in 0..rounds {
    string.append(piece)
    if round.flattens { string.flatten() }
    string = match round.cut {
      :last_byte => string.slice(0, string.size() - 1)
      :trim => string.trim()
    }
  }

  string
}

fn by_machine(round: Round, rounds: Int) -> Strand {
  var machine = Machine.new()
  (text, piece, again) =
    (machine.new_string(), machine.new_string(round.piece), machine.new_label())
  (zero, one, end) = (machine.new_number(0), machine.new_number(1), machine.new_number())
  (count, limit) = (machine.new_number(), machine.new_number(rounds))
  machine.place(again)
  machine.emit(:join(text, text, piece))
  if round.flattens { machine.emit(:flatten(text)) }
  match round.cut {
    :last_byte => {
      machine.emit(:size(end, text))
      machine.emit(:subtract(end, end, one))
      machine.emit(:cut(text, text, zero, end))
    }
    :trim => machine.emit(:trim(text, text))
  }

  machine.emit(:add(count, count, one))
  machine.emit(:jump_if_less(count, limit, again))
  machine.run()
  machine.string(text)
}

// Returns the best of three times.
fn time_of<E>(round: Round, rounds: Int, build: fn(Int) -> Strand fails E) -> Duration {
  var best = 1h
  for _ in 0..3 {
    start = time_used()
    string = build(rounds)
    best = min(best, time_used() - start)
    if string.text() != round.stays.repeat(rounds) or string.length() != 2 * rounds {
      fail Failed { why: "{round}: wrong text after {rounds} rounds" }
    }
  }

  best
}

// Four times the rounds would take sixteen times as long if each one copied the string. Starting
// with the fewest lets such a loop fail before it's been given a million.
fn check_linear<E>(name: Str, round: Round, build: fn(Int) -> Strand fails E) {
  var rounds = round.fewest, shorter = time_of(round, rounds, build)
  while rounds < 1_000_000 {
    rounds *= 4
    time = time_of(round, rounds, build)
    Console.print("{name}: {time} for {rounds} rounds, and {shorter} for a quarter as many")
    if time > shorter * 8 { fail Failed { why: "{name}: the time isn't linear" } }
    shorter = time
  }
}

fn main() {
  for round in Round.all {
    check_linear("{round}, by calls", round, rounds => by_calls(round, rounds))
    check_linear("{round}, on the machine", round, rounds => by_machine(round, rounds))
  }
}
