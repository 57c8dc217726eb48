// Times loops that append, flatten and cut the end, in a built program. It goes by the processor's
// time, so that other work on the machine doesn't count.
import ../machine { Machine }
import ../strand { Strand }
import ./support/measure { Failed, time_used }

// Each round appends the piece, and its cut leaves the part that stays.
table Cut   | piece: Str | stays: Str {
  last_byte | "é1,"      | "é1"
  trim      | "ab \n"    | "ab"
}

fn by_calls(cut: Cut, rounds: Int) -> Strand {
  piece = Strand(cut.piece)
  var string = Strand()
  for _ in 0..rounds {
    string.append(piece)
    string.flatten()
    string = match cut {
      :last_byte => string.slice(0, string.size() - 1)
      :trim => string.trim()
    }
  }

  string
}

fn by_machine(cut: Cut, rounds: Int) -> Strand {
  var machine = Machine.new()
  (text, piece, again) = (machine.new_string(), machine.new_string(cut.piece), machine.new_label())
  (zero, one, end) = (machine.new_number(0), machine.new_number(1), machine.new_number())
  (count, limit) = (machine.new_number(), machine.new_number(rounds))
  machine.place(again)
  machine.emit(:join(text, text, piece))
  machine.emit(:flatten(text))
  match cut {
    :last_byte => {
      machine.emit(:size(end, text))
      machine.emit(:subtract(end, end, one))
      machine.emit(:cut(text, text, zero, end))
    }
    :trim => machine.emit(:trim(text, text))
  }

  machine.emit(:add(count, count, one))
  machine.emit(:jump_if_less(count, limit, again))
  machine.run()
  machine.string(text)
}

// Returns the best of three times.
fn time_of<E>(cut: Cut, rounds: Int, build: fn(Int) -> Strand fails E) -> Duration {
  var best = 1h
  for _ in 0..3 {
    start = time_used()
    string = build(rounds)
    best = min(best, time_used() - start)
    if string.text() != cut.stays.repeat(rounds) or string.length() != 2 * rounds {
      fail Failed { why: "{cut}: wrong text after {rounds} rounds" }
    }
  }

  best
}

// Four times the rounds would take sixteen times as long if each one copied the string. The
// shortest run lets such a loop fail before it's been given a million.
fn check_linear<E>(name: Str, cut: Cut, build: fn(Int) -> Strand fails E) {
  var shorter = time_of(cut, 62_500, build)
  for rounds in [250_000, 1_000_000] {
    time = time_of(cut, rounds, build)
    Console.print("{name}: {time} for {rounds} rounds, and {shorter} for a quarter as many")
    if time > shorter * 8 { fail Failed { why: "{name}: the time isn't linear" } }
    shorter = time
  }
}

fn main() {
  for cut in Cut.all {
    check_linear("{cut}, by calls", cut, rounds => by_calls(cut, rounds))
    check_linear("{cut}, on the machine", cut, rounds => by_machine(cut, rounds))
  }
}
