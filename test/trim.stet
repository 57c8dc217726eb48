// Times trimming in a built program. It goes by the processor's time, so that other work on the
// machine doesn't count.
import ../machine { Machine }
import ../strand { Strand }
import ./support/measure { Failed, time_used }

fn check_large(name: Str, original: Strand, kept: Strand) {
  result = original.trim()
  if result != kept or result.form() != if original.form() == :rope { :rope } else { :slice } {
    fail Failed { why: "{name}: wrong text or form" }
  }

  start = time_used()
  for done in 0..100_000 {
    if original.trim().size() != kept.size() { fail Failed { why: "{name}: wrong size" } }
    if done % 100 == 0 and time_used() - start > 500ms {
      fail Failed { why: "{name}: only {done} trims in half a second" }
    }
  }
}

fn by_calls(rounds: Int) -> Strand {
  piece = Strand("ab \n")
  var string = Strand()
  for _ in 0..rounds {
    string.append(piece)
    string = string.trim()
  }

  string
}

fn by_machine(rounds: Int) -> Strand {
  var machine = Machine.new()
  (text, piece, again) = (machine.new_string(), machine.new_string("ab \n"), machine.new_label())
  (count, one, limit) = (machine.new_number(), machine.new_number(1), machine.new_number(rounds))
  machine.place(again)
  machine.emit(:join(text, text, piece))
  machine.emit(:trim(text, text))
  machine.emit(:add(count, count, one))
  machine.emit(:jump_if_less(count, limit, again))
  machine.run()
  machine.string(text)
}

// Returns the best of three times.
fn time_of<E>(name: Str, rounds: Int, build: fn(Int) -> Strand fails E) -> Duration {
  var best = 1h
  for _ in 0..3 {
    start = time_used()
    string = build(rounds)
    best = min(best, time_used() - start)
    if string.text() != "ab".repeat(rounds) { fail Failed { why: "{name}: wrong text" } }
  }

  best
}

// Four times the rounds would take sixteen times as long if each one copied the string.
fn check_linear<E>(name: Str, build: fn(Int) -> Strand fails E) {
  (short, long) = (time_of(name, 250_000, build), time_of(name, 1_000_000, build))
  Console.print("{name}: {short} for 250,000 rounds, and {long} for a million")
  if long > short * 8 { fail Failed { why: "{name}: the time isn't linear" } }
}

fn main() {
  kept = Strand("x".repeat(8_000_000))
  flat = Strand("  {kept}\n")
  check_large("flat", flat, kept)
  check_large("slice", flat.slice(1, flat.size()), kept)
  check_large("rope", Strand("  ").join(kept).join(Strand("\n")), kept)

  var appended = Strand("  ")
  for _ in 0..80_000 { appended.append(kept.slice(0, 100)) }
  check_large("appended rope", appended.join(Strand("\n")), kept)

  check_linear("append and trim", by_calls)
  check_linear("append and trim on the machine", by_machine)
}
