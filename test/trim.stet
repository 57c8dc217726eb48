// Checks in a built program that trimming a large string is quick, in each form.
import ../strand { Strand }
import ./support/measure { Failed, time_used }

fn check_large(name: Str, original: Strand, kept: Strand) {
  result = original.trim()
  if result != kept or result.form() != if original.form() == :rope { :rope } else { :slice } {
    fail Failed { why: "{name}: wrong text or form" }
  }

  start = time_used()
  for done in 0..100_000 {
    if original.trim().size() != kept.size() { fail Failed { why: "{name}: wrong size" } }
    if done % 100 == 0 and time_used() - start > 500ms {
      fail Failed { why: "{name}: only {done} trims in half a second" }
    }
  }
}

fn main() {
  kept = Strand("x".repeat(8_000_000))
  flat = Strand("  {kept}\n")
  check_large("flat", flat, kept)
  check_large("slice", flat.slice(1, flat.size()), kept)
  check_large("rope", Strand("  ").join(kept).join(Strand("\n")), kept)

  var appended = Strand("  ")
  for _ in 0..80_000 { appended.append(kept.slice(0, 100)) }
  check_large("appended rope", appended.join(Strand("\n")), kept)
}
