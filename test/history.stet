// Measures what an undo history costs, so that README.md's figures stay true. Each is the peak
// memory, with the string itself, divided by the number of versions.
import random

import ../strand { Refusal, Strand }
import ./support/measure { Failed, peak_memory }
import ./support/strings { appended }

const versions = 100_000

// A figure has to be right to within a fifth.
fn check(name: Str, figure: Int, take string: Strand, change: fn(edit Strand) fails Refusal) {
  var history = List<Strand>()
  history.reserve(versions)
  for _ in 0..versions {
    change(edit string)
    history.push(string)
  }

  each_version = peak_memory() / history.size
  Console.print("{name}: {each_version} bytes for each version")
  if (each_version - figure).abs() > figure / 5 {
    fail Failed { why: "{name}: README.md says {figure} bytes, but it's {each_version}" }
  }
}

fn check_appends(size: Int, figure: Int) {
  piece = Strand("x".repeat(size))
  check("appends of {size} bytes", figure, Strand(), string => string.append(piece))
}

fn check_insertions(name: Str, take original: Strand, figure: Int) {
  var rng = random.new(1)
  check("insertions in {name}", figure, original, string => {
    at = rng.below(string.size())
    string = string.slice(0, at).join(Strand("x")).join(string.slice(at, string.size()))
  })
}

// The peak never falls, so these go from the least to the most.
fn main() {
  check_appends(100, 1900)
  check_appends(513, 3900)

  piece = "-".repeat(100)
  check_insertions("1 MB", appended(piece, times: 10_000), 4100)
  check_insertions("10 MB", appended(piece, times: 100_000), 4900)
  check_insertions("100 MB", appended(piece, times: 1_000_000), 7800)
  check_insertions("100 MB that was made directly", Strand("-".repeat(100_000_000)), 11_000)
}
