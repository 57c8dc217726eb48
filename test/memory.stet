// Measures what small strings keep alive of the large ones that they came from, including any
// counts and spare room, which no claim can see. They're made by slicing, by cutting at indexes, by
// trimming, and by halving and flattening. In each case, the large strings together would be far
// over the limit.
import tasks

import ../machine { Machine }
import ../strand { Refusal, Strand }
import ./support/measure { Failed, check_peak }

const parent_size = 4 << 20
const parents = 48
const memory_limit = 64 << 20

// These are inline, flat, the largest that's copied from a rope, and ropes of one leaf or several.
const slice_sizes = [10, 95, 1024, 1025, 5000]

fn filler(size: Int) -> Strand { Strand("x".repeat(size)) }

fn by_pieces(size: Int, add: fn(edit Strand, Strand) fails Refusal) -> Strand {
  var string = Strand()
  while string.size() < parent_size { add(edit string, filler(size)) }
  string
}

fn by_slice(parent: Strand, start: Int, size: Int) -> Strand { parent.slice(start, start + size) }

// No one cut is tiny, but together they are.
fn by_halving(parent: Strand, start: Int, size: Int) -> Strand {
  var part = parent.slice(min(start, parent.size() / 2), parent.size())
  while part.size() > 2 * size { part = part.slice(0, part.size() / 2) }
  part.slice(0, size)
}

// The second run uses the fast loop.
fn by_machine(parent: Strand, start: Int, size: Int) -> Strand {
  var machine = Machine.new()
  (whole, part) = (machine.new_string(), machine.new_string())
  machine.string(whole) = parent
  machine.emit(:cut(part, whole, machine.new_number(start), machine.new_number(start + size)))
  for _ in 0..2 {
    machine.rewind()
    machine.run()
  }

  machine.string(part)
}

// Keeps a few tiny slices of each of many parents, which would fill the limit three times over.
fn check_slices(name: Str, make_parent: fn() -> Strand fails Refusal) {
  var kept = List<Strand>()
  for _ in 0..parents {
    parent = make_parent()
    for size in slice_sizes {
      for start in [0, parent.size() / 2 - size / 2, parent.size() - size] {
        kept.push(by_slice(parent, start, size))
        kept.push(by_halving(parent, start, size))
        kept.push(by_machine(parent, start, size))
      }
    }
  }

  check_peak("{name}, with {kept.size} tiny slices", memory_limit)
  if kept.any(part => part != filler(part.size())) { fail Failed { why: "{name}: wrong text" } }
}

// A parent's counts are too small to show in the peak, so this uses a task's exact limit on memory.
// It has room for one parent at a time, and a megabyte.
fn check_parts() {
  text = "é日😀a".repeat(800_000)
  kept = tasks.isolated(limits: tasks.Limits { memory: text.size + 1_000_000 }, () => {
    List.filled_by(40, _ => {
      parent = Strand(text)
      if parent.length() != 3_200_000 { panic("a parent has the wrong length") }
      parent.slice_by_index(1_000_000, 1_000_400)
    })
  })

  if kept.any(part => part.text() != text[..1000]) { fail Failed { why: "parts: wrong text" } }
}

// Each parent is nearly all white space.
fn check_trimmed() {
  margin = " ".repeat(parent_size / 2)
  var kept = List<Strand>()
  for round in 0..parents {
    size = slice_sizes[round % slice_sizes.size]
    flat = Strand("{margin}{filler(size)}{margin}")
    kept.push(flat.trim())
    kept.push(flat.join(Strand("\n")).trim())
  }

  check_peak("{kept.size} trimmed strings", memory_limit)
  if kept.any(part => part != filler(part.size())) { fail Failed { why: "trimmed: wrong text" } }
}

// Flattening mustn't keep all of a buffer for what's left of it.
fn check_halved() {
  var kept = List<Strand>()
  for _ in 0..40 {
    var string = filler(8_000_000)
    while string.size() >= 2000 {
      string = string.slice(0, string.size() / 2)
      string.append(Strand("y"))
      string.flatten()
    }

    kept.push(string)
  }

  check_peak("{kept.size} halved strings", 60_000_000)
  if kept.any(part => part.text() != "{filler(1954)}y") {
    fail Failed { why: "halved: wrong text" }
  }
}

fn main() {
  // The peak never falls, and this has the lowest limit.
  check_halved()
  check_slices("flat", () => filler(parent_size))
  check_slices("slice", () => filler(parent_size).slice(1, parent_size - 1))
  check_slices("two large halves", () => filler(parent_size / 2).join(filler(parent_size / 2)))
  check_slices("appended", () => by_pieces(300, (string, piece) => string.append(piece)))
  check_slices("prepended", () => by_pieces(300, (string, piece) => string.prepend(piece)))
  check_slices("joined", () => by_pieces(3000, (string, piece) => string.append(piece)))
  check_slices("flattened, with spare room", () => by_pieces(50_000, (string, piece) => {
    string.append(piece)
    string.flatten()
  }))

  check_parts()
  check_trimmed()
}
