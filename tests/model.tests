// Runs strings beside plain Texts, which copy everything at every step.
import random
import tasks
import xxh

import ../strand { Strand }
import ./samples

// Each variable has a string and the text that it should hold.
data Variable { string: Strand, text: Text }

const characters = ["a", "a", "b", "\0", "é", "è", "€", "😀"]

// Most sizes are near one at which the form changes.
const sizes = [0, 0, 0, 10, 25, 42, 58, 88, 250, 505, 1020, 2040, 4000]

fn random_text(edit rng: random.Rng) -> Text {
  text_of_size(edit rng, sizes[rng.below(sizes.size)] + rng.below(10))
}

const white_space = ascii_set(samples.white_space)

fn random_white_space(edit rng: random.Rng) -> Text {
  character = Char(samples.white_space.bytes[rng.below(samples.white_space.size)])
  "{character}".repeat(sizes[rng.below(sizes.size)] + rng.below(3))
}

// Returns at least `size` bytes, and up to three more.
fn text_of_size(edit rng: random.Rng, size: Int) -> Text {
  var text = ""
  while text.size < size { text.add(characters[rng.below(characters.size)]) }
  text
}

// Returns any offset, one near either end, or one just outside. It may be inside a character.
fn random_offset(edit rng: random.Rng, size: Int) -> Int {
  match rng.below(4) {
    0 => rng.below(8) - 1
    1 => size + 1 - rng.below(8)
    else => rng.below(size + 1)
  }
}

fn random_boundary(edit rng: random.Rng, text: Str) -> Int {
  text.first_bytes(max(random_offset(edit rng, text.size), 0)).size
}

fn change(edit rng: random.Rng, edit target: Variable, other: Variable) {
  match if target.text.size > 30_000 { 0 } else { rng.below(13) } {
    0 | 1 => {
      one = random_boundary(edit rng, other.text)
      two = random_boundary(edit rng, other.text)
      target.string = other.string.slice(min(one, two), max(one, two))
      target.text = other.text[min(one, two)..max(one, two)]
    }
    2 => {
      target.string.append(other.string)
      target.text.add(other.text)
    }
    3 => {
      target.string.prepend(other.string)
      target.text = other.text + target.text
    }
    4 | 5 => {
      piece = random_text(edit rng)
      target.string.append(Strand(piece))
      target.text.add(piece)
    }
    6 => {
      piece = random_text(edit rng)
      at = random_boundary(edit rng, target.text)
      after = target.string.slice(at, target.text.size)
      target.string = target.string.slice(0, at).join(Strand(piece)).join(after)
      target.text.insert(at, piece)
    }
    7 | 8 => {
      // A row of small pieces, whose end is then cut off.
      for _ in 0..rng.below(60) {
        piece = text_of_size(edit rng, rng.below(20))
        target.string.append(Strand(piece))
        target.text.add(piece)
      }

      end = target.text.first_bytes(max(target.text.size - rng.below(70), 0)).size
      target.string = target.string.slice(0, end)
      target.text.truncate(end)
    }
    9 => target.string.flatten()
    10 => {
      (before, after) = (random_white_space(edit rng), random_white_space(edit rng))
      target.string.prepend(Strand(before))
      target.string.append(Strand(after))
      target.text = before + target.text + after
    }
    11 => target = Variable {
      string: other.string.trim(),
      text: other.text.trim_chars(white_space),
    }
    else => target = other
  }
}

fn check_answers(edit rng: random.Rng, one: Variable, other: Variable) {
  order = if one.text < other.text { -1 } else if one.text > other.text { 1 } else { 0 }
  expect one.string.compare(other.string) == order
  expect (one.string == other.string) == (order == 0)
  expect one.string.hash() == xxh.xxh64(one.text, 0)
  expect one.string.trim().text() == one.text.trim_chars(white_space)

  start = random_offset(edit rng, one.text.size)
  end = random_offset(edit rng, one.text.size)
  part: Text? = one.string.slice(start, end).text() catch _ { none }
  expect part == one.text.slice(start, end)
  expect one.string.is_boundary(start) == one.text.is_boundary(start)

  rest = one.text.slice(start, one.text.size) else return
  if rest.chars.first() is some(character) { expect one.string.char_at(start) == character }
  expect one.string.find(other.string, start) == rest.find_bytes(other.text).map(at => start + at)
  needle = other.text.last_bytes(rng.below(20))
  expect one.string.find(Strand(needle), start) == rest.find_bytes(needle).map(at => start + at)
}

// Returns an index from either end, which may be just outside, and its offset if it has one.
fn random_index(edit rng: random.Rng, text: Str) -> (Int, Int?) {
  length = text.char_count()
  index = random_offset(edit rng, length) - length * rng.below(2)
  if index.abs() > length { return (index, none) }
  (index, text.first_chars(if index < 0 { length + index } else { index }).size)
}

fn check_indexes(edit rng: random.Rng, one: Variable) {
  expect one.string.length() == one.text.char_count()

  (index, offset) = random_index(edit rng, one.text)
  start = offset else {
    expect one.string.index_to_offset(index) fails :index_out_of_range(index)
    return
  }

  expect one.string.index_to_offset(index) == start
  expect one.string.offset_to_index(start) == one.text[..start].char_count()

  rest = one.text[start..]
  character: Char? = one.string.char_at_index(index) catch _ { none }
  expect character == rest.chars.first()

  needle = one.text.last_bytes(rng.below(20))
  expect one.string.find_by_index(Strand(needle), index)
    == rest.find_bytes(needle).map(at => one.text[..start + at].char_count())

  (end_index, end) = random_index(edit rng, one.text)
  part: Text? = one.string.slice_by_index(index, end_index).text() catch _ { none }
  expect part == one.text.slice(start, end else -1)
}

test "strings behave like plain Texts that share nothing" (seed: u64) {
  set_time_limit(120s)
  var rng = random.new(seed)
  var variables = List.filled(4, Variable { string: Strand(), text: "" })
  for _ in 0..120 {
    target = rng.below(4)
    other = copy variables[rng.below(4)]
    change(edit rng, edit variables[target], other)
    check_answers(edit rng, variables[target], other)
    for variable in variables {
      check_indexes(edit rng, variable)
      expect variable.string.text() == variable.text
        and variable.string.size() == variable.text.size
    }
  }
}

test "tasks that extend the same string at once don't see each other's pieces" {
  text = "x".repeat(each(100, 2000))
  original = Strand(text).join(Strand("!"))
  simulate(only: [], () => {
    results = tasks.map(["a", "b", "c"], name => {
      var string = copy original
      for _ in 0..3 {
        string.append(Strand(name.repeat(200)))
        expect tasks.sleep(1ms) == :woke
      }

      string.flatten()
      string.text()
    })

    expect results == ["a", "b", "c"].map(name => "{text}!{name.repeat(600)}")
    expect original.text() == "{text}!"
  })
}
