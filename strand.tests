// The sections are in the order of strand.stet's. The tests in tests/ run the same calls at random.
import random
import sim
import xxh

import ./tests/samples { counting, edge_sizes, in_every_form, white_space }

// This has characters of every size.
const mixed = "aé日😀b"

// How many separate runs of memory have to be visited to read the whole string.
fn runs_in(string: Strand) -> Int {
  var at = 0, runs = 0
  while at < string.size() {
    at += string.run_at(at).size
    runs += 1
  }

  runs
}

// ## Making a string, and reading all of it

test "a string gives back the text that it was made from" (text: Text, times: u8) {
  repeated = text.repeat(times)
  string = Strand(repeated)
  expect string.text() == repeated and string.size() == repeated.size
}

// ## Forms

test "up to 94 bytes live inside the value" {
  longest = "é".repeat(47)
  var string = Strand()
  expect sim.bytes_allocated(() => { string = Strand(longest) }) == 0
  expect string.form() == :inline
  expect Strand(longest + "!").form() == :flat
}

test "a growing string goes from inline to flat to a rope" {
  var string = Strand(), changes = List<(Int, Form)>()
  for _ in 0..2000 {
    before = string.form()
    string.append(Strand("x"))
    if string.form() != before { changes.push((string.size(), string.form())) }
  }

  expect changes == [(95, Form.flat), (513, Form.rope)]
}

test "a string stays in long runs, however it was made and in whatever order it's edited" (
  seed: u64,
) {
  set_time_limit(120s)
  var rng = random.new(seed), text = counting(40_000), string = Strand()
  size = [100, 513, 1025, 2049, text.size, text.size][rng.below(6)]
  for piece in text.bytes.chunks(size) { string.append(Strand(piece.utf8_lossy())) }

  // Each series starts anywhere, and goes either way by steps of any magnitude.
  for _ in 0..3 {
    step = (rng.below(8192) - 4096) >> rng.below(12)
    (removed, piece) = (rng.below(3), "_".repeat([0, 1, 1, 2, 70][rng.below(5)]))
    var at = rng.below(text.size)
    for _ in 0..100 {
      at = (at + step).floor_mod(text.size - removed)
      string = string.slice(0, at).join(Strand(piece)).join(string.slice(at + removed, text.size))
      text.replace_range(at, at + removed, piece)
    }

    // A rope has up to three runs outside its tree.
    expect runs_in(string) <= 3 + text.size / 680 and string.text() == text
  }
}

test "flattening keeps the text, and leaves the rope's parts and copies alone" {
  front_text = counting(each(edge_sizes))
  back_text = counting(each(edge_sizes), from: 7000)
  front = Strand(front_text)
  var string = front.join(Strand(back_text))
  earlier = copy string
  string.flatten()
  expect string.flat_text() == front_text + back_text
  expect front.text() == front_text and earlier.text() == front_text + back_text
}

test "a loop that appends and flattens extends one buffer" {
  var string = Strand("x".repeat(1_000_000))
  allocated = sim.bytes_allocated(() => {
    for _ in 0..1000 {
      string.append(Strand("y"))
      string.flatten()
    }
  })

  // The buffer doubles once. A copy on each pass would come to a thousand million bytes.
  expect allocated < 3_000_000
  expect string.flat_text() == "x".repeat(1_000_000) + "y".repeat(1000)
}

test "a string that loses a little of its end at each flattening lets go of its buffer in time" {
  var string = Strand("x".repeat(100_000))
  allocated = sim.bytes_allocated(() => {
    while string.size() > 2000 {
      string = string.slice(0, string.size() - 101)
      string.append(Strand("y"))
      string.flatten()
      expect string.storage is :flat(buffer) and 7 * buffer.peak_size <= 8 * string.size()
    }
  })

  // A copy on each pass would come to fifty million bytes.
  expect allocated < 2_000_000 and string.flat_text() == "x".repeat(1999) + "y"
}

test "a flattened buffer counts at its largest size, until over an eighth of it is cut off" {
  (kept, quarter) = each((7000, 2000), (6999, 1750))
  var string = Strand("x".repeat(8000))
  string = string.slice(0, kept)
  string.append(Strand("y"))
  string.flatten()
  expect string.form() == :flat and string.size() == kept + 1
  expect string.slice(0, quarter).form() == :slice and string.slice(0, quarter - 1).form() == :flat
}

test "a copy keeps the end that's cut off the string, as that goes on growing" {
  var string = Strand(), kept = Strand()
  for round in 1..=2000 {
    string.append(Strand("é1,"))
    string.flatten()
    if round == 1000 { kept = string }
    string = string.slice(0, string.size() - 1)
  }

  expect string.size() == 6000 and string.text() == "é1".repeat(2000)
  expect kept.size() == 3001 and kept.length() == 2001 and kept.text() == "é1".repeat(1000) + ","
}

// ## Offsets, indexes and characters

test "a character is read whole or not at all" {
  string = Strand("aé€😀".repeat(each(1, 100)))
  expect [0, 1, 3, 6].map(at => string.char_at(at)) == ['a', 'é', '€', '😀']
  expect string.char_at(7) fails :inside_character(7)
  expect string.char_at(-1) fails :out_of_range(-1)
  expect string.char_at(string.size()) fails :out_of_range(string.size())
}

test "indexes count characters, from the end if they're negative" {
  string = Strand(mixed)
  expect string.length() == 5 and string.size() == 11
  for index, at in [0, 1, 3, 6, 10, 11] {
    expect string.index_to_offset(index) == at and string.offset_to_index(at) == index
  }

  expect string.index_to_offset(-2) == 6 and string.index_to_offset(-5) == 0
  expect Strand().length() == 0 and Strand().index_to_offset(0) == 0
  expect Strand("e\u{301}").length() == 2
}

test "a bad index or offset is refused as it was given" {
  string = Strand(mixed)
  outside = each(6, -6, Int.min_value(), Int.max_value())
  expect string.index_to_offset(outside) fails :index_out_of_range(outside)
  expect "{Refusal.index_out_of_range(outside)}" == "index {outside} is outside the string"
  expect string.offset_to_index(7) fails :inside_character(7)
  expect string.offset_to_index(-1) fails :out_of_range(-1)
  expect string.offset_to_index(12) fails :out_of_range(12)
}

test "there's a character at each index but the length" {
  string = Strand(mixed)
  expect string.char_at_index(3) == '😀' and string.char_at_index(-1) == 'b'
  expect string.char_at_index(5) fails :index_out_of_range(5)
  expect string.char_at_index(-6) fails :index_out_of_range(-6)
  expect Strand().char_at_index(0) fails :index_out_of_range(0)
  expect Strand().char_at_index(-1) fails :index_out_of_range(-1)
}

test "every index agrees with its offset, in every form" {
  set_time_limit(120s)
  text = each("a", "😀", mixed).repeat(each(1, 20, 700))
  length = text.char_count()
  for string in in_every_form(text) {
    var at = 0
    for index, character in text.char_list() {
      expect string.index_to_offset(index) == at and string.index_to_offset(index - length) == at
      expect string.offset_to_index(at) == index and string.char_at_index(index) == character
      at += character.utf8_size()
    }

    expect string.length() == length and string.index_to_offset(length) == text.size
  }
}

test "nothing is normalized, so an accent can be cut from its letter" {
  (composed, decomposed) = (Strand("\u{e9}"), Strand("e\u{301}"))
  expect composed != decomposed and composed.compare(decomposed) == 1
  expect decomposed.find(Strand("e")) == 0 and composed.find(Strand("e")) is none

  accent = decomposed.slice_by_index(1, 2)
  expect accent.text() == "\u{301}" and accent.size() == 2
}

// ## Joining

test "a join of any two sizes has both texts, and leaves its parts alone" {
  front_text = counting(each(edge_sizes))
  back_text = counting(each(edge_sizes), from: 7000)
  front = Strand(front_text)
  back = Strand(back_text)
  var prepended = copy back
  prepended.prepend(front)
  expect front.join(back).text() == front_text + back_text
  expect prepended.text() == front_text + back_text
  expect front.text() == front_text and back.text() == back_text
}

test "every earlier version survives appends and prepends" {
  var string = Strand(), text = "", versions = List<(Strand, Text)>()
  for n in 0..800 {
    string.append(Strand("{n}é"))
    string.prepend(Strand("€{n}"))
    text = "€{n}{text}{n}é"
    versions.push((string, text))
  }

  expect versions.all(((version, expected)) => version.text() == expected)
}

test "appending to a copy, and cutting off what was appended, allocate nothing" {
  (before, comma) = (Strand(counting(3000)).join(Strand("é")), Strand(","))
  var after = Strand()
  expect sim.bytes_allocated(() => { after = before.join(comma).slice(0, 3002) }) == 0
  expect after == before
  expect before.slice(0, 3001) fails :inside_character(3001)
}

test "adding to a slice that ends partway through a large piece doesn't copy that piece" {
  megabyte = Strand("x".repeat(1_000_000))
  (start, end) = each((800_000, 2_000_000), (0, 1_200_000))
  (part, line) = (megabyte.join(megabyte).slice(start, end), Strand(counting(100)))
  var appended = copy part, prepended = copy part
  expect sim.bytes_allocated(() => appended.append(line)) < 10_000
  expect sim.bytes_allocated(() => prepended.prepend(line)) < 10_000
  expect appended.text() == "{part}{line}" and prepended.text() == "{line}{part}"
}

// ## Cutting: slices

test "a slice has the characters of its range, and any other range is refused" (
  text: Text,
  times: u8,
  start: i16,
  end: i16,
) {
  repeated = text.repeat(times)
  part = Strand(repeated).slice(start, end) catch _ {
    expect repeated.slice(start, end) is none
    return
  }

  expect part.text() == repeated.slice(start, end)
}

test "a refusal says what's wrong with the range" {
  string = Strand("a😀b".repeat(each(1, 100)))
  inside = each(2, 3, 4)
  expect string.slice(0, inside) fails :inside_character(inside)
  expect string.slice(inside, 6) fails :inside_character(inside)
  expect string.slice(5, 1) fails :ends_before_start

  outside = each(-1, string.size() + 1, Int.min_value(), Int.max_value())
  expect string.slice(outside, 1) fails :out_of_range(outside)
  expect string.slice(0, outside) fails :out_of_range(outside)
}

test "a part's start is checked first, then its end, and then the order of their places" {
  string = Strand(mixed)
  (start, end) = each((1, 4), (1, -1), (-4, 4))
  expect string.slice_by_index(start, end).text() == "é日😀"
  expect string.slice_by_index(5, 5).text() == ""
  expect string.slice_by_index(-1, 2) fails :ends_before_start
  expect string.slice_by_index(9, -9) fails :index_out_of_range(9)
  expect string.slice_by_index(4, -9) fails :index_out_of_range(-9)
}

// The bytes that follow a short slice in its parent may be left in its buffer, and mustn't count.
test "short slices are cut, searched, compared and hashed by their own bytes alone" {
  text = "ab,é,{"a".repeat(38)},€{"a".repeat(36)},b😀,ab"
  (before, after) = each(("", ""), (counting(3000), counting(3000)))
  parent = Strand(before).join(Strand(text)).join(Strand(after))
  (comma, key) = (Strand(","), "a".repeat(each(1, 16, 17)))
  for start in 0..=text.size {
    for end in start..=text.size {
      part = parent.slice(before.size + start, before.size + end) catch _ {
        expect text.slice(start, end) is none
        continue
      }

      expected = text[start..end]
      expect part.text() == expected and part.hash(3) == xxh.xxh64(expected, 3)
      expect part.find(comma) == expected.bytes.find(',')
      expect (part == Strand(key)) == (expected == key)
      expect part.compare(Strand(key)) == Int(expected > key) - Int(expected < key)
    }
  }
}

// ## Cutting: what is borrowed and what is copied

test "a quarter of a string is borrowed, and anything less is copied" {
  parent = Strand("x".repeat(4000))
  var part = Strand()
  expect sim.bytes_allocated(() => { part = parent.slice(500, 1500) }) == 0
  expect part.form() == :slice
  expect parent.slice(500, 1499).form() == :flat
  expect parent.slice(500, 530).form() == :inline
}

test "a chain of slices lets go of the first parent" {
  half = Strand("x".repeat(4000)).slice(0, 2000)
  quarter = half.slice(1000, 2000)
  expect quarter.form() == :slice
  expect quarter.slice(1, 1000).form() == :flat
}

test "a part is tiny by its bytes, and not by its characters" {
  parent = Strand("😀".repeat(250) + "x".repeat(3000))
  var part = Strand()
  expect sim.bytes_allocated(() => { part = parent.slice_by_index(0, 250) }) == 0
  expect part.form() == :slice and parent.slice_by_index(-999, 3250).form() == :flat
}

test "a quarter of a rope is borrowed, and anything less lets go of the rest" {
  var parent = Strand()
  for n in 0..20 { parent.append(Strand(counting(2000, from: n))) }
  var part = Strand()
  expect sim.bytes_allocated(() => { part = parent.slice(5000, 15_000) }) == 0
  expect sim.bytes_allocated(() => { part = part.slice(0, 9999) }) > 0
  expect part.text() == parent.text()[5000..14_999]
}

test "a slice of a rope borrows a quarter of a large piece, and copies anything less" {
  megabyte = Strand("x".repeat(1_000_000))
  parent = megabyte.join(megabyte).join(megabyte)
  var part = Strand()
  expect sim.bytes_allocated(() => { part = parent.slice(750_000, 2_250_000) }) == 0
  (start, end) = each((750_001, 2_250_000), (750_000, 2_249_999))
  expect 249_999 <= sim.bytes_allocated(() => { part = parent.slice(start, end) }) < 260_000
}

// ## Cutting: trimming

test "trimming removes the white space at both ends, and leaves the original alone" {
  original = Strand(" \t Grüße, world\r\n")
  result = original.trim()
  expect result.text() == "Grüße, world" and result.size() == 14 and result.length() == 12
  expect original.size() == 19 and result.trim().text() == "Grüße, world"
  expect Strand("a \t b").trim().text() == "a \t b"
  expect Strand().trim().text() == "" and Strand(white_space).trim().text() == ""
}

test "only six characters are white space" {
  result = Strand(" \u{a0}voilà\u{3000} ").trim()
  expect result.text() == "\u{a0}voilà\u{3000}" and result.size() == 11 and result.length() == 7
  expect Strand(" \0x\u{1f} ").trim().text() == "\0x\u{1f}"
  for code in 0..=0x3000 {
    character = Char(u32(code))
    text = "{character}x{character}"
    expect Strand(text).trim().text() == if code == 32 or 9 <= code <= 13 { "x" } else { text }
  }
}

test "white space of any size is trimmed in every form, even across seams" {
  set_time_limit(120s)
  before = white_space.repeat(each(0, 1, 20, 800))
  after = white_space.repeat(each(0, 1, 20, 800))
  kept = each("", "é", "à {counting(3000)}\n😀")
  for string in in_every_form(before + kept + after) {
    expect string.trim().text() == kept and string.trim().trim().text() == kept
  }
}

test "a trimmed rope equals the same text made directly, and hashes like it" {
  var string = Strand()
  for (piece, times) in [(" ", 600), ("é", 3000), ("\n", 600)] {
    for _ in 0..times { string.append(Strand(piece)) }
  }

  (result, direct) = (string.trim(), Strand("é".repeat(3000)))
  expect result.size() == 6000 and result.length() == 3000
  expect result == direct and result.hash() == direct.hash()
}

test "trimming a slice doesn't look at the rest of its parent" {
  margin = " ".repeat(700)
  for parent in in_every_form("x{margin}{counting(1500)}{margin}x") {
    expect parent.slice(5, parent.size() - 5).trim().text() == counting(1500)
    expect parent.slice(5, 700).trim().text() == ""
  }
}

test "a trimmed string borrows its text, in every form" {
  for string in in_every_form("  {counting(5000)}\n") {
    var result = Strand()
    expect sim.bytes_allocated(() => { result = string.trim().trim() }) == 0
    expect result.text() == counting(5000)
  }
}

test "a trimmed string lets go of a buffer that it's under a quarter of" {
  expect Strand(" ".repeat(3000) + "x".repeat(1000)).trim().form() == :slice
  expect Strand(" ".repeat(3001) + "x".repeat(999)).trim().form() == :flat

  quarter = Strand("x".repeat(3999) + " ").slice(3000, 4000)
  expect quarter.form() == :slice and quarter.trim().form() == :flat
}

// ## Searching

test "a search starts at a boundary, where it finds an empty needle" {
  string = Strand("aé")
  expect string.find(Strand()) == 0 and string.find(Strand(), 3) == 3
  expect string.find(Strand("aéa")) is none
  expect string.find(Strand(), 2) fails :inside_character(2)
  expect string.find(Strand(), 4) fails :out_of_range(4)
  expect string.find(Strand(), -1) fails :out_of_range(-1)
}

test "a search starts at an index, and its answer never counts from the end" {
  (string, needle) = (Strand(mixed).join(Strand(mixed)), Strand("😀b"))
  expect string.find_by_index(needle) == 3 and string.find_by_index(needle, 4) == 8
  expect string.find_by_index(needle, -2) == 8 and string.find_by_index(needle, -1) is none
  expect string.find_by_index(Strand(), -1) == 9 and string.find_by_index(Strand(), 10) == 10
  expect string.find_by_index(Strand(each("", "b", "😀b")), 11) fails :index_out_of_range(11)
}

test "a match is found wherever it lies, even across seams" {
  text = counting(1600)
  size = each(1, 2, 9, 300, 700)
  for haystack in in_every_form(text) {
    for at in 0..=text.size - size by if size < 10 { 1 } else { 37 } {
      needle = text[at..at + size]
      expect haystack.find(Strand(needle)) == text.find_bytes(needle)
      expect haystack.find(Strand(needle), at) == at
    }
  }
}

test "one byte is found from any start, however far away it is" {
  text = "é".repeat(each(1, 46, 200, 1500)) + ",x"
  for haystack in in_every_form(text) {
    for start in 0..text.size - 2 by 2 {
      expect haystack.find(Strand(","), start) == text.size - 2
      expect haystack.find(Strand("y"), start) is none
      expect haystack.find(Strand(","), start + 1) fails :inside_character(start + 1)
    }
  }
}

test "a needle can have any form, and a near miss isn't a match" {
  needle = "a".repeat(600) + "é"
  text = "a".repeat(1500) + "è" + needle
  for haystack in in_every_form(text) {
    for sought in in_every_form(needle) {
      expect haystack.find(sought) == 1502
      expect haystack.find(sought, 1503) is none
    }
  }
}

test "matches in a rope may overlap, whether they're sought by index or by offset" {
  var string = Strand()
  for _ in 0..1000 { string.append(Strand("é")) }
  needle = Strand("éé")
  expect string.form() == :rope
  expect string.find_by_index(needle, 0) == 0 and string.find_by_index(needle, 1) == 1
  expect string.find_by_index(needle, -2) == 998 and string.find_by_index(needle, -1) is none
  expect string.find(needle, 1996) == 1996
  expect string.find(needle, 1997) fails :inside_character(1997)
  expect "{Refusal.inside_character(1997)}" == "offset 1997 is inside a character"
}

// ## Comparing and hashing

test "the same characters compare, hash and print alike in every form" {
  text = "é" + counting(each(edge_sizes)) + "😀"
  forms = in_every_form(text)
  if text.size > 1000 {
    expect forms.map(it => it.form()) == [Form.flat, :slice, :rope, :rope, :rope]
  }

  for one in forms {
    expect one.hash() == xxh.xxh64(text, 0) and one.hash(7) == xxh.xxh64(text, 7)
    expect "{one}" == text
    expect forms.all(other => one == other and one.compare(other) == 0)
  }
}

test "the first difference decides the order, in every form" {
  start = counting(each(0, 29, 511, 512, 1500))
  rest = counting(700)

  // In UTF-16, the last pair would sort the other way.
  (low, high) = each(("", "\0"), ("a{rest}z", "b{rest}"), ("z{rest}", "é"), ("\u{ffff}", "😀"))
  highs = in_every_form(start + high)
  for lower in in_every_form(start + low) {
    for higher in highs {
      expect lower.compare(higher) == -1 and higher.compare(lower) == 1
      expect lower != higher and lower.hash() != higher.hash()
    }
  }
}
