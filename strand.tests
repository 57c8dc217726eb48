import sim

test "a string gives back the text that it was made from" (text: Text, times: u8) {
  repeated = text.repeat(times)
  string = Strand(repeated)
  expect string.text() == repeated and string.size() == repeated.size
}

test "up to 30 bytes live inside the value" {
  longest = "é".repeat(15)
  var string = Strand()
  expect sim.bytes_allocated(() => { string = Strand(longest) }) == 0
  expect string.form() == :inline
  expect Strand(longest + "!").form() == :flat
}

test "a slice has the characters of its range, and any other range is refused" (
  text: Text,
  times: u8,
  start: i16,
  end: i16,
) {
  repeated = text.repeat(times)
  part = Strand(repeated).slice(start, end) catch _ {
    expect repeated.slice(start, end) is none
    return
  }

  expect part.text() == repeated.slice(start, end)
}

test "a refusal says what's wrong with the range" {
  string = Strand("a😀b".repeat(each(1, 100)))
  inside = each(2, 3, 4)
  expect string.slice(0, inside) fails :inside_character(inside)
  expect string.slice(inside, 6) fails :inside_character(inside)
  expect string.slice(5, 1) fails :ends_before_start

  outside = each(-1, string.size() + 1, Int.min_value(), Int.max_value())
  expect string.slice(outside, 1) fails :out_of_range(outside)
  expect string.slice(0, outside) fails :out_of_range(outside)
}

test "a character is read whole or not at all" {
  string = Strand("aé€😀".repeat(each(1, 100)))
  expect [0, 1, 3, 6].map(at => string.char_at(at)) == ['a', 'é', '€', '😀']
  expect string.char_at(7) fails :inside_character(7)
  expect string.char_at(-1) fails :out_of_range(-1)
  expect string.char_at(string.size()) fails :out_of_range(string.size())
}

test "a quarter of a string is borrowed, and anything less is copied" {
  parent = Strand("x".repeat(4000))
  var part = Strand()
  expect sim.bytes_allocated(() => { part = parent.slice(500, 1500) }) == 0
  expect part.form() == :slice
  expect parent.slice(500, 1499).form() == :flat
  expect parent.slice(500, 530).form() == :inline
}

test "a chain of slices lets go of the first parent" {
  half = Strand("x".repeat(4000)).slice(0, 2000)
  quarter = half.slice(1000, 2000)
  expect quarter.form() == :slice
  expect quarter.slice(1, 1000).form() == :flat
}
