import sim

test "a string gives back the text that it was made from" (text: Text, times: u8) {
  repeated = text.repeat(times)
  string = Strand(repeated)
  expect string.text() == repeated and string.size() == repeated.size
}

test "up to 30 bytes live inside the value" {
  longest = "é".repeat(15)
  var string = Strand()
  expect sim.bytes_allocated(() => { string = Strand(longest) }) == 0
  expect string.form() == :inline
  expect Strand(longest + "!").form() == :flat
}
