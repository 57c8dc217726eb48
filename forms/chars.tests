test "a scan finds each character that starts in any range of bytes" (text: Text, skipped: u8) {
  whole = "{text.first_chars(12)}aé日😀".repeat(20)
  first = min(Int(skipped), whole.size - 1)
  bytes = whole.bytes[first..whole.size - 1]
  starts = List.filled_by(bytes.size, at => at).filter(at => whole.is_boundary(first + at))
  expect count(bytes) == starts.size
  for index, at in starts { expect char_start(bytes, index) == at }
}

test "a count is right around the end of each word and batch, even if every byte is a character" {
  text = each("a", "é", "😀").repeat(3 * batch_size)
  for size in 0..3 * batch_size {
    expect count(text.bytes[..size]) == size.ceil_div(text.size / (3 * batch_size))
  }
}
