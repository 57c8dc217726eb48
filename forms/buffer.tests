test "a buffer finds each character, wherever its strides end and however it grew" {
  text = "x".repeat(each(0..4)) + each("a", "😀", "é日😀a").repeat(each(0, 127, 128, 509, 600))
  front = text.first_bytes(each(0, 511, 512, 9999))
  var buffer = Buffer.of(copy front).into_owned(), at = 0
  if front.size > 500 and each(false, true) {
    buffer.add("é".repeat(30))
    buffer.replace_end(front.size, text[front.size..])
  } else {
    buffer.add(text[front.size..])
  }

  for index, character in text.char_list() {
    expect buffer.char_start(index) == at and buffer.chars_before(at) == index
    at += character.utf8_size()
  }

  expect buffer.text == text and buffer.chars_before(text.size) == text.char_count()
}
