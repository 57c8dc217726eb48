// Texts and strings for the other tests to use.
import ../strand { Strand }

// Every character that trimming removes.
pub const white_space = " \t\n\u{b}\u{c}\r"

// These sizes are on both sides of each one at which the form changes.
pub const edge_sizes = [
  0, 1, 15, 16, 17, 29, 30, 31, 63, 64, 94, 95, 482, 511, 512, 513, 1024, 1025, 3000,
]

// Returns text that doesn't repeat, so that a misplaced part shows.
pub fn counting(size: Int, from: Int = 0) -> Text {
  var text = "", number = from
  while text.size < size {
    text.add("{number},")
    number += 1
  }

  text[..size]
}

// Returns the same text in each form that it can take, and in ropes with different seams.
pub fn in_every_form(text: Str) -> List<Strand> {
  padded = Strand("<<{text}>>").slice(2, text.size + 2)
  front = text.first_bytes(text.size / 3)
  var appended = Strand(), prepended = Strand()
  for character in text.chars { appended.append(Strand("{character}")) }
  for character in reverse text.char_list() { prepended.prepend(Strand("{character}")) }
  [Strand(text), padded, Strand(front).join(Strand(text[front.size..])), appended, prepended]
}
