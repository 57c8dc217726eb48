// String values for scripts. A Strand switches among its forms as it's joined and cut, and its form
// never affects an answer. Sizes and offsets count bytes of UTF-8.

pub module

import ./forms/short { Short }
import ./forms/view { View }

// How a string is stored just now.
pub type Form = inline | flat | slice

type Storage = inline(Short) | flat(Frozen<Text>) | slice(View)

// A string value. Copying one takes constant time, and the copies never affect each other.
pub type Strand { storage: Storage }

// Why an operation was refused. A refused operation changes nothing.
pub type Refusal = out_of_range(Int) | inside_character(Int) | ends_before_start

Refusal is Shown {
  fn text(self) -> LogLine {
    match self {
      :out_of_range(at) => "offset {at} is outside the string"
      :inside_character(at) => "offset {at} is inside a character"
      :ends_before_start => "the range ends before it starts"
    }
  }
}

// Copies `text` into a new string.
pub fn Strand.new(text: Str = "") -> Strand {
  if text.size <= short.capacity { return Strand { storage: :inline(Short.of(text)) } }
  Strand { storage: :flat(Frozen.of(copy text)) }
}

fn Strand.of_view(take part: View) -> Strand {
  if part.whole_buffer() is some(buffer) { return Strand { storage: :flat(buffer) } }
  Strand { storage: :slice(part) }
}

pub fn Strand.form(self) -> Form {
  match @storage {
    :inline(_) => :inline
    :flat(_) => :flat
    :slice(_) => :slice
  }
}

// Returns the size in bytes, in constant time.
pub fn Strand.size(self) -> Size {
  match @storage {
    :inline(small) => small.bytes().size
    :flat(buffer) => buffer.size
    :slice(part) => part.size()
  }
}

// Returns a copy of the characters.
pub fn Strand.text(self) -> Text {
  match @storage {
    :inline(small) => small.str()
    :flat(buffer) => buffer.value
    :slice(part) => part.str()
  }
}

// Returns the bytes that lie together in memory from offset `at` on. There's always at least one.
fn Strand.run_at(self, at: Size) -> [u8] {
  require at < @size()

  match @storage {
    :inline(small) => small.bytes()[at..]
    :flat(buffer) => buffer.bytes[at..]
    :slice(part) => part.str().bytes[at..]
  }
}

// Returns true if a character starts at `at`, or the string ends there.
pub fn Strand.is_boundary(self, at: Int) -> Bool {
  if not 0 <= at < @size() { return at == @size() }
  not is_continuation(@run_at(at)[0])
}

// Whether this is one of the bytes that follow the first of a character.
fn is_continuation(byte: u8) -> Bool { 0x80 <= byte < 0xc0 }

fn Strand.check_offset(self, at: Int) -> Size fails Refusal {
  if not 0 <= at <= @size() { fail :out_of_range(at) }
  if not @is_boundary(at) { fail :inside_character(at) }
  at
}

// Returns the characters from offset `start` up to `end`. A large part borrows this string's
// memory, and a tiny one is copied.
pub fn Strand.slice(self, start: Int, end: Int) -> Strand fails Refusal {
  first = @check_offset(start)
  last = @check_offset(end)
  if last < first { fail :ends_before_start }

  match @storage {
    :inline(small) => Strand(small.str()[first..last])
    :flat(buffer) => slice_view(View.of(buffer), first, last)
    :slice(part) => slice_view(part, first, last)
  }
}

fn slice_view(parent: View, start: Size, end: Size) -> Strand {
  if end - start <= short.capacity { return Strand(parent.str()[start..end]) }
  Strand.of_view(parent.slice(start, end))
}

// Returns the character that starts at offset `at`. The next one starts at `at + c.utf8_size()`.
pub fn Strand.char_at(self, at: Int) -> Char fails Refusal {
  if not 0 <= at < @size() { fail :out_of_range(at) }
  (character, _) = @run_at(at).decode_char(0) else fail :inside_character(at)
  character
}
