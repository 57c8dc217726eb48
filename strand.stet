// String values for scripts. A Strand switches among its forms as it's joined and cut, and its form
// never affects an answer. Sizes and offsets count bytes of UTF-8.

pub module

import ./forms/short { Short }

// How a string is stored just now.
pub type Form = inline | flat

type Storage = inline(Short) | flat(Frozen<Text>)

// A string value. Copying one takes constant time, and the copies never affect each other.
pub type Strand { storage: Storage }

// Copies `text` into a new string.
pub fn Strand.new(text: Str = "") -> Strand {
  if text.size <= short.capacity { return Strand { storage: :inline(Short.of(text)) } }
  Strand { storage: :flat(Frozen.of(copy text)) }
}

pub fn Strand.form(self) -> Form {
  match @storage {
    :inline(_) => :inline
    :flat(_) => :flat
  }
}

// Returns the size in bytes, in constant time.
pub fn Strand.size(self) -> Size {
  match @storage {
    :inline(small) => small.bytes().size
    :flat(buffer) => buffer.size
  }
}

// Returns a copy of the characters.
pub fn Strand.text(self) -> Text {
  match @storage {
    :inline(small) => small.str()
    :flat(buffer) => buffer.value
  }
}
