// The input of the load in load.stet, which is the same in every run.
import random

import ../strand { Strand }

pub const fields_per_row = 5
pub const rows_per_copy = 1000

// A field is one of the plan's words, or a running total after this much has been added to it.
pub type Field = word(Size) | number(Int)

// An insert of a word, or a delete of some bytes.
pub data Change { place: u32, deleted: u8 = 0, word: u16? = none }

pub data Plan {
  thousands: Int,  // Of rows. The other amounts are in proportion to it.
  words: List<Text>,
  fields: List<Field>,  // Those of a thousand rows.
  keys: List<Text>,
  document: Text,
  changes: List<Change>,
}

// What splitting the report found. About one hash in a hundred is below `small_hash`.
pub data Tally { fields: Int, matches: Int, small_hashes: Int }

pub const small_hash = Int.min_value() / 50 * 49

pub fn Plan.new(thousands: Int) -> Plan {
  var rng = random.new(1)
  words = List.filled_by(1024, index => random_word(edit rng, is_ascii: index % 4 != 0))
  fields: List<Field> = List.filled_by(rows_per_copy * fields_per_row, index => {
    if index % fields_per_row == 2 { :number(rng.below(100)) } else { :word(rng.below(words.size)) }
  })

  var document = ""
  while document.size < 2000 * thousands { document.add("{words[rng.below(words.size)]} ") }
  changes = List.filled_by(200 * thousands, _ => {
    place = u32(rng.below(1 << 32))
    if rng.below(2) == 0 { return Change { place, word: u16(rng.below(words.size)) } }
    Change { place, deleted: u8(1 + rng.below(18)) }
  })

  Plan { thousands, keys: copy words[..3], words, fields, document, changes }
}

pub fn Plan.bytes_to_escape(self) -> Int { 10_000 * @thousands }

pub fn Plan.inserted_by(self, change: Change) -> Str {
  if change.word is some(index) { @words[index] } else { "" }
}

// Returns the whole characters that the change replaces.
pub fn Change.range_in(self, document: Strand) -> (Int, Int) {
  var start = @place % document.size()
  while not document.is_boundary(start) { start -= 1 }
  var end = min(start + @deleted, document.size())
  while not document.is_boundary(end) { end += 1 }
  (start, end)
}

// Returns 1 to 40 bytes. Most words are short, and a few have a quote that has to be escaped.
fn random_word(edit rng: random.Rng, is_ascii: Bool) -> Text {
  size = 1 + rng.below(if rng.below(8) == 0 { 37 } else { 14 })
  var word = ""
  while word.size < size {
    if not is_ascii and (word.is_empty() or rng.below(6) == 0) {
      word.add(["é", "ü", "€", "語", "😀"][rng.below(5)])
    } else {
      word.push_char(if rng.below(100) == 0 { '"' } else { Char(u8(97 + rng.below(26))) })
    }
  }

  word
}
