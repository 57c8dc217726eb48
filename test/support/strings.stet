// Strings that several scripts start from.
import ../../strand { Strand }

// Returns a string that's built by appending `text` this many times.
pub fn appended(text: Str, times: Int) -> Strand {
  piece = Strand(text)
  var string = Strand()
  for _ in 0..times { string.append(piece) }
  string
}
