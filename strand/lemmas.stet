// What's proved of trimming and of indexes, beyond the claims of each call. None of this is
// compiled.

part of strand

// Trimming loses nothing but white space at the two ends, and leaves none there.
pub proof fn trimming_keeps_the_middle(text: [u8]) {
  spec kept = trimmed(text)
  spec start = text.find_where(byte => not is_white_space(byte)) else text.size

  claim is_blank(text, 0, start) and is_blank(text, start + kept.size, text.size)
  claim kept == text[start..start + kept.size]
  claim kept.size == 0 or not (is_white_space(kept[0]) or is_white_space(kept[kept.size - 1]))

  last = text.find_last_where(byte => not is_white_space(byte)) else (text.size - 1)

  // What's kept runs from the first byte that isn't white space to the last.
  trims_to(text, start, last + 1)
}

pub proof fn trimming_twice_changes_nothing(text: [u8]) {
  claim trimmed(trimmed(text)) == trimmed(text)

  // The first time leaves no white space at either end.
  trimming_keeps_the_middle(text)
}

// A range is what trimming leaves if all that's around it is white space, and its own ends aren't.
proof fn trims_to(text: [u8], start: Int, end: Int) {
  require start <= end and is_blank(text, 0, start) and is_blank(text, end, text.size)
  require start == end or not (is_white_space(text[start]) or is_white_space(text[end - 1]))
  claim trimmed(text) == text[start..end]
  decreases text.size

  if text.size > 0 and is_white_space(text[0]) {
    trims_to(text[1..], max(start - 1, 0), max(end - 1, 0))
  } else if end < text.size {
    trims_to(text[..text.size - 1], start, end)
  }
}

// These two say that indexes and offsets agree, without the terms that the calls' claims share.
// The text before the offset of index n has exactly n characters, as std decodes them.
pub proof fn index_counts_characters(string: Strand, index: Size) {
  require index <= string.length()
  claim utf8_chars(string.content()).size == string.length()
  claim string.index_to_offset(index) returns at
    and utf8_chars(string.content()[..at]).size == index

  chars.counts_code_points(string.content())
}

// Converting offsets to indexes loses nothing, and cuts the same text.
pub proof fn either_way_agrees(string: Strand, start: Size, end: Size, first: Size, last: Size) {
  require string.offset_to_index(start) returns one and one == first
  require string.offset_to_index(end) returns other and other == last
  claim string.index_to_offset(first) returns at and at == start
  claim if string.slice(start, end) returns slice {
    string.slice_by_index(first, last) returns part and part.content() == slice.content()
  }

  // Each index leads back to its own offset, so the two cuts are the same.
  chars.offset_comes_back(string.content(), start)
  chars.offset_comes_back(string.content(), end)
}
