// String values for scripts. A Strand switches among its forms as it's joined and cut, and its form
// never affects an answer. Sizes and offsets count bytes of UTF-8, and lengths and indexes count
// characters, which are code points.
//
// This file has all that a string can do. The terms that its claims use, and the code behind its
// calls, are in strand/.

pub module

part strand/terms, strand/lemmas
part strand/reading, strand/searching, strand/editing, strand/shortcuts

// Each public call also claims that it reaches no `panic`. That leaves out running out of stack,
// but the only recursion goes down a tree, which is at most 48 levels high.
must only panic explicitly

import masks
import xxh

import ./forms/buffer { Buffer }
import ./forms/chars { length_of, starts_at }
import ./forms/rope { Rope, piece_capacity }
import ./forms/short { Block, Short, is_continuation }
import ./forms/tree
import ./forms/view { View }

// The most bytes that a string can have, which is 2^48, as for a Text. A rope shares its parts, so
// 48 doublings would pass this.
pub const max_size = tree.max_size

// How a string is stored just now.
pub type Form = inline | flat | slice | rope

// With its size and the tag of its form, this fills the 96 bytes that a rope needs anyway.
const inline_capacity = 94

// A rope is always longer than `piece_capacity`, so any piece that's copied to one has flat text.
type Storage = inline(Short<inline_capacity>) | flat(Frozen<Buffer>) | slice(View) | rope(Rope)

// A string value. Copying one takes constant time, and the copies never affect each other.
pub type Strand { storage: Storage }

// The string's bytes. The claims below are written in terms of these, so they hold in every form.
pub spec fn Strand.content(self) -> [u8] {
  // No string holds half of a character.
  claim is_utf8(result) and result.size <= max_size

  match @storage {
    :inline(small) => small.bytes()
    :flat(buffer) => buffer.text.bytes
    :slice(part) => part.content()
    :rope(joined) => joined.content()
  }
}

// Why an operation was refused. A refused operation changes nothing.
pub type Refusal =
  | out_of_range(Int)
  | inside_character(Int)
  | ends_before_start
  | too_long(Int)
  | index_out_of_range(Int)

Refusal is Shown {
  fn text(self) -> LogLine {
    match self {
      :out_of_range(at) => "offset {at} is outside the string"
      :inside_character(at) => "offset {at} is inside a character"
      :ends_before_start => "the range ends before it starts"
      :too_long(limit) => "the string would be longer than {limit} bytes"
      :index_out_of_range(index) => "index {index} is outside the string"
    }
  }
}

// ## Making a string, and reading all of it

// Copies `text` into a new string.
pub inline fn Strand.new(text: Str = "") -> Strand {
  claim result.content() == text.bytes
  claim terminates
  claim never panics

  if text.size <= inline_capacity { return Strand { storage: :inline(Short.of(text)) } }
  Strand { storage: :flat(Buffer.of(copy text)) }
}

// Returns the size in bytes, in constant time.
pub inline fn Strand.size(self) -> Size {
  claim result == @content().size
  claim terminates
  claim never panics

  match @storage {
    :inline(small) => small.size()
    :flat(buffer) => buffer.text.size
    :slice(part) => part.size()
    :rope(joined) => joined.size()
  }
}

// Returns the number of characters.
pub fn Strand.length(self) -> Size {
  claim result == length_of(@content())
  claim never panics except ["deep recursion"]
  claim terminates

  @chars_before(@size())
}

// Returns a copy of the characters.
pub fn Strand.text(self) -> Text {
  claim result.bytes == @content()
  claim never panics except ["deep recursion"]
  claim terminates

  match @storage {
    :inline(small) => small.str()
    :flat(buffer) => buffer.text
    :slice(part) => part.str()
    :rope(joined) => joined.text(0, joined.size())
  }
}

Strand is Shown {
  fn text(self) -> Text { Strand.text(self) }
}

// ## Forms

pub fn Strand.form(self) -> Form {
  match @storage {
    :inline(_) => :inline
    :flat(_) => :flat
    :slice(_) => :slice
    :rope(_) => :rope
  }
}

// Turns a rope into flat bytes. If the rope grew from a flat string that nobody else holds, that
// one's buffer is reused, so a loop that appends, flattens and cuts the end takes linear time.
pub fn Strand.flatten(edit self) {
  claim @content() == (old self).content() and @form() != :rope
  claim never panics except ["deep recursion"]
  claim terminates

  :rope(joined) = @storage else return
  (buffer, kept) = joined.reusable_buffer() else {
    self = Strand.of_text(@text())
    return
  }

  proof utf8_match(joined.content(), buffer.text.bytes[..kept], 0)
  rest = joined.text(kept, joined.size())
  self = Strand()  // The rope has to let go of the buffer first, or that would be copied.
  var whole = buffer.into_owned()
  whole.replace_end(kept, rest)
  self = Strand { storage: :flat(Frozen.of(whole)) }
}

// Borrows the characters, or returns none if the string is a rope. It never is after `flatten`.
pub fn Strand.flat_text(self) -> Str? {
  claim (result is none) == (@form() == :rope)
  claim if result is some(text) { text.bytes == @content() }
  claim terminates
  claim never panics

  match @storage {
    :inline(small) => small.str()
    :flat(buffer) => buffer.text
    :slice(part) => part.str()
    :rope(_) => none
  }
}

// ## Offsets, indexes and characters

// Returns true if a character starts at `at`, or the string ends there.
pub fn Strand.is_boundary(self, at: Int) -> Bool {
  claim result == @content().is_boundary(at)
  claim never panics
  claim terminates

  if not 0 < at < @size() { return at == 0 or at == @size() }
  not is_continuation(@run_at(at)[0])
}

// Returns the character that starts at offset `at`. The next one starts at `at + c.utf8_size()`.
pub inline fn Strand.char_at(self, at: Int) -> Char fails Refusal {
  claim succeeds == (at < @content().size and @content().is_boundary(at))
  claim if succeeds { appears_at(@content(), "{result}", at) }
  claim if fails refusal { char_refusal(@content(), at) == refusal }
  claim never panics
  claim terminates

  if not 0 <= at < @size() { fail :out_of_range(at) }
  run = @run_at(at)
  if run[0] < 0x80 { return Char(run[0]) }
  (character, _) = run.decode_char(0) else fail :inside_character(at)

  // The search for this is long unless it's kept apart from the string's forms.
  proof chars.decoded_appears(run, character)
  character
}

// Returns how many characters come before offset `at`.
pub fn Strand.offset_to_index(self, at: Int) -> Size fails Refusal {
  claim succeeds == @content().is_boundary(at)
  claim if succeeds { result == length_of(@content()[..at]) }
  claim if fails refusal { offset_refusal(@content(), at) == refusal }
  claim never panics except ["deep recursion"]
  claim terminates

  @chars_before(@check_offset(at))
}

// Returns the offset of the character at `index`, or the size if `index` is the length. Here and
// below, a negative index counts from the end.
pub fn Strand.index_to_offset(self, index: Int) -> Size fails Refusal {
  claim succeeds == (index_refusal(@content(), index) is none)
  claim if succeeds { result == offset_of(@content(), index) }
  claim if fails refusal { index_refusal(@content(), index) == refusal }
  claim never panics except ["deep recursion"]
  claim terminates

  length = @length()
  if not -length <= index <= length { fail :index_out_of_range(index) }
  if index == length { return @size() }
  @char_start(if index < 0 { length + index } else { index })
}

// Returns the character at `index`.
pub fn Strand.char_at_index(self, index: Int) -> Char fails Refusal {
  claim succeeds == (char_index_refusal(@content(), index) is none)
  claim if succeeds {
    appears_at(@content(), "{result}", offset_of(@content(), index))
  }

  claim if fails refusal { char_index_refusal(@content(), index) == refusal }
  claim never panics except ["deep recursion"]
  claim terminates

  at = @index_to_offset(index)
  if at == @size() { fail :index_out_of_range(index) }
  @char_at(at)
}

// ## Joining

// Adds `piece` to the end of this string. Copies that were made earlier don't change.
pub inline fn Strand.append(edit self, piece: Strand) fails Refusal {
  spec whole = (old self).content() + piece.content()

  claim if whole.size > max_size { fails :too_long(max_size) } else { succeeds }
  claim @content() == if succeeds { whole } else { (old self).content() }
  claim never panics except ["deep recursion"]
  claim terminates

  if piece.block() is some(text) and @append_block(text, max_size) { return }
  @append_any(piece)
}

// Adds `piece` to the start of this string. Copies that were made earlier don't change.
pub fn Strand.prepend(edit self, piece: Strand) fails Refusal {
  spec whole = piece.content() + (old self).content()

  claim if whole.size > max_size { fails :too_long(max_size) } else { succeeds }
  claim @content() == if succeeds { whole } else { (old self).content() }
  claim never panics except ["deep recursion"]
  claim terminates

  @check_room(piece)
  if piece.small_text() is some(text) { return @prepend_small(text) }
  self = piece.join(self)
}

// Returns this string followed by `piece`.
pub inline fn Strand.join(take self, take piece: Strand) -> Strand fails Refusal {
  spec whole = (old self).content() + (old piece).content()

  claim if whole.size > max_size { fails :too_long(max_size) } else { succeeds }
  claim if succeeds { result.content() == whole }
  claim never panics except ["deep recursion"]
  claim terminates

  @append(piece)
  self
}

// ## Cutting

// Returns the characters from offset `start` up to `end`. A large part borrows this string's
// memory, and a tiny one is copied.
pub inline fn Strand.slice(self, start: Int, end: Int) -> Strand fails Refusal {
  claim succeeds == (start <= end and @content().is_boundary(start) and @content().is_boundary(end))
  claim if succeeds { result.content() == @content()[start..end] }
  claim if fails refusal { range_refusal(@content(), start, end) == refusal }
  claim never panics except ["deep recursion"]
  claim terminates

  if @storage is :inline(small) and small.slice(start, end) is some(part) {
    return Strand { storage: :inline(part) }
  }

  if @storage is :rope(joined) and start == 0 and can_cut_in_tail(joined, end) {
    var shorter = copy joined
    shorter.end_in_tail(end)
    return Strand.of_rope(shorter)
  }

  @slice_any(start, end)
}

// Returns the characters from index `start` up to `end`. It borrows or copies just as `slice` does.
pub fn Strand.slice_by_index(self, start: Int, end: Int) -> Strand fails Refusal {
  claim succeeds == (part_refusal(@content(), start, end) is none)
  claim if succeeds {
    result.content() == @content()[offset_of(@content(), start)..offset_of(@content(), end)]
  }

  claim if fails refusal { part_refusal(@content(), start, end) == refusal }
  claim never panics except ["deep recursion"]
  claim terminates

  first = @index_to_offset(start)
  last = @index_to_offset(end)
  @slice(first, last)
}

// Returns the string without the white space at its two ends, which is spaces and the code points 9
// to 13. It only reads those ends, and borrows or copies the rest just as `slice` does.
pub fn Strand.trim(self) -> Strand {
  claim result.content() == trimmed(@content())
  claim never panics except ["deep recursion"]
  claim terminates

  start = @leading_space()
  end = if start == @size() { start } else { @size() - @trailing_space() }
  proof trims_to(@content(), start, end)
  if end - start == @size() { return self }
  @slice(start, end) catch _ { panic("white space is whole characters") }
}

// ## Searching

// Returns the first offset, from `start` on, at which `needle` occurs. A rope is searched where it
// lies, so the time depends on how far the search goes and not on the size of the string. A needle
// that's a rope is copied first.
pub inline fn Strand.find(self, needle: Strand, start: Int = 0) -> Size? fails Refusal {
  claim succeeds == @content().is_boundary(start)
  claim if succeeds { is_first_match(result, @content(), needle.content(), start) }
  claim if fails refusal { offset_refusal(@content(), start) == refusal }
  claim never panics except ["deep recursion"]
  claim terminates

  if @storage is :inline(small) and needle.only_byte() is some(byte) and small.is_boundary(start) {
    return small.find(byte, start)
  }

  @find_any(needle, start)
}

// Returns the first index, from index `start` on, at which `needle` occurs. It's never negative.
pub fn Strand.find_by_index(self, needle: Strand, start: Int = 0) -> Size? fails Refusal {
  claim succeeds == (index_refusal(@content(), start) is none)
  claim if succeeds and result is some(index) { index <= length_of(@content()) }
  claim if succeeds {
    is_first_match_by_index(result, @content(), needle.content(), start)
  }

  claim if fails refusal { index_refusal(@content(), start) == refusal }
  claim never panics except ["deep recursion"]
  claim terminates

  at = try @find(needle, @index_to_offset(start))
  proof chars.offset_comes_back(@content(), at)
  @chars_before(at)
}

// ## Comparing and hashing

// Returns -1, 0 or 1 as this string sorts before, with or after `other`, by code points.
pub inline fn Strand.compare(self, other: Strand) -> Int {
  claim result == order_of(@content(), other.content())
  claim never panics
  claim terminates

  if @storage is :inline(ours) and other.storage is :inline(theirs) { return ours.compare(theirs) }
  @compare_runs(other)
}

pub Strand is Equal {
  inline fn equals(self, other: Self) -> Bool {
    claim result == (@content() == other.content())
    claim never panics
    claim terminates

    if @storage is :inline(ours) and other.storage is :inline(theirs) { return ours.equals(theirs) }
    @size() == other.size() and @compare_runs(other) == 0
  }
}

// Returns the XXH64 hash of the bytes. It's not for use against an attacker.
pub inline fn Strand.hash(self, seed: u64 = 0) -> u64 {
  claim result == xxh.xxh64_spec(@content(), seed)
  claim never panics
  claim terminates

  if @storage is :inline(small) and small.quick_hash(seed) is some(hash) { return hash }
  @hash_runs(seed)
}
