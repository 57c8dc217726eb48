// How a string is read in any form: a run of bytes at a time, or by its counts of characters.

part of strand

// Returns the bytes that lie together in memory from offset `at` on. There's always at least one.
internal inline fn Strand.run_at(self, at: Size) -> [u8] {
  require at < @size()
  claim 0 < result.size <= @size() - at and result == @content()[at..at + result.size]
  claim @content().is_boundary(at + result.size)
  claim result.size <= inline_capacity or at + result.size <= @settled().size

  match @storage {
    :inline(small) => small.bytes()[at..]
    :flat(buffer) => buffer.text.bytes[at..]
    :slice(part) => part.str().bytes[at..]
    :rope(joined) => joined.run_at(at)
  }
}

// Returns the bytes that lie together in memory up to offset `end`. There's always at least one.
fn Strand.run_before(self, end: Size) -> [u8] {
  proved require 0 < end <= @size()
  claim 0 < result.size <= end and result == @content()[end - result.size..end]

  match @storage {
    :inline(small) => small.bytes()[..end]
    :flat(buffer) => buffer.text.bytes[..end]
    :slice(part) => part.str().bytes[..end]
    :rope(joined) => joined.run_before(end)
  }
}

inline fn Strand.check_offset(self, at: Int) -> Size fails Refusal {
  claim if succeeds { result == at and @content().is_boundary(at) }
  claim if fails refusal { offset_refusal(@content(), at) == refusal }

  if at == 0 or at == @size() { return at }
  if not 0 <= at <= @size() { fail :out_of_range(at) }
  if not @is_boundary(at) { fail :inside_character(at) }
  at
}

fn Strand.chars_before(self, at: Size) -> Size {
  proved require at <= @size()
  claim result == length_of(@content()[..at])

  match @storage {
    :inline(small) => chars.count(small.bytes()[..at])
    :flat(buffer) => buffer.chars_before(at)
    :slice(part) => part.chars_before(at)
    :rope(joined) => joined.chars_before(at)
  }
}

fn Strand.char_start(self, index: Size) -> Size {
  proved require index < length_of(@content())
  claim starts_at(@content(), index, result)

  match @storage {
    :inline(small) => chars.char_start(small.bytes(), index)
    :flat(buffer) => buffer.char_start(index)
    :slice(part) => part.char_start(index)
    :rope(joined) => joined.char_start(index)
  }
}

// How many bytes of white space the string starts with.
fn Strand.leading_space(self) -> Size {
  claim is_blank(@content(), 0, result)
  claim result == @size() or not is_white_space(@content()[result])

  var at = 0
  while at < @size() {
    decreases @size() - at

    run = @run_at(at)
    if run.find_where(byte => not is_trimmable(byte)) is some(offset) { return at + offset }
    at += run.size
  }

  at
}

// How many bytes of white space the string ends with.
fn Strand.trailing_space(self) -> Size {
  claim is_blank(@content(), @size() - result, @size())
  claim result == @size() or not is_white_space(@content()[@size() - result - 1])

  var end = @size()
  while end > 0 {
    decreases end

    run = @run_before(end)
    end -= run.size
    if run.find_last_where(byte => not is_trimmable(byte)) is some(offset) {
      return @size() - (end + offset + 1)
    }
  }

  @size()
}

// std's white space leaves out the vertical tab.
fn is_trimmable(byte: u8) -> Bool { byte is ' ' | '\t'..='\r' }

fn Strand.compare_runs(self, other: Strand) -> Int {
  claim result == order_of(@content(), other.content())

  shared_size = min(@size(), other.size())
  var at = 0
  while at < shared_size {
    // The strings agree so far.
    invariant 0 <= at <= shared_size and @content()[..at] == other.content()[..at]
    decreases shared_size - at

    ours = @run_at(at)
    theirs = other.run_at(at)
    same = ours.common_prefix(theirs).size

    // UTF-8 sorts by its bytes as it does by its code points.
    if same < min(ours.size, theirs.size) {
      return if ours[same] < theirs[same] { -1 } else { 1 }
    }

    at += same
  }

  proof less_past(@content(), other.content(), at)
  (@size() - other.size()).sign()
}

fn Strand.hash_runs(self, seed: u64) -> u64 {
  claim result == xxh.xxh64_spec(@content(), seed)

  if @storage is :inline(small) { return xxh.xxh64(small.bytes(), seed) }
  if @flat_text() is some(text) { return xxh.xxh64(text, seed) }

  var hasher = xxh.Xxh64.new(seed), at = 0
  while at < @size() {
    invariant hasher.hash_after(@content()[at..]) == xxh.xxh64_spec(@content(), seed)
    decreases @size() - at

    run = @run_at(at)
    spec before = hasher
    hasher.add(run)
    proof xxh.adds_concatenate64(before, hasher, run, @content()[at + run.size..])
    at += run.size
  }

  hasher.digest()
}
