// How a string is joined and cut, which is what decides its form.

part of strand

fn Strand.of_text(take text: Text) -> Strand {
  if text.size <= inline_capacity { return Strand(text) }
  Strand { storage: :flat(Buffer.of(text)) }
}

fn Strand.of_rope(take joined: Rope) -> Strand { Strand { storage: :rope(joined) } }

fn Strand.of_view(take part: View) -> Strand {
  if part.whole_buffer() is some(buffer) { return Strand { storage: :flat(buffer) } }
  Strand { storage: :slice(part) }
}

fn Strand.to_rope(self) -> Rope {
  claim result.content() == @content()

  match @storage {
    :inline(small) => Rope.of(View.of(Buffer.of(copy small.str())))
    :flat(buffer) => Rope.of(View.of(buffer))
    :slice(part) => Rope.of(part)
    :rope(joined) => joined
  }
}

// ## Joining

fn Strand.check_room(self, piece: Strand) fails Refusal {
  if @size() + piece.size() > max_size { fail :too_long(max_size) }
}

fn Strand.append_any(edit self, piece: Strand) fails Refusal {
  spec whole = (old self).content() + piece.content()

  claim if whole.size > max_size { fails :too_long(max_size) } else { succeeds }
  claim @content() == if succeeds { whole } else { (old self).content() }

  @check_room(piece)
  if piece.storage is :inline(small) {
    if edit @storage is :rope(joined) { return joined.append_short(small) }
    if edit @storage is :inline(own) and own.size() + small.size() <= inline_capacity {
      return own.append(small)
    }
  }

  if piece.small_text() is some(text) { return @append_small(text) }
  if @small_text() is some(text) {
    var whole = copy piece
    whole.prepend_small(text)
    self = whole
  } else {
    self = concatenate(self, piece)
  }
}

// Joins two strings that are too large to be copied.
fn concatenate(front: Strand, back: Strand) -> Strand {
  proved require front.content().size + back.content().size <= max_size
  claim result.content() == front.content() + back.content()

  if front.storage is :rope(first) and back.storage is :rope(last) {
    return Strand.of_rope(rope.join(first, last))
  }

  Strand.of_rope(rope.join(front.to_rope(), back.to_rope()))
}

// Returns the text of a string that's small enough to be copied when it's joined to another.
inline fn Strand.small_text(self) -> Str? {
  if @size() <= piece_capacity { @flat_text() } else { none }
}

// Only a small buffer is edited, since that copies all of it if someone else holds it too.
fn Strand.append_small(edit self, piece: Str) {
  require piece.size <= piece_capacity
  proved require @content().size + piece.size <= max_size
  claim @content() == (old self).content() + piece.bytes

  if piece.is_empty() { return }
  if @size() + piece.size > piece_capacity { return @edit_rope(joined => joined.append(piece)) }
  if edit @storage is :flat(buffer) { return buffer.edit_value(own => own.add(piece)) }
  self = Strand.of_text(@text() + piece)
}

fn Strand.prepend_small(edit self, piece: Str) {
  require piece.size <= piece_capacity
  proved require @content().size + piece.size <= max_size
  claim @content() == piece.bytes + (old self).content()

  if piece.is_empty() { return }
  if @size() + piece.size > piece_capacity { return @edit_rope(joined => joined.prepend(piece)) }
  self = Strand.of_text(piece + @text())
}

inline fn Strand.edit_rope(edit self, change: nonblocking fn(edit Rope)) {
  if edit @storage is :rope(joined) { return change(edit joined) }

  var joined = @to_rope()
  change(edit joined)
  self = Strand.of_rope(joined)
}

// ## Cutting

// A slice of a rope is flat if it has at most this many bytes.
const largest_copied_slice = 2 * piece_capacity

// Whether a rope's first `end` bytes can be had by just shortening its tail. They have to be long
// enough to stay a rope, so that they take the same form as they would by `slice_any`.
inline fn can_cut_in_tail(joined: Rope, end: Int) -> Bool {
  end > largest_copied_slice and joined.can_end_in_tail(end)
}

internal fn Strand.slice_any(self, start: Int, end: Int) -> Strand fails Refusal {
  claim succeeds == (start <= end and @content().is_boundary(start) and @content().is_boundary(end))
  claim if succeeds { result.content() == @content()[start..end] }
  claim if fails refusal { range_refusal(@content(), start, end) == refusal }

  if @storage is :rope(joined) and joined.short_slice<inline_capacity>(start, end) is some(part) {
    return Strand { storage: :inline(part) }
  }

  first = @check_offset(start)
  last = @check_offset(end)
  if last < first { fail :ends_before_start }

  match @storage {
    :inline(small) => Strand(small.str()[first..last])
    :flat(buffer) => slice_view(View.of(buffer), first, last)
    :slice(part) => slice_view(part, first, last)
    :rope(joined) => slice_rope(joined, first, last)
  }
}

fn slice_view(parent: View, start: Size, end: Size) -> Strand {
  proved require start <= end
    and parent.content().is_boundary(start)
    and parent.content().is_boundary(end)
  claim result.content() == parent.content()[start..end]

  if end - start <= inline_capacity { return Strand(parent.str()[start..end]) }
  Strand.of_view(parent.slice(start, end))
}

fn slice_rope(parent: Rope, start: Size, end: Size) -> Strand {
  proved require start <= end
    and parent.content().is_boundary(start)
    and parent.content().is_boundary(end)
  claim result.content() == parent.content()[start..end]

  if end - start <= largest_copied_slice { return Strand.of_text(parent.text(start, end)) }
  Strand.of_rope(parent.slice(start, end))
}
