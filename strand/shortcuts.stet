// Shortcuts for the commonest cases, which the machine's fast loop in quick.stet is built on. Each
// returns none or false, and changes nothing, if it doesn't apply. Only `append_to_rope` may
// allocate.

part of strand

// The bytes that aren't inside the value. A shortcut may add to those, but never changes them.
internal spec fn Strand.settled(self) -> [u8] {
  claim result.size <= @content().size and result == @content()[..result.size]

  match @storage {
    :inline(_) => []
    :rope(joined) => joined.content()[..joined.shared_size]
    else => @content()
  }
}

internal spec fn Strand.keeps_settled(self, before: Strand) -> Bool {
  before.settled().size <= @settled().size
    and @settled()[..before.settled().size] == before.settled()
}

internal inline fn Strand.block(self) -> Block? {
  claim if result is some(text) { text.bytes() == @content() }

  if @storage is :inline(small) { small.block() } else { none }
}

internal inline fn Strand.set_block(edit self, text: Block) -> Bool {
  claim @content() == if result { text.bytes() } else { (old self).content() }
  claim @keeps_settled(old self)

  if edit @storage is :inline(small) {
    small.set(text)
    return true
  }

  false
}

// It doesn't apply if the result might be longer than `limit`.
internal inline fn Strand.append_block(edit self, piece: Block, limit: Size) -> Bool {
  proved require limit <= max_size
  claim @content() == (old self).content() + if result { piece.bytes() } else { [] }
  claim if result { @content().size <= limit }
  claim @keeps_settled(old self)

  if edit @storage is :rope(joined) { return joined.append_block(piece, limit) }
  if edit @storage is :inline(small) {
    return inline_capacity <= limit and small.append_block(piece)
  }

  false
}

internal inline fn Strand.block_slice(self, start: Int, end: Int) -> Block? {
  claim if result is some(part) {
    range_refusal(@content(), start, end) is none and part.bytes() == @content()[start..end]
  }

  if @storage is :inline(small) { small.block_slice(start, end) } else { none }
}

internal inline fn Strand.quick_truncate(edit self, end: Int) -> Bool {
  claim if result { range_refusal((old self).content(), 0, end) is none }
  claim @content() == if result { (old self).content()[..end] } else { (old self).content() }
  claim @keeps_settled(old self)

  if edit @storage is :rope(joined) and can_cut_in_tail(joined, end) {
    joined.end_in_tail(end)
    return true
  }

  false
}

// It doesn't apply if the result would be longer than `limit`.
internal inline fn Strand.append_to_rope(edit self, piece: Strand, limit: Size) -> Bool {
  proved require limit <= max_size
  claim @content() == (old self).content() + if result { piece.content() } else { [] }
  claim if result { @content().size <= limit }
  claim @keeps_settled(old self)

  :inline(small) = piece.storage else return false
  if edit @storage is :rope(joined) and joined.size() + small.size() <= limit {
    joined.append_short(small)
    return true
  }

  false
}
