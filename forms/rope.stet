// The joined form: a tree with a small buffer at each end. Pieces collect in those buffers, so most
// appends and prepends don't touch the tree, and one to a shared rope only copies the two ends.

import ./tree { Chunk, Tree }
import ./view { View }

// The most that an end holds. A larger one makes fewer leaves, but costs more to copy.
pub const end_capacity = 512

pub type Rope { head: Text, body: Tree, tail: Text }
  tested claim @head.size <= end_capacity and @tail.size <= end_capacity

pub spec fn Rope.content(self) -> [u8] {
  tested claim is_utf8(result) by {
    utf8_join(@head.bytes, @body.content())
    utf8_join(@head.bytes + @body.content(), @tail.bytes)
  }

  @head.bytes + @body.content() + @tail.bytes
}

pub fn Rope.of(take part: View) -> Rope { Rope { head: "", body: :leaf(part), tail: "" } }

pub fn Rope.size(self) -> Size { @head.size + @body.size() + @tail.size }

pub fn Rope.append(edit self, piece: Str) {
  require piece.size <= end_capacity
  tested claim @content() == (old self).content() + piece.bytes

  if @tail.size + piece.size > end_capacity {
    @body = tree.join(@body, leaf_of(@tail))
    @tail.clear()
  }

  @tail.add(piece)
}

pub fn Rope.prepend(edit self, piece: Str) {
  require piece.size <= end_capacity
  tested claim @content() == piece.bytes + (old self).content()

  if @head.size + piece.size > end_capacity {
    @body = tree.join(leaf_of(@head), @body)
    @head.clear()
  }

  @head.insert(0, piece)
}

// The two ends that meet become one leaf.
pub fn join(take front: Rope, take back: Rope) -> Rope {
  tested claim result.content() == (old front).content() + (old back).content()

  seam = front.tail + back.head
  before = if seam.is_empty() { front.body } else { tree.join(front.body, leaf_of(seam)) }
  Rope { head: front.head, body: tree.join(before, back.body), tail: back.tail }
}

// The text is copied, so that a leaf never holds an end's spare room.
fn leaf_of(text: Str) -> Tree { :leaf(View.of(Frozen.of(copy text))) }

// Returns the end or the leaf that holds the byte at offset `at`.
pub fn Rope.chunk_at(self, at: Size) -> Chunk {
  require at < @size()
  tested claim result.start <= at < result.start + result.text.size <= @size()
  tested claim result.text.bytes == @content()[result.start..result.start + result.text.size]

  if at < @head.size { return Chunk { start: 0, text: @head } }
  tail_start = @head.size + @body.size()
  if at >= tail_start { return Chunk { start: tail_start, text: @tail } }
  chunk = @body.chunk_at(at - @head.size)
  Chunk { start: @head.size + chunk.start, text: chunk.text }
}

// Adds the text from `start` up to `end` to `out`.
pub fn Rope.write(self, edit out: Text, start: Size, end: Size) {
  require start <= end <= @size()
  tested claim out.bytes == (old out).bytes + @content()[start..end]

  out.reserve(end - start)
  var at = start
  while at < end {
    decreases end - at

    chunk = @chunk_at(at)
    stop = min(chunk.end(), end)
    out.add(chunk.text[at - chunk.start..stop - chunk.start])
    at = stop
  }
}

pub fn Rope.text(self, start: Size, end: Size) -> Text {
  require start <= end <= @size()
  tested claim result.bytes == @content()[start..end]

  var out = ""
  @write(edit out, start, end)
  out
}

// Returns a part that's too long to fit in two ends. A short chunk at either edge becomes an end,
// which a later join merges with its neighbor. Otherwise edits would wear the leaves down to bytes.
pub fn Rope.slice(self, start: Size, end: Size) -> Rope {
  require start + 2 * end_capacity < end <= @size()
  tested claim result.content() == @content()[start..end]

  first_end = @chunk_at(start).end()
  last_start = @chunk_at(end - 1).start
  body_start = if first_end - start <= end_capacity { first_end } else { start }
  body_end = if end - last_start <= end_capacity { last_start } else { end }
  Rope {
    head: @text(start, body_start),
    body: @body.slice(body_start - @head.size, body_end - @head.size),
    tail: @text(body_end, end),
  }
}

// Returns the buffer that the rope starts with, if that makes up at least half of it.
pub fn Rope.leading_buffer(self) -> Frozen<Text>? {
  tested claim if result is some(buffer) {
    buffer.size <= @size() and buffer.bytes == @content()[..buffer.size]
  }

  if not @head.is_empty() { return none }
  buffer = try @body.first_leaf().whole_buffer()
  if 2 * buffer.size >= @size() { buffer } else { none }
}
