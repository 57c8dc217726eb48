// The joined form: a tree with a small buffer at each end. Pieces collect in those buffers, so most
// appends and prepends don't touch the tree, and one to a shared rope only copies the two ends.

import ./tree { Tree }
import ./view { View }

// The most that an end holds. A larger one makes fewer leaves, but costs more to copy.
pub const end_capacity = 512

pub type Rope { head: Text, body: Tree, tail: Text }
  tested claim @head.size <= end_capacity and @tail.size <= end_capacity
  tested claim @body.is_balanced()

pub spec fn Rope.content(self) -> [u8] {
  tested claim is_utf8(result) by {
    utf8_join(@head.bytes, @body.content())
    utf8_join(@head.bytes + @body.content(), @tail.bytes)
  }

  @head.bytes + @body.content() + @tail.bytes
}

pub fn Rope.of(take part: View) -> Rope { Rope { head: "", body: :leaf(part), tail: "" } }

pub fn Rope.size(self) -> Size { @head.size + @body.size() + @tail.size }

pub fn Rope.append(edit self, piece: Str) {
  require piece.size <= end_capacity
  tested claim @content() == (old self).content() + piece.bytes

  if @tail.size + piece.size > end_capacity {
    @body = @body.extended(@body.size(), @tail)
    @tail.clear()
  }

  @tail.add(piece)
}

pub fn Rope.prepend(edit self, piece: Str) {
  require piece.size <= end_capacity
  tested claim @content() == piece.bytes + (old self).content()

  if @head.size + piece.size > end_capacity {
    @body = tree.splice(:empty, 0, @head, @body, 0)
    @head.clear()
  }

  @head.insert(0, piece)
}

// The two ends that meet become one leaf.
pub fn join(take front: Rope, take back: Rope) -> Rope {
  tested claim result.content() == (old front).content() + (old back).content()

  body = tree.splice(front.body, front.body.size(), front.tail + back.head, back.body, 0)
  Rope { head: front.head, body, tail: back.tail }
}

// Returns the bytes that lie together in memory from offset `at` on.
pub fn Rope.run_at(self, at: Size) -> [u8] {
  require at < @size()
  tested claim 0 < result.size <= @size() - at and result == @content()[at..at + result.size]

  if at < @head.size { return @head.bytes[at..] }
  tail_start = @head.size + @body.size()
  if at >= tail_start { return @tail.bytes[at - tail_start..] }
  @body.run_at(at - @head.size)
}

// Returns the part of a range that lies in the `size` bytes from `offset` on, counting from there.
fn overlap(start: Size, end: Size, offset: Size, size: Size) -> (Size, Size) {
  (min(max(start - offset, 0), size), min(max(end - offset, 0), size))
}

// Adds the text from `start` up to `end` to `out`.
pub fn Rope.write(self, edit out: Text, start: Size, end: Size) {
  require start <= end <= @size()
  tested claim out.bytes == (old out).bytes + @content()[start..end]

  out.reserve(end - start)
  (head_start, head_end) = overlap(start, end, 0, @head.size)
  (body_start, body_end) = overlap(start, end, @head.size, @body.size())
  (tail_start, tail_end) = overlap(start, end, @head.size + @body.size(), @tail.size)
  out.add(@head[head_start..head_end])
  @body.write(edit out, body_start, body_end)
  out.add(@tail[tail_start..tail_end])
}

pub fn Rope.text(self, start: Size, end: Size) -> Text {
  require start <= end <= @size()
  tested claim result.bytes == @content()[start..end]

  var out = ""
  @write(edit out, start, end)
  out
}

pub fn Rope.slice(self, start: Size, end: Size) -> Rope {
  require start <= end <= @size()
  tested claim result.content() == @content()[start..end]

  (head_start, head_end) = overlap(start, end, 0, @head.size)
  (body_start, body_end) = overlap(start, end, @head.size, @body.size())
  (tail_start, tail_end) = overlap(start, end, @head.size + @body.size(), @tail.size)
  Rope {
    head: @head[head_start..head_end],
    body: @body.slice(body_start, body_end),
    tail: @tail[tail_start..tail_end],
  }
}

// Returns the buffer that the rope starts with, if that makes up at least half of it.
pub fn Rope.leading_buffer(self) -> Frozen<Text>? {
  tested claim if result is some(buffer) {
    buffer.size <= @size() and buffer.bytes == @content()[..buffer.size]
  }

  if not @head.is_empty() { return none }
  buffer = try @body.leading_buffer()
  if 2 * buffer.size >= @size() { buffer } else { none }
}
