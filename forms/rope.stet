// The joined form: a range of a body that copies share, followed by a tail that's inside the value.
// Most appends only write to the tail, so it makes no difference whether the body is shared. Most
// slices only narrow the range.

import ./buffer { Buffer }
import ./chars { length_of, starts_at }
import ./short { Block, Short, block_size, is_continuation }
import ./tree { Tree, max_size }
import ./view { View, max_waste }

// The largest piece that's copied when it's joined to a rope, and the most that a head holds.
pub const piece_capacity = 512

pub const tail_capacity = 63

// A full tail moves to the body's recent text, and that becomes a leaf when it reaches this size.
const recent_capacity = 2048

// The room for recent text grows by this much, so that a copy of it only comes in a few sizes.
const room_step = 512

// Prepended pieces collect in `head`, and appended ones at the start of `room`, so few of them
// touch the tree. The rest of `room` is part of the list, or a copy of the body would have none to
// spare.
type Body { head: Text, tree: Frozen<Tree>, room: List<u8>, recent_start: Size, recent_size: Size }
  claim @head.size <= piece_capacity and @recent_size <= @room.size <= recent_capacity
  claim @recent_start == @head.size + @tree.size() and @recent_start + @recent_size <= max_size
  claim is_utf8(@room[..@recent_size])
  claim @tree.is_balanced()

spec fn Body.content(self) -> [u8] {
  claim result.size == @recent_start + @recent_size and is_utf8(result)

  @head.bytes + @tree.content() + @room[..@recent_size]
}

fn Body.recent(self) -> [u8] { @room[..@recent_size] }

fn Body.size(self) -> Size { @recent_start + @recent_size }

// Whether `at` is inside a character of the recent text. Cutting the other parts checks itself.
fn Body.splits_recent_at(self, at: Size) -> Bool {
  @recent_start <= at < @size() and is_continuation(@room[at - @recent_start])
}

// The size of all the text that the body keeps alive: its own, and its tree's waste.
fn Body.size_with_waste(self) -> Size { @size() + @tree.waste() }

// Where a range of a body lies in each of its three parts.
type Parts { head: Str, tree_start: Size, tree_end: Size, recent: [u8] }

inline fn Body.parts(self, start: Size, end: Size) -> Parts {
  proved require start <= end and @content().is_boundary(start) and @content().is_boundary(end)
  claim @tree.content().is_boundary(result.tree_start)
    and @tree.content().is_boundary(result.tree_end)
  claim is_utf8(result.recent)
  claim result.tree_start <= result.tree_end <= @tree.size()
  claim result.head.bytes + @tree.content()[result.tree_start..result.tree_end] + result.recent
    == @content()[start..end]

  (head_size, recent_start) = (@head.size, @recent_start)
  Parts {
    head: @head[min(start, head_size)..min(end, head_size)],
    tree_start: min(max(start, head_size), recent_start) - head_size,
    tree_end: min(max(end, head_size), recent_start) - head_size,
    recent: @room[max(start - recent_start, 0)..max(end - recent_start, 0)],
  }
}

fn as_text(bytes: [u8]) -> Str {
  proved require is_utf8(bytes)

  bytes.utf8() else panic("a rope is only cut between characters")
}

// The rope has `shared_size` bytes of the body, from `start` on. Appending to the tail and cutting
// it leave those alone.
pub type Rope {
  body: Frozen<Body>,
  start: Size,
  pub readonly shared_size: Size,
  tail: Short<tail_capacity>,
}
  claim @start + @shared_size <= @body.content().size and @shared_size + @tail.size() <= max_size
  claim @body.content().is_boundary(@start) and @body.content().is_boundary(@start + @shared_size)

  // No rope keeps more than four times its own text alive.
  claim @body.size_with_waste() <= 4 * @shared_size

pub spec fn Rope.content(self) -> [u8] {
  claim result.size == @shared_size + @tail.size() and is_utf8(result)

  @body.content()[@start..@start + @shared_size] + @tail.bytes()
}

// How many bytes of text, and of room for recent text, the rope keeps alive.
pub spec fn Rope.kept_alive(self) -> Int {
  claim result <= 4 * @content().size + 2048

  @body.head.size + @body.tree.size() + @body.tree.waste() + @body.room.size
}

// How many leaves and branches the rope keeps alive.
pub spec fn Rope.nodes(self) -> Int {
  claim result <= 1 + @content().size / 100 by { tree.nodes_go_by_size(@body.tree) }

  @body.tree.nodes()
}

inline fn Rope.new(take body: Body, take tail: Short<tail_capacity>) -> Rope {
  proved require body.content().size + tail.size() <= max_size
  claim result.content() == body.content() + tail.bytes()

  Rope { start: 0, shared_size: body.size(), body: Frozen.of(body), tail }
}

pub fn Rope.of(take part: View) -> Rope {
  claim result.content() == part.content()

  size = part.size()
  Rope(
    Body {
      head: "",
      tree: Frozen.of(Tree.borrowed(part)),
      room: [],
      recent_start: size,
      recent_size: 0,
    },
    Short.empty(),
  )
}

pub fn Rope.size(self) -> Size { @shared_size + @tail.size() }

inline fn Rope.parts(self) -> Parts { @body.parts(@start, @start + @shared_size) }

// Appends `piece`, if the tail has room for it and can't pass `limit`. Returns whether it did.
pub inline fn Rope.append_block(edit self, piece: Block, limit: Size) -> Bool {
  proved require limit <= max_size
  claim @content() == (old self).content() + if result { piece.bytes() } else { [] }
  claim if result { @content().size <= limit }
  claim @shared_size == old @shared_size

  @shared_size <= limit - tail_capacity and @tail.append_block(piece)
}

pub inline fn Rope.append_short<other>(edit self, piece: Short<other>) {
  proved require @content().size + piece.size() <= max_size
  claim @content() == (old self).content() + piece.bytes()
  claim @shared_size >= old @shared_size

  if piece.size() > tail_capacity { return @settle(piece.str()) }
  if @tail.size() + max(piece.size(), block_size) > tail_capacity { @settle("") }
  if piece.block() is some(text) and @tail.append_block(text) { return }
  @tail.append(piece)
}

pub fn Rope.append(edit self, piece: Str) {
  require piece.size <= piece_capacity
  proved require @content().size + piece.size <= max_size
  claim @content() == (old self).content() + piece.bytes

  if piece.size > tail_capacity { return @settle(piece) }
  @append_short(Short<tail_capacity>.of(piece))
}

// Moves the tail and then `piece` to the body, which is copied first if it's shared.
fn Rope.settle(edit self, piece: Str) {
  require piece.size <= piece_capacity
  proved require @content().size + piece.size <= max_size
  claim @content() == (old self).content() + piece.bytes and @tail.size() == 0

  if @start > 0 or @shared_size < @body.recent_start { self = @without_slack() }
  kept = @shared_size - @body.recent_start
  @body.edit_value(body => body.append(kept, @tail, piece))
  (@start, @shared_size) = (0, @body.size())
  @tail.truncate(0)
}

// Keeps the first `kept` bytes of the recent text, and adds `tail` and `piece` after them.
inline fn Body.append(edit self, kept: Size, tail: Short<tail_capacity>, piece: Str) {
  require kept <= @recent_size and not @splits_recent_at(@recent_start + kept)
  require piece.size <= piece_capacity
  proved require @recent_start + kept + tail.size() + piece.size <= max_size
  claim @content() == (old self).content()[..old @recent_start + kept] + tail.bytes() + piece.bytes

  var at = kept
  more = tail.size() + piece.size
  if kept + more > recent_capacity {
    @tree = tree.extend(@tree, as_text(@room[..kept]))
    @recent_start = @head.size + @tree.size()
    @room.truncate(room_step)
    at = 0
  }

  if at + more > @room.size {
    size = (at + more).round_up(room_step)
    @room.reserve_exact(size - @room.size)
    @room.grow_to(size, 0)
  }

  @room[at..at + tail.size()].copy_from(tail.bytes())
  if not piece.is_empty() { @room[at + tail.size()..at + more].copy_from(piece.bytes) }
  @recent_size = at + more
}

pub fn Rope.prepend(edit self, piece: Str) {
  require piece.size <= piece_capacity
  proved require @content().size + piece.size <= max_size
  claim @content() == piece.bytes + (old self).content()

  if @shared_size < @body.size() { self = @without_slack() }
  @body.edit_value(body => body.prepend(piece))
  (@start, @shared_size) = (0, @body.size())
}

inline fn Body.prepend(edit self, piece: Str) {
  require piece.size <= piece_capacity
  proved require @content().size + piece.size <= max_size
  claim @content() == piece.bytes + (old self).content()

  if @head.size + piece.size > piece_capacity {
    @tree = tree.splice(@tree, 0, @head, @tree, 0)
    @head.clear()
  }

  @head.insert(0, piece)
  @recent_start = @head.size + @tree.size()
}

// Returns the same text, in a body that has nothing else.
fn Rope.without_slack(self) -> Rope {
  claim result.content() == @content() and result.shared_size == result.body.size()
  claim identical(result.tail, @tail)

  if @shared_size == @body.size() { return self }
  @body.cut(@start, @start + @shared_size, @tail)
}

inline fn Body.is_costly_to_cut(self, start: Size, end: Size) -> Bool {
  proved require start <= end and @content().is_boundary(start) and @content().is_boundary(end)

  parts = @parts(start, end)
  @tree.is_costly_to_cut(parts.tree_start, parts.tree_end)
}

fn Body.cut(self, start: Size, end: Size, take tail: Short<tail_capacity>) -> Rope {
  require start <= end <= @size() and not @splits_recent_at(start) and not @splits_recent_at(end)
  proved require @content().is_boundary(start) and @content().is_boundary(end)
  proved require end - start + tail.size() <= max_size
  claim result.content() == @content()[start..end] + tail.bytes()
  claim result.shared_size == result.body.size() == end - start and identical(result.tail, tail)

  parts = @parts(start, end)
  part = tree.slice(@tree, parts.tree_start, parts.tree_end)
  recent_start = parts.head.size + part.size()
  Rope(
    Body {
      head: parts.head,
      tree: part,
      room: parts.recent,
      recent_start,
      recent_size: parts.recent.size,
    },
    tail,
  )
}

// The two ranges are cut out and joined by one splice, so an edit only copies one path of a tree.
pub fn join(front: Rope, back: Rope) -> Rope {
  proved require front.content().size + back.content().size <= max_size
  claim result.content() == front.content() + back.content()

  // A splice can't also cut the start of its front, or the end of its back.
  if front.start <= front.body.head.size
      and back.start + back.shared_size >= back.body.recent_start {
    return splice(front, back)
  }

  splice(front.without_slack(), back.without_slack())
}

fn splice(front: Rope, back: Rope) -> Rope {
  require front.start <= front.body.head.size
  require back.start + back.shared_size >= back.body.recent_start
  proved require front.content().size + back.content().size <= max_size
  claim result.content() == front.content() + back.content()

  (first, last) = (front.parts(), back.parts())
  joined = if first.recent.is_empty() and last.head.is_empty() {
    tree.splice(front.body.tree, first.tree_end, front.tail.str(), back.body.tree, last.tree_start)
  } else {
    middle = concat([first.recent, front.tail.bytes(), last.head])
    tree.splice(front.body.tree, first.tree_end, as_text(middle), back.body.tree, last.tree_start)
  }

  recent_start = first.head.size + joined.size()
  Rope(
    Body {
      head: first.head,
      tree: joined,
      room: last.recent,
      recent_start,
      recent_size: last.recent.size,
    },
    back.tail,
  )
}

// Returns the bytes that lie together in memory from offset `at` on.
pub inline fn Rope.run_at(self, at: Size) -> [u8] {
  require at < @size()
  claim 0 < result.size <= @size() - at and result == @content()[at..at + result.size]
  claim @content().is_boundary(at + result.size)
  claim result.size <= tail_capacity or at + result.size <= @shared_size

  if at >= @shared_size { return @tail.bytes()[at - @shared_size..] }
  @body.run_at(@start + at).first_items(@shared_size - at)
}

inline fn Body.run_at(self, at: Int) -> [u8] {
  proved require 0 <= at < @content().size
  claim 0 < result.size <= @size() - at and result == @content()[at..at + result.size]
  claim @content().is_boundary(at + result.size)

  if at >= @recent_start { return @recent()[at - @recent_start..] }
  if at < @head.size { return @head.bytes[at..] }
  (leaf, offset) = tree.leaf_at(@tree, at - @head.size)
  proof utf8_match(@tree.content(), leaf, at - @head.size - offset)
  leaf.bytes[offset..]
}

// Returns the bytes that lie together in memory up to offset `end`.
pub fn Rope.run_before(self, end: Size) -> [u8] {
  proved require 0 < end <= @size()
  claim 0 < result.size <= end and result == @content()[end - result.size..end]

  if end > @shared_size { return @tail.bytes()[..end - @shared_size] }
  @body.run_before(@start + end).last_items(end)
}

fn Body.run_before(self, end: Size) -> [u8] {
  proved require 0 < end <= @size()
  claim 0 < result.size <= end and result == @content()[end - result.size..end]

  if end > @recent_start { return @room[..end - @recent_start] }
  if end <= @head.size { return @head.bytes[..end] }
  (leaf, offset) = tree.leaf_at(@tree, end - 1 - @head.size)
  leaf.bytes[..offset + 1]
}

// Only the tree keeps counts. The other parts are small enough to scan, so appending to them and
// narrowing the range don't have to count anything.
pub fn Rope.chars_before(self, at: Size) -> Size {
  proved require at <= @size()
  claim result == length_of(@content()[..at])

  in_body = min(at, @shared_size)
  prove @content()[..at]
    == @body.content()[@start..@start + in_body] + @tail.bytes()[..at - in_body]
  @body.chars_before(@start + in_body)
    - @body.chars_before(@start)
    + chars.count(@tail.bytes()[..at - in_body])
}

fn Body.chars_before(self, at: Size) -> Size {
  proved require at <= @size()
  claim result == length_of(@content()[..at])

  if at <= @head.size { return chars.count(@head.bytes[..at]) }
  tree_end = min(at, @recent_start)
  prove @content()[..at]
    == @head.bytes + @tree.content()[..tree_end - @head.size] + @room[..at - tree_end]
  chars.count(@head)
    + @tree.chars_before(tree_end - @head.size)
    + chars.count(@room[..at - tree_end])
}

// Returns the offset of the character with this index.
pub fn Rope.char_start(self, index: Size) -> Size {
  proved require index < length_of(@content())
  claim starts_at(@content(), index, result)

  wanted = @body.chars_before(@start) + index
  before_tail = @body.chars_before(@start + @shared_size)
  if wanted >= before_tail {
    return @shared_size + chars.char_start(@tail.bytes(), wanted - before_tail)
  }

  at = @body.char_start(wanted)
  proof {
    whole = @body.content()

    // The character is neither before the range nor after it.
    chars.counts_rise(whole, at, @start)
    chars.counts_rise(whole, @start + @shared_size, at)

    // So its index in the range is its index in the body, less the characters before the range.
    chars.counts_within(whole, @start, whole[@start..@start + @shared_size], at - @start)
  }

  at - @start
}

fn Body.char_start(self, index: Size) -> Size {
  proved require index < length_of(@content())
  claim starts_at(@content(), index, result)

  (before_tree, before_recent) = (@chars_before(@head.size), @chars_before(@recent_start))
  if index < before_tree { return chars.char_start(@head, index) }
  if index < before_recent { return @head.size + @tree.char_start(index - before_tree) }
  @recent_start + chars.char_start(@recent(), index - before_recent)
}

// Returns a part that fits in a Short. It's none if the range isn't one of whole characters, and
// also if it isn't well inside a leaf.
pub inline fn Rope.short_slice<capacity>(self, start: Int, end: Int) -> Short<capacity>? {
  claim if result is not none {
    start <= end and @content().is_boundary(start) and @content().is_boundary(end)
  }

  claim if result is some(part) { part.bytes() == @content()[start..end] }

  if not (0 <= start <= end < @shared_size and end - start <= capacity) { return none }
  at = @start + start
  if not @body.head.size <= at < @body.recent_start { return none }
  (leaf, offset) = tree.leaf_at(@body.tree, at - @body.head.size)
  text = try leaf.slice(offset, leaf.size)
  if text.size <= capacity { return none }
  Short.start_of(text, end - start)
}

pub fn Rope.text(self, start: Size, end: Size) -> Text {
  require start <= end <= @size()
  proved require @content().is_boundary(start) and @content().is_boundary(end)
  claim result.bytes == @content()[start..end]

  var out = ""
  out.reserve(end - start)
  @write(edit out, start, end)
  out
}

// Adds the text from `start` up to `end` to `out`.
pub fn Rope.write(self, edit out: Text, start: Size, end: Size) {
  require start <= end <= @size()
  proved require @content().is_boundary(start) and @content().is_boundary(end)
  claim out.bytes == (old out).bytes + @content()[start..end]

  if start < @shared_size {
    parts = @body.parts(@start + start, @start + min(end, @shared_size))
    out.add(parts.head)
    @body.tree.write(edit out, parts.tree_start, parts.tree_end)
    out.add(as_text(parts.recent))
  }

  if end > @shared_size {
    out.add(as_text(@tail.bytes()[max(start - @shared_size, 0)..end - @shared_size]))
  }
}

// Returns a part that's longer than a tail. It shares the whole body if it's at least a quarter of
// what that holds, and otherwise gets its own. It also gets its own if that takes a large copy,
// which each join to the part would otherwise have to make.
pub inline fn Rope.slice(self, start: Size, end: Size) -> Rope {
  require start + tail_capacity < end <= @size()
  proved require @content().is_boundary(start) and @content().is_boundary(end)
  claim result.content() == @content()[start..end]

  var tail = copy @tail
  tail.truncate(max(end - @shared_size, 0))
  shared_size = min(end, @shared_size) - start
  (first, last) = (@start + start, @start + start + shared_size)
  if shared_size * max_waste < @body.size_with_waste() or @body.is_costly_to_cut(first, last) {
    return @body.cut(first, last, tail)
  }

  Rope { body: @body, start: first, shared_size, tail }
}

// Whether `end` is between two characters of the tail, or at either end of it.
pub inline fn Rope.can_end_in_tail(self, end: Int) -> Bool {
  claim if result { @content().is_boundary(end) }

  end >= @shared_size and @tail.is_boundary(end - @shared_size)
}

pub inline fn Rope.end_in_tail(edit self, end: Int) {
  require @can_end_in_tail(end)
  claim @content() == (old self).content()[..end]
  claim @shared_size == old @shared_size

  @tail.truncate(end - @shared_size)
}

// Returns the buffer that the rope starts with, and how many of its bytes the rope has, if it's
// worth flattening the rope into it. Those bytes have to be nearly all of the buffer, and at least
// half of the rope. The rest is copied twice, out of the rope and then into the buffer, so with
// under half it's quicker to copy the whole rope once.
pub fn Rope.reusable_buffer(self) -> (Frozen<Buffer>, Size)? {
  claim if result is some((buffer, kept)) {
    kept <= @size()
      and buffer.text.is_boundary(kept)
      and buffer.text.bytes[..kept] == @content()[..kept]
      and buffer.can_keep(kept)
  }

  if @start > 0 or not @body.head.is_empty() { return none }
  part = try @body.tree.leading_view()
  buffer = try part.buffer_if_prefix()
  kept = min(part.size(), @shared_size)
  if 2 * kept >= @size() and buffer.can_keep(kept) { (buffer, kept) } else { none }
}
