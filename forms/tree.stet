// The body of a rope: a wide tree whose leaves are views, all at the same depth. Trees share their
// branches, and every change is a splice, which only builds new ones along its seam.

import ./view { View }

// A splice copies the leaves that it cuts, if they fit in this together.
const leaf_capacity = 2048

// A leaf that's smaller than this is merged with its neighbor.
const least_leaf = 256

// The most children that a new branch gets. Copying a branch takes time for each one, so text
// that's being edited gets narrow branches. Text that only grows gets wide ones, which are quicker
// to read.
table Width | most_children: Size {
  narrow    | 16
  wide      | 128
}

pub type Tree = empty | leaf(View) | branch(Frozen<Branch>)

// A tree, and the range of its parent's text that it holds.
type Child { start: Size, end: Size, tree: Tree }
  tested claim @end - @start == @tree.size() > 0

// Each branch of a finished tree has at least two children, so a tree of 2^48 bytes is at most 48
// levels high, and recursion over one is always shallow.
pub type Branch {
  children: List<Child>,
  size: Size,
  height: Size,
  held: Size,
  children_per_byte: u64,  // A fraction of 2^64.
}
  tested claim @size > 0 and covers(@children, @size)
  tested claim @held == @children.sum(child => child.tree.held())
  tested claim @children_per_byte == u64.max_value() / u64(@size) * u64(@children.size)

// Whether the children's ranges follow each other from 0 up to `size`.
spec fn covers(children: [Child], size: Int) -> Bool {
  size == (children.last()?.end else 0) and every index, child in children {
    child.start == if index == 0 { 0 } else { children[index - 1].end }
  }
}

// Whether every branch has at least two children, and all the leaves are at the same depth.
pub spec fn Tree.is_balanced(self) -> Bool {
  :branch(branch) = self else return true
  branch.children.size >= 2 and branch.children.all(child => {
    child.tree.height() == branch.height - 1 and child.tree.is_balanced()
  })
}

// The bytes of all the leaves, in order.
pub spec fn Tree.content(self) -> [u8] {
  tested claim result.size == @size()
  tested claim is_utf8(result)

  match self {
    :empty => []
    :leaf(part) => part.content()
    :branch(branch) => branch.children.flat_map(child => copy child.tree.content())
  }
}

pub fn Tree.size(self) -> Size {
  match self {
    :empty => 0
    :leaf(part) => part.size()
    :branch(branch) => branch.size
  }
}

// The size of all the buffers that the leaves keep alive. One that several share counts each time.
pub fn Tree.held(self) -> Size {
  match self {
    :empty => 0
    :leaf(part) => part.held()
    :branch(branch) => branch.held
  }
}

fn Tree.height(self) -> Size {
  if self is :branch(branch) { branch.height } else { 0 }
}

fn Tree.view(self) -> read View {
  :leaf(part) = self else panic("every path down a tree ends at a leaf")
  part
}

// Returns the index of the child that holds the byte at offset `at`. Children tend to be about the
// same size, so the first guess is usually right.
inline fn Branch.index_at(self, at: Size) -> Int {
  var index = Int.wrap(u64(at).mul_high(@children_per_byte))
  loop {
    child = @children[index]
    if at < child.start { index -= 1 } else if at >= child.end { index += 1 } else { return index }
  }
}

// Returns the leaf that holds the byte at offset `at`, and that byte's offset in it.
pub inline fn Tree.leaf_at(self, at: Size) -> (read View, Size) {
  require at < @size()
  tested claim result.1 < result.0.size() and result.1 <= at
  tested claim result.0.content() == @content()[at - result.1..at - result.1 + result.0.size()]

  var tree: read Tree = self, offset = at
  while tree is :branch(branch) {
    child = branch.children[branch.index_at(offset)]
    offset -= child.start
    tree = child.tree
  }

  (tree.view(), offset)
}

// Returns the bytes from offset `at` to the end of their leaf.
pub inline fn Tree.run_at(self, at: Size) -> [u8] {
  (leaf, offset) = @leaf_at(at)
  leaf.bytes_from(offset)
}

// Adds the text from `start` up to `end` to `out`.
pub fn Tree.write(self, edit out: Text, start: Size, end: Size) {
  require start <= end <= @size()
  tested claim out.bytes == (old out).bytes + @content()[start..end]

  if start == end { return }
  match self {
    :empty => {}
    :leaf(part) => out.add(part.str()[start..end])
    :branch(branch) => {
      for child in branch.children[branch.index_at(start)..] {
        if child.start >= end { break }
        child.tree.write(edit out, max(start - child.start, 0), min(end, child.end) - child.start)
      }
    }
  }
}

// Returns the buffer of the first leaf, if the leaf covers all of it.
pub fn Tree.leading_buffer(self) -> Frozen<Text>? {
  tested claim if result is some(buffer) {
    buffer.size <= @size() and buffer.bytes == @content()[..buffer.size]
  }

  match self {
    :empty => none
    :leaf(part) => part.whole_buffer()
    :branch(branch) => branch.children[0].tree.leading_buffer()
  }
}

// Returns the part from `start` up to `end`. Only the leaves at its two ends are ever copied.
pub fn Tree.slice(self, start: Size, end: Size) -> Tree {
  require start <= end <= @size()
  tested claim result.content() == @content()[start..end]

  if start == end { return :empty }
  if end - start == @size() { return self }
  if self is :leaf(part) { return :leaf(part.slice(start, end)) }
  if self is :branch(branch) {
    child = branch.children[branch.index_at(start)]
    if end <= child.end {
      return child.tree.slice(start - child.start, end - child.start)
    }
  }

  if end == @size() { return splice(:empty, 0, "", self, start) }
  front = splice(self, end, "", :empty, 0)
  if start == 0 { front } else { splice(:empty, 0, "", front, start) }
}

// Returns this tree followed by `text`.
pub fn Tree.extended(self, text: Str) -> Tree {
  tested claim result.content() == @content() + text.bytes

  nothing = Tree.empty
  build(Seam { front: self, end: @size(), middle: text, back: nothing, start: 0 }, :wide)
}

// Returns `front` up to `end`, then `middle`, and then `back` from `start` on.
pub fn splice(front: Tree, end: Size, middle: Str, back: Tree, start: Size) -> Tree {
  require end <= front.size() and start <= back.size()
  tested claim result.content() == front.content()[..end] + middle.bytes + back.content()[start..]

  build(Seam { front, end, middle, back, start }, :narrow)
}

// The operands of a splice, or the parts of them that lie below some branch.
type Seam { front: read Tree, end: Size, middle: Str, back: read Tree, start: Size }

fn Seam.between(front: Tree, back: Tree) -> Seam {
  Seam { front, end: front.size(), middle: "", back, start: 0 }
}

fn Seam.front_height(self) -> Size {
  if @end == 0 { 0 } else { @front.height() }
}

fn Seam.back_height(self) -> Size {
  if @start == @back.size() { 0 } else { @back.height() }
}

fn build(seam: Seam, width: Width) -> Tree {
  var height = max(seam.front_height(), seam.back_height()), roots = Row {}
  roots.add_seam(seam, height, width)
  while roots.children.size > 1 {
    height += 1
    roots.add_branches(replace(edit roots, Row {}), height, width)
  }

  var root = roots.children.pop()?.tree else return :empty
  while root is :branch(branch) and branch.children is [only] { root = copy only.tree }
  root
}

// Trees of one height, side by side, which will become the children of a branch or several.
type Row { children: List<Child> = [], size: Size = 0, held: Size = 0 }
  tested claim covers(@children, @size) and @held == @children.sum(child => child.tree.held())

inline fn Row.push(edit self, take tree: Tree) {
  require tree.size() > 0

  (start, end) = (@size, @size + tree.size())
  @held += tree.held()
  @children.push(Child { start, end, tree })
  @size = end
}

fn Row.share(edit self, children: [Child]) {
  for child in children { @push(child.tree) }
}

fn Row.pop(edit self) -> Tree {
  Child { start, tree, .. } = @children.pop() else panic("the row is empty")
  @size = start
  @held -= tree.held()
  tree
}

// Adds the seam's text as trees of this height. If it adds only one, that may be thin.
// allow(deep-input): each call goes down one level of a balanced tree
fn Row.add_seam(edit self, seam: Seam, height: Size, width: Width) {
  claim terminates

  if height == 0 { return @add_leaves(seam) }

  // Each side that's as high as this has children to keep, and one that the seam goes on through.
  var inner = seam, before: [Child] = [], after: [Child] = []
  if seam.front_height() == height and seam.front is :branch(branch) {
    index = branch.index_at(seam.end - 1)
    before = branch.children[..index]
    inner.front = branch.children[index].tree
    inner.end = seam.end - branch.children[index].start
  }

  if seam.back_height() == height and seam.back is :branch(branch) {
    index = branch.index_at(seam.start)
    after = branch.children[index + 1..]
    inner.back = branch.children[index].tree
    inner.start = seam.start - branch.children[index].start
  }

  var row = Row {}
  row.children.reserve_exact(before.size + 3 + after.size)
  row.share(before)
  var seam_index = before.size
  row.add_seam(inner, height - 1, width)

  // A thin tree is spliced onto a neighbor. If it has none, this one is thin and the caller does
  // it.
  while row.children.size == seam_index + 1 and row.children[seam_index].tree.is_thin() {
    decreases seam_index + after.size

    if seam_index > 0 {
      (thin, neighbor) = (row.pop(), row.pop())
      seam_index -= 1
      row.add_seam(Seam.between(neighbor, thin), height - 1, width)
    } else if after is [neighbor, ..] {
      thin = row.pop()
      row.add_seam(Seam.between(thin, neighbor.tree), height - 1, width)
      after = after[1..]
    } else {
      break
    }
  }

  row.share(after)
  @add_branches(row, height, width)
}

fn Tree.is_thin(self) -> Bool {
  if self is :branch(branch) { branch.children.size < 2 } else { @size() < least_leaf }
}

// Adds up to three leaves. A large part of either side is borrowed, and the rest is copied into
// one.
fn Row.add_leaves(edit self, seam: Seam) {
  before = if seam.end == 0 { "" } else { seam.front.view().str()[..seam.end] }
  after = if seam.start == seam.back.size() { "" } else { seam.back.view().str()[seam.start..] }
  fits = before.size + seam.middle.size + after.size <= leaf_capacity
  borrows_before = not fits and before.size >= leaf_capacity / 2
  borrows_after = not fits and after.size >= leaf_capacity / 2

  if borrows_before { @push(:leaf(seam.front.view().slice(0, seam.end))) }
  first = if borrows_before { "" } else { before }
  @add_copy(first, seam.middle, if borrows_after { "" } else { after })
  if borrows_after {
    @push(:leaf(seam.back.view().slice(seam.start, seam.back.size())))
  }
}

inline fn Row.add_copy(edit self, first: Str, second: Str, third: Str) {
  size = first.size + second.size + third.size
  if size == 0 { return }
  var text = ""
  text.reserve(size)
  text.add(first)
  text.add(second)
  text.add(third)
  @push(:leaf(View.of(Frozen.of(text))))
}

// Adds the trees of `row` as the children of as few branches as will hold them.
fn Row.add_branches(edit self, take row: Row, height: Size, width: Width) {
  var left = row.children.size
  if left <= width.most_children { return @add_branch(row, height) }

  var group = Row {}, wanted = 0
  for child in take row.children {
    if group.children.is_empty() {
      wanted = group_size(left, width)
      group.children.reserve_exact(wanted)
    }

    group.push(child.tree)
    left -= 1
    if group.children.size == wanted { @add_branch(replace(edit group, Row {}), height) }
  }
}

// How many of the `left` children go in the next branch. Narrow branches get equal shares. Wide
// ones are filled, since only the last is likely to grow, but that one is left at least two.
fn group_size(left: Size, width: Width) -> Size {
  most = width.most_children
  if left <= most { return left }
  match width {
    :narrow => left / left.ceil_div(most)
    :wide => min(most, left - 2)
  }
}

fn Row.add_branch(edit self, take row: Row, height: Size) {
  Row { children, size, held } = take row
  children_per_byte = u64.max_value() / u64(size) * u64(children.size)
  @push(:branch(Frozen.of(Branch { children, size, height, held, children_per_byte })))
}
