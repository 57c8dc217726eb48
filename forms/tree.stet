// The bulk of a rope: a wide tree whose leaves are all at the same depth. Trees share their
// branches, and every change is a splice, which only builds new ones along its seam. This file says
// what a tree is and reads one, and tree_splice.stet makes them.

part tree_splice, tree_row, tree_lemmas

import ./buffer { Buffer }
import ./chars { length_of, starts_at }
import ./view { View }

// The most bytes that a Text can hold, and so a tree too.
pub const max_size = 1 << 48

// Each level of a tree at least doubles its text.
type Height = Int where 0 <= it <= 48

// A splice copies neighboring leaves into one, if they fit in this together.
const leaf_capacity = 2048

// A leaf either owns a small text, or borrows from a flat string.
pub type Tree = owned(Text) | borrowed(View) | branch(Branch)

// A tree, and the range of its parent's text that it holds. Only a pointer is copied to share it.
// `end_index` is how many of the parent's characters come before `end`.
type Child { start: Int, end: Int, end_index: Int, tree: Frozen<Tree> }
  claim @end - @start == @tree.size() > 0 and 0 <= @end_index <= @end

// A branch with one child is *lone*. Those only arise partway through a splice, and never get a
// sibling. So a tree of 2^48 bytes is at most 48 levels high, and recursion over one is shallow.
pub type Branch {
  children: List<Child>,
  size: Size,
  height: Height,
  waste: Size,
  children_per_byte: u64,  // A fraction of 2^64.
}
  claim 0 < @size <= max_size and covers(@children, @size) and are_counted(@children)
  claim @waste == @children.sum(child => child.tree.waste()) and @waste <= 3 * @size
  claim @children_per_byte == u64.max_value() / u64(@size) * u64(@children.size)
  claim @children.size <= 128 and are_siblings(@children, 0, @height - 1)
  claim @height > 1 or are_packed(@children)

spec fn Tree.is_lone(self) -> Bool { self is :branch(branch) and branch.children.size < 2 }

// Whether the children from index `first` on may share a parent, and have this height.
spec fn are_siblings(children: [Child], first: Int, height: Int) -> Bool {
  every index, child in children {
    if index >= first {
      child.tree.height() == height and (children.size == first + 1 or not child.tree.is_lone())
    }
  }
}

// Whether no two neighbors would fit in one leaf. A small leaf is allowed between large ones, since
// taking text from a borrowed leaf could make it tiny, and then all of it would have to be copied.
spec fn are_packed(children: [Child]) -> Bool {
  every index in 1..children.size {
    children[index - 1].tree.size() + children[index].tree.size() > leaf_capacity
  }
}

// Whether the children's ranges follow each other from 0 up to `size`.
spec fn covers(children: [Child], size: Int) -> Bool {
  size == end_of(children, children.size) and follow_on(children)
}

spec fn follow_on(children: [Child]) -> Bool {
  every index, child in children { child.start == end_of(children, index) }
}

// Where the first `count` children end.
spec fn end_of(children: [Child], count: Int) -> Int {
  require 0 <= count <= children.size

  if count == 0 { 0 } else { children[count - 1].end }
}

spec fn are_counted(children: [Child]) -> Bool {
  every index, child in children {
    child.end_index == chars_in(children, index) + length_of(child.tree.content())
  }
}

// How many characters the first `count` children have.
inline fn chars_in(children: [Child], count: Int) -> Int {
  require 0 <= count <= children.size

  if count == 0 { 0 } else { children[count - 1].end_index }
}

// Whether every branch has at least two children, and all the leaves are at the same depth.
pub spec fn Tree.is_balanced(self) -> Bool {
  claim result == not @is_lone()

  :branch(branch) = self else return true
  branch.children.size >= 2 and branch.children.all(child => {
    child.tree.height() == branch.height - 1 and child.tree.is_balanced()
  })
}

// A balanced tree is shallow: each level at least doubles its text.
pub proof fn height_is_logarithmic(tree: Tree) {
  require tree.is_balanced() and tree.size() > 0
  claim 1 << tree.height() <= tree.size()

  if tree is :branch(branch) {
    height_is_logarithmic(branch.children[0].tree)
    height_is_logarithmic(branch.children[1].tree)
  }
}

// How many leaves and branches the tree has. One that's shared counts for each place that it's in.
pub spec fn Tree.nodes(self) -> Int {
  if self is :branch(branch) { 1 + nodes_of(branch.children, branch.children.size) } else { 1 }
}

spec fn nodes_of(children: [Child], count: Int) -> Int {
  require 0 <= count <= children.size

  if count == 0 {
    0
  } else {
    nodes_of(children, count - 1) + children[count - 1].tree.nodes()
  }
}

// The bytes of all the leaves, in order.
pub spec fn Tree.content(self) -> [u8] {
  claim result.size == @size() and is_utf8(result)

  match self {
    :owned(text) => text.bytes
    :borrowed(part) => part.content()
    :branch(branch) => content_of(branch.children, branch.children.size)
  }
}

// The bytes of the first `count` children.
spec fn content_of(children: [Child], count: Int) -> [u8] {
  require 0 <= count <= children.size
  claim is_utf8(result) and result.size >= count
  claim if follow_on(children) { result.size == end_of(children, count) }

  if count == 0 {
    []
  } else {
    content_of(children, count - 1) + children[count - 1].tree.content()
  }
}

pub inline fn Tree.size(self) -> Size {
  match self {
    :owned(text) => text.size
    :borrowed(part) => part.size()
    :branch(branch) => branch.size
  }
}

// How much text the leaves keep alive besides their own. A buffer counts for each that borrows it.
pub fn Tree.waste(self) -> Size {
  match self {
    :owned(_) => 0
    :borrowed(part) => part.waste()
    :branch(branch) => branch.waste
  }
}

fn Tree.height(self) -> Height {
  if self is :branch(branch) { branch.height } else { 0 }
}

inline fn Tree.leaf_text(self) -> Str {
  match self {
    :owned(text) => text
    :borrowed(part) => part.str()
    :branch(_) => panic("the leaves of a tree are all at the same depth")
  }
}

// Returns the index of the child that holds the byte at offset `at`. Children tend to be about the
// same size, so the first guess is usually right.
inline fn Branch.index_at(self, at: Int) -> Int {
  proved require 0 <= at < @size
  claim 0 <= result < @children.size and @children[result].start <= at < @children[result].end

  proof guess_is_a_child(at, @size, @children.size)
  var index = Int.wrap(u64.wrap(at).mul_high(@children_per_byte))
  while at < @children[index].start {
    decreases index

    index -= 1
  }

  while at >= @children[index].end {
    decreases @children.size - index

    index += 1
  }

  index
}

// Returns the text of the leaf that holds the byte at offset `at`, and that byte's offset in it.
pub inline fn leaf_at(tree: Frozen<Tree>, at: Int) -> (Str, Int) {
  proved require 0 <= at < tree.size()
  claim 0 <= result.1 < result.0.size and appears_at(tree.content(), result.0, at - result.1)

  var node: read Frozen<Tree> = tree, offset = at
  while node.value is :branch(branch) {
    invariant appears_at(tree.content(), node.content(), at - offset)
    decreases node.height()

    index = branch.index_at(offset)
    proof holds_child(node, index)
    child = branch.children[index]
    offset -= child.start
    node = child.tree
  }

  (node.leaf_text(), offset)
}

fn Tree.char_count(self) -> Size {
  claim result == length_of(@content())

  match self {
    :owned(text) => chars.count(text)
    :borrowed(part) => part.chars_before(part.size())
    :branch(branch) => {
      proof counts_children(self, branch.children.size)
      chars_in(branch.children, branch.children.size)
    }
  }
}

pub fn Tree.chars_before(self, at: Size) -> Size {
  proved require at <= @size()
  claim result == length_of(@content()[..at])
  decreases @height()

  if at == 0 { return 0 }
  if at == @size() { return @char_count() }
  match self {
    :owned(text) => chars.count(text.bytes[..at])
    :borrowed(part) => part.chars_before(at)
    :branch(branch) => {
      before = branch.index_at(at)
      child = branch.children[before]
      proof {
        holds_child(self, before)
        counts_children(self, before)
        chars.counts_within(@content(), child.start, child.tree.content(), at - child.start)
      }

      chars_in(branch.children, before) + child.tree.chars_before(at - child.start)
    }
  }
}

// Returns the offset of the character with this index.
pub fn Tree.char_start(self, index: Size) -> Size {
  proved require index < length_of(@content())
  claim starts_at(@content(), index, result)
  decreases @height()

  match self {
    :owned(text) => chars.char_start(text, index)
    :borrowed(part) => part.char_start(index)
    :branch(branch) => {
      before = branch.children.partition_point(each => each.end_index <= index)
      proof counts_children(self, before)
      child = branch.children[before]
      at = child.tree.char_start(index - chars_in(branch.children, before))
      proof {
        holds_child(self, before)
        chars.counts_within(@content(), child.start, child.tree.content(), at)
      }

      child.start + at
    }
  }
}

// Adds the text from `start` up to `end` to `out`.
pub fn Tree.write(self, edit out: Text, start: Size, end: Size) {
  require start <= end <= @size()
  proved require @content().is_boundary(start) and @content().is_boundary(end)
  claim out.bytes == (old out).bytes + @content()[start..end]
  decreases @height()

  if start == end { return }
  :branch(branch) = self else return out.add(@leaf_text()[start..end])
  first = branch.index_at(start)
  for index, child in branch.children[first..] {
    spec done = if index == 0 { start } else { min(end, branch.children[first + index - 1].end) }

    invariant start <= done and out.bytes == (old out).bytes + @content()[start..done]

    if child.start >= end { break }
    proof holds_child(self, first + index)
    child.tree.write(edit out, max(start - child.start, 0), min(end, child.end) - child.start)
  }
}

// Returns what the first leaf borrows, unless it owns its text.
pub fn Tree.leading_view(self) -> View? {
  claim if result is some(part) {
    part.size() <= @size() and part.content() == @content()[..part.size()]
  }

  decreases @height()

  match self {
    :owned(_) => none
    :borrowed(part) => part
    :branch(branch) => {
      proof holds_child(self, 0)
      branch.children[0].tree.leading_view()
    }
  }
}
