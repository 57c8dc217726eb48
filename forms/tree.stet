// The body of a rope: a balanced (AVL) tree whose leaves are views. Trees share their branches, so
// a join or a slice only builds new ones along its edges.

import ./view { View }

pub type Tree = leaf(View) | branch(Frozen<Branch>)

// A tree of 2^48 leaves is under 70 levels high, so recursion over one is always shallow.
pub type Branch { left: Tree, right: Tree, size: Size, height: Size }
  tested claim @size == @left.size() + @right.size()
  tested claim @height == max(@left.height(), @right.height()) + 1
  tested claim -1 <= @left.height() - @right.height() <= 1

// The bytes of all the leaves, in order.
pub spec fn Tree.content(self) -> [u8] {
  tested claim result.size == @size()
  tested claim is_utf8(result)

  match self {
    :leaf(part) => part.content()
    :branch(branch) => branch.left.content() + branch.right.content()
  }
}

// Text that lies together in memory, and the offset at which it starts.
pub data Chunk { start: Size, text: Str }

pub fn Chunk.end(self) -> Size { @start + @text.size }

pub fn Tree.size(self) -> Size {
  match self {
    :leaf(part) => part.size()
    :branch(branch) => branch.size
  }
}

fn Tree.height(self) -> Size {
  match self {
    :leaf(_) => 0
    :branch(branch) => branch.height
  }
}

// Joins two trees, in time that's proportional to the difference in their heights.
// allow(deep-input): each call goes down one level of a balanced tree
pub fn join(take left: Tree, take right: Tree) -> Tree {
  tested claim result.content() == (old left).content() + (old right).content()
  tested claim 0 <= result.height() - max((old left).height(), (old right).height()) <= 1
  claim terminates

  if left.height() > right.height() + 1 {
    (outer, inner) = children(left)
    return balance(outer, join(inner, right))
  }

  if right.height() > left.height() + 1 {
    (inner, outer) = children(right)
    return balance(join(left, inner), outer)
  }

  pair(left, right)
}

// Joins two trees whose heights differ by at most 2.
fn balance(take left: Tree, take right: Tree) -> Tree {
  proved require -2 <= left.height() - right.height() <= 2
  tested claim result.content() == (old left).content() + (old right).content()

  if left.height() > right.height() + 1 {
    (outer, inner) = children(left)
    if outer.height() >= inner.height() { return pair(outer, pair(inner, right)) }
    (first, second) = children(inner)
    return pair(pair(outer, first), pair(second, right))
  }

  if right.height() > left.height() + 1 {
    (inner, outer) = children(right)
    if outer.height() >= inner.height() { return pair(pair(left, inner), outer) }
    (first, second) = children(inner)
    return pair(pair(left, first), pair(second, outer))
  }

  pair(left, right)
}

// Joins two trees whose heights differ by at most 1.
fn pair(take left: Tree, take right: Tree) -> Tree {
  proved require -1 <= left.height() - right.height() <= 1
  tested claim result.content() == (old left).content() + (old right).content()

  size = left.size() + right.size()
  height = max(left.height(), right.height()) + 1
  :branch(Frozen.of(Branch { left, right, size, height }))
}

fn children(take tree: Tree) -> (Tree, Tree) {
  :branch(shared) = take tree else panic("a tree that's higher than another isn't a leaf")
  Branch { left, right, .. } = shared.into_owned()
  (left, right)
}

// Returns the part from `start` up to `end`. Only the leaves at its two ends are ever copied.
pub fn Tree.slice(self, start: Size, end: Size) -> Tree {
  require start < end <= @size()
  tested claim result.content() == @content()[start..end]

  if end - start == @size() { return self }
  match self {
    :leaf(part) => :leaf(part.slice(start, end))
    :branch(branch) => {
      middle = branch.left.size()
      if end <= middle { return branch.left.slice(start, end) }
      if start >= middle { return branch.right.slice(start - middle, end - middle) }
      join(branch.left.slice(start, middle), branch.right.slice(0, end - middle))
    }
  }
}

// Returns the leaf that holds the byte at offset `at`.
pub fn Tree.chunk_at(self, at: Size) -> Chunk {
  require at < @size()
  tested claim result.start <= at < result.start + result.text.size <= @size()
  tested claim result.text.bytes == @content()[result.start..result.start + result.text.size]

  match self {
    :leaf(part) => Chunk { start: 0, text: part.str() }
    :branch(branch) => {
      middle = branch.left.size()
      if at < middle { return branch.left.chunk_at(at) }
      chunk = branch.right.chunk_at(at - middle)
      Chunk { start: middle + chunk.start, text: chunk.text }
    }
  }
}

pub fn Tree.first_leaf(self) -> View {
  tested claim result.size() <= @size() and result.content() == @content()[..result.size()]

  match self {
    :leaf(part) => part
    :branch(branch) => branch.left.first_leaf()
  }
}
