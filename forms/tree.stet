// The bulk of a rope: a wide tree whose leaves are all at the same depth. Trees share their
// branches, and every change is a splice, which only builds new ones along its seam.

part tree_lemmas

import ./buffer { Buffer }
import ./chars { length_of, starts_at }
import ./view { View }

// The most bytes that a Text can hold, and so a tree too.
pub const max_size = 1 << 48

// Each level of a tree at least doubles its text.
type Height = Int where 0 <= it <= 48

// A splice copies neighboring leaves into one, if they fit in this together.
const leaf_capacity = 2048

// The most children that a new branch gets. Copying a branch takes time for each one, so text
// that's being edited gets narrow branches. Text that only grows gets wide ones, which are quicker
// to read. A wide one takes 3 KB, and larger ones raised the peak memory of bench/load.stet by 10%.
table Width | most_children: Size {
  narrow    | 16
  wide      | 96
}

// A leaf either owns a small text, or borrows from a flat string.
pub type Tree = owned(Text) | borrowed(View) | branch(Branch)

// A tree, and the range of its parent's text that it holds. Only a pointer is copied to share it.
// `end_index` is how many of the parent's characters come before `end`.
type Child { start: Int, end: Int, end_index: Int, tree: Frozen<Tree> }
  claim @end - @start == @tree.size() > 0 and 0 <= @end_index <= @end

// A branch with one child is *lone*. Those only arise partway through a splice, and never get a
// sibling. So a tree of 2^48 bytes is at most 48 levels high, and recursion over one is shallow.
pub type Branch {
  children: List<Child>,
  size: Size,
  height: Height,
  waste: Size,
  children_per_byte: u64,  // A fraction of 2^64.
}
  claim 0 < @size <= max_size and covers(@children, @size) and are_counted(@children)
  claim @waste == @children.sum(child => child.tree.waste()) and @waste <= 3 * @size
  claim @children_per_byte == u64.max_value() / u64(@size) * u64(@children.size)
  claim @children.size <= 128 and are_siblings(@children, 0, @height - 1)
  claim @height > 1 or are_packed(@children)

spec fn Tree.is_lone(self) -> Bool { self is :branch(branch) and branch.children.size < 2 }

// Whether the children from index `first` on may share a parent, and have this height.
spec fn are_siblings(children: [Child], first: Int, height: Int) -> Bool {
  every index, child in children {
    if index >= first {
      child.tree.height() == height and (children.size == first + 1 or not child.tree.is_lone())
    }
  }
}

// Whether no two neighbors would fit in one leaf. A small leaf is allowed between large ones, since
// taking text from a borrowed leaf could make it tiny, and then all of it would have to be copied.
spec fn are_packed(children: [Child]) -> Bool {
  every index in 1..children.size {
    children[index - 1].tree.size() + children[index].tree.size() > leaf_capacity
  }
}

// Whether the children's ranges follow each other from 0 up to `size`.
spec fn covers(children: [Child], size: Int) -> Bool {
  size == end_of(children, children.size) and follow_on(children)
}

spec fn follow_on(children: [Child]) -> Bool {
  every index, child in children { child.start == end_of(children, index) }
}

// Where the first `count` children end.
spec fn end_of(children: [Child], count: Int) -> Int {
  require 0 <= count <= children.size

  if count == 0 { 0 } else { children[count - 1].end }
}

spec fn are_counted(children: [Child]) -> Bool {
  every index, child in children {
    child.end_index == chars_in(children, index) + length_of(child.tree.content())
  }
}

// How many characters the first `count` children have.
inline fn chars_in(children: [Child], count: Int) -> Int {
  require 0 <= count <= children.size

  if count == 0 { 0 } else { children[count - 1].end_index }
}

// Whether every branch has at least two children, and all the leaves are at the same depth.
pub spec fn Tree.is_balanced(self) -> Bool {
  claim result == not @is_lone()

  :branch(branch) = self else return true
  branch.children.size >= 2 and branch.children.all(child => {
    child.tree.height() == branch.height - 1 and child.tree.is_balanced()
  })
}

// A balanced tree is shallow: each level at least doubles its text.
pub proof fn height_is_logarithmic(tree: Tree) {
  require tree.is_balanced() and tree.size() > 0
  claim 1 << tree.height() <= tree.size()

  if tree is :branch(branch) {
    height_is_logarithmic(branch.children[0].tree)
    height_is_logarithmic(branch.children[1].tree)
  }
}

// How many leaves and branches the tree has. One that's shared counts for each place that it's in.
pub spec fn Tree.nodes(self) -> Int {
  if self is :branch(branch) { 1 + nodes_of(branch.children, branch.children.size) } else { 1 }
}

spec fn nodes_of(children: [Child], count: Int) -> Int {
  require 0 <= count <= children.size

  if count == 0 {
    0
  } else {
    nodes_of(children, count - 1) + children[count - 1].tree.nodes()
  }
}

// The bytes of all the leaves, in order.
pub spec fn Tree.content(self) -> [u8] {
  claim result.size == @size() and is_utf8(result)

  match self {
    :owned(text) => text.bytes
    :borrowed(part) => part.content()
    :branch(branch) => content_of(branch.children, branch.children.size)
  }
}

// The bytes of the first `count` children.
spec fn content_of(children: [Child], count: Int) -> [u8] {
  require 0 <= count <= children.size
  claim is_utf8(result) and result.size >= count
  claim if follow_on(children) { result.size == end_of(children, count) }

  if count == 0 {
    []
  } else {
    content_of(children, count - 1) + children[count - 1].tree.content()
  }
}

pub inline fn Tree.size(self) -> Size {
  match self {
    :owned(text) => text.size
    :borrowed(part) => part.size()
    :branch(branch) => branch.size
  }
}

// How much text the leaves keep alive besides their own. A buffer counts for each that borrows it.
pub fn Tree.waste(self) -> Size {
  match self {
    :owned(_) => 0
    :borrowed(part) => part.waste()
    :branch(branch) => branch.waste
  }
}

fn Tree.height(self) -> Height {
  if self is :branch(branch) { branch.height } else { 0 }
}

inline fn Tree.leaf_text(self) -> Str {
  match self {
    :owned(text) => text
    :borrowed(part) => part.str()
    :branch(_) => panic("the leaves of a tree are all at the same depth")
  }
}

// Returns the index of the child that holds the byte at offset `at`. Children tend to be about the
// same size, so the first guess is usually right.
inline fn Branch.index_at(self, at: Int) -> Int {
  proved require 0 <= at < @size
  claim 0 <= result < @children.size and @children[result].start <= at < @children[result].end

  proof guess_is_a_child(at, @size, @children.size)
  var index = Int.wrap(u64.wrap(at).mul_high(@children_per_byte))
  while at < @children[index].start {
    decreases index

    index -= 1
  }

  while at >= @children[index].end {
    decreases @children.size - index

    index += 1
  }

  index
}

// Returns the text of the leaf that holds the byte at offset `at`, and that byte's offset in it.
pub inline fn leaf_at(tree: Frozen<Tree>, at: Int) -> (Str, Int) {
  proved require 0 <= at < tree.size()
  claim 0 <= result.1 < result.0.size and appears_at(tree.content(), result.0, at - result.1)

  var node: read Frozen<Tree> = tree, offset = at
  while node.value is :branch(branch) {
    invariant appears_at(tree.content(), node.content(), at - offset)
    decreases node.height()

    index = branch.index_at(offset)
    proof holds_child(node, index)
    child = branch.children[index]
    offset -= child.start
    node = child.tree
  }

  (node.leaf_text(), offset)
}

fn Tree.char_count(self) -> Size {
  claim result == length_of(@content())

  match self {
    :owned(text) => chars.count(text)
    :borrowed(part) => part.chars_before(part.size())
    :branch(branch) => {
      proof counts_children(self, branch.children.size)
      chars_in(branch.children, branch.children.size)
    }
  }
}

pub fn Tree.chars_before(self, at: Size) -> Size {
  proved require at <= @size()
  claim result == length_of(@content()[..at])
  decreases @height()

  if at == 0 { return 0 }
  if at == @size() { return @char_count() }
  match self {
    :owned(text) => chars.count(text.bytes[..at])
    :borrowed(part) => part.chars_before(at)
    :branch(branch) => {
      before = branch.index_at(at)
      child = branch.children[before]
      proof {
        holds_child(self, before)
        counts_children(self, before)
        chars.counts_within(@content(), child.start, child.tree.content(), at - child.start)
      }

      chars_in(branch.children, before) + child.tree.chars_before(at - child.start)
    }
  }
}

// Returns the offset of the character with this index.
pub fn Tree.char_start(self, index: Size) -> Size {
  proved require index < length_of(@content())
  claim starts_at(@content(), index, result)
  decreases @height()

  match self {
    :owned(text) => chars.char_start(text, index)
    :borrowed(part) => part.char_start(index)
    :branch(branch) => {
      before = branch.children.partition_point(each => each.end_index <= index)
      proof counts_children(self, before)
      child = branch.children[before]
      at = child.tree.char_start(index - chars_in(branch.children, before))
      proof {
        holds_child(self, before)
        chars.counts_within(@content(), child.start, child.tree.content(), at)
      }

      child.start + at
    }
  }
}

// Adds the text from `start` up to `end` to `out`.
pub fn Tree.write(self, edit out: Text, start: Size, end: Size) {
  require start <= end <= @size()
  proved require @content().is_boundary(start) and @content().is_boundary(end)
  claim out.bytes == (old out).bytes + @content()[start..end]
  decreases @height()

  if start == end { return }
  :branch(branch) = self else return out.add(@leaf_text()[start..end])
  first = branch.index_at(start)
  for index, child in branch.children[first..] {
    spec done = if index == 0 { start } else { min(end, branch.children[first + index - 1].end) }

    invariant start <= done and out.bytes == (old out).bytes + @content()[start..done]

    if child.start >= end { break }
    proof holds_child(self, first + index)
    child.tree.write(edit out, max(start - child.start, 0), min(end, child.end) - child.start)
  }
}

// Returns what the first leaf borrows, unless it owns its text.
pub fn Tree.leading_view(self) -> View? {
  claim if result is some(part) {
    part.size() <= @size() and part.content() == @content()[..part.size()]
  }

  decreases @height()

  match self {
    :owned(_) => none
    :borrowed(part) => part
    :branch(branch) => {
      proof holds_child(self, 0)
      branch.children[0].tree.leading_view()
    }
  }
}

// Whether cutting out the part from `start` up to `end` would copy much of a borrowed leaf.
pub fn Tree.is_costly_to_cut(self, start: Size, end: Size) -> Bool {
  require start <= end <= @size()
  decreases @height()

  if end - start <= leaf_capacity or end - start == @size() { return false }
  match self {
    :owned(_) => false
    :borrowed(part) => part.is_tiny(end - start)
    :branch(branch) => {
      first = branch.children[branch.index_at(start)]
      if first.tree.is_costly_to_cut(start - first.start, min(end, first.end) - first.start) {
        return true
      }

      last = branch.children[branch.index_at(end - 1)]
      end > first.end and last.tree.is_costly_to_cut(0, end - last.start)
    }
  }
}

// Returns the part from `start` up to `end`. Only the leaves at its two ends are ever copied.
pub fn slice(tree: Frozen<Tree>, start: Size, end: Size) -> Frozen<Tree> {
  require start <= end <= tree.size()
  proved require tree.content().is_boundary(start) and tree.content().is_boundary(end)
  claim result.content() == tree.content()[start..end]
  claim if tree.is_balanced() { result.is_balanced() }
  claim terminates
  decreases tree.height()

  if end - start == tree.size() { return tree }
  if start == end { return Frozen.of(Tree.owned("")) }
  :branch(branch) = tree.value else return slice_leaf(tree, start, end)
  index = branch.index_at(start)
  proof holds_child(tree, index)
  child = branch.children[index]
  if end <= child.end {
    return slice(child.tree, start - child.start, end - child.start)
  }

  if end == tree.size() { return splice(tree, 0, "", tree, start) }
  front = splice(tree, end, "", tree, tree.size())
  if start == 0 { front } else { splice(front, 0, "", front, start) }
}

// Returns `tree` followed by `text`.
pub fn extend(tree: Frozen<Tree>, text: Str) -> Frozen<Tree> {
  proved require tree.size() + text.size <= max_size
  claim result.content() == tree.content() + text.bytes
  claim result.is_balanced()
  claim terminates

  build(Seam { front: tree, end: tree.size(), middle: text, back: tree, start: tree.size() }, :wide)
}

// Returns `front` up to `end`, then `middle`, and then `back` from `start` on.
pub fn splice(
  front: Frozen<Tree>,
  end: Size,
  middle: Str,
  back: Frozen<Tree>,
  start: Size,
) -> Frozen<Tree> {
  require end <= front.size() and start <= back.size()
  proved require front.content().is_boundary(end) and back.content().is_boundary(start)
  proved require end + middle.size + back.size() - start <= max_size
  claim result.content() == front.content()[..end] + middle.bytes + back.content()[start..]
  claim result.is_balanced()
  claim terminates

  build(Seam { front, end, middle, back, start }, :narrow)
}

// The operands of a splice, or the parts of them that lie below some branch.
type Seam { front: read Frozen<Tree>, end: Size, middle: Str, back: read Frozen<Tree>, start: Size }
  claim @front.content().is_boundary(@end) and @back.content().is_boundary(@start)

spec fn Seam.content(self) -> [u8] {
  @front.content()[..@end] + @middle.bytes + @back.content()[@start..]
}

// Where the text of the back's children from this index on starts. Index 0 stands for none of them.
spec fn Seam.rest_start(self, index: Int) -> Int {
  claim 0 <= result <= @back.size() by {
    if @back.value is :branch(branch) and 0 < index <= branch.children.size {
      holds_child(@back, index - 1)
    }
  }

  if @back.value is :branch(branch) and 0 < index <= branch.children.size {
    branch.children[index - 1].end
  } else {
    @back.size()
  }
}

fn Seam.between(front: Frozen<Tree>, back: Frozen<Tree>) -> Seam {
  claim result.content() == front.content() + back.content()
  claim result.front_height() == front.height() and result.back_height() == back.height()

  Seam { front, end: front.size(), middle: "", back, start: 0 }
}

inline fn Seam.front_height(self) -> Height {
  if @end == 0 { 0 } else { @front.height() }
}

inline fn Seam.back_height(self) -> Height {
  if @back.value is :branch(branch) and @start < branch.size { branch.height } else { 0 }
}

fn build(seam: Seam, width: Width) -> Frozen<Tree> {
  proved require seam.content().size <= max_size
  claim result.content() == seam.content() and result.is_balanced()
  claim terminates

  var height = max(seam.front_height(), seam.back_height()), roots = Row {}
  if height == 0 { roots.add_leaves(seam) } else { roots.add_seam(seam, height, width) }
  while roots.children.size > 1 {
    invariant roots.content() == seam.content() and are_siblings(roots.children, 0, height)

    // If the roots are still leaves, they're fit to share a parent.
    invariant height > 0 or are_packed(roots.children)
    decreases roots.children.size

    proof has_room_to_grow(roots, height)
    height += 1
    roots.add_branches(replace(edit roots, Row {}), height, width)
  }

  if roots.children.is_empty() { return Frozen.of(Tree.owned("")) }
  var root = roots.pop()
  while root.value is :branch(branch) and branch.children is [only] {
    invariant root.content() == seam.content()
    decreases root.height()

    proof holds_child(root, 0)
    root = copy only.tree
  }

  root
}

// Trees of one height, side by side, which will become the children of a branch or several.
type Row { children: List<Child> = [], size: Size = 0, waste: Size = 0 }
  claim covers(@children, @size) and @waste == @children.sum(child => child.tree.waste())
  claim @size <= max_size and are_counted(@children)

spec fn Row.content(self) -> [u8] {
  claim result.size == @size by { content_is_joined(@children, @children.size) }

  @children.flat_map(child => copy child.tree.content())
}

// Whether this row is `before`, followed by trees that have `text`.
spec fn Row.has_added(self, before: Row, text: [u8]) -> Bool {
  before.children.size <= @children.size
    and identical(@children[..before.children.size], before.children)
    and @content() == before.content() + text
    and @size == before.size + text.size
}

inline fn Row.push(edit self, take tree: Frozen<Tree>) {
  proved require tree.size() > 0 and @size + tree.size() <= max_size
  claim @has_added(old self, tree.content()) and @children.size == old @children.size + 1
  claim identical(@children[@children.size - 1].tree, tree)

  char_count = tree.char_count()
  @push_counted(tree, char_count)
}

// Counting a leaf's characters reads its text, so this is quicker if they're known.
inline fn Row.push_counted(edit self, take tree: Frozen<Tree>, char_count: Int) {
  proved require tree.size() > 0 and @size + tree.size() <= max_size
  proved require char_count == length_of(tree.content())
  claim @has_added(old self, tree.content()) and @children.size == old @children.size + 1
  claim identical(@children[@children.size - 1].tree, tree)

  proof little_waste(@children, @size)
  (start, end) = (@size, @size + tree.size())
  end_index = chars_in(@children, @children.size) + char_count
  @waste += tree.waste()
  @children.push(Child { start, end, end_index, tree })
  @size = end
}

// Adds the children of `branch` from index `first` up to `last`.
fn Row.share(edit self, branch: Branch, first: Size, last: Size) {
  proved require first <= last <= branch.children.size
  proved require @size + end_of(branch.children, last) - end_of(branch.children, first) <= max_size

  spec count = old @children.size
  claim @children.size == count + last - first
  claim every index in count..@children.size {
    identical(@children[index].tree, branch.children[index - count + first].tree)
  }

  claim 0 <= end_of(branch.children, first) <= end_of(branch.children, last) <= branch.size
  claim @has_added(
    old self,
    Tree.branch(branch).content()[end_of(branch.children, first)..end_of(branch.children, last)],
  )

  proof {
    part_content(branch, first, last)
    little_waste(@children, @size)
  }

  if first == last { return }
  shift = @size - branch.children[first].start
  push_moved(edit @children, branch, first, last, shift)

  // The new children have the branch's trees, and so their text and their waste.
  proof {
    same_trees(@children[count..], branch.children[first..last])
    splits_at(@children, count)
  }

  @size = branch.children[last - 1].end + shift
  @waste += branch.waste_of(first, last)
}

// Adds those children to `out`, with their ranges moved by `shift`.
inline fn push_moved(edit out: List<Child>, branch: Branch, first: Size, last: Size, shift: Int) {
  proved require first < last <= branch.children.size
  proved require covers(out, branch.children[first].start + shift) and are_counted(out)
  proved require -max_size <= shift <= max_size

  spec count = old out.size
  claim covers(out, branch.children[last - 1].end + shift) and are_counted(out)
  claim out.size == count + last - first and identical(out[..count], old out)
  claim every at in count..out.size {
    identical(out[at].tree, branch.children[at - count + first].tree)
  }

  index_shift = chars_in(out, out.size) - chars_in(branch.children, first)
  for index, child in branch.children[first..last] {
    // The children that were there already are left alone.
    invariant out.size == count + index and identical(out[..count], old out)
    invariant covers(out, end_of(branch.children, first + index) + shift) and are_counted(out)
    invariant chars_in(out, out.size) == chars_in(branch.children, first + index) + index_shift
    invariant every at in count..count + index {
      identical(out[at].tree, branch.children[at - count + first].tree)
    }

    proof holds_child(Tree.branch(branch), first + index)
    out.push(Child {
      start: child.start + shift,
      end: child.end + shift,
      end_index: child.end_index + index_shift,
      tree: child.tree,
    })
  }
}

// How much text the children from index `first` up to `last` keep alive besides their own.
inline fn Branch.waste_of(self, first: Size, last: Size) -> Size {
  proved require first <= last <= @children.size
  claim result == @children[first..last].sum(child => child.tree.waste()) and result <= @waste

  children = @children[first..last]
  proof part_wastes_less(@children, first, last)
  prove every n in 0..children.size + 1 {
    0 <= children[..n].sum(child => child.tree.waste()) <= @waste
  } by {
    part_wastes_less(@children, first, first + n)
  }

  if @waste > 0 { children.sum(child => child.tree.waste()) } else { 0 }
}

fn Row.pop(edit self) -> Frozen<Tree> {
  proved require @children.size > 0
  claim (old self).has_added(self, result.content()) and @children.size == old @children.size - 1
  claim identical(result, (old @children)[@children.size].tree)

  Child { start, tree, .. } = @children.pop() else panic("the row is empty")
  @size = start
  @waste -= tree.waste()
  tree
}

// Adds the seam's text as branches of this height. If it adds only one, that may be lone.
// allow(deep-input): each call goes down one level of a balanced tree
fn Row.add_seam(edit self, seam: Seam, height: Height, width: Width) {
  proved require 0 < height == max(seam.front_height(), seam.back_height())
  proved require @size + seam.content().size <= max_size
  claim @has_added(old self, seam.content()) and are_siblings(@children, old @children.size, height)
  claim if seam.content().size > 0 { @children.size > old @children.size }
  claim terminates
  decreases 3 * height

  // Each side that's as high as this has children to keep, and one that the seam goes on through.
  var inner = seam, before = 0, after = 0, after_end = 0
  if seam.front_height() == height and seam.front.value is :branch(branch) {
    before = branch.index_at(seam.end - 1)
    proof holds_child(seam.front, before)
    inner.front = branch.children[before].tree
    inner.end = seam.end - branch.children[before].start
  }

  // The front's text is that of the children that it keeps, and then the inner seam's.
  spec kept = seam.front.content()[..seam.end - inner.end]
  prove kept + inner.front.content()[..inner.end] == seam.front.content()[..seam.end]

  if seam.back_height() == height and seam.back.value is :branch(branch) {
    index = branch.index_at(seam.start)
    proof holds_child(seam.back, index)
    (after, after_end) = (index + 1, branch.children.size)
    inner.back = branch.children[index].tree
    inner.start = seam.start - branch.children[index].start
  }

  // The back's is the inner seam's, and then that of the children that it keeps.
  spec rest = seam.back.content()[seam.rest_start(after)..]
  prove inner.back.content()[inner.start..] + rest == seam.back.content()[seam.start..]

  // So the inner seam is one level down, between those children, and there's some text to add.
  prove height - 1 == max(inner.front_height(), inner.back_height())
    and kept + inner.content() + rest == seam.content()
    and seam.content().size > 0

  var row = Row {}
  row.children.reserve_exact(before + 2 + after_end - after)
  if seam.front.value is :branch(branch) { row.share(branch, 0, before) }

  // So far the row has just the front's kept children.
  prove row.content() == kept and row.children.size == before
  if height == 1 {
    row.finish_leaves(seam, inner, after, after_end)
  } else {
    row.finish_branches(seam, inner, after, after_end, height - 1, width)
  }

  if row.children.size <= width.most_children {
    @add_branch(row, height)
  } else {
    @add_branches(row, height, width)
  }
}

// Whether the back's children from index `next` up to `last` are all that the seam has left, after
// `text`. They have this height.
spec fn Seam.goes_on_with(self, text: [u8], next: Size, last: Size, height: Int) -> Bool {
  next <= last
    and (last == 0
      or (@back.value is :branch(back)
        and last == back.children.size
        and back.height == height + 1
        and next > 0))
    and text + @back.content()[@rest_start(next)..] == @content()
    and @content().size <= max_size
}

// Adds the rest of `seam` to a row of leaves: `inner`, and then the back's children from `next` on.
// Only the first of those can need merging, since they were neighbors already.
fn Row.finish_leaves(edit self, seam: Seam, inner: Seam, next: Size, after_end: Size) {
  proved require @has_packed_leaves() and inner.front_height() == 0 and inner.back_height() == 0
  proved require seam.goes_on_with(@content() + inner.content(), next, after_end, 0)
  claim @content() == seam.content() and @has_packed_leaves()

  @add_leaves(inner)
  if next < after_end and seam.back.value is :branch(branch) {
    var after = next
    child = branch.children[next]
    proof rest_goes_on(seam, next)
    if @has_room_for(child.end - child.start) {
      @add_leaf(child.tree)
      after += 1
    }

    @share(branch, after, after_end)
  }
}

// Adds the rest of `seam` to a row of branches of this height.
// allow(deep-input): each call goes down one level of a balanced tree
fn Row.finish_branches(
  edit self,
  seam: Seam,
  inner: Seam,
  next: Size,
  after_end: Size,
  height: Height,
  width: Width,
) {
  proved require 0 < height == max(inner.front_height(), inner.back_height())
  proved require seam.goes_on_with(@content() + inner.content(), next, after_end, height)
  proved require every child in @children {
    child.tree.height() == height and not child.tree.is_lone()
  }

  claim @content() == seam.content() and are_siblings(@children, 0, height)
  claim terminates
  decreases 3 * height + 2

  kept = @children.size
  @add_seam(inner, height, width)
  after = @absorb_lone(seam, kept, next, after_end, height, width)
  if seam.back.value is :branch(branch) { @share(branch, after, after_end) }
}

// If only one tree follows the first `kept`, and it's lone, splices it onto a neighbor: a kept one,
// or else the back's child at index `next`. If it has none, its parent is lone too, and the level
// above does it. Returns the index of the back's first child that's still to be added.
// allow(deep-input): each call goes down one level of a balanced tree
inline fn Row.absorb_lone(
  edit self,
  seam: Seam,
  kept: Size,
  next: Size,
  after_end: Size,
  height: Height,
  width: Width,
) -> Size {
  proved require kept < @children.size and height > 0
  proved require seam.goes_on_with(@content(), next, after_end, height)
  proved require every index in 0..kept {
    @children[index].tree.height() == height and not @children[index].tree.is_lone()
  }

  proved require are_siblings(@children, kept, height)
  claim next <= result <= after_end
  claim @content() + seam.back.content()[seam.rest_start(result)..] == seam.content()
  claim @children.size > 0 and are_siblings(@children, 0, height)
  claim result == after_end or not @children[0].tree.is_lone()
  claim terminates
  decreases 3 * height + 1

  var before: Int = kept, after: Int = next
  while @children.size == before + 1 and @children[before].tree.has_one_child() {
    invariant 0 <= before < @children.size and next <= after <= after_end
    invariant @content() + seam.back.content()[seam.rest_start(after)..] == seam.content()
    invariant every index in 0..before {
      @children[index].tree.height() == height and not @children[index].tree.is_lone()
    }

    invariant are_siblings(@children, before, height)
    decreases before + after_end - after

    spec text = @content()
    if before > 0 {
      (lone, neighbor) = (@pop(), @pop())
      before -= 1
      @add_seam(Seam.between(neighbor, lone), height, width)
      prove @content() == text
    } else if after < after_end and seam.back.value is :branch(branch) {
      lone = @pop()
      proof rest_goes_on(seam, after)
      @add_seam(Seam.between(lone, branch.children[after].tree), height, width)
      prove @content() == text + branch.children[after].tree.content()
      after += 1
    } else {
      break
    }
  }

  after
}

inline fn Tree.has_one_child(self) -> Bool { self is :branch(branch) and branch.children.size == 1 }

// Whether the row's trees are all leaves, and may share a parent.
spec fn Row.has_packed_leaves(self) -> Bool {
  are_siblings(@children, 0, 0) and are_packed(@children)
}

// Whether the last leaf and `size` more bytes would fit in one.
inline fn Row.has_room_for(self, size: Int) -> Bool {
  proved require 0 <= size <= max_size

  @children.last() is some(last) and last.end - last.start + size <= leaf_capacity
}

// Adds a leaf, or merges it with the last one if they fit together.
fn Row.add_leaf(edit self, take leaf: Frozen<Tree>) {
  proved require @has_packed_leaves() and leaf.height() == 0
  proved require leaf.size() > 0 and @size + leaf.size() <= max_size
  claim @has_packed_leaves() and @content() == (old self).content() + (old leaf).content()
  claim @children.size > 0 and @children[@children.size - 1].tree.size() >= (old leaf).size()

  if not @has_room_for(leaf.size()) { return @push(leaf) }
  last = @pop()
  @push(Frozen.of(Tree.owned(last.leaf_text() + leaf.leaf_text())))
}

// Adds up to three leaves. A large part of either side stays a leaf, and the rest is copied into
// one. Each is merged with the leaf before it, if they fit together.
fn Row.add_leaves(edit self, seam: Seam) {
  proved require seam.front_height() == 0 and seam.back_height() == 0
  proved require @has_packed_leaves() and @size + seam.content().size <= max_size
  claim @has_packed_leaves() and @content() == (old self).content() + seam.content()

  back_size = seam.back.size()
  var before = if seam.end == 0 { "" } else { seam.front.leaf_text()[..seam.end] }
  var after = if seam.start == back_size { "" } else { seam.back.leaf_text()[seam.start..] }
  fits = before.size + seam.middle.size + after.size <= leaf_capacity
  keeps_after = not fits and after.size >= leaf_capacity / 2
  if keeps_after { after = "" }
  if not fits and before.size >= leaf_capacity / 2 {
    @add_leaf(slice_leaf(seam.front, 0, seam.end))
    before = ""
  }

  var text = ""
  text.reserve(before.size + seam.middle.size + after.size)
  text.add(before)
  text.add(seam.middle)
  text.add(after)
  if not text.is_empty() { @add_leaf(Frozen.of(Tree.owned(text))) }
  if keeps_after { @add_leaf(slice_leaf(seam.back, seam.start, back_size)) }
}

fn slice_leaf(leaf: Frozen<Tree>, start: Size, end: Size) -> Frozen<Tree> {
  proved require start <= end <= leaf.size() and leaf.value is not :branch(_)
  proved require leaf.content().is_boundary(start) and leaf.content().is_boundary(end)
  claim result.content() == leaf.content()[start..end] and result.value is not :branch(_)

  if end - start == leaf.size() { return leaf }
  if leaf.value is :borrowed(part) { return Frozen.of(Tree.borrowed(part.slice(start, end))) }
  Frozen.of(Tree.owned(leaf.leaf_text()[start..end]))
}

// Adds the trees of `row` as the children of as few branches as will hold them.
fn Row.add_branches(edit self, row: Row, height: Height, width: Width) {
  proved require row.children.size >= 2 and are_siblings(row.children, 0, height - 1)
  proved require height > 1 or are_packed(row.children)
  proved require @size + row.size <= max_size

  spec count = old @children.size
  claim @has_added(old self, row.content()) and 2 * (@children.size - count) <= row.children.size
  claim every index in count..@children.size {
    @children[index].tree.height() == height and not @children[index].tree.is_lone()
  }

  claim terminates

  var done = 0
  while done < row.children.size {
    invariant 0 <= done <= row.children.size and row.children.size - done != 1
    invariant @has_added(
      old self,
      row.children[..done].flat_map(child => copy child.tree.content()),
    )
    invariant 2 * (@children.size - count) <= done

    // Each group has at least two children, so no new branch is lone.
    invariant every index in count..@children.size {
      @children[index].tree.height() == height and not @children[index].tree.is_lone()
    }

    decreases row.children.size - done

    var group = Row {}
    share = group_size(row.children.size - done, width)
    group.children.reserve_exact(share)
    for index, child in row.children[done..done + share] {
      invariant group.children.size == index
      invariant every at in 0..index {
        identical(group.children[at].tree, row.children[done + at].tree)
      }

      invariant group.content()
        == row.children[done..done + index].flat_map(each => copy each.tree.content())

      proof part_is_shorter(row, done, done + index + 1)
      group.push_counted(child.tree, child.end_index - chars_in(row.children, done + index))
    }

    @add_branch(group, height)
    done += share
  }
}

// How many of the `left` children go in the next branch. Narrow branches get equal shares. Wide
// ones are filled, since only the last is likely to grow, but that one is left at least two.
fn group_size(left: Size, width: Width) -> Size {
  claim if left >= 2 { 2 <= result <= min(left, 128) and left - result != 1 }

  most = width.most_children
  if left <= most { return left }
  match width {
    :narrow => left / left.ceil_div(most)
    :wide => min(most, left - 2)
  }
}

inline fn Row.add_branch(edit self, take row: Row, height: Height) {
  proved require 0 < row.children.size <= 128 and are_siblings(row.children, 0, height - 1)
  proved require height > 1 or are_packed(row.children)
  proved require @size + row.size <= max_size
  claim @has_added(old self, row.content()) and @children.size == old @children.size + 1
  claim @children[@children.size - 1].tree.height() == height
  claim @children[@children.size - 1].tree.is_lone() == (row.children.size == 1)

  proof content_is_joined(row.children, row.children.size)
  Row { children, size, waste } = take row
  proof little_waste(children, size)
  children_per_byte = u64.max_value() / u64(size) * u64(children.size)
  @push(Frozen.of(Tree.branch(Branch { children, size, height, waste, children_per_byte })))
}
