// Cutting and joining trees. Every change is a splice.

part of tree

// Returns the part from `start` up to `end`. Only the leaves at its two ends are ever copied.
pub fn slice(tree: Frozen<Tree>, start: Size, end: Size) -> Frozen<Tree> {
  require start <= end <= tree.size()
  proved require tree.content().is_boundary(start) and tree.content().is_boundary(end)
  claim result.content() == tree.content()[start..end]
  claim if tree.is_balanced() { result.is_balanced() }
  claim terminates
  decreases tree.height()

  if end - start == tree.size() { return tree }
  if start == end { return Frozen.of(Tree.owned("")) }
  :branch(branch) = tree.value else return slice_leaf(tree, start, end)
  index = branch.index_at(start)
  proof holds_child(tree, index)
  child = branch.children[index]
  if end <= child.end {
    return slice(child.tree, start - child.start, end - child.start)
  }

  if end == tree.size() { return splice(tree, 0, "", tree, start) }
  front = splice(tree, end, "", tree, tree.size())
  if start == 0 { front } else { splice(front, 0, "", front, start) }
}

fn slice_leaf(leaf: Frozen<Tree>, start: Size, end: Size) -> Frozen<Tree> {
  proved require start <= end <= leaf.size() and leaf.value is not :branch(_)
  proved require leaf.content().is_boundary(start) and leaf.content().is_boundary(end)
  claim result.content() == leaf.content()[start..end] and result.value is not :branch(_)

  if end - start == leaf.size() { return leaf }
  if leaf.value is :borrowed(part) { return Frozen.of(Tree.borrowed(part.slice(start, end))) }
  Frozen.of(Tree.owned(leaf.leaf_text()[start..end]))
}

// Whether cutting out the part from `start` up to `end` would copy much of a borrowed leaf.
pub fn Tree.is_costly_to_cut(self, start: Size, end: Size) -> Bool {
  require start <= end <= @size()
  decreases @height()

  if end - start <= leaf_capacity or end - start == @size() { return false }
  match self {
    :owned(_) => false
    :borrowed(part) => part.is_tiny(end - start)
    :branch(branch) => {
      first = branch.children[branch.index_at(start)]
      if first.tree.is_costly_to_cut(start - first.start, min(end, first.end) - first.start) {
        return true
      }

      last = branch.children[branch.index_at(end - 1)]
      end > first.end and last.tree.is_costly_to_cut(0, end - last.start)
    }
  }
}

// Returns `tree` followed by `text`.
pub fn extend(tree: Frozen<Tree>, text: Str) -> Frozen<Tree> {
  proved require tree.size() + text.size <= max_size
  claim result.content() == tree.content() + text.bytes
  claim result.is_balanced()
  claim terminates

  build(Seam { front: tree, end: tree.size(), middle: text, back: tree, start: tree.size() }, :wide)
}

// Returns `front` up to `end`, then `middle`, and then `back` from `start` on.
pub fn splice(
  front: Frozen<Tree>,
  end: Size,
  middle: Str,
  back: Frozen<Tree>,
  start: Size,
) -> Frozen<Tree> {
  require end <= front.size() and start <= back.size()
  proved require front.content().is_boundary(end) and back.content().is_boundary(start)
  proved require end + middle.size + back.size() - start <= max_size
  claim result.content() == front.content()[..end] + middle.bytes + back.content()[start..]
  claim result.is_balanced()
  claim terminates

  build(Seam { front, end, middle, back, start }, :narrow)
}

// The operands of a splice, or the parts of them that lie below some branch.
type Seam { front: read Frozen<Tree>, end: Size, middle: Str, back: read Frozen<Tree>, start: Size }
  claim @front.content().is_boundary(@end) and @back.content().is_boundary(@start)

spec fn Seam.content(self) -> [u8] {
  @front.content()[..@end] + @middle.bytes + @back.content()[@start..]
}

// Where the text of the back's children from this index on starts. Index 0 stands for none of them.
spec fn Seam.rest_start(self, index: Int) -> Int {
  claim 0 <= result <= @back.size() by {
    if @back.value is :branch(branch) and 0 < index <= branch.children.size {
      holds_child(@back, index - 1)
    }
  }

  if @back.value is :branch(branch) and 0 < index <= branch.children.size {
    branch.children[index - 1].end
  } else {
    @back.size()
  }
}

fn Seam.between(front: Frozen<Tree>, back: Frozen<Tree>) -> Seam {
  claim result.content() == front.content() + back.content()
  claim result.front_height() == front.height() and result.back_height() == back.height()

  Seam { front, end: front.size(), middle: "", back, start: 0 }
}

inline fn Seam.front_height(self) -> Height {
  if @end == 0 { 0 } else { @front.height() }
}

inline fn Seam.back_height(self) -> Height {
  if @back.value is :branch(branch) and @start < branch.size { branch.height } else { 0 }
}

fn build(seam: Seam, width: Width) -> Frozen<Tree> {
  proved require seam.content().size <= max_size
  claim result.content() == seam.content() and result.is_balanced()
  claim terminates

  var height = max(seam.front_height(), seam.back_height()), roots = Row {}
  if height == 0 { roots.add_leaves(seam) } else { roots.add_seam(seam, height, width) }
  while roots.children.size > 1 {
    invariant roots.content() == seam.content() and are_siblings(roots.children, 0, height)

    // If the roots are still leaves, they're fit to share a parent.
    invariant height > 0 or are_packed(roots.children)
    decreases roots.children.size

    proof has_room_to_grow(roots, height)
    height += 1
    roots.add_branches(replace(edit roots, Row {}), height, width)
  }

  if roots.children.is_empty() { return Frozen.of(Tree.owned("")) }
  var root = roots.pop()
  while root.value is :branch(branch) and branch.children is [only] {
    invariant root.content() == seam.content()
    decreases root.height()

    proof holds_child(root, 0)
    root = copy only.tree
  }

  root
}

// Adds the seam's text as branches of this height. If it adds only one, that may be lone.
// allow(deep-input): each call goes down one level of a balanced tree
fn Row.add_seam(edit self, seam: Seam, height: Height, width: Width) {
  proved require 0 < height == max(seam.front_height(), seam.back_height())
  proved require @size + seam.content().size <= max_size
  claim @has_added(old self, seam.content()) and are_siblings(@children, old @children.size, height)
  claim if seam.content().size > 0 { @children.size > old @children.size }
  claim terminates
  decreases 3 * height

  // Each side that's as high as this has children to keep, and one that the seam goes on through.
  var inner = seam, before = 0, after = 0, after_end = 0
  if seam.front_height() == height and seam.front.value is :branch(branch) {
    before = branch.index_at(seam.end - 1)
    proof holds_child(seam.front, before)
    inner.front = branch.children[before].tree
    inner.end = seam.end - branch.children[before].start
  }

  // The front's text is that of the children that it keeps, and then the inner seam's.
  spec kept = seam.front.content()[..seam.end - inner.end]
  prove kept + inner.front.content()[..inner.end] == seam.front.content()[..seam.end]

  if seam.back_height() == height and seam.back.value is :branch(branch) {
    index = branch.index_at(seam.start)
    proof holds_child(seam.back, index)
    (after, after_end) = (index + 1, branch.children.size)
    inner.back = branch.children[index].tree
    inner.start = seam.start - branch.children[index].start
  }

  // The back's is the inner seam's, and then that of the children that it keeps.
  spec rest = seam.back.content()[seam.rest_start(after)..]
  prove inner.back.content()[inner.start..] + rest == seam.back.content()[seam.start..]

  // So the inner seam is one level down, between those children, and there's some text to add.
  prove height - 1 == max(inner.front_height(), inner.back_height())
    and kept + inner.content() + rest == seam.content()
    and seam.content().size > 0

  var row = Row {}
  row.children.reserve_exact(before + 2 + after_end - after)
  if seam.front.value is :branch(branch) { row.share(branch, 0, before) }

  // So far the row has just the front's kept children.
  prove row.content() == kept and row.children.size == before
  if height == 1 {
    row.finish_leaves(seam, inner, after, after_end)
  } else {
    row.finish_branches(seam, inner, after, after_end, height - 1, width)
  }

  if row.children.size <= width.most_children {
    @add_branch(row, height)
  } else {
    @add_branches(row, height, width)
  }
}

// Whether the back's children from index `next` up to `last` are all that the seam has left, after
// `text`. They have this height.
spec fn Seam.goes_on_with(self, text: [u8], next: Size, last: Size, height: Int) -> Bool {
  next <= last
    and (last == 0
      or (@back.value is :branch(back)
        and last == back.children.size
        and back.height == height + 1
        and next > 0))
    and text + @back.content()[@rest_start(next)..] == @content()
    and @content().size <= max_size
}

// Adds the rest of `seam` to a row of leaves: `inner`, and then the back's children from `next` on.
// Only the first of those can need merging, since they were neighbors already.
fn Row.finish_leaves(edit self, seam: Seam, inner: Seam, next: Size, after_end: Size) {
  proved require @has_packed_leaves() and inner.front_height() == 0 and inner.back_height() == 0
  proved require seam.goes_on_with(@content() + inner.content(), next, after_end, 0)
  claim @content() == seam.content() and @has_packed_leaves()

  @add_leaves(inner)
  if next < after_end and seam.back.value is :branch(branch) {
    var after = next
    child = branch.children[next]
    proof rest_goes_on(seam, next)
    if @has_room_for(child.end - child.start) {
      @add_leaf(child.tree)
      after += 1
    }

    @share(branch, after, after_end)
  }
}

// Adds up to three leaves. A large part of either side stays a leaf, and the rest is copied into
// one. Each is merged with the leaf before it, if they fit together.
fn Row.add_leaves(edit self, seam: Seam) {
  proved require seam.front_height() == 0 and seam.back_height() == 0
  proved require @has_packed_leaves() and @size + seam.content().size <= max_size
  claim @has_packed_leaves() and @content() == (old self).content() + seam.content()

  back_size = seam.back.size()
  var before = if seam.end == 0 { "" } else { seam.front.leaf_text()[..seam.end] }
  var after = if seam.start == back_size { "" } else { seam.back.leaf_text()[seam.start..] }
  fits = before.size + seam.middle.size + after.size <= leaf_capacity
  keeps_after = not fits and after.size >= leaf_capacity / 2
  if keeps_after { after = "" }
  if not fits and before.size >= leaf_capacity / 2 {
    @add_leaf(slice_leaf(seam.front, 0, seam.end))
    before = ""
  }

  var text = ""
  text.reserve(before.size + seam.middle.size + after.size)
  text.add(before)
  text.add(seam.middle)
  text.add(after)
  if not text.is_empty() { @add_leaf(Frozen.of(Tree.owned(text))) }
  if keeps_after { @add_leaf(slice_leaf(seam.back, seam.start, back_size)) }
}

// Adds the rest of `seam` to a row of branches of this height.
// allow(deep-input): each call goes down one level of a balanced tree
fn Row.finish_branches(
  edit self,
  seam: Seam,
  inner: Seam,
  next: Size,
  after_end: Size,
  height: Height,
  width: Width,
) {
  proved require 0 < height == max(inner.front_height(), inner.back_height())
  proved require seam.goes_on_with(@content() + inner.content(), next, after_end, height)
  proved require every child in @children {
    child.tree.height() == height and not child.tree.is_lone()
  }

  claim @content() == seam.content() and are_siblings(@children, 0, height)
  claim terminates
  decreases 3 * height + 2

  kept = @children.size
  @add_seam(inner, height, width)
  after = @absorb_lone(seam, kept, next, after_end, height, width)
  if seam.back.value is :branch(branch) { @share(branch, after, after_end) }
}

// If only one tree follows the first `kept`, and it's lone, splices it onto a neighbor: a kept one,
// or else the back's child at index `next`. If it has none, its parent is lone too, and the level
// above does it. Returns the index of the back's first child that's still to be added.
// allow(deep-input): each call goes down one level of a balanced tree
inline fn Row.absorb_lone(
  edit self,
  seam: Seam,
  kept: Size,
  next: Size,
  after_end: Size,
  height: Height,
  width: Width,
) -> Size {
  proved require kept < @children.size and height > 0
  proved require seam.goes_on_with(@content(), next, after_end, height)
  proved require every index in 0..kept {
    @children[index].tree.height() == height and not @children[index].tree.is_lone()
  }

  proved require are_siblings(@children, kept, height)
  claim next <= result <= after_end
  claim @content() + seam.back.content()[seam.rest_start(result)..] == seam.content()
  claim @children.size > 0 and are_siblings(@children, 0, height)
  claim result == after_end or not @children[0].tree.is_lone()
  claim terminates
  decreases 3 * height + 1

  var before: Int = kept, after: Int = next
  while @children.size == before + 1 and @children[before].tree.has_one_child() {
    invariant 0 <= before < @children.size and next <= after <= after_end
    invariant @content() + seam.back.content()[seam.rest_start(after)..] == seam.content()
    invariant every index in 0..before {
      @children[index].tree.height() == height and not @children[index].tree.is_lone()
    }

    invariant are_siblings(@children, before, height)
    decreases before + after_end - after

    spec text = @content()
    if before > 0 {
      (lone, neighbor) = (@pop(), @pop())
      before -= 1
      @add_seam(Seam.between(neighbor, lone), height, width)
      prove @content() == text
    } else if after < after_end and seam.back.value is :branch(branch) {
      lone = @pop()
      proof rest_goes_on(seam, after)
      @add_seam(Seam.between(lone, branch.children[after].tree), height, width)
      prove @content() == text + branch.children[after].tree.content()
      after += 1
    } else {
      break
    }
  }

  after
}

inline fn Tree.has_one_child(self) -> Bool { self is :branch(branch) and branch.children.size == 1 }
