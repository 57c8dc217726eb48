// Cutting and joining trees. Every change is a splice, which goes down the seam between a front and
// a back, and then builds one row for each level on the way up. A row has the front's children that
// come before the seam, the trees that the level below made, and the back's children that come
// after the seam. Only those in the middle are new.

part of tree

// Returns the part from `start` up to `end`. Only the leaves at its two ends are ever copied.
pub fn slice(tree: Frozen<Tree>, start: Size, end: Size) -> Frozen<Tree> {
  require start <= end <= tree.size()
  proved require tree.content().is_boundary(start) and tree.content().is_boundary(end)
  claim result.content() == tree.content()[start..end]
  claim if tree.is_balanced() { result.is_balanced() }
  claim terminates
  decreases tree.height()

  if end - start == tree.size() { return tree }
  if start == end { return Frozen.of(Tree.owned("")) }
  :branch(branch) = tree.value else return slice_leaf(tree, start, end)
  index = branch.index_at(start)
  proof holds_child(tree, index)
  child = branch.children[index]
  if end <= child.end {
    return slice(child.tree, start - child.start, end - child.start)
  }

  if end == tree.size() { return splice(tree, 0, "", tree, start) }
  front = splice(tree, end, "", tree, tree.size())
  if start == 0 { front } else { splice(front, 0, "", front, start) }
}

fn slice_leaf(leaf: Frozen<Tree>, start: Size, end: Size) -> Frozen<Tree> {
  proved require start <= end <= leaf.size() and leaf.value is not :branch(_)
  proved require leaf.content().is_boundary(start) and leaf.content().is_boundary(end)
  claim result.content() == leaf.content()[start..end] and result.value is not :branch(_)

  if end - start == leaf.size() { return leaf }
  if leaf.value is :borrowed(part) { return Frozen.of(Tree.borrowed(part.slice(start, end))) }
  Frozen.of(Tree.owned(leaf.leaf_text()[start..end]))
}

// Whether cutting out the part from `start` up to `end` would copy much of a borrowed leaf.
pub fn Tree.is_costly_to_cut(self, start: Size, end: Size) -> Bool {
  require start <= end <= @size()
  decreases @height()

  if end - start <= leaf_capacity or end - start == @size() { return false }
  match self {
    :owned(_) => false
    :borrowed(part) => part.is_tiny(end - start)
    :branch(branch) => {
      first = branch.children[branch.index_at(start)]
      if first.tree.is_costly_to_cut(start - first.start, min(end, first.end) - first.start) {
        return true
      }

      last = branch.children[branch.index_at(end - 1)]
      end > first.end and last.tree.is_costly_to_cut(0, end - last.start)
    }
  }
}

// Returns `tree` followed by `text`.
pub fn extend(tree: Frozen<Tree>, text: Str) -> Frozen<Tree> {
  proved require tree.size() + text.size <= max_size
  claim result.content() == tree.content() + text.bytes
  claim result.is_balanced()
  claim terminates

  build(Seam { front: tree, end: tree.size(), middle: text, back: tree, start: tree.size() }, :wide)
}

// Returns `front` up to `end`, then `middle`, and then `back` from `start` on.
pub fn splice(
  front: Frozen<Tree>,
  end: Size,
  middle: Str,
  back: Frozen<Tree>,
  start: Size,
) -> Frozen<Tree> {
  require end <= front.size() and start <= back.size()
  proved require front.content().is_boundary(end) and back.content().is_boundary(start)
  proved require end + middle.size + back.size() - start <= max_size
  claim result.content() == front.content()[..end] + middle.bytes + back.content()[start..]
  claim result.is_balanced()
  claim terminates

  build(Seam { front, end, middle, back, start }, :narrow)
}

// The operands of a splice, or the parts of them that lie below some branch.
type Seam { front: read Frozen<Tree>, end: Size, middle: Str, back: read Frozen<Tree>, start: Size }
  claim @front.content().is_boundary(@end) and @back.content().is_boundary(@start)

spec fn Seam.content(self) -> [u8] {
  @front.content()[..@end] + @middle.bytes + @back.content()[@start..]
}

fn Seam.between(front: Frozen<Tree>, back: Frozen<Tree>) -> Seam {
  claim result.content() == front.content() + back.content()
  claim result.front_height() == front.height() and result.back_height() == back.height()

  Seam { front, end: front.size(), middle: "", back, start: 0 }
}

inline fn Seam.front_height(self) -> Height {
  if @end == 0 { 0 } else { @front.height() }
}

inline fn Seam.back_height(self) -> Height {
  if @back.value is :branch(branch) and @start < branch.size { branch.height } else { 0 }
}

fn build(seam: Seam, width: Width) -> Frozen<Tree> {
  proved require seam.content().size <= max_size
  claim result.content() == seam.content() and result.is_balanced()
  claim terminates

  var height = max(seam.front_height(), seam.back_height()), roots = Row {}
  if height == 0 { roots.add_leaves(seam) } else { roots.add_seam(seam, height, width) }
  while roots.children.size > 1 {
    invariant roots.content() == seam.content() and are_siblings(roots.children, 0, height)

    // If the roots are still leaves, they're fit to share a parent.
    invariant height > 0 or are_packed(roots.children)
    decreases roots.children.size

    proof has_room_to_grow(roots, height)
    height += 1
    roots.add_branches(replace(edit roots, Row {}), height, width)
  }

  if roots.children.is_empty() { return Frozen.of(Tree.owned("")) }
  var root = roots.pop()
  while root.value is :branch(branch) and branch.children is [only] {
    invariant root.content() == seam.content()
    decreases root.height()

    proof holds_child(root, 0)
    root = copy only.tree
  }

  root
}

// The back's children that come after the seam, and have yet to be added to their row. They're
// those of `parent` from index `next` on. There's no parent at a level that's above the back.
type Remainder { parent: read Branch? = none, next: Size = 0 }
  claim if @parent is some(branch) { 0 < @next <= branch.children.size }

spec fn Remainder.content(self) -> [u8] {
  branch = @parent else return []
  Tree.branch(branch).content()[end_of(branch.children, @next)..]
}

spec fn Remainder.has_height(self, height: Int) -> Bool {
  if @parent is some(branch) { branch.height == height + 1 } else { true }
}

inline fn Remainder.count(self) -> Size {
  if @parent is some(branch) { branch.children.size - @next } else { 0 }
}

inline fn Remainder.first(self) -> read Child? { (try @parent).children.get(@next) }

inline fn Remainder.drop_first(edit self) {
  proved require @count() > 0
  claim (old self).first() is some(child)
    and (old self).content() == child.tree.content() + @content()
  claim if @has_height(0) and (old self).first() is some(child) and @first() is some(next) {
    child.tree.size() + next.tree.size() > leaf_capacity
  }

  if @parent is some(branch) {
    proof holds_child(Tree.branch(branch), @next)
  }

  @next += 1
}

inline fn Row.add_remainder(edit self, remainder: Remainder) {
  proved require @size + remainder.content().size <= max_size

  spec would_merge = remainder.first() is some(child) and (old self).has_room_for(child.tree.size())
  claim if (old self).has_packed_leaves() and remainder.has_height(0) and not would_merge {
    @has_packed_leaves()
  }

  if remainder.parent is some(branch) { @share(branch, remainder.next, branch.children.size) }
}

// Adds the seam's text as branches of this height. If it adds only one, that may be lone.
//
// This calls `finish_branches` one level down. That calls `absorb_lone`, and both call this again,
// all at that lower height. So each `decreases` is the height and then a rank, which falls with
// each call at the same height.
// allow(deep-input): each call goes down one level of a balanced tree
fn Row.add_seam(edit self, seam: Seam, height: Height, width: Width) {
  proved require 0 < height == max(seam.front_height(), seam.back_height())
  proved require @size + seam.content().size <= max_size
  claim @has_added(old self, seam.content()) and are_siblings(@children, old @children.size, height)
  claim if seam.content().size > 0 { @children.size > old @children.size }
  claim terminates
  decreases (height, 0)

  // Each side that's as high as this has children to keep, and one that the seam goes on through.
  var inner = seam, front_count = 0, remainder = Remainder {}
  if seam.front_height() == height and seam.front.value is :branch(branch) {
    front_count = branch.index_at(seam.end - 1)

    // That child's range is where its text lies in the front's.
    proof holds_child(seam.front, front_count)
    inner.front = branch.children[front_count].tree
    inner.end = seam.end - branch.children[front_count].start
  }

  // The front's text is that of the children that it keeps, and then the inner seam's.
  spec front_text = seam.front.content()[..seam.end - inner.end]
  prove front_text + inner.front.content()[..inner.end] == seam.front.content()[..seam.end]

  if seam.back_height() == height and seam.back.value is :branch(branch) {
    index = branch.index_at(seam.start)
    proof holds_child(seam.back, index)
    remainder = Remainder { parent: branch, next: index + 1 }
    inner.back = branch.children[index].tree
    inner.start = seam.start - branch.children[index].start
  }

  // The back's is the inner seam's, and then the remainder's.
  prove inner.back.content()[inner.start..] + remainder.content()
    == seam.back.content()[seam.start..]

  // So the inner seam is one level down, between those children, and there's some text to add.
  prove height - 1 == max(inner.front_height(), inner.back_height())
    and front_text + inner.content() + remainder.content() == seam.content()
    and seam.content().size > 0

  var row = Row {}
  row.children.reserve_exact(front_count + 2 + remainder.count())
  if seam.front.value is :branch(branch) { row.share(branch, 0, front_count) }

  // So far the row has just the front's kept children.
  prove row.content() == front_text and row.children.size == front_count
  if height == 1 {
    row.finish_leaves(inner, remainder)
  } else {
    row.finish_branches(inner, remainder, height - 1, width)
  }

  if row.children.size <= width.most_children {
    @add_branch(row, height)
  } else {
    @add_branches(row, height, width)
  }
}

// Adds `seam` and then `remainder` to a row of leaves. Only the first leaf of the remainder can
// need merging, since they were neighbors already.
fn Row.finish_leaves(edit self, seam: Seam, take remainder: Remainder) {
  spec whole = (old self).content() + seam.content() + (old remainder).content()

  proved require @has_packed_leaves() and seam.front_height() == 0 and seam.back_height() == 0
  proved require remainder.has_height(0) and whole.size <= max_size
  claim @content() == whole and @has_packed_leaves()

  @add_leaves(seam)
  if remainder.first() is some(child) and @has_room_for(child.end - child.start) {
    remainder.drop_first()
    @add_leaf(child.tree)
  }

  @add_remainder(remainder)
}

// Adds up to three leaves. A large part of either side stays a leaf, and the rest is copied into
// one. Each is merged with the leaf before it, if they fit together.
fn Row.add_leaves(edit self, seam: Seam) {
  proved require seam.front_height() == 0 and seam.back_height() == 0
  proved require @has_packed_leaves() and @size + seam.content().size <= max_size
  claim @has_packed_leaves() and @content() == (old self).content() + seam.content()

  back_size = seam.back.size()
  var front_text = if seam.end == 0 { "" } else { seam.front.leaf_text()[..seam.end] }
  var back_text = if seam.start == back_size { "" } else { seam.back.leaf_text()[seam.start..] }
  fits = front_text.size + seam.middle.size + back_text.size <= leaf_capacity
  keeps_back = not fits and back_text.size >= leaf_capacity / 2
  if keeps_back { back_text = "" }
  if not fits and front_text.size >= leaf_capacity / 2 {
    @add_leaf(slice_leaf(seam.front, 0, seam.end))
    front_text = ""
  }

  var text = ""
  text.reserve(front_text.size + seam.middle.size + back_text.size)
  text.add(front_text)
  text.add(seam.middle)
  text.add(back_text)
  if not text.is_empty() { @add_leaf(Frozen.of(Tree.owned(text))) }
  if keeps_back { @add_leaf(slice_leaf(seam.back, seam.start, back_size)) }
}

// Adds `seam` and then `remainder` to a row of branches of this height.
// allow(deep-input): each call goes down one level of a balanced tree
fn Row.finish_branches(
  edit self,
  seam: Seam,
  take remainder: Remainder,
  height: Height,
  width: Width,
) {
  spec whole = (old self).content() + seam.content() + (old remainder).content()

  proved require 0 < height == max(seam.front_height(), seam.back_height())
  proved require remainder.has_height(height) and whole.size <= max_size
  proved require every child in @children {
    child.tree.height() == height and not child.tree.is_lone()
  }

  claim @content() == whole and are_siblings(@children, 0, height)
  claim terminates
  decreases (height, 2)

  front_count = @children.size
  @add_seam(seam, height, width)
  @absorb_lone(front_count, edit remainder, height, width)
  @add_remainder(remainder)
}

// If only one tree follows the front's `front_count` children, and it's lone, splices it onto a
// neighbor: the last of those, or else the first of the remainder. If it has none, its parent is
// lone too, and the level above does it.
// allow(deep-input): each call goes down one level of a balanced tree
inline fn Row.absorb_lone(
  edit self,
  front_count: Size,
  edit remainder: Remainder,
  height: Height,
  width: Width,
) {
  spec whole = (old self).content() + (old remainder).content()

  proved require front_count < @children.size and height > 0
  proved require remainder.has_height(height) and whole.size <= max_size
  proved require every index in 0..front_count {
    @children[index].tree.height() == height and not @children[index].tree.is_lone()
  }

  proved require are_siblings(@children, front_count, height)
  claim remainder.has_height(height) and remainder.count() <= (old remainder).count()
  claim @content() + remainder.content() == whole
  claim @children.size > 0 and are_siblings(@children, 0, height)
  claim remainder.count() == 0 or not @children[0].tree.is_lone()
  claim terminates
  decreases (height, 1)

  var first_new: Int = front_count
  while @children.size == first_new + 1 and @children[first_new].tree.has_one_child() {
    // The row always ends with at least one new tree.
    invariant 0 <= first_new < @children.size
    invariant remainder.has_height(height) and remainder.count() <= (old remainder).count()
    invariant @content() + remainder.content() == whole
    invariant every index in 0..first_new {
      @children[index].tree.height() == height and not @children[index].tree.is_lone()
    }

    invariant are_siblings(@children, first_new, height)
    decreases first_new + remainder.count()

    spec text = @content()
    if first_new > 0 {
      (lone, neighbor) = (@pop(), @pop())
      first_new -= 1
      @add_seam(Seam.between(neighbor, lone), height, width)
      prove @content() == text
    } else if remainder.first() is some(neighbor) {
      lone = @pop()
      remainder.drop_first()
      @add_seam(Seam.between(lone, neighbor.tree), height, width)
      prove @content() == text + neighbor.tree.content()
    } else {
      break
    }
  }
}

inline fn Tree.has_one_child(self) -> Bool { self is :branch(branch) and branch.children.size == 1 }
