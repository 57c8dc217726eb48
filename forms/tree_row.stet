// A row of trees that's being put together, which keeps their ranges, counts and waste. A splice
// fills one for each level, and turns it into branches.

part of tree

// Trees of one height, side by side, which will become the children of a branch or several.
type Row { children: List<Child> = [], size: Size = 0, waste: Size = 0 }
  claim covers(@children, @size) and @waste == @children.sum(child => child.tree.waste())
  claim @size <= max_size and are_counted(@children)

spec fn Row.content(self) -> [u8] {
  claim result.size == @size by { content_is_joined(@children, @children.size) }

  @children.flat_map(child => copy child.tree.content())
}

// Whether this row is `before`, followed by trees that have `text`.
spec fn Row.has_added(self, before: Row, text: [u8]) -> Bool {
  before.children.size <= @children.size
    and identical(@children[..before.children.size], before.children)
    and @content() == before.content() + text
    and @size == before.size + text.size
}

// Whether the row's trees are all leaves, and may share a parent.
spec fn Row.has_packed_leaves(self) -> Bool {
  are_siblings(@children, 0, 0) and are_packed(@children)
}

inline fn Row.push(edit self, take tree: Frozen<Tree>) {
  proved require tree.size() > 0 and @size + tree.size() <= max_size
  claim @has_added(old self, tree.content()) and @children.size == old @children.size + 1
  claim identical(@children[@children.size - 1].tree, tree)

  char_count = tree.char_count()
  @push_counted(tree, char_count)
}

// Counting a leaf's characters reads its text, so this is quicker if they're known.
inline fn Row.push_counted(edit self, take tree: Frozen<Tree>, char_count: Int) {
  proved require tree.size() > 0 and @size + tree.size() <= max_size
  proved require char_count == length_of(tree.content())
  claim @has_added(old self, tree.content()) and @children.size == old @children.size + 1
  claim identical(@children[@children.size - 1].tree, tree)

  proof little_waste(@children, @size)
  (start, end) = (@size, @size + tree.size())
  end_index = chars_in(@children, @children.size) + char_count
  @waste += tree.waste()
  @children.push(Child { start, end, end_index, tree })
  @size = end
}

fn Row.pop(edit self) -> Frozen<Tree> {
  proved require @children.size > 0
  claim (old self).has_added(self, result.content()) and @children.size == old @children.size - 1
  claim identical(result, (old @children)[@children.size].tree)

  Child { start, tree, .. } = @children.pop() else panic("the row is empty")
  @size = start
  @waste -= tree.waste()
  tree
}

// Adds the children of `branch` from index `first` up to `last`.
fn Row.share(edit self, branch: Branch, first: Size, last: Size) {
  proved require first <= last <= branch.children.size
  proved require @size + end_of(branch.children, last) - end_of(branch.children, first) <= max_size

  spec count = old @children.size
  claim @children.size == count + last - first
  claim every index in count..@children.size {
    identical(@children[index].tree, branch.children[index - count + first].tree)
  }

  claim 0 <= end_of(branch.children, first) <= end_of(branch.children, last) <= branch.size
  claim @has_added(
    old self,
    Tree.branch(branch).content()[end_of(branch.children, first)..end_of(branch.children, last)],
  )

  proof {
    part_content(branch, first, last)
    little_waste(@children, @size)
  }

  if first == last { return }
  shift = @size - branch.children[first].start
  push_moved(edit @children, branch, first, last, shift)

  // The new children have the branch's trees, and so their text and their waste.
  proof {
    same_trees(@children[count..], branch.children[first..last])
    splits_at(@children, count)
  }

  @size = branch.children[last - 1].end + shift
  @waste += branch.waste_of(first, last)
}

// Adds those children to `out`, with their ranges moved by `shift`.
inline fn push_moved(edit out: List<Child>, branch: Branch, first: Size, last: Size, shift: Int) {
  proved require first < last <= branch.children.size
  proved require covers(out, branch.children[first].start + shift) and are_counted(out)
  proved require -max_size <= shift <= max_size

  spec count = old out.size
  claim covers(out, branch.children[last - 1].end + shift) and are_counted(out)
  claim out.size == count + last - first and identical(out[..count], old out)
  claim every at in count..out.size {
    identical(out[at].tree, branch.children[at - count + first].tree)
  }

  index_shift = chars_in(out, out.size) - chars_in(branch.children, first)
  for index, child in branch.children[first..last] {
    // The children that were there already are left alone.
    invariant out.size == count + index and identical(out[..count], old out)
    invariant covers(out, end_of(branch.children, first + index) + shift) and are_counted(out)
    invariant chars_in(out, out.size) == chars_in(branch.children, first + index) + index_shift
    invariant every at in count..count + index {
      identical(out[at].tree, branch.children[at - count + first].tree)
    }

    proof holds_child(Tree.branch(branch), first + index)
    out.push(Child {
      start: child.start + shift,
      end: child.end + shift,
      end_index: child.end_index + index_shift,
      tree: child.tree,
    })
  }
}

// How much text the children from index `first` up to `last` keep alive besides their own.
inline fn Branch.waste_of(self, first: Size, last: Size) -> Size {
  proved require first <= last <= @children.size
  claim result == @children[first..last].sum(child => child.tree.waste()) and result <= @waste

  children = @children[first..last]
  proof part_wastes_less(@children, first, last)
  prove every n in 0..children.size + 1 {
    0 <= children[..n].sum(child => child.tree.waste()) <= @waste
  } by {
    part_wastes_less(@children, first, first + n)
  }

  if @waste > 0 { children.sum(child => child.tree.waste()) } else { 0 }
}

// Whether the last leaf and `size` more bytes would fit in one.
inline fn Row.has_room_for(self, size: Int) -> Bool {
  proved require 0 <= size <= max_size

  @children.last() is some(last) and last.end - last.start + size <= leaf_capacity
}

// Adds a leaf, or merges it with the last one if they fit together.
fn Row.add_leaf(edit self, take leaf: Frozen<Tree>) {
  proved require @has_packed_leaves() and leaf.height() == 0
  proved require leaf.size() > 0 and @size + leaf.size() <= max_size
  claim @has_packed_leaves() and @content() == (old self).content() + (old leaf).content()
  claim @children.size > 0 and @children[@children.size - 1].tree.size() >= (old leaf).size()

  if not @has_room_for(leaf.size()) { return @push(leaf) }
  last = @pop()
  @push(Frozen.of(Tree.owned(last.leaf_text() + leaf.leaf_text())))
}

inline fn Row.add_branch(edit self, take row: Row, height: Height) {
  proved require 0 < row.children.size <= 128 and are_siblings(row.children, 0, height - 1)
  proved require height > 1 or are_packed(row.children)
  proved require @size + row.size <= max_size
  claim @has_added(old self, row.content()) and @children.size == old @children.size + 1
  claim @children[@children.size - 1].tree.height() == height
  claim @children[@children.size - 1].tree.is_lone() == (row.children.size == 1)

  proof content_is_joined(row.children, row.children.size)
  Row { children, size, waste } = take row
  proof little_waste(children, size)
  children_per_byte = u64.max_value() / u64(size) * u64(children.size)
  @push(Frozen.of(Tree.branch(Branch { children, size, height, waste, children_per_byte })))
}

// Adds the trees of `row` as the children of as few branches as will hold them.
fn Row.add_branches(edit self, row: Row, height: Height, width: Width) {
  proved require row.children.size >= 2 and are_siblings(row.children, 0, height - 1)
  proved require height > 1 or are_packed(row.children)
  proved require @size + row.size <= max_size

  spec count = old @children.size
  claim @has_added(old self, row.content()) and 2 * (@children.size - count) <= row.children.size
  claim every index in count..@children.size {
    @children[index].tree.height() == height and not @children[index].tree.is_lone()
  }

  claim terminates

  var done = 0
  while done < row.children.size {
    invariant 0 <= done <= row.children.size and row.children.size - done != 1
    invariant @has_added(
      old self,
      row.children[..done].flat_map(child => copy child.tree.content()),
    )
    invariant 2 * (@children.size - count) <= done

    // Each group has at least two children, so no new branch is lone.
    invariant every index in count..@children.size {
      @children[index].tree.height() == height and not @children[index].tree.is_lone()
    }

    decreases row.children.size - done

    var group = Row {}
    share = group_size(row.children.size - done, width)
    group.children.reserve_exact(share)
    for index, child in row.children[done..done + share] {
      invariant group.children.size == index
      invariant every at in 0..index {
        identical(group.children[at].tree, row.children[done + at].tree)
      }

      invariant group.content()
        == row.children[done..done + index].flat_map(each => copy each.tree.content())

      proof part_is_shorter(row, done, done + index + 1)
      group.push_counted(child.tree, child.end_index - chars_in(row.children, done + index))
    }

    @add_branch(group, height)
    done += share
  }
}

// How many of the `left` children go in the next branch. Narrow branches get equal shares. Wide
// ones are filled, since only the last is likely to grow, but that one is left at least two.
fn group_size(left: Size, width: Width) -> Size {
  claim if left >= 2 { 2 <= result <= min(left, 128) and left - result != 1 }

  most = width.most_children
  if left <= most { return left }
  match width {
    :narrow => left / left.ceil_div(most)
    :wide => min(most, left - 2)
  }
}

// The most children that a new branch gets. Copying a branch takes time for each one, so text
// that's being edited gets narrow branches. Text that only grows gets wide ones, which are quicker
// to read. A wide one takes 3 KB, and larger ones raised the peak memory of bench/load.stet by 10%.
table Width | most_children: Size {
  narrow    | 16
  wide      | 96
}
