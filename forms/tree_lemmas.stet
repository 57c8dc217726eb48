// Lemmas for the proofs about trees. None of this is compiled.

part of tree

// Each child's range says where its text is among its siblings'.
proof fn range_is_right(children: [Child], index: Int, count: Int) {
  require follow_on(children) and 0 <= index < count <= children.size

  spec child = children[index]
  claim 0 <= child.start and child.end <= content_of(children, count).size
  claim content_of(children, count)[child.start..child.end] == child.tree.content()

  decreases count

  if index < count - 1 { range_is_right(children, index, count - 1) }
}

proof fn holds_child(tree: Tree, index: Int) {
  require tree is :branch(branch) and 0 <= index < branch.children.size
  claim tree is :branch(branch)
    and 0 <= branch.children[index].start
    and branch.children[index].end <= tree.size()
    and tree.content()[branch.children[index].start..branch.children[index].end]
      == branch.children[index].tree.content()

  if tree is :branch(branch) { range_is_right(branch.children, index, branch.children.size) }
}

proof fn content_is_joined(children: [Child], count: Int) {
  require 0 <= count <= children.size
  claim content_of(children, count)
    == children[..count].flat_map(child => copy child.tree.content())
  decreases count

  if count > 0 { content_is_joined(children, count - 1) }
}

// A run of a branch's children has the text of their ranges.
proof fn part_content(branch: Branch, first: Int, last: Int) {
  require 0 <= first <= last <= branch.children.size

  spec start = end_of(branch.children, first)
  spec end = end_of(branch.children, last)
  claim 0 <= start <= end <= branch.size
  claim branch.children[first..last].flat_map(child => copy child.tree.content())
    == Tree.branch(branch).content()[start..end]

  decreases last

  if last > 0 { holds_child(Tree.branch(branch), last - 1) }
  if first < last { part_content(branch, first, last - 1) }
}

// No tree keeps more than four times its own text alive, so a row of them doesn't either.
proof fn little_waste(children: [Child], size: Int) {
  require covers(children, size)
  claim children.sum(child => child.tree.waste()) <= 3 * size
  decreases children.size

  if children.size > 0 {
    little_waste(children[..children.size - 1], children[children.size - 1].start)
  }
}

proof fn part_wastes_less(children: [Child], first: Int, last: Int) {
  require 0 <= first <= last <= children.size
  claim 0
    <= children[first..last].sum(child => child.tree.waste())
    <= children.sum(child => child.tree.waste())
}

// The guess that `index_at` starts from is the index of a child, and its fraction fits in a u64.
proof fn guess_is_a_child(at: Int, size: Int, count: Int) {
  require 0 <= at < size and 0 < count <= size

  spec per_byte = u64.max_value() / size * count
  claim 0 <= per_byte <= u64.max_value() and at * per_byte / (1 << 64) < count

  share = u64.max_value() / size
  prove share * size <= u64.max_value()
  prove at * share <= size * share
}

// Two balanced trees that fit in a row leave room for a level above them.
proof fn has_room_to_grow(row: Row, height: Int) {
  require row.children.size > 1 and are_siblings(row.children, 0, height)
  claim height < 48

  height_is_logarithmic(row.children[0].tree)
  height_is_logarithmic(row.children[1].tree)
  range_is_right(row.children, 1, row.children.size)
}

proof fn part_is_shorter(row: Row, first: Int, last: Int) {
  require 0 <= first <= last <= row.children.size

  spec before = row.children[..first].flat_map(child => copy child.tree.content())
  spec part = row.children[first..last].flat_map(child => copy child.tree.content())
  claim before.size + part.size <= row.size

  prove row.content()
    == before + part + row.children[last..].flat_map(child => copy child.tree.content())
}

// A branch's running counts are those of its text.
proof fn counts_children(tree: Tree, count: Int) {
  require tree is :branch(branch) and 0 <= count <= branch.children.size
  claim tree is :branch(branch)
    and 0 <= end_of(branch.children, count) <= tree.size()
    and chars_in(branch.children, count)
      == length_of(tree.content()[..end_of(branch.children, count)])
  decreases count

  if count > 0 and tree is :branch(branch) {
    counts_children(tree, count - 1)
    holds_child(tree, count - 1)
  }
}

// A row's text and waste depend on its trees, and not on their ranges.
proof fn same_trees(children: [Child], others: [Child]) {
  require children.size == others.size
  require every index, child in children { identical(child.tree, others[index].tree) }
  claim children.flat_map(child => copy child.tree.content())
    == others.flat_map(child => copy child.tree.content())
  claim children.sum(child => child.tree.waste()) == others.sum(child => child.tree.waste())
}

proof fn splits_at(children: [Child], count: Int) {
  require 0 <= count <= children.size
  claim children.flat_map(child => copy child.tree.content())
    == children[..count].flat_map(child => copy child.tree.content())
      + children[count..].flat_map(child => copy child.tree.content())
}

// A tree's nodes go by its size, and not by how many splices made it.
pub proof fn nodes_go_by_size(tree: Tree) {
  require tree.is_balanced()
  claim if tree is :branch(_) { 400 * (tree.nodes() + 1) <= tree.size() } else { tree.nodes() == 1 }
  decreases tree.height()

  :branch(branch) = tree else return
  if branch.height == 1 {
    leaves_go_by_size(branch.children, branch.children.size)
  } else {
    prove every child in branch.children {
      400 * (child.tree.nodes() + 1) <= child.tree.size()
    } by {
      nodes_go_by_size(child.tree)
    }

    nodes_add_up(branch.children, branch.children.size)
  }
}

// Each pair of leaves has more text than would fit in one.
proof fn leaves_go_by_size(children: [Child], count: Int) {
  require 0 <= count <= children.size and follow_on(children) and are_packed(children)
  require are_siblings(children, 0, 0)
  claim nodes_of(children, count) == count
    and leaf_capacity * (count / 2) <= end_of(children, count)
  decreases count

  if count >= 2 { leaves_go_by_size(children, count - 2) }
}

proof fn nodes_add_up(children: [Child], count: Int) {
  require 0 <= count <= children.size and follow_on(children)
  require every child in children { 400 * (child.tree.nodes() + 1) <= child.tree.size() }
  claim 400 * (nodes_of(children, count) + count) <= end_of(children, count)
  decreases count

  if count > 0 { nodes_add_up(children, count - 1) }
}
