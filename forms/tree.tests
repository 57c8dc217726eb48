import random

fn leaf(text: Str) -> Frozen<Tree> {
  Frozen.of(
    if text.size % 2 == 0 { Tree.owned(text) } else { Tree.borrowed(View.of(Buffer.of(copy text))) }
  )
}

fn joined(front: Frozen<Tree>, back: Frozen<Tree>) -> Frozen<Tree> {
  splice(front, front.size(), "", back, 0)
}

// Returns the tree's text, and checks each branch's balance, packing and totals on the way.
fn checked_text(tree: Tree) -> Text {
  match tree {
    :owned(text) => text
    :borrowed(part) => part.str()
    :branch(branch) => {
      var text = "", length = 0
      for child in branch.children {
        start = text.size
        text.add(checked_text(child.tree))
        length += text[start..].char_count()
        expect child.start == start < child.end == text.size
          and child.tree.height() == branch.height - 1
        expect child.end_index == length
      }

      for index in 1..branch.children.size {
        expect branch.children[index].end - branch.children[index - 1].start > leaf_capacity
      }

      expect branch.size == text.size
      expect branch.waste == branch.children.sum(child => child.tree.waste())
      expect 2 <= branch.children.size <= Width.wide.most_children
      text
    }
  }
}

// Returns a tree with leaves of every size and as few as two children in a branch, which splices
// only leave after a long time.
fn random_tree(edit rng: random.Rng, height: Size) -> Frozen<Tree> {
  if height == 0 {
    return leaf("<{rng.below(1000)}>".repeat([1, 1, 1, 60, 250, 500][rng.below(6)]))
  }

  var row = Row {}, parent = Row {}
  count = [2, 2, 2, 3, 3, if height < 3 { 16 } else { 2 }][rng.below(6)]
  while row.children.size < count {
    child = random_tree(edit rng, height - 1)
    if height == 1 { row.add_leaf(child) } else { row.push(child) }
  }

  parent.add_branch(row, height)
  parent.pop()
}

fn run_at(tree: Frozen<Tree>, at: Size) -> Str {
  (text, offset) = leaf_at(tree, at)
  text[offset..]
}

// Returns any offset, or one near an end or near the end of a leaf.
fn random_offset(edit rng: random.Rng, tree: Frozen<Tree>) -> Size {
  at = [0, tree.size(), rng.below(tree.size() + 1), rng.below(tree.size() + 1)][rng.below(4)]
  near = if at < tree.size() and rng.below(2) == 0 { at + run_at(tree, at).size } else { at }
  min(max(near + rng.below(5) - 2, 0), tree.size())
}

test "splices and slices keep a tree balanced, and its text in order" (seed: u64) {
  set_time_limit(120s)
  var rng = random.new(seed), trees = List<(Frozen<Tree>, Text)>()
  for height in 0..5 {
    tree = random_tree(edit rng, height)
    trees.push((tree, checked_text(tree)))
  }

  for step in 0..60 {
    (tree, text) = copy trees[rng.below(trees.size)]
    (other, other_text) = copy trees[rng.below(trees.size)]
    (one, two) = (random_offset(edit rng, tree), random_offset(edit rng, tree))
    (start, end) = (min(one, two), max(one, two))
    from = random_offset(edit rng, other)
    middle = "({step})".repeat([0, 1, 400][rng.below(3)])
    next = match if text.size > 100_000 { 0 } else { rng.below(4) } {
      0 => (slice(tree, start, end), copy text[start..end])
      1 => (splice(tree, end, middle, other, from), text[..end] + middle + other_text[from..])
      2 => (splice(tree, start, middle, tree, end), text[..start] + middle + text[end..])
      else => (extend(tree, middle), text + middle)
    }

    trees.push(next)
  }

  for (tree, text) in trees { expect checked_text(tree) == text }
}

test "a tree that grows at one end stays shallow" {
  set_time_limit(120s)
  (growth, height) = each(("at the front", 3), ("at the back", 3), ("by text", 2))
  text = "x".repeat(leaf_capacity)
  var tree = leaf(text)
  for _ in 1..1024 {
    tree = match growth {
      "at the front" => joined(leaf(text), tree)
      "at the back" => joined(tree, leaf(text))
      else => extend(tree, text)
    }
  }

  expect tree.height() == height and checked_text(tree).size == 1024 * leaf_capacity
}

test "each offset is found in its own leaf" {
  var row = Row {}, parent = Row {}
  texts = ["ab".repeat(leaf_capacity / 2), "c", "def".repeat(leaf_capacity), "g"]
  for text in texts { row.push(leaf(text)) }
  parent.add_branch(row, 1)
  tree = parent.pop()
  expect List.filled_by(tree.size(), at => copy run_at(tree, at))
    == texts.flat_map(text => List.filled_by(text.size, at => copy text[at..]))
}

test "each character is found in a spliced tree, whether its leaves own or borrow their text" {
  var tree = leaf("é")
  for n in 0..40 {
    tree = joined(tree, leaf(["a", "é", "日", "😀"][n % 4].repeat(300 + n / 3)))
  }

  whole = checked_text(tree)
  tree = splice(tree, whole.first_chars(9000).size, "€", tree, whole.first_chars(2000).size)
  text = checked_text(tree)
  expect tree.height() == 2 and tree.chars_before(text.size) == text.char_count()

  var at = 0
  for index, character in text.char_list() {
    expect tree.char_start(index) == at and tree.chars_before(at) == index
    at += character.utf8_size()
  }
}
