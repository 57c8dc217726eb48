import random

fn leaf(text: Str) -> Tree { :leaf(View.of(Frozen.of(copy text))) }

// Returns the tree's text, and checks each branch's balance and totals on the way.
fn checked_text(tree: Tree) -> Text {
  match tree {
    :leaf(part) => part.str()
    :branch(branch) => {
      text = checked_text(branch.left) + checked_text(branch.right)
      expect branch.size == text.size
      expect branch.height == max(branch.left.height(), branch.right.height()) + 1
      expect (branch.left.height() - branch.right.height()).abs() <= 1
      text
    }
  }
}

test "joins and slices keep a tree balanced, and its text in order" (seed: u64) {
  var rng = random.new(seed), trees = [(leaf("start"), copy "start")].list()
  for step in 0..60 {
    (tree, text) = copy trees[trees.size - 1 - rng.below(min(trees.size, 3))]
    (other, other_text) = copy trees[rng.below(trees.size)]
    start = rng.below(text.size)
    end = start + 1 + rng.below(text.size - start)
    next = match if text.size > 500 { 0 } else { rng.below(5) } {
      0 => (tree.slice(start, end), copy text[start..end])
      1 => (join(tree, other), text + other_text)
      2 => (join(other, tree), other_text + text)
      3 => (join(leaf("<{step}>"), tree), "<{step}>" + text)
      else => (join(tree, leaf("<{step}>")), text + "<{step}>")
    }

    trees.push(next)
  }

  for (tree, text) in trees { expect checked_text(tree) == text }
}

test "a tree that grows at one end stays shallow" {
  at_front = each(false, true)
  var tree = leaf("x")
  for _ in 1..1024 {
    tree = if at_front { join(leaf("x"), tree) } else { join(tree, leaf("x")) }
  }

  expect tree.height() == 10
}

test "each offset is found in its own leaf" {
  tree = join(join(leaf("ab"), leaf("c")), join(leaf("def"), leaf("g")))
  found = List.filled_by(7, at => "{tree.chunk_at(at).start}{tree.chunk_at(at).text}")
  expect found.join(" ") == "0ab 0ab 2c 3def 3def 3def 6g"
}
