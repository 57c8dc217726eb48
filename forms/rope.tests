// Returns a rope that has text in its head, its tree, its recent text and its tail.
fn sample() -> (Rope, Text) {
  var text = "-".repeat(1500), rope = Rope.of(View.of(Buffer.of(copy text)))
  for n in 0..700 {
    rope.append("{n},")
    text.add("{n},")
  }

  rope.prepend("head")
  (rope, "head" + text)
}

test "a rope that shares a body can be cut loose, extended or joined, wherever its range lies" {
  (rope, text) = sample()
  (start, end) = (each(0, 2, 700, 3600), text.size - each(0, 1, 100, 450))
  (part, expected) = (rope.slice(start, end), text[start..end])
  loose = part.without_slack()
  expect loose.text(0, loose.size()) == expected and loose.body.size() == loose.shared_size

  var longer = copy part
  longer.append("x".repeat(100))
  longer.prepend("y")
  expect longer.text(0, longer.size()) == "y{expected}{"x".repeat(100)}"

  twice = join(part, part)
  expect twice.text(0, twice.size()) == expected + expected
  expect rope.text(0, rope.size()) == text
}

test "a short slice is copied straight from a leaf, and declined anywhere else" {
  (rope, text) = sample()
  expect rope.short_slice<94>(1600, 1650)?.str() == text[1600..1650]
  expect rope.short_slice<94>(each(-1, 0, 1500, text.size - 60), text.size - 20) is none
}
