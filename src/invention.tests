test "a seed gives every word a form of its own, and the same ones each time" (seed: Int) {
  roots = invent_roots(seed)
  expect roots.size == Meaning.all.size and Set.of(roots).size == roots.size
  expect roots.all(root => not root.is_empty())
  expect roots == invent_roots(seed)
}

expect invent_roots(1) != invent_roots(2)
