expect Set.of(founding_roots()).size == Meaning.all.size

test "a word's helpers are other words" {
  meaning = each(Meaning.all)
  expect not meanings(meaning.helpers).has(meaning)
}
