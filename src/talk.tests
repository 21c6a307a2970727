test "every word is in some saying, so any change can be overheard" {
  meaning = each(Meaning.all)
  expect Saying.all.any(saying => meanings(saying.words).has(meaning))
}
