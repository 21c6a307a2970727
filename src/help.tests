import ./helpers { direction }

test "the manual names every verb" { expect manual().contains(each(Verb.all).name) }

test "each of the manual's directions can be read" {
  for line in manual().lines()[1..4] {
    for example in line.split_text("  ") {
      if not example.is_blank() { expect direction(example).can_alter() }
    }
  }
}
