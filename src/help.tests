import ./helpers { direction }
import ./phonetics

test "the manual names every verb" { expect manual().contains(each(Verb.all).name) }

expect manual().contains("  seed 7 ")
expect manual().contains("\"undo year 100\"")

test "the manual teaches runs" {
  expect manual()
    .contains(each("turn a+u into o", "swap vowel+liquid", "insert e", "past 40 sounds"))
}

test "each of the manual's directions can be read" {
  for line in manual().lines()[1..6] {
    for example in line.split_text("  ") {
      if not example.is_blank() { expect direction(example).can_alter() }
    }
  }
}

// The rest of the chart's row with this label. "front" and "back" label a class, and later a verb.
fn chart_rows(label: Str) -> List<Set<Text>> {
  sound_chart().lines().filter_map(line => {
    Set.of((try line.strip_prefix("  {label} ")).words().map(cell => "{cell}"))
  })
}

test "the chart shows the sounds of each class" {
  class = each(Class.all)
  letters = phonetics.typed.keys().filter(letter => phonetics.is_in(class.name, letter))
  expect chart_rows(class.name).first() == Set.of(letters)
}

test "the chart shows all that each verb does" {
  verb = each(Verb.all)
  moved = phonetics.typed.keys().filter(letter => phonetics.shifted(verb.name, letter) != letter)
  expect chart_rows(verb.name).last()
    == Set.of(moved.map(letter => "{letter}>{phonetics.shifted(verb.name, letter)}"))
}
