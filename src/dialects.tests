import ./sounds { spell }
import ./testing/typing { direction }
import ./vocabulary { founding_roots }

fn after(lines: [Str]) -> Dialect {
  var dialect = Dialect(founding_roots())
  for at, line in lines { dialect.follow(direction(line), at + 1) }
  dialect
}

fn Dialect.says(self, meaning: Meaning) -> Text { spell(@word(meaning).form) }

fn Dialect.compounds(self) -> Text {
  @words.filter(word => word.is_compound()).map(word => word.gloss()).join(" ")
}

test "when important words collide, the later one gets a compound" {
  dialect = after(["raise every vowel before a nasal"])
  expect dialect.says(:sun) == "sina"
  expect dialect.says(:moon) == "tirusina"
  expect dialect.compounds() == "night-moon night-steal"
}

test "words that aren't both important may sound the same" {
  dialect = after(["raise o before l"])
  expect dialect.says(:salt) == dialect.says(:reed)
  expect dialect.compounds() == ""

  mixed = after(["turn i into u between s and n", "turn n into l after u", "turn a into i after l"])
  expect mixed.says(:sun) == mixed.says(:reed)
  expect mixed.compounds() == ""
}

test "a word that takes the form that another has just left hasn't collided" {
  dialect = after(["lower every vowel before n"])
  expect dialect.says(:sun) == "sena" and dialect.says(:moon) == "sana"
  expect dialect.compounds() == ""
}

test "the order of changes matters" {
  expect after(["raise e", "palatalize t before i"]).says(:water) == "čila"
  expect after(["palatalize t before i", "raise e"]).says(:water) == "tila"
}

test "later changes apply to the whole of a compound" {
  expect after(["raise e before n", "voice s between vowels"]).says(:moon) == "tiruzina"
}

test "the singers cope even when every word has become the same" {
  dialect = after(["turn every consonant and vowel into a", "drop a after a"])
  important = dialect.words.filter(word => word.meaning.is_important())
  expect Set.of(important.map(word => word.form)).size == important.size
  expect important.count(word => word.form.size == 1) == 1
}

expect after([]).first_harm(direction("drop vowels and nasals"))
  == Harm { kind: :silenced, meaning: :mother, form: [:a, :m, :a] }

expect after([]).first_harm(direction("drop vowels")) is none
