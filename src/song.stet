// The old song. It undergoes every sound change, but never takes up a compound, so it keeps the
// confusions that everyday speech has repaired.
import ./changes { after_change }
import ./choir { Choir, Direction, Section }
import ./layout { indented_table }
import ./sounds { Form, Sound, spell }
import ./vocabulary { Meaning, meanings }

table Verse | words: Str                            | english: Str {
  dusk      | "sun sea sleep moon hill come"        | "Sun sleeps in the sea, moon climbs the hill."
  wolf      | "wolf night weep dog fire see"        | "Wolf weeps at night, dog watches the fire."
  bread     | "mother bread give river stone steal" | "Mother gives bread, river steals stones."
  road      | "friend road go stranger house come"  | "Friend takes the road, stranger comes in."
  child     | "little child hear we you sing"       | "Listen, little child, we sing to you."
}

// Returns the song's own form of a word. It's never empty, because one word of each collision keeps
// its form, so some everyday word always sounds like it.
fn sung_form(choir: Choir, section: Section, meaning: Meaning) -> Form {
  claim result == after_score(choir.score, section, choir.dialect(section).word(meaning).root)

  var form = copy choir.dialect(section).word(meaning).root
  for direction in choir.score {
    if direction.sections.has(section) { form = direction.change.apply(form) }
  }

  form
}

spec fn after_score(score: [Direction], section: Section, root: [Sound]) -> [Sound] {
  last = score.last() else return root
  before = after_score(score[..score.size - 1], section, root)
  if last.sections.has(section) { after_change(last.change, before) } else { before }
}

// A verse has two halves of three words.
fn verse_line(forms: [Form]) -> Text {
  forms.chunks(3).map(half => half.map(form => spell(form)).join(" ")).join(", ")
}

pub fn recite(choir: Choir, section: Section) -> Text {
  dialect = choir.dialect(section)
  var lines = List<Text>(), notes = List<List<Text>>()
  for verse in Verse.all {
    words = meanings(verse.words).map(meaning => dialect.word(meaning))
    sung = words.map(word => sung_form(choir, section, word.meaning))
    roots = words.map(word => word.root)
    lines.push("  {verse_line(sung)}\n")
    if sung != roots { lines.push("      once: {verse_line(roots)}\n") }
    lines.push("      \"{verse.english}\"\n")

    for at, word in words {
      if sung[at] != word.form {
        notes.push_unique([
          word.meaning.name,
          "sung {spell(sung[at])}",
          "spoken {spell(word.form)}",
        ])
      }
    }
  }

  if notes.is_empty() { return lines.join("") }
  lines.join("")
    + "The song keeps the old word where everyday speech has a compound:\n"
    + indented_table(notes)
}
