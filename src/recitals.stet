// What the singers say when they're asked about their words.
import ./choir { Choir, Section, year_of }
import ./descriptions { describe }
import ./dialects { Dialect }
import ./layout { heading, in_columns, indented_table, name_sections }
import ./sounds { spell }
import ./vocabulary { Meaning }
import ./words { Word }

// Lists the vocabulary, with a column for each dialect among these sections.
pub fn word_list(choir: Choir, sections: [Section]) -> Text {
  groups = choir.by_dialect(sections)
  rows = Meaning.all.map(meaning => {
    label: List<Text> = [if meaning.is_important() { "{meaning.name}*" } else { meaning.name }]
    label + groups.map(group => spell(choir.dialect(group[0]).word(meaning).form))
  })

  body = if groups.size == 1 {
    in_columns(rows)
  } else {
    headings: List<Text> = [""] + groups.map(group => heading(group))
    indented_table([headings] + rows)
  }

  "The words of the {name_sections(sections)} in the year {choir.year()} (* is important):\n{body}"
}

// Recounts the word with this meaning, or else every word that's now pronounced like this.
pub fn histories(dialect: Dialect, wanted: Str) -> Text {
  if Meaning.from_name(wanted) is some(meaning) { return history(dialect.word(meaning)) }

  dialect.words
    .filter(
      word => spell(word.form) == wanted or word.form.map(sound => sound.name).join("") == wanted
    )
    .map(word => history(word))
    .join("\n")
}

// Each row has a step, and the form that it gave. A change is worded as the direction to type.
fn history(word: Word) -> Text {
  var rows: List<List<Text>> = [
    ["year 0", spell(word.root), "the founders' word for \"{word.meaning.name}\""],
  ]
  for step in word.steps {
    cause: Text = match step.cause {
      :change(change) => describe(change)
      :compound(compound) => "put {spell(compound.prefix)} (\"{compound.helper.name}\") in front, to tell it from \"{compound.rival.name}\""
    }

    rows.push(["year {step.year}", spell(step.form), cause])
  }

  indented_table(rows) + "  Today we say {spell(word.form)}, \"{word.gloss()}\".\n"
}

// Lists any seed and the directions so far, as lines that lead a new choir to the same speech.
pub fn score(choir: Choir, seed: Int?) -> Text {
  var text = "# The score: {choir.score.size.with_noun("direction", "directions")} so far.\n"
  if seed is some(number) { text += "seed {number}\n" }
  for at, direction in choir.score {
    text += "{name_sections(direction.sections)}: {describe(direction.change)}"
      + "  # year {year_of(at)}\n"
  }

  text
}
