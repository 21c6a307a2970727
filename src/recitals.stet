// What the singers say when they're asked about their words.
import ./choir { Choir, Section }
import ./layout { in_columns, indented_table, name_sections }
import ./sounds { spell }
import ./vocabulary { Meaning }

// Lists the vocabulary, with a column for each dialect among these sections.
pub fn word_list(choir: Choir, sections: [Section]) -> Text {
  groups = choir.by_dialect(sections)
  rows = Meaning.all.map(meaning => {
    label: List<Text> = [if meaning.is_important() { "{meaning.name}*" } else { meaning.name }]
    label + groups.map(group => spell(choir.dialect(group[0]).word(meaning).form))
  })

  body = if groups.size == 1 {
    in_columns(rows)
  } else {
    headings: List<Text> = [""] + groups.map(group => group.map(section => section.name).join("+"))
    indented_table([headings] + rows)
  }

  "The words of the {name_sections(sections)} in the year {choir.year()} (* is important):\n{body}"
}
