// How far the sections have drifted apart.
import ./choir { Choir, Section }
import ./dialects { Dialect }
import ./layout { heading, indented_table, join_with_and, name_sections }
import ./sounds { spell }
import ./vocabulary { Meaning }

const telltale_count = 5

pub fn headline(groups: [List<Section>]) -> Text {
  if groups.size == 1 { return "The whole choir speaks alike.\n" }
  "The choir speaks {groups.size} dialects: {groups.map(group => heading(group)).join(", ")}.\n"
}

pub fn report(choir: Choir) -> Text {
  groups = choir.by_dialect(Section.all)
  if groups.size == 1 {
    return headline(groups) + "Direct one section alone to split it, as in \"basses: drop h\".\n"
  }

  headline(groups)
    + likenesses(choir, groups)
    + telltales(choir, groups)
    + false_friends(choir, groups)
}

fn shared_words(first: Dialect, second: Dialect) -> Int {
  Meaning.all.count(meaning => first.word(meaning).form == second.word(meaning).form)
}

table verdict(percent_shared: Int) -> Str {
  85..=100 => "just an accent"
  60..=84  => "they follow each other easily"
  30..=59  => "they have to speak slowly"
  else     => "they need an interpreter"
}

fn likenesses(choir: Choir, groups: [List<Section>]) -> Text {
  var rows = List<List<Text>>()
  for at, first in groups {
    for second in groups[at + 1..] {
      count = shared_words(choir.dialect(first[0]), choir.dialect(second[0]))
      rows.push([
        "{heading(first)} / {heading(second)}",
        "{count}",
        verdict(count * 100 / Meaning.all.size),
      ])
    }
  }

  "Words that they say alike, of {Meaning.all.size}:\n" + indented_table(rows)
}

// The words that have the most forms.
fn telltales(choir: Choir, groups: [List<Section>]) -> Text {
  var ranked = List<(Int, List<Text>)>()
  for meaning in Meaning.all {
    forms = groups.map(group => spell(choir.dialect(group[0]).word(meaning).form))
    variety = Set.of(forms).size
    if variety > 1 { ranked.push((variety, ["{meaning.name}"] + forms)) }
  }

  ranked.sort_by(entry => -entry.0)
  headings: List<Text> = [""] + groups.map(group => heading(group))
  rows = ranked.first_items(telltale_count).map(entry => entry.1)
  "Words that give a singer away:\n" + indented_table([headings] + rows)
}

fn false_friends(choir: Choir, groups: [List<Section>]) -> Text {
  var text = ""
  for at, speakers in groups {
    speaker = choir.dialect(speakers[0])
    for listeners in groups[at + 1..] {
      listener = choir.dialect(listeners[0])
      for form, words in speaker.words.group_by(word => word.form) {
        here = words.map(word => word.meaning)
        there = listener.words.filter(word => word.form == form).map(word => word.meaning)
        if there.is_empty() or there.any(meaning => here.has(meaning)) { continue }
        text += "  {spell(form)} is {quoted(here)} to the {name_sections(speakers)}, "
          + "but {quoted(there)} to the {name_sections(listeners)}.\n"
      }
    }
  }

  if text.is_empty() { text } else { "False friends:\n{text}" }
}

fn quoted(meanings: [Meaning]) -> Text {
  join_with_and(meanings.map(meaning => "\"{meaning.name}\""))
}
