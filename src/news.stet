// What the conductor hears back after giving a direction.
import ./choir { Choir, Direction, Section, Singer }
import ./descriptions { describe }
import ./dialects { Dialect }
import ./layout { in_columns, join_with_and, name_sections }
import ./sounds { Form, spell }
import ./talk
import ./vocabulary { Meaning }
import ./words { Compound, Word }

// Reports on the direction that the choir has just followed.
pub fn report(choir: Choir, direction: Direction) -> Text {
  var text = "Year {choir.year()}. You teach the {name_sections(direction.sections)} to "
    + "{describe(direction.change)}.\n"

  // Sections that have the same news are reported together, and one singer speaks for them all.
  groups = direction.sections.group_by(section => section_news(choir, section))
  for news, sections in groups {
    if groups.size > 1 { text += "\nAmong the {name_sections(sections)}:\n" }
    text += news.told_by(choir.spokesperson(sections))
  }

  text
}

// One section's news, in the order that it's printed. A complaint still lacks its singer's name.
type News { alterations: Text, complaints: List<Text> = [], remarks: Text = "" }

fn News.told_by(self, singer: Singer) -> Text {
  complaints = @complaints.map(words => "{singer.title} complains: {words}")
  "{@alterations}{complaints.join("")}{@remarks}"
}

fn section_news(choir: Choir, section: Section) -> News {
  dialect = choir.dialect(section)
  year = choir.year()
  var rows = List<List<Text>>(), complaints = List<Text>()
  for word in dialect.words {
    if shifted_in(word, year) is some(form) {
      rows.push([word.meaning.name, "{spell(word.form_before(year))} > {spell(form)}"])
    }

    if word.steps.last() is some(step) and step.year == year and step.cause is :compound(compound) {
      complaints.push(repair_news(word, compound))
    }
  }

  if rows.is_empty() {
    return News { alterations: "No word matches, so their speech stays as it was.\n" }
  }

  News {
    alterations: "It alters {rows.size.with_noun("word", "words")}:\n" + in_columns(rows),
    complaints,
    remarks: tolerated_news(dialect, year) + talk.overheard(dialect, year, choir.score.size),
  }
}

// What this year's sound change made of the word, before any repair. None if it didn't match.
fn shifted_in(word: Word, year: Int) -> Form? {
  word.steps.last_items(2).first_where(step => step.year == year and step.cause is :change(_))?.form
}

fn repair_news(word: Word, compound: Compound) -> Text {
  shared = spell(word.form[compound.prefix.size..])
  "\"{complaint(compound.rival, word.meaning)}\"\n"
    + "  Both {compound.rival.name} and {word.meaning.name} are {shared}, so they coin "
    + "{spell(word.form)}, \"{word.gloss()}\".\n"
}

table complaint(rival: Meaning, meaning: Meaning) -> Text {
  :sun    | :moon     => "We agreed to meet at sunrise, and I stood there all night!"
  :water  | :fire     => "The barn was burning, I called for water, and they brought torches!"
  :day    | :night    => "Nobody knows when the rehearsal is any more!"
  :mother | :father   => "The baby calls, and each parent says it means the other!"
  :friend | :stranger => "I greeted my oldest friend, and she told me her name!"
  :bread  | :stone    => "I asked for bread, and I've broken a tooth!"
  :dog    | :wolf     => "They said to let the dog in. We used to have sheep!"
  :fish   | :snake    => "I was told there was a fish in the basket, so I reached in!"
  :give   | :steal    => "I only said thank you for the goat, and now there's a trial!"
  :come   | :go       => "I called my love to me, and he's been walking away since spring!"
  :eat    | :sleep    => "I invited them to dinner, and they brought blankets!"
  :sing   | :weep     => "You told us to sing at the wedding. It was very damp!"
  _       | _         => "Do you mean {rival.name} or {meaning.name}? We can't go on like this!"
}

// Mentions the words that have just come to sound the same, and that nobody repairs.
fn tolerated_news(dialect: Dialect, year: Int) -> Text {
  var text = ""
  for form, alike in Meaning.all.group_by(meaning => dialect.word(meaning).form) {
    earlier_forms = Set.of(alike.map(meaning => dialect.word(meaning).form_before(year)))
    if earlier_forms.size > 1 {
      names = join_with_and(alike.map(meaning => "{meaning.name}"))
      text += "Nobody minds that {spell(form)} now means {names}.\n"
    }
  }

  text
}
