// Everyday speech: what's overheard after a direction, and what one section makes of another.
import ./audience { Audience }
import ./choir { Choir, Section }
import ./dialects { Dialect }
import ./layout { join_with_and, name_sections }
import ./sounds { spell }
import ./vocabulary { Meaning, meanings }

// The verb comes last, and there are no little words. Every word is in at least one saying.
table Saying | words: Str                 | english: Str {
  greeting   | "good day friend"          | "Good day, friend!"
  moon       | "we moon star see"         | "We can see the moon and the stars."
  water      | "mother child water give"  | "Mother gives the child water."
  wolf       | "wolf father fish steal"   | "A wolf is stealing Father's fish!"
  stranger   | "stranger river road come" | "A stranger is coming by the river road."
  bread      | "you bread honey eat"      | "You're eating bread and honey."
  dog        | "old dog fire ash sleep"   | "The old dog sleeps in the fire's ashes."
  snake      | "snake sun stone sleep"    | "A snake sleeps on the sunny stone."
  rain       | "cold night sky weep"      | "The cold night sky is weeping."
  bird       | "little bird tree sing"    | "A little bird sings in the tree."
  home       | "rain come we house go"    | "Rain is coming, so we're going home."
  wind       | "you hill wind reed hear"  | "You hear the hill wind in the reeds."
  salt       | "sea hand mouth salt give" | "The sea leaves salt on hands and mouths."
  proverb    | "eye sleep heart see"      | "When the eye sleeps, the heart sees."
}

fn Saying.in_dialect(self, dialect: Dialect) -> Text {
  meanings(@words).map(meaning => spell(dialect.word(meaning).form)).join(" ")
}

// The sayings, starting with another one for each `turn`, so that the talk varies.
fn sayings_from(turn: Size) -> List<Saying> {
  first = turn % Saying.all.size
  Saying.all[first..] + Saying.all[..first]
}

// How many of the saying's words grew longer this year, and how many were altered at all.
fn Saying.novelty(self, dialect: Dialect, year: Int) -> (Int, Int) {
  var lengthened = 0, altered = 0
  for meaning in meanings(@words) {
    word = dialect.word(meaning)
    before = word.form_before(year)
    if word.form.size > before.size { lengthened += 1 }
    if word.form != before { altered += 1 }
  }

  (lengthened, altered)
}

// Quotes the saying that shows this year's direction best.
pub fn overheard(dialect: Dialect, year: Int, turn: Size) -> Text {
  sayings = sayings_from(turn)
  saying = sayings.max_by(one => one.novelty(dialect, year)) else panic("there are sayings")
  before = meanings(saying.words).map(meaning => spell(dialect.word(meaning).form_before(year)))
  "Overheard: \"{saying.english}\"\n"
    + "  the old say    {before.join(" ")}\n"
    + "  the young say  {saying.in_dialect(dialect)}\n"
}

// What else the listener takes the speaker's word to mean, if they don't share it.
fn mistaken_for(speaker: Dialect, listener: Dialect, meaning: Meaning) -> List<Meaning> {
  said = speaker.word(meaning).form
  if listener.word(meaning).form == said { return [] }
  listener.words.filter(word => word.form == said).map(word => word.meaning)
}

const sayings_per_chat = 3

// A few sayings, in each dialect of the audience, and how the rest of the choir mishears them.
pub fn chat(choir: Choir, audience: Audience, turn: Size) -> Text {
  var text = ""
  for saying in sayings_from(turn * sayings_per_chat)[..sayings_per_chat] {
    text += "\"{saying.english}\"\n"
    for group in choir.by_dialect(audience.sections) {
      singer = audience.speaker(choir, group)
      dialect = choir.dialect(group[0])
      label = "{singer.title} ({singer.section.singular}):"
      text += "  {label.pad_end(16)} {saying.in_dialect(dialect)}\n"
      text += mishearings(choir, dialect, saying)
    }
  }

  text
}

fn mishearings(choir: Choir, speaker: Dialect, saying: Saying) -> Text {
  var text = ""
  for meaning in meanings(saying.words) {
    for mistaken, listeners in Section.all.group_by(
      section => mistaken_for(speaker, choir.dialect(section), meaning)
    ) {
      if mistaken.is_empty() { continue }
      text += "      The {name_sections(listeners)} stare. To them {spell(speaker.word(meaning).form)} "
        + "means {join_with_and(mistaken.map(other => "{other.name}"))}, not {meaning.name}.\n"
    }
  }

  text
}
