// Whom a line is addressed to, as in "altos and tenors: ..." or "ask Mira to ...".
import ./choir { Choir, Section, Singer }
import ./layout { name_sections }
import ./phrases { Phrase, Unclear }

pub type Sections = List<Section> where it.size > 0

// `named` has the singers who were called by name. Their sections are among `sections`.
pub data Audience { sections: Sections, named: List<Singer> = [] }

// Reads the names that come next, if any do.
pub fn read_audience(edit phrase: Phrase) -> Audience? {
  var called = List<Section>(), named = List<Singer>(), is_whole_choir = false
  loop {
    var gap: Size = 0
    while is_filler(phrase, gap) { gap += 1 }
    word = phrase.peek(gap)
    if Singer.from_name(word) is some(singer) {
      named.push(singer)
      called.push(singer.section)
    } else if section_named(word) is some(section) {
      called.push(section)
    } else if word is "all" | "everyone" | "choir" | "tutti" {
      is_whole_choir = true
    } else {
      break
    }

    for _ in 0..=gap { phrase.advance() }
  }

  if called.is_empty() {
    return if is_whole_choir { Audience { sections: Section.all } } else { none }
  }

  if is_whole_choir {
    fail Unclear { message: "That names both the whole choir and a part of it. Name just one." }
  }

  Audience { sections: Section.all.filter(section => called.has(section)), named }
}

// Says whether a word that's still ahead names nobody by itself, like "all" in "all the altos".
fn is_filler(phrase: Phrase, ahead: Size) -> Bool {
  if phrase.peek(ahead) != "all" { return phrase.peek(ahead) is "," | "and" | "the" | "whole" }
  noun_at = if phrase.peek(ahead + 1) == "the" { ahead + 2 } else { ahead + 1 }
  section_named(phrase.peek(noun_at)) is not none
}

fn section_named(word: Str) -> Section? {
  Section.all.first_where(section => word == section.name or word == section.singular)
}

// Who answers for these sections: a singer who was asked by name, or else whoever's turn it is.
pub fn Audience.speaker(self, choir: Choir, sections: [Section]) -> Singer {
  @named.first_where(singer => sections.has(singer.section)) else choir.spokesperson(sections)
}

// Gives each section's answer, under a heading such as "Mira sings for the sopranos". Sections that
// would answer alike share one singer, and `answer` is empty for a section with nothing to say.
pub fn Audience.answers(self, choir: Choir, doing: Str, answer: fn(Section) -> Text) -> Text {
  var parts = List<Text>()
  for text, sections in @sections.group_by(answer) {
    if text.is_empty() { continue }
    singer = @speaker(choir, sections)
    parts.push("{singer.title} {doing} for the {name_sections(sections)}:\n{text}")
  }

  parts.join("\n")
}
