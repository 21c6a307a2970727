import ./changes { Change }
import ./choir { Direction, Section }
import ./directions { describe, read_direction }
import ./phrases { Phrase }

pub fn direction(line: Str) -> Change {
  var phrase = Phrase(line)
  (read_direction(edit phrase) catch e { panic("{e.message}") }) else panic("no verb")
}

// A generated change seldom matches a word, so most moves are ones that do, and often collide.
pub table Common | line: Str {
  raise          | "raise every vowel before a nasal"
  lower          | "lower every stressed vowel"
  reduce         | "reduce every unstressed vowel"
  apocope        | "drop every unstressed vowel at the end"
  voice          | "voice every stop between vowels"
  devoice        | "devoice every consonant"
  soften         | "soften every stop"
  palatalize     | "palatalize every consonant before a front vowel"
  drop_h         | "drop every h"
  drop_coda      | "drop every consonant before a consonant or at the end"
  drop_onset     | "drop every consonant and vowel at the start"
  one_vowel      | "turn every vowel into a"
  one_consonant  | "turn every consonant into t"
}

pub type Choice = common(Common) | generated(Change)
pub data Move { section: Section?, choice: Choice }
pub type Moves = List<Move> where it.size <= 12

pub fn Move.direction(self) -> Direction {
  Direction {
    sections: if @section is some(one) { [one] } else { copy Section.all },
    change: match @choice {
      :common(common) => direction(common.line)
      :generated(change) => change
    },
  }
}

pub fn Move.line(self) -> Text {
  given = @direction()
  "{given.sections.map(section => section.name).join(" ")}: {describe(given.change)}"
}
