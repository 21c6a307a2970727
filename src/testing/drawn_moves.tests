// Directions for the tests to draw, each with the sections that it's given to.
import ../choir { Direction, Section }
import ../descriptions { describe }
import ../models/printed_directions { meaning_of }
import ./drawn_changes { Drawn }

// A generated change seldom matches a word, so most moves are ones that do, and often collide.
pub table Common | line: Str {
  raise          | "raise every vowel before a nasal"
  lower          | "lower every stressed vowel"
  reduce         | "reduce every unstressed vowel"
  apocope        | "drop every unstressed vowel at the end"
  voice          | "voice every stop between vowels"
  devoice        | "devoice every consonant"
  soften         | "soften every stop"
  palatalize     | "palatalize every consonant before a front vowel"
  drop_h         | "drop every h"
  drop_coda      | "drop every consonant before a consonant or at the end"
  drop_onset     | "drop every consonant and vowel at the start"
  one_vowel      | "turn every vowel into a"
  one_consonant  | "turn every consonant into t"
  fuse           | "turn every vowel+nasal and a+u into o"
  umlaut         | "front every back vowel before a consonant+i"
  lengthen       | "turn every vowel into a+i+a+u"
  metathesis     | "swap every vowel+liquid and s+k"
  epenthesis     | "insert ə between consonants"
  prothesis      | "insert h at the start before a vowel"
}

// Each of the four bits stands for a section, so this draws one, two, three or all of them.
pub type Seats = Int where 1 <= it <= 15

pub fn sections_of(seats: Seats) -> List<Section> {
  Section.all.filter(section => ((seats >> Int(section)) & 1) == 1)
}

pub type Choice = common(Common) | generated(Drawn)

// A move with no seats is addressed to nobody, and goes to the sections that are being led.
pub data Move { seats: Seats?, choice: Choice }
pub type Moves = List<Move> where it.size <= 12

pub fn Move.direction(self, led: [Section] = Section.all) -> Direction {
  Direction {
    sections: if @seats is some(seats) { sections_of(seats) } else { copy led },
    change: match @choice {
      :common(common) => meaning_of(common.line)
      :generated(drawn) => drawn.change()
    },
  }
}

pub fn Move.line(self) -> Text {
  given = @direction()
  "{given.sections.map(section => section.name).join(" ")}: {describe(given.change)}"
}
