// The speech of one section: how it follows a change, and repairs the collisions that come of it.
import ./changes { Change }
import ./sounds { Form, Sound }
import ./vocabulary { Meaning, meanings }
import ./words { Compound, Word }

// The words are in the order of `Meaning.all`.
pub type Dialect { pub readonly words: List<Word> }

pub fn Dialect.new(roots: [Form]) -> Dialect {
  require roots.size == Meaning.all.size

  Dialect { words: Meaning.all.map(meaning => Word(meaning, roots[Int(meaning)])) }
}

pub fn Dialect.word(self, meaning: Meaning) -> read Word { @words[Int(meaning)] }

// Finds a word that the change would wear away to nothing.
pub fn Dialect.silenced_by(self, change: Change) -> Meaning? {
  @words.first_where(word => change.apply(word.form).is_empty())?.meaning
}

// Every word changes before any is repaired. Two words that only pass through the same form, as
// when one moves into the place that the other has just left, haven't collided.
pub fn Dialect.follow(edit self, change: Change, year: Int) {
  require @silenced_by(change) is none

  for edit word in @words { word.undergo(change, year) }
  repair(edit @words, year)
}

fn collide(first: Word, second: Word) -> Bool {
  first.meaning.is_important() and second.meaning.is_important() and first.form == second.form
}

// Of the words that collide, the first keeps its form, and each of the others gets a compound.
fn repair(edit words: List<Word>, year: Int) {
  for at in 0..words.size {
    rival = words[..at].first_where(earlier => collide(earlier, words[at]))?.meaning else continue
    helper = words[choose_helper(words, words[at])]
    compound = Compound { rival, helper: helper.meaning, prefix: helper.form }
    words[at].extend(compound, year)
  }
}

// Finds a word to put before `head`, so that the compound sounds like no word in use.
fn choose_helper(words: [Word], head: Word) -> Int {
  fitting = meanings(head.meaning.helpers)

  // The longest word always works, since its compound is longer than any word.
  var best = words.find_max_by(word => word.form.size) else panic("there are words")
  for at, helper in words {
    is_better = awkwardness(helper, head, fitting) < awkwardness(words[best], head, fitting)
    if is_better and is_unused(words, helper.form + copy head.form) { best = at }
  }

  best
}

fn is_unused(words: [Word], form: [Sound]) -> Bool { words.all(word => word.form != form) }

// Singers prefer a helper that fits the meaning, and then one that isn't a stammer or a compound
// itself. If none fits, they take the shortest.
fn awkwardness(helper: Word, head: Word, fitting: [Meaning]) -> (Bool, Bool, Bool, Int) {
  rank = fitting.find(helper.meaning)
  (rank is none, helper.form == head.form, helper.is_compound(), rank else helper.form.size)
}
