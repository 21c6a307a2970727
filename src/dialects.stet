// The speech of one section: how it follows a change, and repairs the collisions that come of it.
import ./changes { Change, after_change }
import ./said { after_direction, best_helper, repaired, speech_of }
import ./sounds { Form, Sound }
import ./vocabulary { Meaning, meanings }
import ./words { Compound, Word, adds_step, has_undergone, records }

pub type Dialect { pub readonly words: List<Word> }
  claim is_vocabulary(@words)

  // No word is empty, and no two important words sound the same.
  claim every word in @words { word.form.size > 0 }
  claim every at in 0..@words.size { not has_rival(@words, at) }

// There's one word for each meaning, in the order of `Meaning.all`.
spec fn is_vocabulary(words: [Word]) -> Bool {
  words.size == Meaning.all.size and every at, word in words { Int(word.meaning) == at }
}

// An important word sounds exactly like an important word that's listed before it.
spec fn has_rival(words: [Word], at: Int) -> Bool {
  0 <= at < words.size and words[at].meaning.is_important() and any other in 0..at {
    words[other].meaning.is_important() and words[other].form == words[at].form
  }
}

pub fn Dialect.new(roots: [Form]) -> Dialect {
  require roots.size == Meaning.all.size
  require every at, root in roots {
    root.size > 0 and every other in 0..at { roots[other] != root }
  }

  Dialect { words: List.filled_by(roots.size, at => Word(Meaning.all[at], roots[at])) }
}

pub fn Dialect.word(self, meaning: Meaning) -> read Word {
  claim result.meaning == meaning and result == @words[Int(meaning)]

  @words[Int(meaning)]
}

// No sound change may grow a word past this many sounds, though a compound may.
pub const max_sounds = 40

// A change would wear this word away to nothing, or grow it past the limit. `form` is how the word
// sounds before that change.
pub data Harm { kind: HarmKind, meaning: Meaning, form: Form }

pub type HarmKind = silenced | overgrown

// Finds the first word that the change would harm.
pub fn Dialect.first_harm(self, change: Change) -> Harm? {
  claim (result is none) == survives(self, change)
  claim if result is some(harm) {
    is_first_harmed(self, change, harm.meaning)
      and harm.form == @word(harm.meaning).form
      and does_harm(change, harm)
  }

  for word in @words {
    kind = harm_to(word.form, change) else continue
    return Harm { kind, meaning: word.meaning, form: word.form }
  }

  none
}

fn harm_to(form: [Sound], change: Change) -> HarmKind? {
  size = change.apply(form).size
  if size == 0 { :silenced } else if size > max(form.size, max_sounds) { :overgrown } else { none }
}

// The change really harms that form, and in that way.
pub spec fn does_harm(change: Change, harm: Harm) -> Bool {
  match harm.kind {
    :silenced => is_silenced(change, harm.form)
    :overgrown => is_overgrown(change, harm.form)
  }
}

spec fn is_silenced(change: Change, form: [Sound]) -> Bool { after_change(change, form).size == 0 }

pub spec fn is_overgrown(change: Change, form: [Sound]) -> Bool {
  after_change(change, form).size > form.size and after_change(change, form).size > 40
}

spec fn is_harmed(change: Change, form: [Sound]) -> Bool {
  is_silenced(change, form) or is_overgrown(change, form)
}

pub spec fn is_first_harmed(dialect: Dialect, change: Change, meaning: Meaning) -> Bool {
  is_harmed(change, dialect.word(meaning).form)
    and every word in dialect.words[..Int(meaning)] { not is_harmed(change, word.form) }
}

pub spec fn survives(dialect: Dialect, change: Change) -> Bool {
  every word in dialect.words { not is_harmed(change, word.form) }
}

// The change alone makes this important word sound like an earlier important one.
spec fn is_confused_by(change: Change, words: [Word], at: Int) -> Bool {
  0 <= at < words.size and words[at].meaning.is_important() and any other in 0..at {
    words[other].meaning.is_important()
      and after_change(change, words[other].form) == after_change(change, words[at].form)
  }
}

// `after` has the form `head` with something put before it, and its history ends by saying so.
spec fn is_compound_of(after: Word, head: [Sound], year: Int) -> Bool {
  after.steps.last() is some(step)
    and step.year == year
    and step.cause is :compound(compound)
    and compound.prefix.size > 0
    and after.form == compound.prefix + head
}

// The compound that ends the history of `after[at]` names the right words.
spec fn is_explained(change: Change, before: [Word], after: [Word], at: Int) -> Bool {
  compound = last_compound(after, at) else return false
  rival = Int(compound.rival)
  helper = Int(compound.helper)
  if before.size != after.size or rival >= at or helper >= after.size { return false }

  // The rival is an important word that the change made sound the same, and it still sounds so.
  shared = after_change(change, before[at].form)
  compound.rival.is_important()
    and after_change(change, before[rival].form) == shared
    and after[rival].form == shared
    // The prefix is another word. Words are repaired in order, so a later one hasn't been yet.
    and helper != at
    and compound.prefix
      == if helper < at { after[helper].form } else { after_change(change, before[helper].form) }
}

spec fn last_compound(words: [Word], at: Int) -> Compound? {
  if 0 <= at < words.size
      and words[at].steps.last() is some(step)
      and step.cause is :compound(compound) {
    compound
  } else {
    none
  }
}

// Before its compound, the history gains just the change, and only if that altered the word.
spec fn records_change_first(before: Word, after: Word, change: Change, year: Int) -> Bool {
  count = before.steps.size
  if after_change(change, before.form) == before.form { return after.steps.size == count + 1 }
  after.steps.size == count + 2 and records(after, count, :change(change), year)
}

// No other word sounds like this one, not even an unimportant one.
spec fn is_distinct(words: [Word], at: Int) -> Bool {
  0 <= at < words.size and every other, word in words { other == at or word.form != words[at].form }
}

// Every word has undergone the change. Those that it confused have been repaired, and no others.
pub spec fn has_followed(before: Dialect, after: Dialect, change: Change, year: Int) -> Bool {
  after.words.size == before.words.size and every at, word in before.words {
    if is_confused_by(change, before.words, at) {
      after.words[at].meaning == word.meaning
        and after.words[at].root == word.root
        and is_compound_of(after.words[at], after_change(change, word.form), year)
        and remembers(word, after.words[at])
        and records_change_first(word, after.words[at], change, year)
        and is_explained(change, before.words, after.words, at)
        and is_distinct(after.words, at)
    } else {
      has_undergone(word, after.words[at], change, year)
    }
  }
}

spec fn remembers(before: Word, after: Word) -> Bool {
  before.steps.size <= after.steps.size and after.steps[..before.steps.size] == before.steps
}

// Every word changes before any is repaired. Two words that only pass through the same form, as
// when one moves into the place that the other has just left, haven't collided.
pub fn Dialect.follow(edit self, change: Change, year: Int) {
  proved require survives(self, change)
  claim has_followed(old self, self, change, year)
  claim speech_of(@words) == after_direction(speech_of(old @words), change)

  // No singer forgets any of a word's history.
  claim every at, word in old @words { remembers(word, @words[at]) }

  for edit word in @words { word.undergo(change, year) }
  repair(edit @words, year)
}

fn collide(first: Word, second: Word) -> Bool {
  first.meaning.is_important() and second.meaning.is_important() and first.form == second.form
}

// The word has been compounded if it had a rival, and left alone if it hadn't.
spec fn is_settled(before: [Word], after: [Word], at: Int, year: Int) -> Bool {
  0 <= at < before.size
    and at < after.size
    and if has_rival(before, at) {
      after[at].meaning == before[at].meaning
        and after[at].root == before[at].root
        and is_compound_of(after[at], before[at].form, year)
        and adds_step(before[at], after[at])
        and names_its_words(before, after, at)
        and is_distinct(after, at)
    } else {
      after[at] == before[at]
    }
}

// What `is_explained` says, of words that have already undergone the change.
spec fn names_its_words(before: [Word], after: [Word], at: Int) -> Bool {
  compound = last_compound(after, at) else return false
  rival = Int(compound.rival)
  helper = Int(compound.helper)
  before.size == after.size
    and rival < at
    and compound.rival.is_important()
    and before[rival].form == before[at].form
    and after[rival].form == before[at].form
    and helper < after.size
    and helper != at
    and compound.prefix == if helper < at { after[helper].form } else { before[helper].form }
}

// Of the words that collide, the first keeps its form, and each of the others gets a compound.
fn repair(edit words: List<Word>, year: Int) {
  proved require is_vocabulary(words) and every word in words { word.form.size > 0 }
  claim is_vocabulary(words)
  claim speech_of(words) == repaired(speech_of(old words), words.size)
  claim every at in 0..words.size {
    is_settled(old words, words, at, year) and not has_rival(words, at)
  }

  for at in 0..words.size {
    invariant every done in 0..at {
      is_settled(old words, words, done, year) and not has_rival(words, done)
    }

    invariant speech_of(words) == repaired(speech_of(old words), at)
    invariant every later in at..words.size { words[later] == (old words)[later] }

    // A new compound never sounds like a word that's still to come.
    invariant every done in 0..at {
      if has_rival(old words, done) {
        every later in at..words.size { words[later].form != words[done].form }
      }
    }

    // Some word that has been passed still has each important form that has been passed.
    invariant every done in 0..at {
      if (old words)[done].meaning.is_important() {
        any keeper in 0..at {
          words[keeper].meaning.is_important() and words[keeper].form == (old words)[done].form
        }
      }
    }

    rival = words[..at].first_where(earlier => collide(earlier, words[at]))?.meaning else continue
    helper = words[choose_helper(words, at)]
    compound = Compound { rival, helper: helper.meaning, prefix: helper.form }
    words[at].extend(compound, year)
  }
}

// Finds another word to put before this one, so that the compound sounds like no word in use.
fn choose_helper(words: [Word], head_at: Int) -> Int {
  proved require has_rival(words, head_at) and words[head_at].form.size > 0
  claim 0 <= result < words.size and result != head_at
  claim result == best_helper(speech_of(words), head_at, words.size)
  claim every word in words { word.form != words[result].form + words[head_at].form }

  head = words[head_at]
  fitting = meanings(head.meaning.helpers)

  // The longest word always works, since its compound is longer than any word. The head can't be
  // the first of the longest, since its rival is as long.
  var best = words.find_max_by(word => word.form.size) else panic("there are words")
  for at, helper in words {
    invariant best == best_helper(speech_of(words), head_at, at)

    if at == head_at { continue }
    is_better = awkwardness(helper, head, fitting) < awkwardness(words[best], head, fitting)
    if is_better and is_unused(words, helper.form + copy head.form) { best = at }
  }

  best
}

fn is_unused(words: [Word], form: [Sound]) -> Bool { words.all(word => word.form != form) }

// Singers prefer a helper that fits the meaning, and then one that isn't a stammer or a compound
// itself. If none fits, they take the shortest.
fn awkwardness(helper: Word, head: Word, fitting: [Meaning]) -> (Bool, Bool, Bool, Int) {
  rank = fitting.find(helper.meaning)
  (rank is none, helper.form == head.form, helper.is_compound(), rank else helper.form.size)
}
