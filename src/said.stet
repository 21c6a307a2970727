// What a section says after a direction, worked out from what it said before and from nothing else,
// not even the year. It's for the claims, and is kept apart from the code in dialects.stet on
// purpose.
import ./changes { Change, after_change }
import ./sounds { Sound }
import ./vocabulary { Meaning, meanings }
import ./words { Step, Word }

// A word, and its history without the years.
pub spec data Said { meaning: Meaning, root: List<Sound>, form: List<Sound>, history: List<Told> }

pub spec type Told = change(Change) | compound(Coined)
pub spec data Coined { rival: Meaning, helper: Meaning, prefix: List<Sound> }

pub spec fn speech_of(words: [Word]) -> [Said] {
  words.map(word => Said {
    meaning: word.meaning,
    root: word.root,
    form: word.form,
    history: word.steps.map(step => told(step)),
  })
}

spec fn told(step: Step) -> Told {
  match step.cause {
    :change(change) => :change(change)
    :compound(made) =>
      :compound(Coined { rival: made.rival, helper: made.helper, prefix: made.prefix })
  }
}

pub spec fn founders_of(words: [Word]) -> [Said] {
  words.map(word => Said { meaning: word.meaning, root: word.root, form: word.root, history: [] })
}

pub spec fn after_direction(speech: [Said], change: Change) -> [Said] {
  repaired(speech.map(said => changed(said, change)), speech.size)
}

spec fn changed(said: Said, change: Change) -> Said {
  form = after_change(change, said.form)
  if form == said.form { return said }
  Said { ..said, form, history: said.history + [:change(change)] }
}

// The speech once its first `count` words have been repaired.
pub spec fn repaired(speech: [Said], count: Int) -> [Said] {
  claim result.size == speech.size

  if count <= 0 or count > speech.size { return speech }
  at = count - 1
  before = repaired(speech, at)
  head = before[at]
  rival = first_rival(before, head, at) else return before
  helper = before[best_helper(before, at, before.size)]
  coined = Coined { rival: before[rival].meaning, helper: helper.meaning, prefix: helper.form }
  compound = Said {
    ..head,
    form: helper.form + head.form,
    history: head.history + [:compound(coined)],
  }

  before[..at] + [compound] + before[count..]
}

spec fn is_rival(other: Said, head: Said) -> Bool {
  other.meaning.is_important() and head.meaning.is_important() and other.form == head.form
}

spec fn first_rival(speech: [Said], head: Said, count: Int) -> Int? {
  claim if result is some(at) {
    0 <= at < count <= speech.size and is_rival(speech[at], head)
  }

  claim if count <= speech.size {
    every at in 0..(result else count) { not is_rival(speech[at], head) }
  }

  if count <= 0 or count > speech.size { return none }
  if first_rival(speech, head, count - 1) is some(at) { return at }
  if is_rival(speech[count - 1], head) { count - 1 } else { none }
}

// The least awkward helper among the longest word and the first `count`.
pub spec fn best_helper(speech: [Said], head_at: Int, count: Int) -> Int {
  claim result == 0 or 0 <= result < speech.size

  if count <= 0 or count > speech.size or head_at < 0 or head_at >= speech.size {
    return first_longest(speech, speech.size)
  }

  at = count - 1
  best = best_helper(speech, head_at, at)
  head = speech[head_at]
  is_better = at != head_at
    and rank_of(speech[at], head) < rank_of(speech[best], head)
    and every said in speech { said.form != speech[at].form + head.form }
  if is_better { at } else { best }
}

spec fn first_longest(speech: [Said], count: Int) -> Int {
  claim result == 0 or 0 <= result < min(count, speech.size)
  claim if 0 < count <= speech.size {
    every at in 0..count { speech[at].form.size <= speech[result].form.size }
      and every at in 0..result { speech[at].form.size < speech[result].form.size }
  }

  if count <= 1 or count > speech.size { return 0 }
  best = first_longest(speech, count - 1)
  if speech[count - 1].form.size > speech[best].form.size { count - 1 } else { best }
}

spec fn rank_of(helper: Said, head: Said) -> (Bool, Bool, Bool, Int) {
  rank = meanings(head.meaning.helpers).find(helper.meaning)
  is_compound = any step in helper.history { step is :compound(_) }
  (rank is none, helper.form == head.form, is_compound, rank else helper.form.size)
}
