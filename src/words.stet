// One word in one section's speech, with everything that has happened to it.
import ./changes { Change, after_change }
import ./sounds { Form, Sound }
import ./vocabulary { Meaning }

// The word sounded like `rival`, so the singers put `helper`, then pronounced `prefix`, before it.
pub data Compound { rival: Meaning, helper: Meaning, prefix: Form }

pub type Cause = change(Change) | compound(Compound)

// `form` is how the word sounded after this step.
pub data Step { year: Int, cause: Cause, form: Form }

pub type Word {
  pub readonly meaning: Meaning,
  pub readonly root: Form,
  pub readonly steps: List<Step>,
  pub readonly form: Form,
}
  // Replaying the history gives the present form, and passes through each form that it records.
  claim @form == replayed(@root, @steps)
  claim every at, step in @steps { step.form == replayed(@root, @steps[..at + 1]) }

// Follows the causes alone, and ignores the forms that the steps record.
pub spec fn replayed(root: [Sound], steps: [Step]) -> [Sound] {
  last = steps.last() else return root
  before = replayed(root, steps[..steps.size - 1])
  match last.cause {
    :change(change) => after_change(change, before)
    :compound(compound) => compound.prefix + before
  }
}

// The word has followed the change, and nothing else has happened to it.
pub spec fn has_undergone(before: Word, after: Word, change: Change, year: Int) -> Bool {
  after.meaning == before.meaning
    and after.root == before.root
    and after.form == after_change(change, before.form)
    and if after.form == before.form {
      after.steps == before.steps
    } else {
      adds_step(before, after) and records(after, before.steps.size, :change(change), year)
    }
}

pub spec fn records(word: Word, at: Int, cause: Cause, year: Int) -> Bool {
  0 <= at < word.steps.size and word.steps[at].cause == cause and word.steps[at].year == year
}

pub spec fn adds_step(before: Word, after: Word) -> Bool {
  after.steps.size == before.steps.size + 1 and after.steps[..before.steps.size] == before.steps
}

pub fn Word.new(meaning: Meaning, root: Form) -> Word {
  Word { meaning, root, steps: [], form: root }
}

// A change that leaves the word as it was isn't part of its history.
pub fn Word.undergo(edit self, change: Change, year: Int) {
  claim has_undergone(old self, self, change, year)

  form = change.apply(@form)
  if form == @form { return }
  @steps.push(Step { year, cause: :change(change), form })
  @form = form
}

pub fn Word.extend(edit self, compound: Compound, year: Int) {
  claim @meaning == old @meaning and @root == old @root and @form == compound.prefix + old @form
  claim adds_step(old self, self) and records(self, (old @steps).size, :compound(compound), year)

  @form = compound.prefix + @form
  @steps.push(Step { year, cause: :compound(compound), form: @form })
}

// How the word sounded before anything that happened in this year.
pub fn Word.form_before(self, year: Int) -> Form {
  if @steps.last_where(step => step.year < year) is some(step) { step.form } else { @root }
}

pub fn Word.is_compound(self) -> Bool { @steps.any(step => step.cause is :compound(_)) }

// What the word is made of, as in "night-moon".
pub fn Word.gloss(self) -> Text {
  var gloss = "{@meaning.name}"
  for step in @steps {
    if step.cause is :compound(compound) { gloss = "{compound.helper.name}-{gloss}" }
  }

  gloss
}
