// One word in one section's speech, with everything that has happened to it.
import ./changes { Change }
import ./sounds { Form }
import ./vocabulary { Meaning }

// The word sounded like `rival`, so the singers put `helper`, then pronounced `prefix`, before it.
pub data Compound { rival: Meaning, helper: Meaning, prefix: Form }

pub type Cause = change(Change) | compound(Compound)

// `form` is how the word sounded after this step.
pub data Step { year: Int, cause: Cause, form: Form }

pub type Word {
  pub readonly meaning: Meaning,
  pub readonly root: Form,
  pub readonly steps: List<Step>,
  pub readonly form: Form,
}

pub fn Word.new(meaning: Meaning, root: Form) -> Word {
  Word { meaning, root, steps: [], form: root }
}

// A change that leaves the word as it was isn't part of its history.
pub fn Word.undergo(edit self, change: Change, year: Int) {
  form = change.apply(@form)
  if form != @form { @take_step(Step { year, cause: :change(change), form }) }
}

pub fn Word.extend(edit self, compound: Compound, year: Int) {
  @take_step(Step { year, cause: :compound(compound), form: compound.prefix + @form })
}

fn Word.take_step(edit self, take step: Step) {
  @form = step.form
  @steps.push(step)
}

// How the word sounded before anything that happened in this year.
pub fn Word.form_before(self, year: Int) -> Form {
  if @steps.last_where(step => step.year < year) is some(step) { step.form } else { @root }
}

pub fn Word.is_compound(self) -> Bool { @steps.any(step => step.cause is :compound(_)) }

// What the word is made of, as in "night-moon".
pub fn Word.gloss(self) -> Text {
  var gloss = "{@meaning.name}"
  for step in @steps {
    if step.cause is :compound(compound) { gloss = "{compound.helper.name}-{gloss}" }
  }

  gloss
}
