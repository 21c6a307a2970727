// A slow, plain account of one section's speech, written from the rules in NOTES.md. Of the program
// it takes only the list of meanings, and the helpers that fit each one.
import ../changes { Change }
import ../vocabulary { Meaning }
import ./sound_changes as model

const important: List<Text> = [
  "sun", "moon", "water", "fire", "day", "night", "mother", "father", "friend", "stranger", "bread",
  "stone", "dog", "wolf", "fish", "snake", "give", "steal", "come", "go", "eat", "sleep", "sing",
  "weep",
]

pub data Repair { rival: Text, helper: Text, prefix: Text }
pub type Cause = change(Change) | repair(Repair)
pub data Event { year: Int, form: Text, cause: Cause }

pub data Entry { name: Text, root: Text, form: Text, gloss: Text, events: List<Event> = [] }

pub fn Entry.is_important(self) -> Bool { important.has(@name) }

pub type Speech = List<Entry>

pub fn founded(roots: [Text]) -> Speech {
  Meaning.all.map(meaning => {
    root = roots[Int(meaning)]
    Entry { name: meaning.name, root, form: root, gloss: meaning.name }
  })
}

pub fn forms(speech: Speech) -> List<Text> { speech.map(entry => entry.form) }

pub fn followed(before: Speech, change: Change, year: Int) -> Speech {
  var after = before
  shifted = before.map(entry => model.changed(change, entry.form))
  for at, form in shifted {
    if form != before[at].form {
      after[at].form = form
      after[at].events.push(Event { year, form, cause: :change(change) })
    }
  }

  for at, form in shifted {
    if not before[at].is_important() { continue }
    alike = before.filter(entry => entry.is_important() and shifted[position(entry.name)] == form)
    if alike[0].name == before[at].name { continue }

    helper = best_helper(after, at)
    repair = Repair { rival: alike[0].name, helper: helper.name, prefix: helper.form }
    after[at].form = helper.form + form
    after[at].gloss = "{helper.name}-{before[at].gloss}"
    after[at].events.push(Event { year, form: helper.form + form, cause: :repair(repair) })
  }

  after
}

fn position(name: Str) -> Int { Int(Meaning.from_name(name) else panic("not a meaning")) }

fn best_helper(speech: Speech, at: Int) -> Entry {
  head = speech[at]
  in_use = forms(speech)
  usable =
    speech.filter(entry => entry.name != head.name and not in_use.has(entry.form + head.form))
  fitting = Meaning.all[at].helpers.words()
    .filter_map(name => { usable.first_where(entry => entry.name == name) })

  choices = if fitting.is_empty() {
    usable.sorted_by(entry => entry.form.char_count())
  } else {
    fitting
  }

  choices.min_by(entry => (entry.form == head.form, entry.gloss != entry.name))
    else panic("no helper works")
}
