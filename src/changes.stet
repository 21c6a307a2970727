// A sound change, and what it does to one word.
import arrays
import ./sounds { Class, Form, Sound, pronounce }

// Each verb turns a sound in `from` into the one at the same place in `to`, and leaves the rest.
pub table Verb | from: Str       | to: Str {
  raise        | "aeöəo"         | "eiüiu"
  lower        | "iüueöəo"       | "eöoaaaa"
  front        | "uoəa"          | "üöee"
  back         | "iüeöəa"        | "uuoooo"
  round        | "ieəa"          | "üöoo"
  unround      | "üuöo"          | "iiea"
  reduce       | "iüueöoa"       | "əəəəəəə"
  voice        | "ptčkfθsšx"     | "bdjgvðzžɣ"
  devoice      | "bdjgvðzžɣ"     | "ptčkfθsšx"
  soften       | "pbtdčjkgfsx"   | "fvθðšžxɣhhh"
  harden       | "fvθðszšžxɣhwy" | "pbtdtdčjkgkbj"
  palatalize   | "tdkgszxɣnŋl"   | "čjčjšžšyññy"
  nasalize     | "pbtdčjkg"      | "mmnnññŋŋ"
}

fn look_up_shift(verb: Verb, sound: Sound) -> Sound {
  at = pronounce(verb.from).find(sound) else return sound
  pronounce(verb.to)[at]
}

const shifts =
  arrays.map(Verb.all, verb => arrays.map(Sound.all, sound => look_up_shift(verb, sound)))

pub fn Verb.shift(self, sound: Sound) -> Sound { shifts[Int(self)][Int(sound)] }

pub type Action = shift(Verb) | turn_into(Sound) | drop

// What a sound becomes: one sound, or none if it's dropped.
pub fn Action.outcome(self, sound: Sound) -> Sound? {
  match self {
    :shift(verb) => verb.shift(sound)
    :turn_into(other) => other
    :drop => none
  }
}

pub type Classes = List<Class> where it.size > 0

// One sound, or every sound that's in all of some classes, as in "voiceless stop".
pub type Pattern = sound(Sound) | classes(Classes)

pub fn Pattern.has(self, sound: Sound) -> Bool {
  match self {
    :sound(named) => named == sound
    :classes(classes) => classes.all(class => class.has(sound))
  }
}

// What has to be on one side of a sound: any of the patterns, or else the edge of the word if
// `or_edge` is set. A side that names nothing allows anything.
pub data Side { patterns: List<Pattern> = [], or_edge: Bool = false }

pub fn Side.is_free(self) -> Bool { @patterns.is_empty() and not @or_edge }

// `neighbor` is none at the edge of the word.
fn Side.allows(self, neighbor: Sound?) -> Bool {
  if @is_free() { return true }
  sound = neighbor else return @or_edge
  @patterns.any(pattern => pattern.has(sound))
}

// A word's first vowel is stressed, and its other vowels are unstressed. A consonant is neither.
pub type Stress = stressed | unstressed

fn stress_at(form: [Sound], at: Size) -> Stress? {
  require at < form.size

  if not Class.vowel.has(form[at]) { return none }
  if form[..at].any(sound => Class.vowel.has(sound)) { :unstressed } else { :stressed }
}

pub type Targets = List<Pattern> where it.size > 0

pub data Change {
  action: Action,
  targets: Targets,
  stress: Stress? = none,
  left: Side = Side {},
  right: Side = Side {},
}

fn Change.matches(self, form: [Sound], at: Size) -> Bool {
  require at < form.size

  @targets.any(pattern => pattern.has(form[at]))
    and (@stress is none or @stress == stress_at(form, at))
    and @left.allows(form.get(at - 1))
    and @right.allows(form.get(at + 1))
}

// Every place is judged by the word as it was, so a change never feeds on its own results.
pub fn Change.apply(self, form: [Sound]) -> Form {
  var changed = List<Sound>()
  for at, sound in form {
    outcome: Sound? = if @matches(form, at) { @action.outcome(sound) } else { sound }
    if outcome is some(kept) { changed.push(kept) }
  }

  changed
}

// Says whether the change could alter any word at all, which "raise every stop" couldn't.
pub fn Change.can_alter(self) -> Bool {
  Sound.all.any(sound => {
    @targets.any(pattern => pattern.has(sound))
      and (@stress is none or Class.vowel.has(sound))
      and @action.outcome(sound) != sound
  })
}
