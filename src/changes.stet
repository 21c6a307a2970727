// A sound change, and what it does to one word.
import ./sounds { Class, Form, Sound, pronounce }

// Each verb turns a sound in `from` into the one at the same place in `to`, and leaves the rest.
pub table Verb | from: Str       | to: Str {
  raise        | "aeöəo"         | "eiüiu"
  lower        | "iüueöəo"       | "eöoaaaa"
  front        | "uoəa"          | "üöee"
  back         | "iüeöəa"        | "uuoooo"
  round        | "ieəa"          | "üöoo"
  unround      | "üuöo"          | "iiea"
  reduce       | "iüueöoa"       | "əəəəəəə"
  voice        | "ptčkfθsšx"     | "bdjgvðzžɣ"
  devoice      | "bdjgvðzžɣ"     | "ptčkfθsšx"
  soften       | "pbtdčjkgfsx"   | "fvθðšžxɣhhh"
  harden       | "fvθðszšžxɣhwy" | "pbtdtdčjkgkbj"
  palatalize   | "tdkgszxɣnŋl"   | "čjčjšžšyññy"
  nasalize     | "pbtdčjkg"      | "mmnnññŋŋ"
}

// What each verb makes of each sound, worked out once when the program is built.
const shifts = tabulate_shifts()

fn tabulate_shifts() -> [[Sound; Sound.all.size]; Verb.all.size] {
  var rows = [Sound.all; Verb.all.size]
  for verb in Verb.all {
    results = pronounce(verb.to)
    for at, sound in pronounce(verb.from) { rows[Int(verb)][Int(sound)] = results[at] }
  }

  rows
}

pub fn Verb.shift(self, sound: Sound) -> Sound { shifts[Int(self)][Int(sound)] }

pub type Action = shift(Verb) | turn_into(Sound) | drop

// What a sound becomes: one sound, or none if it's dropped.
pub fn Action.outcome(self, sound: Sound) -> Sound? {
  match self {
    :shift(verb) => verb.shift(sound)
    :turn_into(other) => other
    :drop => none
  }
}

pub type Classes = List<Class> where it.size > 0

// One sound, or every sound that's in all of some classes, as in "voiceless stop".
pub type Pattern = sound(Sound) | classes(Classes)

pub fn Pattern.has(self, sound: Sound) -> Bool {
  match self {
    :sound(named) => named == sound
    :classes(classes) => classes.all(class => class.has(sound))
  }
}

// What has to be on one side of a sound: any of the patterns, or else the edge of the word if
// `or_edge` is set. A side that names nothing allows anything.
pub data Side { patterns: List<Pattern> = [], or_edge: Bool = false }

pub fn Side.is_free(self) -> Bool { @patterns.is_empty() and not @or_edge }

// `neighbor` is none at the edge of the word.
fn Side.allows(self, neighbor: Sound?) -> Bool {
  if @is_free() { return true }
  sound = neighbor else return @or_edge
  @patterns.any(pattern => pattern.has(sound))
}

// A word's first vowel is stressed, and its other vowels are unstressed. A consonant is neither.
pub type Stress = stressed | unstressed

fn stress_at(form: [Sound], at: Size) -> Stress? {
  require at < form.size

  if not Class.vowel.has(form[at]) { return none }
  if form[..at].any(sound => Class.vowel.has(sound)) { :unstressed } else { :stressed }
}

pub type Targets = List<Pattern> where it.size > 0

pub data Change {
  action: Action,
  targets: Targets,
  stress: Stress? = none,
  left: Side = Side {},
  right: Side = Side {},
}

fn Change.matches(self, form: [Sound], at: Size) -> Bool {
  require at < form.size
  claim result == is_match(self, form, at)

  @targets.any(pattern => pattern.has(form[at]))
    and (@stress is none or @stress == stress_at(form, at))
    and @left.allows(form.get(at - 1))
    and @right.allows(form.get(at + 1))
}

// Every place is judged by the word as it was, so a change never feeds on its own results.
pub fn Change.apply(self, form: [Sound]) -> Form {
  claim result == after_change(self, form)

  var changed = List<Sound>()
  for at, sound in form {
    outcome: Sound? = if @matches(form, at) { @action.outcome(sound) } else { sound }
    if outcome is some(kept) { changed.push(kept) }
  }

  changed
}

// Says whether the change could alter any word at all, which "raise every stop" couldn't.
pub fn Change.can_alter(self) -> Bool {
  (@can_be_first() or @can_follow())
    and (@can_be_last() or @can_precede())
    and Sound.all.any(sound => @can_reach(sound) and @action.outcome(sound) != sound)
}

// Says whether it could match a word of one sound and no longer word, whatever its action.
pub fn Change.matches_only_one_sound(self) -> Bool {
  @can_be_first()
    and not @can_follow()
    and @can_be_last()
    and not @can_precede()
    and Sound.all.any(sound => @can_reach(sound))
}

fn Change.can_reach(self, sound: Sound) -> Bool {
  @targets.any(pattern => pattern.has(sound)) and (@stress is none or Class.vowel.has(sound))
}

// Where in a word a target could stand. The stressed vowel is the first, so it never follows a
// vowel, and an unstressed one never begins a word.
fn Change.can_be_first(self) -> Bool { @left.allows(none) and @stress != :unstressed }

fn Change.can_follow(self) -> Bool {
  Sound.all.any(sound => {
    @left.allows(sound) and not (@stress == :stressed and Class.vowel.has(sound))
  })
}

fn Change.can_be_last(self) -> Bool { @right.allows(none) }

fn Change.can_precede(self) -> Bool { Sound.all.any(sound => @right.allows(sound)) }

// A direction that's refused as idle would have left every word as it was.
pub proof fn idle_change_alters_nothing(change: Change, form: Form) {
  require not change.can_alter()
  claim after_change(change, form) == form

  prove every count in 0..=form.size { changed_prefix(change, form, count) == form[..count] }
}

// A direction that's refused for matching only a word of one sound matches no longer word.
pub proof fn narrow_change_misses_longer_words(change: Change, form: Form, at: Int) {
  require change.matches_only_one_sound() and form.size > 1
  claim not is_match(change, form, at)

  if 0 < at < form.size {
    prove not change.can_follow() and not is_match(change, form, at) by {
      side_allows(change.left, form, at - 1)
    }
  }

  if at == 0 { side_allows(change.right, form, 1) }
}

// Any other direction that matches a word of one sound also matches some word of two.
pub proof fn other_change_matches_longer_words(change: Change, only: Sound) {
  require not change.matches_only_one_sound() and is_match(change, [only], 0)
  claim any other: Sound {
    is_match(change, [other, only], 1) or is_match(change, [only, other], 0)
  }

  prove change.can_reach(only)
  prove change.can_follow() or change.can_precede()
  prove every other: Sound {
    if change.left.allows(other) and not (change.stress == :stressed and Class.vowel.has(other)) {
      is_match(change, [other, only], 1)
    }
  }

  prove every other: Sound {
    if change.right.allows(other) { is_match(change, [only, other], 0) }
  }
}

proof fn side_allows(side: Side, form: Form, at: Int) {
  require 0 <= at < form.size
  claim fits_side(side, form, at) == side.allows(form[at])
}

// What a change means, for the claims. It's kept apart from the code above on purpose.

spec fn is_named(patterns: [Pattern], sound: Sound) -> Bool {
  any pattern in patterns {
    match pattern {
      :sound(named) => named == sound
      :classes(classes) => every class in classes { class.has(sound) }
    }
  }
}

spec fn fits_side(side: Side, form: [Sound], at: Int) -> Bool {
  (side.patterns.size == 0 and not side.or_edge)
    or if 0 <= at < form.size { is_named(side.patterns, form[at]) } else { side.or_edge }
}

spec fn is_match(change: Change, form: [Sound], at: Int) -> Bool {
  0 <= at < form.size
    and is_named(change.targets, form[at])
    and fits_side(change.left, form, at - 1)
    and fits_side(change.right, form, at + 1)
    and if change.stress is some(stress) {
      Class.vowel.has(form[at])
        and (stress == :stressed) == every sound in form[..at] { not Class.vowel.has(sound) }
    } else {
      true
    }
}

// What the first `count` sounds of the word become.
spec fn changed_prefix(change: Change, form: [Sound], count: Int) -> [Sound] {
  if count <= 0 or count > form.size { return [] }
  earlier = changed_prefix(change, form, count - 1)
  sound = form[count - 1]
  if not is_match(change, form, count - 1) { return earlier + [sound] }

  match change.action {
    :shift(verb) => earlier + [verb.shift(sound)]
    :turn_into(other) => earlier + [other]
    :drop => earlier
  }
}

pub spec fn after_change(change: Change, form: [Sound]) -> [Sound] {
  changed_prefix(change, form, form.size)
}
