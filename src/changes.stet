// A sound change, and what it does to one word.
part proofs/changes

import ./sounds { Class, Form, Sound, pronounce }

// Each verb turns a sound in `from` into the one at the same place in `to`, and leaves the rest.
pub table Verb | from: Str       | to: Str {
  raise        | "aeöəo"         | "eiüiu"
  lower        | "iüueöəo"       | "eöoaaaa"
  front        | "uoəa"          | "üöee"
  back         | "iüeöəa"        | "uuoooo"
  round        | "ieəa"          | "üöoo"
  unround      | "üuöo"          | "iiea"
  reduce       | "iüueöoa"       | "əəəəəəə"
  voice        | "ptčkfθsšx"     | "bdjgvðzžɣ"
  devoice      | "bdjgvðzžɣ"     | "ptčkfθsšx"
  soften       | "pbtdčjkgfsx"   | "fvθðšžxɣhhh"
  harden       | "fvθðszšžxɣhwy" | "pbtdtdčjkgkbj"
  palatalize   | "tdkgszxɣnŋl"   | "čjčjšžšyññy"
  nasalize     | "pbtdčjkg"      | "mmnnññŋŋ"
}

// What each verb makes of each sound, worked out once when the program is built.
const shifts = tabulate_shifts()

fn tabulate_shifts() -> [[Sound; Sound.all.size]; Verb.all.size] {
  var rows = [Sound.all; Verb.all.size]
  for verb in Verb.all {
    results = pronounce(verb.to)
    for at, sound in pronounce(verb.from) { rows[Int(verb)][Int(sound)] = results[at] }
  }

  rows
}

pub fn Verb.shift(self, sound: Sound) -> Sound { shifts[Int(self)][Int(sound)] }

pub type Sounds = Form where it.size > 0

pub type Action = shift(Verb) | turn_into(Sounds) | drop | swap | insert(Sounds)

// Adds what the sounds of one match become. An insertion matches a gap, which has none.
fn Action.add_outcome(self, edit changed: Form, matched: [Sound]) {
  claim changed == old changed + outcome(self, matched)

  match self {
    :shift(verb) => changed.extend(matched.map(sound => verb.shift(sound)))
    :turn_into(sounds) | :insert(sounds) => changed.extend(sounds)
    :drop => {}
    :swap => changed.extend(matched.reversed())
  }
}

// Says whether some sounds that fit the run would come out differently.
fn Action.can_alter(self, run: Run) -> Bool {
  match self {
    :shift(verb) => run.any(pattern => pattern.has_any(sound => verb.shift(sound) != sound))
    :turn_into(sounds) => run.size != sounds.size
      or any at, pattern in run { pattern.has_any(sound => sound != sounds[at]) }
    :drop | :insert(_) => true
    :swap => any at in 0..run.size / 2 {
      run[at].has_any(sound => run[run.size - 1 - at].has_any(other => other != sound))
    }
  }
}

pub type Classes = List<Class> where it.size > 0

// One sound, or every sound that's in all of some classes, as in "voiceless stop".
pub type Pattern = sound(Sound) | classes(Classes)

pub fn Pattern.has(self, sound: Sound) -> Bool {
  match self {
    :sound(named) => named == sound
    :classes(classes) => classes.all(class => class.has(sound))
  }
}

fn Pattern.has_any(self, is_wanted: fn(Sound) -> Bool) -> Bool {
  Sound.all.any(sound => @has(sound) and is_wanted(sound))
}

pub fn Pattern.has_vowel(self) -> Bool { @has_any(sound => Class.vowel.has(sound)) }

// Sounds that stand side by side, as in "s+voiceless stop". A lone pattern is a run of one.
pub type Run = List<Pattern> where it.size > 0

fn stands_at(run: Run, form: [Sound], start: Int) -> Bool {
  claim result == is_spelled(run, form, start)

  if start < 0 or start > form.size - run.size { return false }
  for at, pattern in run {
    if not pattern.has(form[start + at]) { return false }
  }

  true
}

// Says whether any sounds fit the run. None fit one that has a "voiceless vowel".
fn is_possible(run: Run) -> Bool { run.all(pattern => pattern.has_any(_ => true)) }

// The edge of a word that's on a match's left side, or on its right.
pub type Edge = start | end

// What has to be on one side of a match: any of the runs, or else the edge of the word if `or_edge`
// is set. A side that names nothing allows anything.
pub data Side { runs: List<Run> = [], or_edge: Bool = false }

pub fn Side.is_free(self) -> Bool { @runs.is_empty() and not @or_edge }

fn Side.allows_edge(self) -> Bool { @is_free() or @or_edge }

fn Side.allows_before(self, form: [Sound], start: Size) -> Bool {
  claim result == fits_left(self, form, start)

  @is_free()
    or (@or_edge and start == 0)
    or @runs.any(run => stands_at(run, form, start - run.size))
}

fn Side.allows_after(self, form: [Sound], end: Size) -> Bool {
  claim result == fits_right(self, form, end)

  @is_free() or (@or_edge and end == form.size) or @runs.any(run => stands_at(run, form, end))
}

// A word's first vowel is stressed, and its other vowels are unstressed. A consonant is neither.
pub type Stress = stressed | unstressed

fn stress_at(form: [Sound], at: Size) -> Stress? {
  require at < form.size

  if not Class.vowel.has(form[at]) { return none }
  if form[..at].any(sound => Class.vowel.has(sound)) { :unstressed } else { :stressed }
}

pub data Change {
  action: Action,
  targets: List<Run> = [],
  stress: Stress? = none,
  left: Side = Side {},
  right: Side = Side {},
}
  where if action is :insert(_) {
    targets.is_empty() and stress is none
  } else {
    not targets.is_empty()
  }

// The size of the longest match that starts here, or 0 if none does. No target is longer than
// `limit`. It goes size by size, so that the conditions aren't judged again for each target.
fn Change.match_size(self, form: [Sound], at: Size, limit: Size) -> Size {
  require at < form.size
  proved require every run in @targets { run.size <= limit }
  claim result == longest_match(self, form, at, form.size - at)

  for size in reverse 1..min(limit, form.size - at) + 1 {
    is_found = @targets.any(run => run.size == size and stands_at(run, form, at))
      and (@stress is none or @stress == stress_at(form, at))
      and @left.allows_before(form, at)
      and @right.allows_after(form, at + size)
    if is_found { return size }
  }

  0
}

// Every place is judged by the word as it was, so a change never feeds on its own results.
pub fn Change.apply(self, form: [Sound]) -> Form {
  claim result == after_change(self, form)

  if @action is :insert(_) { @fill_gaps(form) } else { @replace_matches(form) }
}

fn Change.fill_gaps(self, form: [Sound]) -> Form {
  claim result == filled_before(self, form, form.size + 1)

  var changed = List<Sound>()
  for gap in 0..form.size + 1 {
    if gap > 0 { changed.push(form[gap - 1]) }
    if not form.is_empty() and @left.allows_before(form, gap) and @right.allows_after(form, gap) {
      @action.add_outcome(edit changed, [])
    }
  }

  changed
}

fn Change.replace_matches(self, form: [Sound]) -> Form {
  claim result == changed_from(self, form, 0)

  var limit: Size = 0
  for run in @targets { limit = max(limit, run.size) }

  var changed = List<Sound>(), at: Size = 0
  while at < form.size {
    size = @match_size(form, at, limit)
    if size == 0 {
      changed.push(form[at])
      at += 1
    } else {
      @action.add_outcome(edit changed, form[at..at + size])
      at += size
    }
  }

  changed
}

// Says whether the change could alter any word at all, which "raise every stop" couldn't. Targets
// can be judged one by one: in the shortest word that has a target and meets the conditions,
// there's no room for another match to hide it.
pub fn Change.can_alter(self) -> Bool {
  (@can_be_first() or @can_follow())
    and (@can_be_last() or @can_precede())
    and if @action is :insert(_) {
      @can_follow() or @can_precede()  // Every gap has a sound beside it.
    } else {
      @targets.any(run => @can_reach(run) and @action.can_alter(run))
    }
}

// Says whether it could match a word of one sound and no longer word, whatever its action.
pub fn Change.matches_only_one_sound(self) -> Bool {
  @can_be_first()
    and not @can_follow()
    and @can_be_last()
    and not @can_precede()
    and @targets.any(run => @can_reach(run))
    and @targets.all(run => run.size == 1 or not @can_reach(run))
}

fn Change.can_reach(self, run: Run) -> Bool {
  is_possible(run) and (@stress is none or run[0].has_vowel())
}

// Where in a word a match could stand. The stressed vowel is the first, so it never follows a
// vowel, and an unstressed one never begins a word.
fn Change.can_be_first(self) -> Bool { @left.allows_edge() and @stress != :unstressed }

fn Change.can_follow(self) -> Bool {
  @left.is_free() or @left.runs.any(run => @can_come_after(run))
}

fn Change.can_come_after(self, run: Run) -> Bool {
  run.all(pattern => pattern.has_any(sound => @can_pass(sound)))
}

fn Change.can_pass(self, sound: Sound) -> Bool {
  @stress != :stressed or not Class.vowel.has(sound)
}

fn Change.can_be_last(self) -> Bool { @right.allows_edge() }

fn Change.can_precede(self) -> Bool { @right.is_free() or @right.runs.any(run => is_possible(run)) }

// A direction that's refused as idle would have left every word as it was.
pub proof fn idle_change_alters_nothing(change: Change, form: Form) {
  require not change.can_alter()
  claim after_change(change, form) == form

  if change.action is :insert(_) {
    idle_insertion_fills_nothing(change, form, form.size + 1)
  } else {
    idle_change_keeps_rest(change, form, 0)
  }
}

// A direction that's refused for matching only a word of one sound matches no longer word.
pub proof fn narrow_change_misses_longer_words(change: Change, form: Form, at: Int, size: Int) {
  require change.matches_only_one_sound() and form.size > 1
  claim not is_match(change, form, at, size)

  if is_match(change, form, at, size) { match_is_foreseen(change, form, at, size) }
}

// Any other direction that matches a word of one sound also matches some longer word.
pub proof fn other_change_matches_longer_words(change: Change, only: Sound) {
  require not change.matches_only_one_sound() and is_match(change, [only], 0, 1)
  claim any word: AnyWord { is_longer_match(change, word) }

  match_is_foreseen(change, [only], 0, 1)
  if change.can_precede() {
    matches_with_more_after(change, only)
  } else if change.can_follow() {
    matches_with_more_before(change, only)
  } else {
    matches_longer_target(change)
  }
}

// A verb such as "raise" moves each sound one step at most, and never adds or loses one.
pub proof fn no_sound_is_shifted_twice(change: Change, verb: Verb, form: Form) {
  require change.action == :shift(verb)
  claim is_shifted_once(verb, form, after_change(change, form))

  rest_is_shifted_once(change, verb, form, 0)
}

// A change that fed on its own results could grow a word without end. This one adds its new sounds
// at most once for each sound that the word had, or for each gap.
pub proof fn growth_is_bounded(change: Change, form: Form) {
  claim match change.action {
    :shift(_) | :swap => after_change(change, form).size == form.size
    :drop => after_change(change, form).size <= form.size
    :turn_into(sounds) => after_change(change, form).size <= form.size * sounds.size
    :insert(sounds) => after_change(change, form).size <= form.size + (form.size + 1) * sounds.size
  }

  if change.action is :insert(sounds) {
    filling_is_bounded(change, sounds, form, form.size + 1)
  } else {
    rest_is_bounded(change, form, 0)
  }
}

// What a change means, for the claims. It's kept apart from the code above on purpose.

spec fn is_named(pattern: Pattern, sound: Sound) -> Bool {
  match pattern {
    :sound(named) => named == sound
    :classes(classes) => every class in classes { class.has(sound) }
  }
}

spec fn is_spelled(run: [Pattern], form: [Sound], start: Int) -> Bool {
  0 <= start
    and start + run.size <= form.size
    and every at, pattern in run { is_named(pattern, form[start + at]) }
}

spec fn fits_left(side: Side, form: [Sound], start: Int) -> Bool {
  (side.runs.size == 0 and not side.or_edge)
    or (side.or_edge and start == 0)
    or any run in side.runs { is_spelled(run, form, start - run.size) }
}

spec fn fits_right(side: Side, form: [Sound], end: Int) -> Bool {
  (side.runs.size == 0 and not side.or_edge)
    or (side.or_edge and end == form.size)
    or any run in side.runs { is_spelled(run, form, end) }
}

// A target of this size stands here, and its conditions hold.
spec fn is_match(change: Change, form: [Sound], at: Int, size: Int) -> Bool {
  0 <= at < form.size
    and any run in change.targets { run.size == size and is_spelled(run, form, at) }
    and fits_left(change.left, form, at)
    and fits_right(change.right, form, at + size)
    and if change.stress is some(stress) {
      Class.vowel.has(form[at])
        and (stress == :stressed) == every sound in form[..at] { not Class.vowel.has(sound) }
    } else {
      true
    }
}

spec fn is_shifted_once(verb: Verb, before: [Sound], after: [Sound]) -> Bool {
  after.size == before.size
    and every at, sound in before { after[at] == sound or after[at] == verb.shift(sound) }
}

// Unlike a Form, it has no limit on its size.
spec data AnyWord { form: List<Sound> }

// The word has more than one sound, and the change matches somewhere in it.
spec fn is_longer_match(change: Change, word: AnyWord) -> Bool {
  word.form.size > 1 and any at in 0..word.form.size {
    any size in 1..=word.form.size { is_match(change, word.form, at, size) }
  }
}

// The size of the longest match here that has at most `most` sounds, or 0 if there's none.
spec fn longest_match(change: Change, form: [Sound], at: Int, most: Int) -> Int {
  claim result == 0 or (1 <= result <= most and is_match(change, form, at, result))
  claim every size in result + 1..=most { not is_match(change, form, at, size) }

  if most <= 0 { return 0 }
  if is_match(change, form, at, most) { most } else { longest_match(change, form, at, most - 1) }
}

spec fn outcome(action: Action, matched: [Sound]) -> [Sound] {
  match action {
    :shift(verb) => matched.map(sound => verb.shift(sound))
    :turn_into(sounds) | :insert(sounds) => sounds
    :drop => []
    :swap => matched.reversed()
  }
}

// What the word's sounds from here on become. The search goes on from the end of each match.
spec fn changed_from(change: Change, form: [Sound], at: Int) -> [Sound] {
  decreases form.size - at

  if at < 0 or at >= form.size { return [] }
  size = longest_match(change, form, at, form.size - at)
  if size == 0 { return [form[at]] + changed_from(change, form, at + 1) }
  outcome(change.action, form[at..at + size]) + changed_from(change, form, at + size)
}

// The word as far as its first `count` gaps, with what's inserted there. Gap 0 is at its start.
spec fn filled_before(change: Change, form: [Sound], count: Int) -> [Sound] {
  if count <= 0 or count > form.size + 1 or form.size == 0 { return [] }
  gap = count - 1
  earlier = if gap == 0 { [] } else { filled_before(change, form, gap) + [form[gap - 1]] }
  is_wanted = fits_left(change.left, form, gap) and fits_right(change.right, form, gap)
  if is_wanted { earlier + outcome(change.action, []) } else { earlier }
}

pub spec fn after_change(change: Change, form: [Sound]) -> [Sound] {
  if change.action is :insert(_) {
    filled_before(change, form, form.size + 1)
  } else {
    changed_from(change, form, 0)
  }
}
