import ./model
import ./phonetics
import ./sounds { spell }

fn after(change: Change, word: Str) -> Text { spell(change.apply(pronounce(word))) }

fn beside(class: Class) -> Side { Side { patterns: [:classes([class])] } }

test "a change alters every place that matches, and no other" {
  change = Change { action: :shift(:raise), targets: [:classes([:vowel])], right: beside(:nasal) }
  expect after(change, "senamota") == "sinemota"
  expect after(change, "taku") == "taku"
}

test "a change doesn't feed on its own results" {
  spread = Change { action: :turn_into(:n), targets: [:sound(:t)], left: beside(:nasal) }
  expect after(spread, "anttt") == "anntt"

  final = Change { action: :drop, targets: [:classes([:vowel])], right: Side { or_edge: true } }
  expect after(final, "tai") == "ta"
}

test "a side may allow a sound or the edge" {
  coda = Side { patterns: [:classes([:consonant])], or_edge: true }
  expect after(Change { action: :drop, targets: [:sound(:s)], right: coda }, "saskas") == "saka"
}

test "the first vowel is the stressed one" {
  change = Change { action: :shift(:reduce), targets: [:classes([:vowel])], stress: :unstressed }
  expect after(change, "stanomi") == "stanəmə"
  expect after(Change { ..change, stress: :stressed }, "stanomi") == "stənomi"
}

test "a pattern needs all of its classes" {
  change = Change { action: :shift(:soften), targets: [:classes([:voiceless, :stop])] }
  expect after(change, "pabask") == "fabasx"
}

test "a verb moves each of its sounds, and keeps vowels and consonants apart" {
  verb = each(Verb.all)
  expect verb.from.char_count() == verb.to.char_count()
  for sound in pronounce(verb.from) {
    expect verb.shift(sound) != sound
    expect Class.vowel.has(verb.shift(sound)) == Class.vowel.has(sound)
  }
}

test "a verb changes each sound's features as its name says" {
  verb = each(Verb.all)
  expect spell(Sound.all.map(sound => verb.shift(sound)))
    == Sound.all.map(sound => phonetics.shifted(verb.name, sound.letter)).join("")
}

test "a change that's said to be idle alters no word" (change: Change, form: Form) {
  if not change.can_alter() { expect change.apply(form) == form }
}

test "a change is said to be idle whenever no word could be altered" (change: Change) {
  expect change.can_alter() == model.could_alter(change)
}

test "a change is said to match only a word of one sound just when it does" (change: Change) {
  expect change.matches_only_one_sound() == model.matches_only_one_sound(change)
}

test "stress and the edges of the word rule out some places" {
  stress: Stress? = each(none, :stressed, :unstressed)
  patterns: List<Pattern> = each([], [:sound(:a)], [:sound(:t)], [:sound(:a), :sound(:t)])
  left = Side { patterns, or_edge: each(false, true) }
  right = each(Side {}, Side { or_edge: true }, Side { patterns: [:sound(:t)], or_edge: true })
  action = each(Action.drop, :turn_into(:o))
  change = Change { action, targets: [:sound(each(Sound.e, :k))], stress, left, right }
  expect change.can_alter() == model.could_alter(change)
}

expect not Change { action: :shift(:raise), targets: [:classes([:stop])] }.can_alter()
expect Change { action: :shift(:voice), targets: [:classes([:stop])] }.can_alter()

test "a change agrees with a plain model" (change: Change, form: Form) {
  expect spell(change.apply(form)) == model.changed(change, spell(form))
}
