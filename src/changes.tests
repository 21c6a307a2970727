import ./models/phonetics
import ./models/sound_changes as model
import ./sounds { spell }
import ./testing/drawn_changes { Dense, Drawn, Letter, alone, form_of }
import ./testing/typing { direction }

fn after(change: Change, word: Str) -> Text { spell(change.apply(pronounce(word))) }

fn beside(class: Class) -> Side { Side { runs: [[:classes([class])]] } }

test "a change alters every place that matches, and no other" {
  change = Change { action: :shift(:raise), targets: [[:classes([:vowel])]], right: beside(:nasal) }
  expect after(change, "senamota") == "sinemota"
  expect after(change, "taku") == "taku"
}

test "a change doesn't feed on its own results" {
  spread = Change { action: :turn_into([:n]), targets: [[:sound(:t)]], left: beside(:nasal) }
  expect after(spread, "anttt") == "anntt"

  final = Change { action: :drop, targets: [[:classes([:vowel])]], right: Side { or_edge: true } }
  expect after(final, "tai") == "ta"
}

test "a side may allow a sound or the edge" {
  coda = Side { runs: [[:classes([:consonant])]], or_edge: true }
  expect after(Change { action: :drop, targets: [[:sound(:s)]], right: coda }, "saskas") == "saka"
}

test "the first vowel is the stressed one" {
  change = Change { action: :shift(:reduce), targets: [[:classes([:vowel])]], stress: :unstressed }
  expect after(change, "stanomi") == "stanəmə"
  expect after(Change { ..change, stress: :stressed }, "stanomi") == "stənomi"
}

test "a pattern needs all of its classes" {
  change = Change { action: :shift(:soften), targets: [[:classes([:voiceless, :stop])]] }
  expect after(change, "pabask") == "fabasx"
}

fn directed(line: Str, word: Str) -> Text { after(direction(line), word) }

test directed {
  // Matches are taken from the left and never overlap.
  "turn a+a into o", "aaa"                           => "oa"
  "turn a+a into a", "aaaa"                          => "aa"
  "turn a into a+a", "aa"                            => "aaaa"
  "turn a+t and t+i+k into o", "atik"                => "oik"
  // The longest whose conditions hold wins, wherever it's listed.
  "turn n and n+d into r", "rinda"                   => "rira"
  "turn n+d and n into r", "rinda"                   => "rira"
  "turn s and s+k into h before k", "eski"           => "ehki"
  // Conditions look just outside the match, at the word as it was.
  "turn vowel+nasal and u+k into o after n", "nanuk" => "noo"
  "drop initial s+t", "stast"                        => "ast"
  "drop final s+t", "stast"                          => "sta"
  "front a before a consonant+i", "atiatai"          => "etiatai"
  "drop i after a+t", "tiatitai"                     => "tiattai"
  "drop i after a+t or at the start", "iti"          => "ti"
  // Stress is that of the first sound.
  "drop stressed a+i", "taiai"                       => "tai"
  "drop unstressed a+i", "taitai"                    => "tait"
  "voice s+voiceless stop", "askas"                  => "azgas"
  "swap vowel+consonant", "atikta"                   => "takita"
  "swap vowel+vowel", "aiu"                          => "iau"
  // Each gap is filled once, and the new sounds make no new gaps.
  "insert a after a", "taa"                          => "taaaa"
  "insert t between consonants", "stk"               => "stttk"
  "insert e at the start before s+stop", "stast"     => "estast"
  "insert h+i after t or at the start", "tat"        => "hithiathi"
  "insert o before t or at the end", "tat"           => "otaoto"
  "raise a+e", "aea"                                 => "eia"
}

test "a verb moves each of its sounds, and keeps vowels and consonants apart" {
  verb = each(Verb.all)
  expect verb.from.char_count() == verb.to.char_count()
  for sound in pronounce(verb.from) {
    expect verb.shift(sound) != sound
    expect Class.vowel.has(verb.shift(sound)) == Class.vowel.has(sound)
  }
}

test "a verb changes each sound's features as its name says" {
  verb = each(Verb.all)
  expect spell(Sound.all.map(sound => verb.shift(sound)))
    == Sound.all.map(sound => phonetics.shifted(verb.name, sound.letter)).join("")
}

test "a change that's said to be idle alters no word" (drawn: Drawn, form: Form) {
  change = drawn.change()
  if not change.can_alter() { expect change.apply(form) == form }
}

test "a change is said to be idle whenever no word could be altered" (drawn: Drawn) {
  change = drawn.change()
  expect change.can_alter() == model.could_alter(change)
}

test "a change is said to match only a word of one sound just when it does" (drawn: Drawn) {
  change = drawn.change()
  expect change.matches_only_one_sound() == model.matches_only_one_sound(change)
}

test "stress and the edges of the word rule out some places" {
  stress: Stress? = each(none, :stressed, :unstressed)
  patterns: List<Pattern> = each([], [:sound(:a)], [:sound(:t)], [:sound(:a), :sound(:t)])
  left = Side { runs: alone(patterns), or_edge: each(false, true) }
  right = each(Side {}, Side { or_edge: true }, Side { runs: [[:sound(:t)]], or_edge: true })
  action = each(Action.drop, :turn_into([:o]))
  change = Change { action, targets: [[:sound(each(Sound.e, :k))]], stress, left, right }
  expect change.can_alter() == model.could_alter(change)
}

expect not Change { action: :shift(:raise), targets: [[:classes([:stop])]] }.can_alter()
expect not direction("swap t+t and a+low vowel").can_alter()
expect not direction("insert e at the start and at the end").can_alter()
expect not model.matches_only_one_sound(direction("insert r at the start before a voiced"))
expect direction("swap stop+stop").can_alter()
expect not direction("turn low vowel+i into a+i").can_alter()
expect direction("turn a and a+i into a+i before i").can_alter()
expect Change { action: :shift(:voice), targets: [[:classes([:stop])]] }.can_alter()

test "a change agrees with a plain model" (drawn: Drawn, form: Form) {
  change = drawn.change()
  expect spell(change.apply(form)) == model.changed(change, spell(form))
}

test "runs that meet and overlap are changed as the model says" (dense: Dense, word: List<Letter>) {
  change = dense.change()
  for form in short_words(4) + [form_of(word)] {
    expect spell(change.apply(form)) == model.changed(change, spell(form))
  }
}

// The program and the model both judge targets one by one. This tries the words themselves, where
// one match might hide another or cancel it out.
test "a change with overlapping runs is idle or narrow just when every short word says so" {
  command = each("turn _ into a+i", "turn _ into a+a", "turn _ into a", "raise _")
  stress = each("", "stressed", "unstressed")
  words = short_words(6)
  for targets in ["a", "a+i", "i+i", "a, a+i", "a+a, a", "i+i, i+a", "a+i, vowel+i"] {
    for left in ["", "at the start", "after a", "after t"] {
      for right in ["", "at the end", "before i", "before a+i"] {
        change = direction("{command.replace("_", "{stress} {targets}")} {left} {right}")
        expect change.can_alter() == words.any(word => change.apply(word) != word)

        probe = Change { ..change, action: :drop }
        longest = words.last_where(word => probe.apply(word) != word)
        expect change.matches_only_one_sound() == (longest?.size == 1)
      }
    }
  }
}

// Every word of a, i and t that has up to this many sounds, from the shortest to the longest.
fn short_words(most: Int) -> List<Form> {
  letters: List<Form> = Letter.all.map(letter => [letter.sound])
  if most == 1 { return letters }
  letters + short_words(most - 1).flat_map(form => letters.map(letter => form + letter))
}
