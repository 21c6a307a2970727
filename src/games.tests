// Plays whole games, and compares every reply with the model in models/game.tests.
import ./changes { Action, Change, Pattern, Run, Side, Stress }
import ./choir { Direction, Section }
import ./descriptions { describe }
import ./models/game { Game, Manner, Turn, Turns, played, scripted }
import ./models/phonetics
import ./sounds { Sound }
import ./testing/drawn_changes { alone }
import ./testing/drawn_moves { Common, Move }

test "a drawn game goes as the model says" (seed: Int?, turns: Turns) {
  var game = played(seed, turns)
  game.expect_words()
  game.expect_score()
  for section in Section.all { game.expect_histories(section) }
}

fn as_typed(form: Str) -> Text {
  form.char_list()
    .map(letter => phonetics.typed.get("{letter}") else panic("not a letter"))
    .join("")
}

test "any word can be asked for by its sound, as it's printed or as it's typed" (
  seed: Int?,
  turns: Turns,
  section: Section,
) {
  var game = played(seed, turns)
  speech = game.speech(section)
  for wanted in Set.of(speech.flat_map(entry => [entry.form, as_typed(entry.form)])) {
    // A meaning is preferred to a sound that's spelled the same.
    named = speech.filter(entry => entry.name == wanted)
    alike = speech.filter(entry => entry.form == wanted or as_typed(entry.form) == wanted)
    printed = game.ask("{section.name}: history {wanted}")
    expect printed.lines().filter_map(line => line.strip_prefix("  Today we say ")).join(" ")
      == (if named.is_empty() { alike } else { named })
        .map(entry => "{entry.form}, \"{entry.gloss}\".")
        .join(" ")
  }
}

test "a direction reaches any choice of sections, however they're called" {
  seats = each(1..=15)
  move = Move { seats, choice: :common(:drop_h) }
  manner = each(Manner.all)
  turn = each(
    Turn { aside: none, move, manner },
    Turn { aside: :lead(seats), move: Move { ..move, seats: none }, manner },
  )
  var game = played(none, [turn])
  game.expect_words()
}

test "whatever its verb, a direction is refused just when its place is too narrow" {
  action = each(Action.drop, :turn_into([:o]), :shift(:raise), :shift(:devoice), :swap)
  stress: Stress? = each(none, :stressed, :unstressed)
  neighbors: List<List<Pattern>> = [[], [:sound(:a)], [:sound(:t)]]
  sides = neighbors.flat_map(patterns => [false, true].map(or_edge => Side {
    runs: alone(patterns),
    or_edge,
  }))

  first = Pattern.sound(each(Sound.e, :g))
  targets: List<Run> = each([[first]], [[first, :sound(:i)]], [[first], [first, :sound(:i)]])
  var game = Game()
  for left in sides {
    for right in sides {
      change = Change { action, targets, stress, left, right }
      game.direct(describe(change), Direction { sections: Section.all, change })
      game.undo()
    }
  }
}

// Here many words collide at once, and the helpers that fit run out.
test "the singers repair as the model says when every word has become the same" {
  var game = scripted([
    (1, "turn every consonant and vowel into a"),
    (1, "drop every a after a"),
    (1, "drop every a between a and a"),
    (1, "turn every a into t at the start"),
    (1, "drop every a at the end"),
  ])
  game.expect_words()
  game.expect_histories(:sopranos)
}

test "a compound may pass 40 sounds, and may then change so long as it doesn't grow" {
  long = List.filled(38, "ö").join("+")
  var game = scripted([
    (6, "turn every s+i and s+e into {long} before n"),
    (15, "turn every ö into ü"),
    (15, "turn every t+i+r into t"),
    (15, "turn every ü into u+u at the start"),
    (15, "turn every ü into u+u after u"),
    (9, "turn every n+a into n+a+a"),
  ])
  expect game.score.size == 4
  expect game.speech(:altos)[..2].map(entry => entry.form.char_count()) == [40, 42]
  game.expect_words()
  game.expect_score()
  game.expect_histories(:altos)
}

// Drawn games are short. This one is long enough that many of its directions depend on others.
test "any direction of a long game is taken back as the model says" {
  var game = scripted(Common.all.map(common => (Int(common) * 7 % 15 + 1, common.line)))
  game.undo_year(50 * each(1..=Common.all.size))
  game.expect_words()
  game.expect_score()
  for section in Section.all { game.expect_histories(section) }
}

test "of the later directions that need one, the first is named, and its first section" {
  var game = scripted([
    (1, "drop every h"),
    (15, "turn every n+e into n+u"),
    (15, "turn every n into m"),
    (12, "drop every m+e"),
    (1, "drop every m+e"),
  ])
  game.undo_year(100)
  expect game.score.size == 5
  game.expect_words()
}
