import ./models/sound_changes as model
import ./sounds { spell }
import ./testing/drawn_moves { Moves }
import ./testing/typing { direction }
import ./vocabulary { founding_roots }

fn Choir.spellings(self, section: Section) -> List<Text> {
  @dialect(section).words.map(word => spell(word.form))
}

fn Choir.tell(edit self, sections: [Section], line: Str) {
  @conduct(Direction { sections, change: direction(line) })
}

test "sections that are led apart split, and can meet again" {
  var choir = Choir(founding_roots())
  choir.tell([:altos, :basses], "turn w into v")
  expect choir.by_dialect(Section.all) == [[:sopranos, :tenors], [:altos, :basses]]
  choir.tell(Section.all, "turn w into v")
  expect choir.by_dialect(Section.all).size == 1
  expect choir.year() == 100
}

test "if one section would lose a word, no section follows the direction" {
  var choir = Choir(founding_roots())
  choir.tell([:basses], "turn n into a")
  before = copy choir
  expect choir.tell(Section.all, "drop vowels") fails Harmful {
    section: :basses,
    harm: Harm { kind: :silenced, meaning: :you, form: [:a, :e] },
  }

  expect choir == before
}

// `shifted` is every word after the sound change alone, and `actual` is what the section says.
fn expect_only_real_repairs(shifted: [Text], actual: [Text]) {
  important = Meaning.all.filter(meaning => meaning.is_important()).map(meaning => Int(meaning))
  for at, form in shifted {
    has_collided =
      important.has(at) and important.any(other => other < at and shifted[other] == form)
    if has_collided {
      expect actual[at].strip_suffix(form) is some(prefix) and (shifted + actual).has(prefix)
      expect actual.count(other => other == actual[at]) == 1
    } else {
      expect actual[at] == form
    }
  }
}

test "the choir agrees with a plain model" (moves: Moves) {
  var choir = Choir(founding_roots())
  for move in moves {
    given = move.direction()
    before = copy choir
    expected = Section.all.map(section => before.spellings(section).map(word => {
      if given.sections.has(section) { model.changed(given.change, word) } else { word }
    }))

    if expected.any(words => words.has("")) {
      expect choir.conduct(given) fails Harmful { harm: Harm { kind: :silenced, .. }, .. }
      expect choir == before
      continue
    }

    is_too_long = given.sections.any(section => {
      before.spellings(section).any(word => model.balloons(given.change, word))
    })

    if is_too_long {
      expect choir.conduct(given) fails Harmful { harm: Harm { kind: :overgrown, .. }, .. }
      expect choir == before
      continue
    }

    choir.conduct(given)
    expect choir.score == before.score + [given]
    for section in Section.all {
      expect_only_real_repairs(expected[Int(section)], choir.spellings(section))
    }
  }
}

test "undo restores the choir as it was before each direction" (moves: Moves) {
  var choir = Choir(founding_roots()), past = List<Choir>()
  for move in moves {
    before = copy choir
    choir.conduct(move.direction()) catch _ { continue }
    past.push(before)
  }

  while past.pop() is some(before) {
    expect choir.undo(choir.year()) is not none
    expect choir == before
  }

  expect choir.undo(choir.year()) is none
}

// Skips the directions that are refused.
fn conducted(directions: [Direction]) -> Choir {
  var choir = Choir(founding_roots())
  for given in directions {
    choir.conduct(given) catch _ {}
  }

  choir
}

test "a direction that's taken back leaves no trace, and other sections keep their words" (
  moves: Moves,
) {
  before = conducted(moves.map(move => move.direction()))
  for at, given in before.score {
    never_given = conducted(before.score[..at] + before.score[at + 1..])
    var choir = copy before
    if never_given.score.size < before.score.size - 1 {
      expect choir.undo(50 * (at + 1)) fails Needed { .. }
      expect choir == before
      continue
    }

    expect choir.undo(50 * (at + 1))
      == Undone { direction: given, moved: before.score[at + 1..].size }
    expect choir == never_given
    for section in Section.all {
      expect given.sections.has(section) or choir.spellings(section) == before.spellings(section)
    }
  }
}
