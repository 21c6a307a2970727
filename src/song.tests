import ./choir { Singer }
import ./models/game { Turns, played }
import ./models/printed_lists { squeezed }
import ./models/sound_changes as model
import ./testing/drawn_moves { Moves }
import ./testing/typing { direction, last_reply }
import ./vocabulary { founding_roots }

fn song_after(lines: [Str]) -> Text {
  var choir = Choir(founding_roots())
  for line in lines {
    choir.conduct(Direction { sections: [:altos], change: direction(line) })
  }

  recite(choir, :altos)
}

expect song_after([]).starts_with("  sina mor nanuk, sena kum welo\n      \"Sun sleeps")

test "the song follows the changes, and not the repairs" {
  song = song_after(["raise e before n"])
  expect song.starts_with("  sina mor nanuk, sina kum welo\n      once: sina mor nanuk, sena kum")
  expect song.ends_with("a compound:\n  moon  sung sina  spoken tirusina\n")
}

test "the song has undergone its section's changes in order" (moves: Moves, section: Section) {
  var choir = Choir(founding_roots())
  var expected = ["sina", "mor", "nanuk", "sena", "kum", "welo"].map(word => "{word}")
  for move in moves {
    given = move.direction()
    choir.conduct(given) catch _ { continue }
    if given.sections.has(section) {
      expected = expected.map(word => model.changed(given.change, word))
    }
  }

  line = recite(choir, section).lines()[0].replace(",", "")
  expect line.trim() == expected.join(" ")
  expect Meaning.all.all(meaning => not sung_form(choir, section, meaning).is_empty())

  // It sounds like some everyday word, so the limit on growth holds for the song too.
  spoken = choir.dialect(section).words.map(word => word.form)
  expect Meaning.all.all(meaning => spoken.has(sung_form(choir, section, meaning)))
}

test "every verse and note of the printed song agrees with the model" (
  seed: Int?,
  turns: Turns,
  section: Section,
) {
  var game = played(seed, turns), expected = List<Text>(), notes = List<Text>()
  speech = game.speech(section)
  heard = game.score.filter(given => given.sections.has(section))
  for verse in Verse.all {
    var now = List<Text>(), once = List<Text>()
    for meaning in meanings(verse.words) {
      entry = speech[Int(meaning)]
      var sung = copy entry.root
      for given in heard { sung = model.changed(given.change, sung) }
      now.push(sung)
      once.push(entry.root)
      if sung != entry.form {
        notes.push_unique("{entry.name} sung {sung} spoken {entry.form}")
      }
    }

    expected.push("{now[..3].join(" ")}, {now[3..].join(" ")}")
    if now != once {
      expected.push("once: {once[..3].join(" ")}, {once[3..].join(" ")}")
    }

    expected.push("\"{verse.english}\"")
  }

  if not notes.is_empty() {
    expected.push("The song keeps the old word where everyday speech has a compound:")
  }

  expect game.ask("{section.name}: sing").lines()[1..].map(line => squeezed(line))
    == expected + notes
}

test "any singer recites the song" {
  singer = each(Singer.all)
  expect last_reply(["ask {singer.title} to recite the old song"])
    .starts_with("{singer.title} sings the old song for the {singer.section.name}:\n  sina mor")
}
