import ./choir { Direction }
import ./helpers { Moves, direction }
import ./model
import ./vocabulary { founding_roots }

fn song_after(lines: [Str]) -> Text {
  var choir = Choir(founding_roots())
  for line in lines {
    choir.conduct(Direction { sections: [:altos], change: direction(line) })
  }

  recite(choir, :altos)
}

expect song_after([]).starts_with("  sina mor nanuk, sena kum welo\n      \"Sun sleeps")

test "the song follows the changes, and not the repairs" {
  song = song_after(["raise e before n"])
  expect song.starts_with("  sina mor nanuk, sina kum welo\n      once: sina mor nanuk, sena kum")
  expect song.ends_with("a compound:\n  moon  sung sina  spoken tirusina\n")
}

test "the song has undergone its section's changes in order" (moves: Moves, section: Section) {
  var choir = Choir(founding_roots())
  var expected = ["sina", "mor", "nanuk", "sena", "kum", "welo"].map(word => "{word}")
  for move in moves {
    given = move.direction()
    choir.conduct(given) catch _ { continue }
    if given.sections.has(section) {
      expected = expected.map(word => model.changed(given.change, word))
    }
  }

  line = recite(choir, section).lines()[0].replace(",", "")
  expect line.trim() == expected.join(" ")
  expect Meaning.all.all(meaning => not sung_form(choir, section, meaning).is_empty())
}
