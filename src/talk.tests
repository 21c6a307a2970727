import ./choir { Singer }
import ./games { Game, Turns, played }
import ./prose { listed, squeezed, with_and }

test "every word is in some saying, so any change can be overheard" {
  meaning = each(Meaning.all)
  expect Saying.all.any(saying => meanings(saying.words).has(meaning))
}

fn said_by(game: Game, section: Section, saying: Saying) -> List<Text> {
  speech = game.speech(section)
  meanings(saying.words).map(meaning => speech[Int(meaning)].form)
}

// Listeners stare at a word that they use too, but only for other meanings.
fn expected_stares(game: Game, section: Section, saying: Saying) -> List<Text> {
  var lines = List<Text>()
  for at, form in said_by(game, section, saying) {
    meant = meanings(saying.words)[at].name
    senses = Section.all.map(listener => {
      game.speech(listener).filter(entry => entry.form == form).map(entry => entry.name)
    })

    for index, heard in senses {
      if heard.is_empty() or heard.any(name => name == meant) or senses[..index].has(heard) {
        continue
      }

      listeners = Section.all.filter(listener => senses[Int(listener)] == heard)
      lines.push(
        "The {listed(listeners)} stare. To them {form} means {with_and(heard)}, not {meant}."
      )
    }
  }

  lines
}

test "a singer talks in the present words of the section, and is misheard as the model says" (
  seed: Int?,
  turns: Turns,
  singer: Singer,
) {
  var game = played(seed, turns), printed = List<Text>(), expected = List<Text>()
  for _ in 0..5 {
    printed.extend(game.ask("{singer.title}, talk").lines().map(line => squeezed(line)))
  }

  // Five chats go through all of the sayings, and begin again.
  for saying in Saying.all + Saying.all[..1] {
    words = said_by(game, singer.section, saying).join(" ")
    expected.extend(["\"{saying.english}\"", "{singer.title} ({singer.section.singular}): {words}"])
    expected.extend(expected_stares(game, singer.section, saying))
  }

  expect printed == expected
}
