import ./choir { Singer }
import ./models/game { Game, Turns, played }
import ./models/printed_lists { listed, squeezed, with_and }
import ./testing/typing { last_reply, transcript }

test "every word is in some saying, so any change can be overheard" {
  meaning = each(Meaning.all)
  expect Saying.all.any(saying => meanings(saying.words).has(meaning))
}

fn said_by(game: Game, section: Section, saying: Saying) -> List<Text> {
  speech = game.speech(section)
  meanings(saying.words).map(meaning => speech[Int(meaning)].form)
}

// Listeners stare at a word that they use too, but only for other meanings.
fn expected_stares(game: Game, section: Section, saying: Saying) -> List<Text> {
  var lines = List<Text>()
  for at, form in said_by(game, section, saying) {
    meant = meanings(saying.words)[at].name
    senses = Section.all.map(listener => {
      game.speech(listener).filter(entry => entry.form == form).map(entry => entry.name)
    })

    for index, heard in senses {
      if heard.is_empty() or heard.any(name => name == meant) or senses[..index].has(heard) {
        continue
      }

      listeners = Section.all.filter(listener => senses[Int(listener)] == heard)
      lines.push(
        "The {listed(listeners)} stare. To them {form} means {with_and(heard)}, not {meant}."
      )
    }
  }

  lines
}

test "a singer talks in the present words of the section, and is misheard as the model says" (
  seed: Int?,
  turns: Turns,
  singer: Singer,
) {
  var game = played(seed, turns), printed = List<Text>(), expected = List<Text>()
  for _ in 0..5 {
    printed.extend(game.ask("{singer.title}, talk").lines().map(line => squeezed(line)))
  }

  // Five chats go through all of the sayings, and begin again.
  for saying in Saying.all + Saying.all[..1] {
    words = said_by(game, singer.section, saying).join(" ")
    expected.extend(["\"{saying.english}\"", "{singer.title} ({singer.section.singular}): {words}"])
    expected.extend(expected_stares(game, singer.section, saying))
  }

  expect printed == expected
}

test "each chat has other sayings, and one that's refused skips none" {
  lines: List<Str> = [
    "talk",
    "basses: voice every stop between vowels",
    "talk loudly",
    "talk",
    "ask Orso to speak",
    "listen Ivo and Orso",
    "basses: talk",
  ]
  expect transcript(lines) == """
    "Good day, friend!"
      Mira (soprano):  bo kiru taku
    "We can see the moon and the stars."
      Mira (soprano):  mi sena eski ikte
    "Mother gives the child water."
      Mira (soprano):  ama miko tela domi

    Year 50. You teach the basses to voice every stop between vowels.
    It alters 3 words:
      friend  taku > tagu  fish  lipo > libo  child  miko > migo
    Bruna complains: "I greeted my oldest friend, and she told me her name!"
      Both friend and stranger are tagu, so they coin wantagu, "road-stranger".
    Overheard: "A stranger is coming by the river road."
      the old say    tagu rinda wan welo
      the young say  wantagu rinda wan welo
    The choir speaks 2 dialects: sopranos+altos+tenors, basses.

    Expected the end of the line, but found "loudly".

    "A wolf is stealing Father's fish!"
      Lio (soprano):   uro aba lipo dumi
      Bruna (bass):    uro aba libo dumi
    "A stranger is coming by the river road."
      Lio (soprano):   tagu rinda wan welo
          The basses stare. To them tagu means friend, not stranger.
      Bruna (bass):    wantagu rinda wan welo
    "You're eating bread and honey."
      Lio (soprano):   ne pano mel namut
      Bruna (bass):    ne pano mel namut

    "The old dog sleeps in the fire's ashes."
      Orso (bass):     gan huro dela aska nanuk
    "A snake sleeps on the sunny stone."
      Orso (bass):     lifo sina panu nanuk
    "The cold night sky is weeping."
      Orso (bass):     hil tiru an yahi

    "A little bird sings in the tree."
      Ivo (tenor):     ti pit gor yasi
      Orso (bass):     ti pit gor yasi
    "Rain is coming, so we're going home."
      Ivo (tenor):     lus welo mi bet wero
      Orso (bass):     lus welo mi bet wero
    "You hear the hill wind in the reeds."
      Ivo (tenor):     ne kum fau suli kelu
      Orso (bass):     ne kum fau suli kelu

    "The sea leaves salt on hands and mouths."
      Bruna (bass):    mor kas om soli domi
    "When the eye sleeps, the heart sees."
      Bruna (bass):    ik nanuk sem ikte
    "Good day, friend!"
      Bruna (bass):    bo kiru tagu
          The sopranos, altos and tenors stare. To them tagu means stranger, not friend.

    """
}

test "everyday talk shows each dialect, and what the others mishear" {
  expect last_reply(["basses: voice stops between vowels", "Mira and Orso, talk"]).starts_with("""
    "Good day, friend!"
      Mira (soprano):  bo kiru taku
      Orso (bass):     bo kiru tagu
          The sopranos, altos and tenors stare. To them tagu means stranger, not friend.
    "We can see
    """)
}

expect last_reply(["talk"]) != last_reply(["talk", "talk"])
expect not last_reply(["raise o before l", "talk", "talk", "talk", "talk"]).contains("stare")
