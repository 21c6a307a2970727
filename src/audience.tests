import ./session { Session }
import ./testing/typing { last_reply, transcript }

// The words that an address is made of, and the section that each one names.
table Call | word: Str  | section: Section? {
  sopranos | "sopranos" | :sopranos
  altos    | "altos"    | :altos
  bass     | "bass"     | :basses
  tam      | "Tam"      | :tenors
  all_of   | "all"      | none
  everyone | "everyone" | none
  choir    | "choir"    | none
  tutti    | "tutti"    | none
  whole    | "whole"    | none
  the      | "the"      | none
  also     | "and"      | none
  comma    | ","        | none
}

test "an address that has names reaches just their sections, or nobody" (calls: List<Call>) {
  var session = Session()
  founders = session.reply("words")
  reply = session.reply("{calls.map(call => call.word).join(" ")}: turn w into v")

  changed = Section.all.filter(section => session.reply("words {section.name}").contains("velo"))
  named = Section.all.filter(section => calls.any(call => call.section == section))
  if reply.starts_with("Year 50.") {
    expect if named.is_empty() { changed == Section.all } else { changed == named }
  } else {
    expect session.reply("words") == founders
  }
}

test "singers and sections are called by name, to be taught or to recount a word" {
  lines: List<Str> = [
    "tell Mira and all the basses to raise e before n",
    "the bass choir: drop h",
    "Orso: turn s into zh between vowels",
    "ask Bruna to recount tiruzhina",
    "history of moon",
    "history tirusina altos",
    "history",
    "score",
  ]
  expect transcript(lines) == """
    Year 50. You teach the sopranos and basses to raise every e before n.
    It alters 1 word:
      moon  sena > sina
    Lio complains: "We agreed to meet at sunrise, and I stood there all night!"
      Both sun and moon are sina, so they coin tirusina, "night-moon".
    Overheard: "We can see the moon and the stars."
      the old say    mi sena eski ikte
      the young say  mi tirusina eski ikte
    The choir speaks 2 dialects: sopranos+basses, altos+tenors.

    That names both the whole choir and a part of it. Name just one.

    Year 100. You teach the basses to turn every s into ž between vowels.
    It alters 2 words:
      moon  tirusina > tiružina  sing  yasi > yaži
    Overheard: "A little bird sings in the tree."
      the old say    ti pit gor yasi
      the young say  ti pit gor yaži
    The choir speaks 3 dialects: sopranos, altos+tenors, basses.

    Bruna recounts it for the basses:
      year 0    sena      the founders' word for "moon"
      year 50   sina      raise every e before n
      year 50   tirusina  put tiru ("night") in front, to tell it from "sun"
      year 100  tiružina  turn every s into ž between vowels
      Today we say tiružina, "night-moon".

    Mira recounts it for the sopranos:
      year 0   sena      the founders' word for "moon"
      year 50  sina      raise every e before n
      year 50  tirusina  put tiru ("night") in front, to tell it from "sun"
      Today we say tirusina, "night-moon".

    Tam recounts it for the altos and tenors:
      year 0  sena  the founders' word for "moon"
      Today we say sena, "moon".

    Orso recounts it for the basses:
      year 0    sena      the founders' word for "moon"
      year 50   sina      raise every e before n
      year 50   tirusina  put tiru ("night") in front, to tell it from "sun"
      year 100  tiružina  turn every s into ž between vowels
      Today we say tiružina, "night-moon".

    "tirusina" is no word of the altos. Try "words".

    Expected a word, as in "history moon", but the line ended.

    # The score: 2 directions so far.
    sopranos and basses: raise every e before n  # year 50
    basses: turn every s into ž between vowels  # year 100

    """
}

test "a line can be addressed to some sections" {
  line = each("altos, basses: drop h", "tell the bass and Edda to drop h", "Orso, Noor, drop h")
  expect last_reply([line])
    .starts_with("Year 50. You teach the altos and basses to drop every h.\n")
  expect last_reply([line, "drop z"]).starts_with("Year 100. You teach the whole choir")
}

test "\"all the altos\" are just the altos" {
  expect last_reply(["tell all the altos to drop h"]).starts_with("Year 50. You teach the altos to")
  expect last_reply(["all basses: drop h"]).starts_with("Year 50. You teach the basses to")
  expect last_reply(["lead all the tenors"]) == "You turn to the tenors.\n"
  expect last_reply(["all the choir: drop h"]).starts_with("Year 50. You teach the whole choir to")
}

test "a line that names both the whole choir and a part of it is refused" {
  line = each("the bass choir: drop h", "altos all drop h", "tell Tam and Ivo all to drop h")
  expect last_reply([line]) == "That names both the whole choir and a part of it. Name just one.\n"
}

test "the sections that are led hear the lines that follow" {
  expect last_reply(["lead tenors", "drop h"]).starts_with("Year 50. You teach the tenors to")
  expect last_reply(["lead tenors", "altos: drop h"]).starts_with("Year 50. You teach the altos to")
  expect last_reply(["lead tenors", "lead all", "drop h"])
    .starts_with("Year 50. You teach the whole")
  expect last_reply(["lead tenors", "lead altos tubas", "drop h"])
    .contains("You teach the tenors to")
}
