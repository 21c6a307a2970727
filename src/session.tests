import ./choir { Singer }
import ./models/printed_directions { meaning_of }
import ./models/sound_changes as model
import ./testing/drawn_moves { Moves }
import ./testing/typing { last_reply }
import ./vocabulary { Meaning }

test "a direction reports the altered words, the complaints and the compounds" {
  expect last_reply(["raise e before n"]) == """
    Year 50. You teach the whole choir to raise every e before n.
    It alters 1 word:
      moon  sena > sina
    Lio complains: "We agreed to meet at sunrise, and I stood there all night!"
      Both sun and moon are sina, so they coin tirusina, "night-moon".
    Overheard: "We can see the moon and the stars."
      the old say    mi sena eski ikte
      the young say  mi tirusina eski ikte

    """
}

test "singers don't complain again of a collision that they've repaired" {
  reply = last_reply(["raise e before n", "turn w into v"])
  expect reply.contains("It alters 3 words:") and not reply.contains("complains")
}

test "harmless homophones are mentioned once" {
  expect last_reply(["raise o before l"])
    .contains("Nobody minds that suli now means reed and salt.\n")
  expect not last_reply(["raise o before l", "raise i o u"]).contains("reed and salt")
}

expect last_reply(["drop z"]).contains("No word matches")
expect last_reply(["dance\u{1b}"]) == "The choir doesn't know \"dance\u{fffd}\". Try \"help\".\n"
expect last_reply(["  # a comment"]) == ""

test "a line can be addressed to some sections" {
  line = each("altos, basses: drop h", "tell the bass and Edda to drop h", "Orso, Noor, drop h")
  expect last_reply([line])
    .starts_with("Year 50. You teach the altos and basses to drop every h.\n")
  expect last_reply([line, "drop z"]).starts_with("Year 100. You teach the whole choir")
}

test "\"all the altos\" are just the altos" {
  expect last_reply(["tell all the altos to drop h"]).starts_with("Year 50. You teach the altos to")
  expect last_reply(["all basses: drop h"]).starts_with("Year 50. You teach the basses to")
  expect last_reply(["lead all the tenors"]) == "You turn to the tenors.\n"
  expect last_reply(["all the choir: drop h"]).starts_with("Year 50. You teach the whole choir to")
}

test "a line that names both the whole choir and a part of it is refused" {
  line = each("the bass choir: drop h", "altos all drop h", "tell Tam and Ivo all to drop h")
  expect last_reply([line]) == "That names both the whole choir and a part of it. Name just one.\n"
}

test "the sections that are led hear the lines that follow" {
  expect last_reply(["lead tenors", "drop h"]).starts_with("Year 50. You teach the tenors to")
  expect last_reply(["lead tenors", "altos: drop h"]).starts_with("Year 50. You teach the altos to")
  expect last_reply(["lead tenors", "lead all", "drop h"])
    .starts_with("Year 50. You teach the whole")
  expect last_reply(["lead tenors", "lead altos tubas", "drop h"])
    .contains("You teach the tenors to")
}

test "sections whose news differs are reported apart" {
  reply = last_reply(["altos: drop h", "drop h"])
  expect reply.contains("Among the sopranos, tenors and basses:\nIt alters 3 words:\n")
  expect reply.contains("Among the altos:\nNo word matches")
}

test "the word list has a column for each dialect" {
  rows = last_reply(["altos: drop h", "words"]).lines().map(line => line.words().list().join(" "))
  expect rows[1] == "sopranos+tenors+basses altos"
  expect rows.has("dog* huro uro") and rows.has("wolf* uro goruro") and rows.has("cold hil il")
  expect not last_reply(["altos: drop h", "words altos"]).contains("huro")
}

test "a singer recounts a word, by its meaning or by its sound" {
  request = each("Tam, history of moon", "ask tam to recount tiružina", "history tiruzhina Tam")
  expect last_reply(["raise e before n", "drop h", "turn s into zh between vowels", request]) == """
    Tam recounts it for the tenors:
      year 0    sena      the founders' word for "moon"
      year 50   sina      raise every e before n
      year 50   tirusina  put tiru ("night") in front, to tell it from "sun"
      year 150  tiružina  turn every s into ž between vowels
      Today we say tiružina, "night-moon".

    """
}

expect last_reply(["raise o before l", "history suli"]).count("Today we say suli") == 2
expect last_reply(["turn m into f", "history of"]).ends_with("Today we say of, \"mouth\".\n")
expect last_reply(["turn m into f", "history of of"]).ends_with("Today we say of, \"mouth\".\n")
expect last_reply(["altos: drop h", "history dog"]).count("recounts it") == 2

expect last_reply(["altos: drop h", "altos: history huro"])
  .starts_with("\"huro\" is no word of the altos")

// Follows the printed rows with the model, as a reader would with a pencil.
fn replay(history: Str) -> Text {
  lines = history.lines()
  var form = "", last_year = 0
  for at, line in lines[1..lines.size - 1] {
    cells = line.words().list()
    year = cells[1].to_int() else panic("no year")
    expect year >= last_year
    last_year = year
    form = if at == 0 {
      cells[2]
    } else if cells[3] == "put" {
      "{cells[4]}{form}"
    } else {
      model.changed(meaning_of(cells[3..].join(" ")), form)
    }

    expect cells[2] == form
  }

  expect lines[lines.size - 1].starts_with("  Today we say {form},")
  form
}

test "replaying any word's printed history gives the word in the printed list" (
  seed: Int?,
  moves: Moves,
  section: Section,
) {
  var session = Session(seed)
  for move in moves { _ = session.reply(move.line()) }

  listed = session.reply("words {section.name}").replace("*", "").cut('\n').1 else panic("no list")
  cells = listed.words().list()
  expect cells.size == 2 * Meaning.all.size
  for pair in cells.chunks(2) {
    expect replay(session.reply("{section.name}: history {pair[0]}")) == pair[1]
  }
}

test "any singer recites the song" {
  singer = each(Singer.all)
  expect last_reply(["ask {singer.title} to recite the old song"])
    .starts_with("{singer.title} sings the old song for the {singer.section.name}:\n  sina mor")
}

test "everyday talk shows each dialect, and what the others mishear" {
  expect last_reply(["basses: voice stops between vowels", "Mira and Orso, talk"]).starts_with("""
    "Good day, friend!"
      Mira (soprano):  bo kiru taku
      Orso (bass):     bo kiru tagu
          The sopranos, altos and tenors stare. To them tagu means stranger, not friend.
    "We can see
    """)
}

expect last_reply(["talk"]) != last_reply(["talk", "talk"])
expect not last_reply(["raise o before l", "talk", "talk", "talk", "talk"]).contains("stare")

test "a split is announced, and so is a reunion" {
  expect last_reply(["altos: turn w into v"])
    .ends_with("2 dialects: sopranos+tenors+basses, altos.\n")
  expect not last_reply(["altos: turn w into v", "altos: drop h"]).contains("dialects")
  expect last_reply(["altos: turn w into v", "turn w into v"])
    .ends_with("The whole choir speaks alike.\n")
}

test "the dialects are compared" {
  expect last_reply(["altos tenors basses: drop h", "basses: turn l into r before o", "dialects"])
    == """
      The choir speaks 3 dialects: sopranos, altos+tenors, basses.
      Words that they say alike, of 52:
        sopranos / altos+tenors  48  just an accent
        sopranos / basses        46  just an accent
        altos+tenors / basses    50  just an accent
      Words that give a singer away:
              sopranos  altos+tenors  basses
        dog   huro      uro           uro
        wolf  uro       goruro        goruro
        come  welo      welo          wero
        go    wero      wero          wanwero
        weep  yahi      yai           yai
      False friends:
        uro is "wolf" to the sopranos, but "dog" to the altos and tenors.
        uro is "wolf" to the sopranos, but "dog" to the basses.
        wero is "go" to the sopranos, but "come" to the basses.
        wero is "go" to the altos and tenors, but "come" to the basses.

      """
}

expect last_reply(["dialects"]).starts_with("The whole choir speaks alike.\n")

test "the claims about a plain undo cover the ways to type one" {
  plain = Phrase(each("undo", " Undo.", "altos: undo!", "ask Mira and Tam to undo"))
  other = Phrase(each("", "undo year 50", "undo 50", "history undo"))
  claim is_plain_undo(plain) and not is_plain_undo(other)
}

test "a seed gives the whole choir the words that the option does" (earlier: Int?, seed: Int) {
  var session = Session(earlier)
  expect session.reply("altos: seed {seed}")
    == "The founders now speak the vocabulary of seed {seed}.\n"
  expect session.choir == Session(seed).choir
}

test "a seed replaces an earlier one once every direction is undone, and keeps who is led" {
  var session = Session(7)
  for line in ["lead basses", "drop h", "undo", "seed 3"] { _ = session.reply(line) }
  expect session.reply("history sun") == """
    Orso recounts it for the basses:
      year 0  gegux  the founders' word for "sun"
      Today we say gegux, "sun".

    """
  expect session.reply("score") == "# The score: 0 directions so far.\nseed 3\n"
}

test "a seed is refused after a direction, even one that altered no word" {
  var session = Session()
  _ = session.reply(each("altos: drop h", "drop z"))
  before = copy session
  expect session.reply("seed 3") == "It's too late for another seed. Undo every direction first.\n"
  expect session == before
}

expect last_reply(["Seed 7."]) == "The founders now speak the vocabulary of seed 7.\n"

test "a missing or bad seed is refused" {
  expect last_reply(["seed"]) == "Expected a whole number, but the line ended.\n"
  expect last_reply(["seed 7 8"]) == "Expected the end of the line, but found \"8\".\n"
  bad = each("x", "1e3", "7.5", ".5", "9223372036854775808")
  expect last_reply(["seed {bad}"]) == "Expected a whole number, but found \"{bad}\".\n"
  expect last_reply(["drop h", "seed {bad}"]) == last_reply(["seed {bad}"])
}

test "a score sets its own seed" {
  score = "# The score: 1 direction so far.\nseed 7\naltos: drop every h  # year 50\n"
  var first = Session(7), second = Session()
  _ = first.reply("altos: drop h")
  expect first.reply("score") == score

  for line in score.lines() + ["seed 3"] { _ = second.reply(line) }
  expect second.reply("altos: history sun").ends_with("Today we say sau, \"sun\".\n")
  expect second.reply("score") == score
}

test "the printed score leads a new choir to the same speech" (seed: Int?, moves: Moves) {
  var first = Session(seed), second = Session()
  for move in moves { _ = first.reply(move.line()) }
  for line in first.reply("score").lines() { _ = second.reply(line) }
  expect second.choir == first.choir
  expect second.reply("score") == first.reply("score")
}

const jumble: List<Text> = [
  "raise", "drop", "turn", "into", "a", "n", "every", "vowel", "voiceless", "stops", "final",
  "unstressed", "before", "after", "between", "and", "or", ",", "at", "end", "of", "altos", "mira",
  "all", "lead", "history", "moon", "sing", "talk", "words", "undo", "dialects", "help", "ask",
  "to", "seed", "7", "labial", "+", "a+n", "swap", "insert", "year", "50", "[", "]", "[s+k]",
]

test "any jumble of known words gets whole lines in reply" (lines: List<List<u8>>) {
  var session = Session()
  for picks in lines {
    reply = session.reply(picks.map(pick => jumble[Int(pick) % jumble.size]).join(" "))
    expect if picks.is_empty() { reply == "" } else { reply.ends_with("\n") }
  }
}

test "any other text is safe too" (line: Text) {
  expect Session()
    .reply(line).chars
    .all(letter => letter == '\n' or not letter.is_unsafe_to_print())
}
