// Seeds and scores, and lines that the choir makes nothing of. The tests of the other requests are
// beside the modules that answer them, or in undo.tests.
import ./testing/drawn_moves { Moves }
import ./testing/typing { last_reply }

expect last_reply(["dance\u{1b}"]) == "The choir doesn't know \"dance\u{fffd}\". Try \"help\".\n"
expect last_reply(["  # a comment"]) == ""

test "the claims about a plain undo cover the ways to type one" {
  plain = Phrase(each("undo", " Undo.", "altos: undo!", "ask Mira and Tam to undo"))
  other = Phrase(each("", "undo year 50", "undo 50", "history undo"))
  claim is_plain_undo(plain) and not is_plain_undo(other)
}

test "a seed gives the whole choir the words that the option does" (earlier: Int?, seed: Int) {
  var session = Session(earlier)
  expect session.reply("altos: seed {seed}")
    == "The founders now speak the vocabulary of seed {seed}.\n"
  expect session.choir == Session(seed).choir
}

test "a seed replaces an earlier one once every direction is undone, and keeps who is led" {
  var session = Session(7)
  for line in ["lead basses", "drop h", "undo", "seed 3"] { _ = session.reply(line) }
  expect session.reply("history sun") == """
    Orso recounts it for the basses:
      year 0  gegux  the founders' word for "sun"
      Today we say gegux, "sun".

    """
  expect session.reply("score") == "# The score: 0 directions so far.\nseed 3\n"
}

test "a seed is refused after a direction, even one that altered no word" {
  var session = Session()
  _ = session.reply(each("altos: drop h", "drop z"))
  before = copy session
  expect session.reply("seed 3") == "It's too late for another seed. Undo every direction first.\n"
  expect session == before
}

expect last_reply(["Seed 7."]) == "The founders now speak the vocabulary of seed 7.\n"

test "a missing or bad seed is refused" {
  expect last_reply(["seed"]) == "Expected a whole number, but the line ended.\n"
  expect last_reply(["seed 7 8"]) == "Expected the end of the line, but found \"8\".\n"
  bad = each("x", "1e3", "7.5", ".5", "9223372036854775808")
  expect last_reply(["seed {bad}"]) == "Expected a whole number, but found \"{bad}\".\n"
  expect last_reply(["drop h", "seed {bad}"]) == last_reply(["seed {bad}"])
}

test "a score sets its own seed" {
  score = "# The score: 1 direction so far.\nseed 7\naltos: drop every h  # year 50\n"
  var first = Session(7), second = Session()
  _ = first.reply("altos: drop h")
  expect first.reply("score") == score

  for line in score.lines() + ["seed 3"] { _ = second.reply(line) }
  expect second.reply("altos: history sun").ends_with("Today we say sau, \"sun\".\n")
  expect second.reply("score") == score
}

test "the printed score leads a new choir to the same speech" (seed: Int?, moves: Moves) {
  var first = Session(seed), second = Session()
  for move in moves { _ = first.reply(move.line()) }
  for line in first.reply("score").lines() { _ = second.reply(line) }
  expect second.choir == first.choir
  expect second.reply("score") == first.reply("score")
}

test "a score's comments aren't checked, and play goes on after a line that's refused" {
  lines: List<Str> = [
    "# The score: 9 directions so far.",
    "whole choir: drop every unstressed vowel and h  # year 50",
    "altos: drop every h  # year 100",
    "score",
  ]
  expect last_reply(lines) == "# The score: 1 direction so far.\naltos: drop every h  # year 50\n"
}

const jumble: List<Text> = [
  "raise", "drop", "turn", "into", "a", "n", "every", "vowel", "voiceless", "stops", "final",
  "unstressed", "before", "after", "between", "and", "or", ",", "at", "end", "of", "altos", "mira",
  "all", "lead", "history", "moon", "sing", "talk", "words", "undo", "dialects", "help", "ask",
  "to", "seed", "7", "labial", "+", "a+n", "swap", "insert", "year", "50", "[", "]", "[s+k]",
]

test "any jumble of known words gets whole lines in reply" (lines: List<List<u8>>) {
  var session = Session()
  for picks in lines {
    reply = session.reply(picks.map(pick => jumble[Int(pick) % jumble.size]).join(" "))
    expect if picks.is_empty() { reply == "" } else { reply.ends_with("\n") }
  }
}

test "any other text is safe too" (line: Text) {
  expect Session()
    .reply(line).chars
    .all(letter => letter == '\n' or not letter.is_unsafe_to_print())
}
