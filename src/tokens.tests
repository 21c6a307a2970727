// Whatever is typed into a direction has to be understood or refused, and never passed over.
import unicode
import ./descriptions { describe }
import ./models/phonetics
import ./session { Session }
import ./testing/drawn_changes { Dense }
import ./testing/typing { last_reply }

const addresses: List<Text> = ["", "altos: ", "Mira! Orso? *", "ASK the basses to \""]

const punctuation: Text = "!#$%&'()*-/:;<=>?@[\\]^_`\{|}~"

fn unknown_mark(mark: Str) -> Text {
  "The choir doesn't know the mark \"{mark}\". Say it in words.\n"
}

// Types each mark at one place after the verb, with and without a space on each side.
fn expect_marks_heeded(address: Str, before: Str, after: Str) {
  fresh = Session()
  for mark in punctuation.char_list().map(char => "{char}") {
    for spaced in [mark, " {mark}", "{mark} ", " {mark} "] {
      var session = copy fresh
      line = "{before}{spaced}{after}"
      reply = session.reply(address + line)
      if (mark is "!" | "?" and after == "") or (line.contains(" # ") and after != "") {
        expect reply == Session().reply(address + before)
      } else {
        expect session == fresh
        if "#:*!?".contains(mark) { expect reply == unknown_mark(mark) }
      }
    }
  }
}

test "no mark is passed over, wherever it stands in a direction" {
  address = each(addresses)
  (verb, rest) =
    each(("drop", " e"), ("Turn", " final a+u, o into e"), ("insert", " e between s and a stop"))
  for at in 0..=rest.size { expect_marks_heeded(address, verb + rest[..at], rest[at..]) }
}

test "no mark is passed over in a drawn direction" (drawn: Dense, pick: u8) {
  words = describe(drawn.change()).words().list()
  at = 1 + Int(pick) % words.size
  expect_marks_heeded("", words[..at].join(" "), words[at..].map(word => " {word}").join(""))
}

test "a direction may end in \"!\" or \"?\", and then in a comment that holds anything" {
  end = each("", "!", "?!", " ! ?", "!\"", "?.")
  comment = each("", " ", " # #", "\t#\tV: *a!", "  # year 50")
  expect last_reply(["drop h{end}{comment}"]) == last_reply(["drop h"])
}

test "the first mark is named" {
  (line, mark) = each(
    ("drop h #  ", "#"),
    ("drop h ## why", "#"),
    ("drop h# why # not", "#"),
    ("drop h: # why", ":"),
    ("drop h?*", "?"),
    ("drop *h before !a?", "*"),
  )
  expect last_reply([line]) == unknown_mark(mark)
}

test "marks are ignored in a request, and before a direction's verb" {
  (marked, plain) = each(
    ("history: sun*#why", "history sun"),
    ("seed 7#", "seed 7"),
    ("#drop e#", ""),
    ("altos#drop e", "altos"),
    ("*altos*:drop h", "altos drop h"),
    ("AS\u{212a} altos: to: drop h", "altos drop h"),
  )
  expect last_reply([marked]) == last_reply([plain])
}

fn unclear_capital(letter: Str) -> Text {
  "Is \"{letter}\" a sound or a class? Type a sound in small letters, and a class by its name.\n"
}

test "no capital letter is taken for a sound, wherever it stands" {
  frame = each(
    "drop _",
    "Altos:drop \"_\".",
    "drop e,_,k!",
    "drop s+_+t # X",
    "drop h before[_+t]or[s+Z]",
    "drop h before [s+_]",
    "turn e into _?",
    "insert\t_\tat the end",
    "drop h before _ nasal",
  )
  others: List<Text> = ["c", "q", "é"]
  for letter in phonetics.typed.keys() + others {
    capital = unicode.upper(letter)
    var session = Session()
    expect session.reply(frame.replace("_", capital)) == unclear_capital(capital)
    expect session == Session()
  }
}

test "capitals change nothing in a longer word, and are refused in a word of one letter" (
  drawn: Dense,
) {
  line = describe(drawn.change())
  words = line.replace("+", " + ").replace("[", "[ ").replace("]", " ]").words().list()
  for at, word in words {
    capitals = word.upper_ascii()
    reply = last_reply(["{words[..at].join(" ")} {capitals} {words[at + 1..].join(" ")}"])
    expect reply
      == if word.size == 1 and word[0].is_letter() {
        unclear_capital(capitals)
      } else {
        last_reply([line])
      }
  }
}

expect last_reply(["history N"]) == last_reply(["history n"])

// The first thing that the reply quotes, after any list of what was expected.
fn word_at_fault(line: Str) -> Text {
  reply = last_reply([line])
  (reply.cut_text("but found").1 else reply).split('"').get(1) else panic("nothing is quoted")
}

test word_at_fault {
  // A period is kept before a digit, unless it begins the line.
  "drop h.5"               => "h.5"
  " .5"                    => ".5"
  "..5"                    => "5"
  // A capital is found in any part of a word, even if it has no small letter.
  "drop N.5"               => "N"
  "drop k]N"               => "N"
  "drop ℂ"                 => "ℂ"
  // A comma is a word, so this "!" doesn't end the direction.
  "drop h!,"               => "!"
  // The verb needs a space after it.
  "drop+h"                 => "drop+h"
  // A stray bracket is quoted with the word that's inside it, if the line opens one at all.
  "drop [x+ai"             => "[x"
  "drop k, [s+p"           => "[s"
  "drop h before [+nasal]" => "[+"
  "drop [s+p] k ]"         => "k]"
  "drop [s+p] k]t"         => "k]"
  "drop [ ]"               => "[]"
  "drop [[s+p]]"           => "["
  "drop ] [s+p]"           => "]"
  "drop s+p ]"             => "]"
  "drop k]t"               => "k]t"
  // The brackets round a run are dropped even if it's misspelled.
  "drop [x+ai]"            => "ai"
  // A sigma's small letter depends on what's beside it in the line.
  "ΟΔΟΣ"                   => "οδος"
  "ΟΔΟΣ:Α"                 => "οδοσ"
}
