// Whatever is typed into a direction has to be understood or refused, and never passed over.
import ./descriptions { describe }
import ./models/phonetics
import ./phrases { Unclear }
import ./session { Session }
import ./testing/drawn_changes { Dense }
import ./testing/typing { direction, heard, last_reply, transcript }

const addresses: List<Text> = ["", "altos: ", "Mira! Orso? *", "ASK the basses to \""]

const punctuation: Text = "!#$%&'()*-/:;<=>?@[\\]^_`\{|}~"

fn unknown_mark(mark: Str) -> Text {
  "The choir doesn't know the mark \"{mark}\". Say it in words.\n"
}

// Types each mark at one place after the verb, with and without a space on each side.
fn expect_marks_heeded(address: Str, before: Str, after: Str) {
  fresh = Session()
  for mark in punctuation.char_list().map(char => "{char}") {
    for spaced in [mark, " {mark}", "{mark} ", " {mark} "] {
      var session = copy fresh
      line = "{before}{spaced}{after}"
      reply = session.reply(address + line)
      if (mark is "!" | "?" and after == "") or (line.contains(" # ") and after != "") {
        expect reply == Session().reply(address + before)
      } else {
        expect session == fresh
        if "#:*!?".contains(mark) { expect reply == unknown_mark(mark) }
      }
    }
  }
}

test "no mark is passed over, wherever it stands in a direction" {
  address = each(addresses)
  (verb, rest) =
    each(("drop", " e"), ("Turn", " final a+u, o into e"), ("insert", " e between s and a stop"))
  for at in 0..=rest.size { expect_marks_heeded(address, verb + rest[..at], rest[at..]) }
}

test "no mark is passed over in a drawn direction" (drawn: Dense, pick: u8) {
  words = describe(drawn.change()).words().list()
  at = 1 + Int(pick) % words.size
  expect_marks_heeded("", words[..at].join(" "), words[at..].map(word => " {word}").join(""))
}

test "a direction may end in \"!\" or \"?\", and then in a comment that holds anything" {
  end = each("", "!", "?!", " ! ?", "!\"", "?.")
  comment = each("", " ", " # #", "\t#\tV: *a!", "  # year 50")
  expect last_reply(["drop h{end}{comment}"]) == last_reply(["drop h"])
}

test "the first mark is named" {
  (line, mark) = each(
    ("drop h #  ", "#"),
    ("drop h ## why", "#"),
    ("drop h# why # not", "#"),
    ("drop h: # why", ":"),
    ("drop h?*", "?"),
    ("drop *h before !a?", "*"),
  )
  expect last_reply([line]) == unknown_mark(mark)
}

test "marks are ignored in a request, and before a direction's verb" {
  (marked, plain) = each(
    ("history: sun*#why", "history sun"),
    ("seed 7#", "seed 7"),
    ("#drop e#", ""),
    ("altos#drop e", "altos"),
    ("*altos*:drop h", "altos drop h"),
    ("AS\u{212a} altos: to: drop h", "altos drop h"),
  )
  expect last_reply([marked]) == last_reply([plain])
}

fn unclear_capital(letter: Str) -> Text {
  "Is \"{letter}\" a sound or a class? Type a sound in small letters, and a class by its name.\n"
}

test "no capital letter is taken for a sound, wherever it stands" {
  frame = each(
    "drop _",
    "Altos:drop \"_\".",
    "drop e,_,k!",
    "drop s+_+t # X",
    "drop h before[_+t]or[s+Z]",
    "drop h before [s+_]",
    "turn e into _?",
    "insert\t_\tat the end",
    "drop h before _ nasal",
  )
  others: List<Text> = ["c", "q", "é"]
  for letter in phonetics.typed.keys() + others {
    capital = unicode.upper(letter)
    var session = Session()
    expect session.reply(frame.replace("_", capital)) == unclear_capital(capital)
    expect session == Session()
  }
}

test "capitals change nothing in a longer word, and are refused in a word of one letter" (
  drawn: Dense,
) {
  line = describe(drawn.change())
  words = line.replace("+", " + ").replace("[", "[ ").replace("]", " ]").words().list()
  for at, word in words {
    capitals = word.upper_ascii()
    reply = last_reply(["{words[..at].join(" ")} {capitals} {words[at + 1..].join(" ")}"])
    expect reply
      == if word.size == 1 and word[0].is_letter() {
        unclear_capital(capitals)
      } else {
        last_reply([line])
      }
  }
}

expect heard("drop a.i") == "drop every a and i"
expect last_reply(["history N"]) == last_reply(["history n"])

// The first thing that the reply quotes, after any list of what was expected.
fn word_at_fault(line: Str) -> Text {
  reply = last_reply([line])
  (reply.cut_text("but found").1 else reply).split('"').get(1) else panic("nothing is quoted")
}

test word_at_fault {
  // A period is kept before a digit, unless it begins the line.
  "drop h.5"               => "h.5"
  " .5"                    => ".5"
  "..5"                    => "5"
  // A capital is found in any part of a word, even if it has no small letter.
  "drop N.5"               => "N"
  "drop k]N"               => "N"
  "drop ℂ"                 => "ℂ"
  // A comma is a word, so this "!" doesn't end the direction.
  "drop h!,"               => "!"
  // The verb needs a space after it.
  "drop+h"                 => "drop+h"
  // A stray bracket is quoted with the word that's inside it, if the line opens one at all.
  "drop [x+ai"             => "[x"
  "drop k, [s+p"           => "[s"
  "drop h before [+nasal]" => "[+"
  "drop [s+p] k ]"         => "k]"
  "drop [s+p] k]t"         => "k]"
  "drop [ ]"               => "[]"
  "drop [[s+p]]"           => "["
  "drop ] [s+p]"           => "]"
  "drop s+p ]"             => "]"
  "drop k]t"               => "k]t"
  // The brackets round a run are dropped even if it's misspelled.
  "drop [x+ai]"            => "ai"
  // A sigma's small letter depends on what's beside it in the line.
  "ΟΔΟΣ"                   => "οδος"
  "ΟΔΟΣ:Α"                 => "οδοσ"
}

test "brackets round a whole run change nothing, and any others are refused" {
  line = each(
    "turn unstressed [a+u], o and [high vowel+n+a] into [t+s] after i or a [vowel+velar nasal]",
    "drop [s+voiceless stops] and labial and [velar stop+u] between [a+i] a k and [k+a] or vowels",
    "insert [a+y] at the start before [s+p] [s+t] or at the end",
  )
  marked = line.replace("+", " + ").replace(",", " ,").words().list()
  words = marked.map(word => "{word.trim_prefix("[").trim_suffix("]")}")
  plain = direction(words.join(" "))
  expect direction(line) == plain

  for first in 1..words.size {
    for end in first + 1..=words.size {
      inside = marked[first..end].join(" ")
      is_whole_run = inside.starts_with("[") and inside.ends_with("]") and inside.count("[") == 1
      for space in ["", " "] {
        bracketed = "[{space}{words[first..end].join(" ")}{space}]"
        typed = "{words[..first].join(" ")} {bracketed} {words[end..].join(" ")}"
        if is_whole_run {
          expect direction(typed) == plain
        } else {
          expect direction(typed) fails Unclear { .. }
        }
      }
    }
  }
}

test "brackets that don't pair off round one run are refused" {
  list = each(
    "[s+p",
    "s+p]",
    "]s+p[",
    "[[s+p]]",
    "[s]+[p]",
    "[s+[p+t]]",
    "[s+p]+[t+k]",
    "[] s+p",
    "[s+]",
    "[+nasal]",
    "[s+voiceless] [stop+u]",
    "(s+p)",
  )
  expect direction("drop {list}") fails Unclear { .. }
}

expect heard("drop [k]").ends_with("but found \"[k]\".")
expect heard("drop h before[s+p][s+t],k") == "drop every h before [s+p] or [s+t] or k"

test "a linguist's marks are refused in a direction" {
  lines: List<Str> = [
    "drop e#",
    "drop e #",
    "altos: turn e: into i",
    "turn a into o:",
    "drop h before !a",
    "drop s before t?+a",
    "drop e before consonant*+i#",
    "#drop e",
    "basses: drop h!",
    "turn a+u into o? # why not: V+V* > V!",
    "history sun*",
    "score",
  ]
  expect transcript(lines) == """
    The choir doesn't know the mark "#". Say it in words.

    The choir doesn't know the mark "#". Say it in words.

    The choir doesn't know the mark ":". Say it in words.

    The choir doesn't know the mark ":". Say it in words.

    The choir doesn't know the mark "!". Say it in words.

    The choir doesn't know the mark "?". Say it in words.

    The choir doesn't know the mark "*". Say it in words.

    Year 50. You teach the basses to drop every h.
    It alters 3 words:
      dog  huro > uro  weep  yahi > yai  cold  hil > il
    Bruna complains: "They said to let the dog in. We used to have sheep!"
      Both dog and wolf are uro, so they coin goruro, "tree-wolf".
    Overheard: "A wolf is stealing Father's fish!"
      the old say    uro aba lipo dumi
      the young say  goruro aba lipo dumi
    The choir speaks 2 dialects: sopranos+altos+tenors, basses.

    Year 100. You teach the whole choir to turn every a+u into o.
    It alters 1 word:
      wind  fau > fo
    Overheard: "You hear the hill wind in the reeds."
      the old say    ne kum fau suli kelu
      the young say  ne kum fo suli kelu

    Noor recounts it for the whole choir:
      year 0  sina  the founders' word for "sun"
      Today we say sina, "sun".

    # The score: 2 directions so far.
    basses: drop every h  # year 50
    whole choir: turn every a+u into o  # year 100

    """
}

test "a word of one capital letter is refused in a direction" {
  lines: List<Str> = [
    "raise vowels before N",
    "voice s between V and V",
    "front u before C+i",
    "altos: drop s+K",
    "Basses: Turn s into SH Before k  # S",
    "score",
  ]
  expect transcript(lines) == """
    Is "N" a sound or a class? Type a sound in small letters, and a class by its name.

    Is "V" a sound or a class? Type a sound in small letters, and a class by its name.

    Is "C" a sound or a class? Type a sound in small letters, and a class by its name.

    Is "K" a sound or a class? Type a sound in small letters, and a class by its name.

    Year 50. You teach the basses to turn every s into š before k.
    It alters 2 words:
      star  eski > eški  ash  aska > aška
    Overheard: "We can see the moon and the stars."
      the old say    mi sena eski ikte
      the young say  mi sena eški ikte
    The choir speaks 2 dialects: sopranos+altos+tenors, basses.

    # The score: 1 direction so far.
    basses: turn every s into š before k  # year 50

    """
}

test "a \"+\" outside a direction is read as it always was" {
  expect transcript(["seed +5"]) == "The founders now speak the vocabulary of seed 5.\n"
  expect transcript(["history a+i"]).starts_with("\"a+i\" is no word of the whole choir.")
}
