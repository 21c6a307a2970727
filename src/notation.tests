// Whatever is typed into a direction has to be understood or refused, and never passed over.
import ./directions { describe }
import ./drawn { Dense }
import ./session { Session }

const addresses: List<Text> = ["", "altos: ", "Mira! Orso? *", "ASK the basses to \""]

const punctuation: Text = "!#$%&'()*-/:;<=>?@[\\]^_`\{|}~"

fn unknown_mark(mark: Str) -> Text {
  "The choir doesn't know the mark \"{mark}\". Say it in words.\n"
}

// Types each mark at one place after the verb, with and without a space on each side.
fn expect_marks_heeded(address: Str, before: Str, after: Str) {
  fresh = Session()
  for mark in punctuation.char_list().map(char => "{char}") {
    for spaced in [mark, " {mark}", "{mark} ", " {mark} "] {
      var session = copy fresh
      line = "{before}{spaced}{after}"
      reply = session.reply(address + line)
      if (mark is "!" | "?" and after == "") or (line.contains(" # ") and after != "") {
        expect reply == Session().reply(address + before)
      } else {
        expect session == fresh
        if "#:*!?".contains(mark) { expect reply == unknown_mark(mark) }
      }
    }
  }
}

test "no mark is passed over, wherever it stands in a direction" {
  address = each(addresses)
  (verb, rest) =
    each(("drop", " e"), ("Turn", " final a+u, o into e"), ("insert", " e between s and a stop"))
  for at in 0..=rest.size { expect_marks_heeded(address, verb + rest[..at], rest[at..]) }
}

test "no mark is passed over in a drawn direction" (drawn: Dense, pick: u8) {
  words = describe(drawn.change()).words().list()
  at = 1 + Int(pick) % words.size
  expect_marks_heeded("", words[..at].join(" "), words[at..].map(word => " {word}").join(""))
}

fn reply_to(line: Str) -> Text { Session().reply(line) }

test "a direction may end in \"!\" or \"?\", and then in a comment that holds anything" {
  end = each("", "!", "?!", " ! ?", "!\"", "?.")
  comment = each("", " ", " # #", "\t#\tV: *a!", "  # year 50")
  expect reply_to("drop h{end}{comment}") == reply_to("drop h")
}

test "the first mark is named" {
  (line, mark) = each(
    ("drop h #  ", "#"),
    ("drop h ## why", "#"),
    ("drop h# why # not", "#"),
    ("drop h: # why", ":"),
    ("drop h?*", "?"),
    ("drop *h before !a?", "*"),
  )
  expect reply_to(line) == unknown_mark(mark)
}

test "marks are ignored in a request, and before a direction's verb" {
  (marked, plain) = each(
    ("history: sun*#why", "history sun"),
    ("seed 7#", "seed 7"),
    ("#drop e#", ""),
    ("altos#drop e", "altos"),
    ("*altos*:drop h", "altos drop h"),
    ("AS\u{212a} altos: to: drop h", "altos drop h"),
  )
  expect reply_to(marked) == reply_to(plain)
}
