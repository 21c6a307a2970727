// Whatever is typed into a direction has to be understood or refused, and never passed over.
import ./directions { describe }
import ./drawn { Dense }
import ./session { Session }

const addresses: List<Text> = ["", "altos: ", "Mira! Orso? *", "ASK the basses to \""]

const marks: Text = "!#$%&'()*-/:;<=>?@[\\]^_`\{|}~"

fn unknown_mark(mark: Str) -> Text {
  "The choir doesn't know the mark \"{mark}\". Say it in words.\n"
}

// Types each mark at one place after the verb, with and without a space on each side.
fn expect_marks_heeded(address: Str, before: Str, after: Str) {
  fresh = Session()
  for mark in marks.char_list().map(char => "{char}") {
    for spaced in [mark, " {mark}", "{mark} ", " {mark} "] {
      var session = copy fresh
      line = "{before}{spaced}{after}"
      reply = session.reply(address + line)
      if (mark is "!" | "?" and after == "") or (line.contains(" # ") and after != "") {
        expect reply == Session().reply(address + before)
      } else {
        expect session == fresh
        if "#:*!?".contains(mark) { expect reply == unknown_mark(mark) }
      }
    }
  }
}

test "no mark is passed over, wherever it stands in a direction" {
  address = each(addresses)
  (verb, rest) =
    each(("drop", " e"), ("Turn", " final a+u, o into e"), ("insert", " e between s and a stop"))
  for at in 0..=rest.size { expect_marks_heeded(address, verb + rest[..at], rest[at..]) }
}

test "no mark is passed over in a drawn direction" (drawn: Dense, pick: u8) {
  words = describe(drawn.change()).words().list()
  at = 1 + Int(pick) % words.size
  expect_marks_heeded("", words[..at].join(" "), words[at..].map(word => " {word}").join(""))
}
