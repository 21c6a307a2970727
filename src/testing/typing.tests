// Types lines into the program, for the tests.
import ../changes { Change }
import ../descriptions { describe }
import ../directions { read_direction }
import ../phrases { Phrase, Unclear }
import ../session { Session }

// Plays the lines into a fresh start. Like the program, it reads none after "quit".
fn replies(lines: [Str]) -> List<Text> {
  var session = Session()
  lines.filter_map(line => if session.is_over { none } else { some(session.reply(line)) })
}

pub fn last_reply(lines: [Str]) -> Text { replies(lines).last() else panic("no lines") }

// The replies as they're printed, one after another. A comment gets none.
pub fn transcript(lines: [Str]) -> Text {
  replies(lines).filter(reply => not reply.is_empty()).join("\n")
}

// Reads a direction that has no address, and fails if it's refused.
pub fn direction(line: Str) -> Change {
  var phrase = Phrase(line)
  read_direction(edit phrase) else fail Unclear { message: "no verb" }
}

// How a direction was understood, or why it wasn't.
pub fn heard(line: Str) -> Text {
  describe(direction(line)) catch e { e.message }
}
