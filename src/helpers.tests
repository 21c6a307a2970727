import ./changes { Change }
import ./directions { read_direction }
import ./phrases { Phrase }

pub fn direction(line: Str) -> Change {
  var phrase = Phrase(line)
  (read_direction(edit phrase) catch e { panic("{e.message}") }) else panic("no verb")
}
