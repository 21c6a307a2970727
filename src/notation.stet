// A linguist's shorthand, as in "e#" or "e:". A phrase's words leave it out, so a direction that
// has any is refused, or it would be obeyed as something else.
import ./phrases { Unclear }

const marks = ascii_set("#:*!?")

// Periods and quotes are ignored everywhere, so they may follow a closing "!" or "?".
const closing = ascii_set("!?.\" \t\r\n\u{c}")

// `typed` is all that follows the direction's verb.
pub fn refuse_shorthand(typed: Str) {
  direction = without_comment(typed).trim_end_chars(closing)
  if direction.bytes.find_in(marks) is some(at) {
    fail Unclear {
      message: "The choir doesn't know the mark \"{Char(direction[at])}\". Say it in words.",
    }
  }
}

// Here a "#" begins a comment only with a space on each side, and more text after it.
fn without_comment(typed: Str) -> Str {
  (before, some(after)) = typed.cut('#') else return typed
  is_spaced = before != before.trim_end() and after != after.trim_start()
  if is_spaced and not after.is_blank() { before } else { typed }
}
