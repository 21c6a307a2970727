// A linguist's shorthand, as in "e#" or "before N". A phrase's words have no marks or capitals, so
// a direction with such shorthand is refused, or it would be obeyed as something else.
import unicode
import ./phrases { Unclear }

const marks = ascii_set("#:*!?")

// Periods and quotes are ignored everywhere, so they may follow a closing "!" or "?".
const closing = ascii_set("!?.\" \t\r\n\u{c}")

const between_words = ascii_set("+[],.\" \t\r\n\u{c}")

// `typed` is all that follows the direction's verb.
pub fn refuse_shorthand(typed: Str) {
  direction = without_comment(typed).trim_end_chars(closing)
  if direction.bytes.find_in(marks) is some(at) {
    fail Unclear {
      message: "The choir doesn't know the mark \"{Char(direction[at])}\". Say it in words.",
    }
  }

  if direction.split_in(between_words).first_where(word => is_one_capital(word)) is some(letter) {
    fail Unclear {
      message: "Is \"{letter}\" a sound or a class? Type a sound in small letters, and a class by its "
        + "name.",
    }
  }
}

fn is_one_capital(word: Str) -> Bool {
  word.char_count() == 1 and word.chars.all(char => unicode.is_upper(char))
}

// Here a "#" begins a comment only with a space on each side, and more text after it.
fn without_comment(typed: Str) -> Str {
  (before, some(after)) = typed.cut('#') else return typed
  is_spaced = before != before.trim_end() and after != after.trim_start()
  if is_spaced and not after.is_blank() { before } else { typed }
}
