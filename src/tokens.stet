// How a typed line becomes words. `split_line` gives the words of any line, and `split_runs` parts
// them further once the line has turned out to be a direction.
import printf
import unicode
import ./sounds { Class }

// `word` is in small letters, and safe to print. The other fields keep what that leaves out: the
// first mark between this word and the next, and the first capital that stands alone, as in "C+i".
pub data Token { word: Text, mark: Char? = none, capital: Char? = none }

// `has_hash` says whether the line has a "#", be it a comment or a mark.
pub data Line { tokens: List<Token>, has_hash: Bool }

// Words are parted by marks, and by what's ignored: spaces, double quotes and periods.
const marks = ascii_set("#:*!?")
const ignored = ascii_set(" \t\r\n\u{c}\".")
const gaps = ascii_set_where(byte => marks.has(byte) or ignored.has(byte))
const gaps_and_comma = ascii_set_where(byte => gaps.has(byte) or byte == ',')

// A sentence may end in "!" or "?", so they aren't marks there.
const closing = ascii_set_where(byte => byte is '!' | '?' or ignored.has(byte))

// A run is written with these.
const signs = ascii_set("+[]")

// No word follows a "#". One that begins no comment is a mark, as in "e#". Periods that begin the
// line are ignored, even before a digit.
pub fn split_line(line: Str) -> Line {
  claim result.has_hash == line.has('#')

  (before, after) = line.cut('#')
  text = if after is some(rest) and not is_comment(before, rest) {
    line[..before.size + 1]
  } else {
    before.trim_end_chars(closing)
  }

  Line { tokens: tokens_in(text.trim_start_chars(".")), has_hash: after is not none }
}

// A "#" begins a comment if it has a space on each side, and more text after it.
fn is_comment(before: Str, after: Str) -> Bool {
  before != before.trim_end() and after != after.trim_start() and not after.is_blank()
}

// The text is put in small letters as a whole, since a Greek sigma's depends on its neighbors. That
// changes no punctuation, so both spellings have the same words in the same order.
fn tokens_in(text: Str) -> List<Token> {
  small = unicode.lower(text)
  var tokens = List<Token>()
  for_each_word(small, (word, gap) => {
    tokens.push(Token { word: printf.replace_control_chars(word), mark: first_mark(gap) })
  })

  // Most lines have no capital to look for.
  if small == text and text.bytes.is_ascii() { return tokens }

  var at = 0
  for_each_word(text, (word, _) => {
    tokens[at].capital = lone_capital(word)
    at += 1
  })

  tokens
}

// Passes on each word, with the gap that follows it.
fn for_each_word(text: Str, visit: fn(Str, [u8])) {
  var start = gap_end(text, 0)
  while start < text.size {
    end = word_end(text, start)
    next = gap_end(text, end)
    visit(text[start..end], text.bytes[end..next])
    start = next
  }
}

// A comma is a word by itself.
fn word_end(text: Str, start: Size) -> Size {
  if text[start] == ',' { return start + 1 }
  var end = start
  loop {
    end += text.bytes[end..].find_in(gaps_and_comma) else return text.size
    if not is_point(text, end) { return end }
    end += 1
  }
}

fn gap_end(text: Str, start: Size) -> Size {
  var end = start
  while end < text.size and gaps.has(text[end]) and not is_point(text, end) { end += 1 }
  end
}

// A period before a digit is a part of its word, so that "seed .5" isn't taken for "seed 5".
fn is_point(text: Str, at: Size) -> Bool { text[at] == '.' and text.get(at + 1) is some('0'..='9') }

fn first_mark(gap: [u8]) -> Char? {
  gap.first_where(byte => marks.has(byte)).map(byte => Char(byte))
}

fn lone_capital(word: Str) -> Char? {
  for (at, char) in unicode.char_indices(word) {
    if unicode.is_upper(char) and is_break(word, at - 1) and is_break(word, at + char.utf8_size()) {
      return char
    }
  }

  none
}

// Says whether this place is outside the word, or has punctuation.
fn is_break(word: Str, at: Int) -> Bool {
  byte = word.get(at) else return true
  signs.has(byte) or byte == '.'
}

// Makes a word of each "+" from `start` on, and drops the square brackets round each whole run.
// That's only for a direction, since "+5" is a seed. Any other bracket stays with the word that's
// inside it, which nothing then understands. If none is opened, a "]" stays where it was typed.
// The new tokens have no marks or capitals, since a direction that has any is refused first.
pub fn split_runs(edit tokens: List<Token>, start: Size) {
  has_bracket = tokens[start..].any(token => token.word.has('['))
  if not has_bracket and not tokens[start..].any(token => token.word.has('+')) { return }

  for token in tokens.split_off(start) {
    var rest: Str = token.word
    while not rest.is_empty() {
      sign_at = rest.bytes.find_in(if has_bracket { signs } else { "+" }) else rest.size
      piece = rest[..max(sign_at, 1)]
      rest = rest[piece.size..]
      if has_bracket
          and edit tokens[start..].last() is some(last)
          and is_attached(last.word, piece) {
        last.word += piece
      } else {
        tokens.push(Token { word: piece })
      }
    }
  }

  if has_bracket { drop_brackets(edit tokens[start..]) }
}

// A word takes one bracket at most on each side.
fn is_attached(word: Str, piece: Str) -> Bool {
  if piece == "]" { not word.ends_with("]") } else { word == "[" and piece != "[" }
}

fn drop_brackets(edit tokens: [Token]) {
  var start: Size = 0
  for end in 1..=tokens.size {
    if tokens.get(end) is some(next) and is_one_item(tokens[end - 1].bare(), next.bare()) {
      continue
    }

    if is_bracketed_run(tokens[start..end]) {
      for at in [start, end - 1] { tokens[at] = Token { word: tokens[at].bare() } }
    }

    start = end
  }
}

fn Token.bare(self) -> Str { @word.trim_prefix("[").trim_suffix("]") }

// The item has a "+", a bracket at each end, and no others.
fn is_bracketed_run(item: [Token]) -> Bool {
  item.any(token => token.bare() == "+") and every at, token in item {
    token.word.starts_with("[") == (at == 0) and token.word.ends_with("]") == (at == item.size - 1)
  }
}

// Says whether an item of a list goes on from one word to the next: across a "+", or from a class
// in the singular to another, as in "voiced stops". Items are read by this same rule.
pub fn is_one_item(word: Str, next: Str) -> Bool {
  word == "+"
    or next == "+"
    or (Class.from_name(word) is not none and Class.named(next) is not none)
}
