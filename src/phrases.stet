// A line that the conductor typed, read one word at a time.
import printf
import unicode

// Why a line wasn't understood, in words for the conductor.
pub data Unclear { message: Text }

pub type Phrase { line: Text, words: List<Text>, at: Size = 0 }

// Ignores case, most punctuation and whatever follows a #. A comma counts as a word. A point
// before a digit is kept, so that ".5" isn't taken for 5.
pub fn Phrase.new(line: Str) -> Phrase {
  words = spaced_words(unicode.lower(line)).words().map(word => printf.replace_control_chars(word))
  Phrase { line, words }
}

fn spaced_words(line: Str) -> Text {
  var text = line.cut('#').0.replace(",", " , ")
  for mark in [":", "!", "?", "\"", "*"] { text = text.replace(mark, " ") }

  without_periods(text)
}

fn without_periods(text: Str) -> Text {
  var kept = ""
  for part in text.split('.') {
    if not kept.is_empty() {
      kept.push(if part.get(0) is some('0'..='9') { '.' } else { ' ' })
    }

    kept.add(part)
  }

  kept
}

// Returns all that was typed after the words that have been read, with nothing ignored. It counts
// those as they were typed, so call it before any "+" has been split off and read.
pub fn Phrase.rest_as_typed(self) -> Str {
  var rest: Str = @line
  text = spaced_words(@line)
  for word in text.words().list()[..@at] {
    rest = rest.cut_text(word).1 else panic("each word is a part of the line")
  }

  rest
}

// Makes a word of each "+" that's still ahead. That's not for every line, since "+5" is a seed.
pub fn Phrase.split_at_plus(edit self) {
  if not @words[@at..].any(word => word.has('+')) { return }
  for word in @words.split_off(@at) {
    for part in word.replace("+", " + ").words() { @words.push(part) }
  }
}

// Drops the square brackets round each whole run that's still ahead. Any others stay in their
// words, which nothing then understands. `is_one_item` says whether two neighbors belong together.
pub fn Phrase.drop_brackets(edit self, is_one_item: fn(Str, Str) -> Bool) {
  if not @words[@at..].any(word => word.has('[')) { return }

  // Each bracket goes with the word that's inside it.
  text = @words.split_off(@at).join(" ").replace("[ ", "[").replace(" ]", "]")
  typed = text.replace("[", " [").replace("]", "] ").words().map(word => "{word}")
  bare = typed.map(word => "{word.trim_prefix("[").trim_suffix("]")}")
  var start: Size = 0
  for last in 0..bare.size {
    if bare.get(last + 1) is some(next) and is_one_item(bare[last], next) { continue }
    item = bare[start..last + 1]
    is_bracketed_run = item.has("+") and typed[start..last + 1].join(" ") == "[{item.join(" ")}]"
    @words.extend(if is_bracketed_run { item } else { typed[start..last + 1] })
    start = last + 1
  }
}

pub fn Phrase.has_comment(self) -> Bool { @line.has('#') }

pub fn Phrase.is_finished(self) -> Bool { @at >= @words.size }

// Returns a word that hasn't been read yet, or "" if the line ends before it.
pub fn Phrase.peek(self, ahead: Size = 0) -> Str {
  if @words.get(@at + ahead) is some(word) { word } else { "" }
}

// Returns the word that was read last, or "" at the start of the line.
pub fn Phrase.previous(self) -> Str {
  if @words.get(@at - 1) is some(word) { word } else { "" }
}

pub fn Phrase.advance(edit self) { @at += 1 }

// Reads the next word if it's one of these.
pub fn Phrase.accept(edit self, choices: [Str]) -> Bool {
  is_next = choices.has(@peek())
  if is_next { @advance() }
  is_next
}

pub fn Phrase.expected(self, wanted: Str) -> Unclear {
  found: Text = if @is_finished() { "the line ended" } else { "found \"{@peek()}\"" }
  Unclear { message: "Expected {wanted}, but {found}." }
}

pub fn Phrase.finish(self) {
  if not @is_finished() { fail @expected("the end of the line") }
}
