// A line that the conductor typed, read one word at a time. tokens.stet says what its words are.
import ./tokens { Line, Token, is_one_item, split_line, split_runs }

// Why a line wasn't understood, in words for the conductor.
pub data Unclear { message: Text }

pub type Phrase { tokens: List<Token>, pub readonly has_hash: Bool, at: Size = 0 }

pub fn Phrase.new(line: Str) -> Phrase {
  Line { tokens, has_hash } = split_line(line)
  Phrase { tokens, has_hash }
}

pub fn Phrase.is_finished(self) -> Bool { @at >= @tokens.size }

// Returns a word that hasn't been read yet, or "" if the line ends before it.
pub fn Phrase.peek(self, ahead: Size = 0) -> Str {
  if @tokens.get(@at + ahead) is some(token) { token.word } else { "" }
}

// Returns the word that was read last, or "" at the start of the line.
pub fn Phrase.previous(self) -> Str {
  if @tokens.get(@at - 1) is some(token) { token.word } else { "" }
}

pub fn Phrase.advance(edit self) { @at += 1 }

// Reads the next word, whatever it is. `wanted` says what should be there, in case the line ends.
pub fn Phrase.read_word(edit self, wanted: Str) -> Text {
  if @is_finished() { fail @expected(wanted) }
  word = copy @peek()
  @advance()
  word
}

// Reads the next word if it's one of these.
pub fn Phrase.accept(edit self, choices: [Str]) -> Bool {
  is_next = choices.has(@peek())
  if is_next { @advance() }
  is_next
}

// Says whether the next word belongs to the same item of a list as the one that was read last.
pub fn Phrase.is_inside_item(self) -> Bool { is_one_item(@previous(), @peek()) }

// Reads the next word as a direction's verb, and has the rest split as a direction is. Until here,
// marks and capitals were ignored. From here on they're refused as a linguist's shorthand, or "e#"
// and "before N" would be obeyed as something else.
pub fn Phrase.begin_direction(edit self) {
  refuse_shorthand(@tokens[@at..])
  @advance()
  split_runs(edit @tokens, @at)
}

fn refuse_shorthand(direction: [Token]) {
  if direction.first_where(token => token.mark is not none)?.mark is some(mark) {
    fail Unclear { message: "The choir doesn't know the mark \"{mark}\". Say it in words." }
  }

  if direction.first_where(token => token.capital is not none)?.capital is some(letter) {
    fail Unclear {
      message: "Is \"{letter}\" a sound or a class? Type a sound in small letters, and a class by its "
        + "name.",
    }
  }
}

pub fn Phrase.expected(self, wanted: Str) -> Unclear {
  found: Text = if @is_finished() { "the line ended" } else { "found \"{@peek()}\"" }
  Unclear { message: "Expected {wanted}, but {found}." }
}

pub fn Phrase.finish(self) {
  if not @is_finished() { fail @expected("the end of the line") }
}
