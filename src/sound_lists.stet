// Reads the sounds that a direction names, such as "p, t or s+k" and "a voiced stop".
import unicode
import ./changes { Edge, Pattern, Run, Sounds, Stress }
import ./descriptions { class_names }
import ./nouns { Item, share_nouns }
import ./phrases { Phrase, Unclear }
import ./sounds { Class, Sound, some_sound_fits }

// Reads a list such as "p t k", "p, t or s+k" or "a nasal or a voiced stop". Only single sounds may
// follow each other with no joiner, since "the vowel e" isn't a list of two.
pub fn read_list(edit phrase: Phrase, joiners: [Str]) -> List<Run> {
  claim if succeeds { result.size > 0 }

  var items: List<Item> = [read_item(edit phrase)]
  loop {
    var gap: Size = 0
    while joiners.has(phrase.peek(gap)) { gap += 1 }
    if not starts_pattern(phrase.peek(gap)) { return share_nouns(items) }
    for _ in 0..gap { phrase.advance() }
    seam = "{phrase.previous()} {phrase.peek()}"
    next = read_item(edit phrase)
    if gap == 0 and (next.run[0] is :classes(_) or items[items.size - 1].run is [.., :classes(_)]) {
      fail Unclear {
        message: "Is \"{seam}\" one thing or two? Name a sound without its class, or put a comma "
          + "between them.",
      }
    }

    items.push(next)
  }
}

const articles: List<Text> = ["an", "every", "each", "any", "all", "the"]

fn starts_pattern(word: Str) -> Bool {
  articles.has(word) or Sound.named(word) is not none or Class.named(word) is not none
}

// Where in a word the sounds of a list have to stand.
pub type Position = stress(Stress) | edge(Edge)

pub table position_named(word: Str) -> Position? {
  "stressed"   => :stress(:stressed)
  "unstressed" => :stress(:unstressed)
  "initial"    => :edge(:start)
  "final"      => :edge(:end)
  else         => none
}

// "a" is an article in "a nasal", but it's the vowel in "every a" and "e a k". In "before a k" it
// could be either, and is refused.
pub fn skip_or_refuse_article(edit phrase: Phrase) {
  next = phrase.peek(1)
  last = phrase.previous()
  is_in_list =
    articles.has(last) or position_named(last) is not none or Sound.named(last) is not none
  may_be_article = phrase.peek() == "a" and not is_in_list
  if may_be_article and Sound.named(next) is some(sound) and Class.consonant.has(sound) {
    fail Unclear {
      message: "Is \"a {next}\" one sound or two? Leave out \"a\", or put a comma or \"+\" between "
        + "them.",
    }
  }

  is_before_noun = Class.from_name(next) is not none or position_named(next) is not none
  if articles.has(phrase.peek()) or (may_be_article and is_before_noun) { phrase.advance() }
}

fn read_item(edit phrase: Phrase) -> Item {
  skip_or_refuse_article(edit phrase)
  var run: List<Pattern> = [read_pattern(edit phrase)]
  while phrase.is_inside_item() {
    phrase.advance()  // A pattern stops inside an item only at a "+".
    run.push(read_pattern(edit phrase))
  }

  Item { run, is_plural: is_plural(phrase.previous()) }
}

fn is_plural(word: Str) -> Bool { Class.named(word) is some(class) and word != class.name }

fn read_pattern(edit phrase: Phrase) -> Pattern {
  if Sound.named(phrase.peek()) is some(sound) {
    phrase.advance()
    return :sound(sound)
  }

  var classes = List<Class>()
  while Class.named(phrase.peek()) is some(class) {
    classes.push(class)
    phrase.advance()
    if not phrase.is_inside_item() { break }
  }

  if classes.is_empty() {
    fail with_hint(phrase.expected("a sound or a class (\"sounds\" lists them)"), phrase.peek())
  }

  if not some_sound_fits(classes) {
    fail Unclear { message: "The choir has no such sound as a {class_names(classes)}." }
  }

  :classes(classes)
}

// Reads a sound, or a run of sounds with no classes.
pub fn read_sounds(edit phrase: Phrase, wanted: Str) -> Sounds {
  skip_or_refuse_article(edit phrase)
  var sounds = List<Sound>()
  loop {
    sound = Sound.named(phrase.peek()) else fail with_hint(phrase.expected(wanted), phrase.peek())
    sounds.push(sound)
    phrase.advance()
    if not phrase.accept(["+"]) { return sounds }
  }
}

// `found` stands where a sound was expected. If it's short, it may be sounds that are run together.
pub fn with_hint(refusal: Unclear, found: Str) -> Unclear {
  is_short_word = 2 <= found.char_count() <= 3 and found.chars.all(char => unicode.is_letter(char))
  if not is_short_word { return refusal }
  Unclear { message: "{refusal.message}\nJoin sounds with \"+\", as in a+i." }
}
