// Sound changes in English, such as "raise every vowel before a nasal": reading them, and writing
// them so that they can be read again.
import unicode
import ./changes { Action, Change, Classes, Pattern, Run, Side, Sounds, Stress, Verb }
import ./phrases { Phrase, Unclear }
import ./sounds { Class, Sound }

// Reads the rest of the phrase as a direction. Returns none if it doesn't begin with a verb.
pub fn read_direction(edit phrase: Phrase) -> Change? {
  verb = copy phrase.peek()
  shift = Verb.from_name(verb)
  if shift is none and verb is not "drop" | "delete" | "turn" | "change" | "swap" | "insert" {
    return none
  }

  phrase.begin_direction()
  if verb == "insert" { return read_insertion(edit phrase) }

  skip_article(edit phrase)
  var stress: Stress? = none, left = Side {}, right = Side {}
  loop {
    match phrase.peek() {
      "stressed" | "unstressed" if stress is none => stress = Stress.from_name(phrase.peek())
      "initial" => left.or_edge = true
      "final" => right.or_edge = true
      else => break
    }

    phrase.advance()
  }

  targets = read_list(edit phrase, ["and", "or", ","])
  if verb == "swap" and targets.any(run => run.size != 2) {
    fail Unclear { message: "A swap takes a run of two, as in \"swap s+k\"." }
  }

  if stress is some(kind) and targets.first_where(run => not run[0].has_vowel()) is some(target) {
    fail Unclear {
      message: "The choir has no such sound as \"{kind.name} {noun(target)}\". Only a vowel is "
        + "stressed or unstressed.",
    }
  }

  action: Action = match (shift, verb) {
    (some(known), _) => :shift(known)
    (none, "drop" | "delete") => :drop
    (none, "swap") => :swap
    else => :turn_into(read_replacement(edit phrase))
  }

  var change = Change { action, targets, stress, left, right }
  while not phrase.is_finished() { read_condition(edit phrase, edit change) }
  change
}

fn read_insertion(edit phrase: Phrase) -> Change {
  var change = Change { action: :insert(read_sounds(edit phrase, "a sound to insert")) }
  while not phrase.is_finished() { read_condition(edit phrase, edit change) }
  if change.left.is_free() and change.right.is_free() {
    fail Unclear { message: "Say where, as in \"insert e at the start\"." }
  }

  change
}

fn read_replacement(edit phrase: Phrase) -> Sounds {
  if not phrase.accept(["into", "to"]) { fail phrase.expected("\"into\" and a sound") }
  read_sounds(edit phrase, "one sound to turn it into")
}

// Reads a sound, or a run of sounds with no classes.
fn read_sounds(edit phrase: Phrase, wanted: Str) -> Sounds {
  skip_article(edit phrase)
  var sounds = List<Sound>()
  loop {
    sound = Sound.named(phrase.peek()) else fail with_hint(phrase.expected(wanted), phrase.peek())
    sounds.push(sound)
    phrase.advance()
    if not phrase.accept(["+"]) { return sounds }
  }
}

// `found` stands where a sound was expected. If it's short, it may be sounds that are run together.
fn with_hint(refusal: Unclear, found: Str) -> Unclear {
  is_short_word = 2 <= found.char_count() <= 3 and found.chars.all(char => unicode.is_letter(char))
  if not is_short_word { return refusal }
  Unclear { message: "{refusal.message}\nJoin sounds with \"+\", as in a+i." }
}

fn read_condition(edit phrase: Phrase, edit change: Change) {
  _ = phrase.accept([","])
  _ = phrase.accept(["and"])
  if phrase.accept(["after"]) {
    restrict(edit change.left, read_side(edit phrase, "start"))
  } else if phrase.accept(["before"]) {
    restrict(edit change.right, read_side(edit phrase, "end"))
  } else if phrase.accept(["between"]) {
    _ = phrase.accept(["two"])
    left = Side { runs: read_list(edit phrase, ["or", ","]) }
    right = if phrase.accept(["and"]) {
      Side { runs: read_list(edit phrase, ["or", ","]) }
    } else {
      left
    }

    restrict(edit change.left, left)
    restrict(edit change.right, right)
  } else if phrase.accept(["at"]) {
    edit side = if read_edge(edit phrase) == "start" { change.left } else { change.right }
    restrict(edit side, Side { or_edge: true })
  } else if not phrase.accept(["everywhere"]) {
    fail phrase.expected("\"before\", \"after\", \"between\", \"at the start\" or \"at the end\"")
  }
}

fn restrict(edit side: Side, take condition: Side) {
  if not side.is_free() {
    fail Unclear {
      message: "That puts two conditions on the same side of the sound. Join them with \"or\", as "
        + "in \"before a stop or a nasal or at the end\", or give two directions.",
    }
  }

  side = condition
}

// Reads what follows "after" or "before". `edge` is the edge of the word that's on that side.
fn read_side(edit phrase: Phrase, edge: Str) -> Side {
  runs = read_list(edit phrase, ["and", "or", ","])
  or_edge = phrase.accept(["or"])
  if or_edge and not (phrase.accept(["at"]) and read_edge(edit phrase) == edge) {
    refusal = Unclear {
      message: "After that \"or\", expected a sound, a class or \"at the {edge}\".",
    }

    fail if phrase.previous() == "or" { with_hint(refusal, phrase.peek()) } else { refusal }
  }

  Side { runs, or_edge }
}

// Reads what follows "at", and returns "start" or "end".
fn read_edge(edit phrase: Phrase) -> Text {
  _ = phrase.accept(["the"])
  is_start = phrase.accept(["start", "beginning"])
  if not is_start and not phrase.accept(["end"]) { fail phrase.expected("\"start\" or \"end\"") }
  if phrase.accept(["of"]) {
    _ = phrase.accept(["a", "the", "every"])
    if not phrase.accept(["word", "words"]) { fail phrase.expected("\"a word\"") }
  }

  if is_start { "start" } else { "end" }
}

// An item of a list, as it was typed.
type Item { run: Run, is_plural: Bool = false }

// Reads a list such as "p t k", "p, t or s+k" or "a nasal or a voiced stop". Only single sounds may
// follow each other with no joiner, since "the vowel e" isn't a list of two.
fn read_list(edit phrase: Phrase, joiners: [Str]) -> List<Run> {
  claim if succeeds { result.size > 0 }

  var items: List<Item> = [read_item(edit phrase)]
  loop {
    var gap: Size = 0
    while joiners.has(phrase.peek(gap)) { gap += 1 }
    if not starts_pattern(phrase.peek(gap)) { return share_nouns(items) }
    for _ in 0..gap { phrase.advance() }
    seam = "{phrase.previous()} {phrase.peek()}"
    next = read_item(edit phrase)
    if gap == 0 and (next.run[0] is :classes(_) or items[items.size - 1].run is [.., :classes(_)]) {
      fail Unclear {
        message: "Is \"{seam}\" one thing or two? Name a sound without its class, or put a comma "
          + "between them.",
      }
    }

    items.push(next)
  }
}

// Works from the right, so that "stop" reaches both the others in "labial, dental or velar stop".
fn share_nouns(items: [Item]) -> List<Run> {
  claim result.size == items.size

  var runs = items.map(item => item.run)
  for at in reverse 1..runs.size {
    [:classes(own)] = items[at - 1].run else continue
    if not items[at - 1].is_plural and borrowed(own, runs[at]) is some(class) {
      runs[at - 1] = [:classes(own + [class])]
    }
  }

  runs
}

// The word that an item in the singular borrows from the next, if it borrows one. A run of several
// sounds neither borrows nor lends.
fn borrowed(own: Classes, next: Run) -> Class? {
  [:classes([_, .., last])] = next else return none
  borrows =
    own[own.size - 1].is_describing() and not own.has(last) and some_sound_fits(own + [last])
  if borrows { last } else { none }
}

fn some_sound_fits(classes: [Class]) -> Bool {
  Sound.all.any(sound => classes.all(class => class.has(sound)))
}

const articles: List<Text> = ["an", "every", "each", "any", "all", "the"]

fn starts_pattern(word: Str) -> Bool {
  articles.has(word) or Sound.named(word) is not none or Class.named(word) is not none
}

fn is_position(word: Str) -> Bool { word is "stressed" | "unstressed" | "initial" | "final" }

// "a" is an article in "a nasal", but it's the vowel in "every a" and "e a k". In "before a k" it
// could be either.
fn skip_article(edit phrase: Phrase) {
  next = phrase.peek(1)
  last = phrase.previous()
  is_in_list = articles.has(last) or is_position(last) or Sound.named(last) is not none
  may_be_article = phrase.peek() == "a" and not is_in_list
  if may_be_article and Sound.named(next) is some(sound) and Class.consonant.has(sound) {
    fail Unclear {
      message: "Is \"a {next}\" one sound or two? Leave out \"a\", or put a comma or \"+\" between "
        + "them.",
    }
  }

  is_before_noun = Class.from_name(next) is not none or is_position(next)
  if articles.has(phrase.peek()) or (may_be_article and is_before_noun) { phrase.advance() }
}

fn read_item(edit phrase: Phrase) -> Item {
  skip_article(edit phrase)
  var run: List<Pattern> = [read_pattern(edit phrase)]
  while phrase.is_inside_item() {
    phrase.advance()  // A pattern stops inside an item only at a "+".
    run.push(read_pattern(edit phrase))
  }

  Item { run, is_plural: is_plural(phrase.previous()) }
}

fn is_plural(word: Str) -> Bool { Class.named(word) is some(class) and word != class.name }

fn read_pattern(edit phrase: Phrase) -> Pattern {
  if Sound.named(phrase.peek()) is some(sound) {
    phrase.advance()
    return :sound(sound)
  }

  var classes = List<Class>()
  while Class.named(phrase.peek()) is some(class) {
    classes.push(class)
    phrase.advance()
    if not phrase.is_inside_item() { break }
  }

  if classes.is_empty() {
    fail with_hint(phrase.expected("a sound or a class (\"sounds\" lists them)"), phrase.peek())
  }

  if not some_sound_fits(classes) {
    fail Unclear { message: "The choir has no such sound as a {class_names(classes)}." }
  }

  :classes(classes)
}

pub fn describe(change: Change) -> Text {
  stress: Text = if change.stress is some(kind) { "{kind.name} " } else { "" }
  targets = "every {stress}{listed_nouns(change.targets).join(" and ")}"
  command = match change.action {
    :shift(verb) => "{verb.name} {targets}"
    :turn_into(sounds) => "turn {targets} into {joined(sounds)}"
    :drop => "drop {targets}"
    :swap => "swap {targets}"
    :insert(sounds) => "insert {joined(sounds)}"
  }

  command + describe_sides(change.left, change.right)
}

fn describe_sides(left: Side, right: Side) -> Text {
  if left.or_edge or right.or_edge or left.is_free() or right.is_free() {
    return describe_side(left, "after", "start") + describe_side(right, "before", "end")
  }

  if left == right and left.runs is [[:classes(classes)]] {
    return " between {class_names(classes)}s"
  }

  " between {alternatives(left)} and {alternatives(right)}"
}

fn describe_side(side: Side, preposition: Str, edge: Str) -> Text {
  if side.is_free() { return "" }
  if side.runs.is_empty() { return " at the {edge}" }
  " {preposition} {alternatives(side)}" + if side.or_edge { " or at the {edge}" } else { "" }
}

fn alternatives(side: Side) -> Text {
  var nouns = listed_nouns(side.runs)
  for at, run in side.runs {
    if run[0] is :classes(_) { nouns[at] = "a {nouns[at]}" }
  }

  nouns.join(" or ")
}

// Beside a single sound or class, a run is put in brackets, since "s+p or t" could pass for sp or
// st.
fn listed_nouns(list: [Run]) -> List<Text> {
  has_single = list.any(run => run.size == 1)
  kept_apart(list).map(run => if has_single and run.size > 1 { "[{noun(run)}]" } else { noun(run) })
}

// Puts "vowel" or "consonant" after each item that would otherwise be read back as borrowing.
fn kept_apart(list: [Run]) -> List<Run> {
  var runs = copy list
  for at in reverse 1..runs.size {
    [:classes(own)] = list[at - 1] else continue
    if borrowed(own, runs[at]) is not none {
      kind: Class = if list[at - 1][0].has_vowel() { :vowel } else { :consonant }
      runs[at - 1] = [:classes(own + [kind])]
    }
  }

  runs
}

fn noun(run: Run) -> Text { run.map(pattern => pattern_name(pattern)).join("+") }

fn joined(sounds: Sounds) -> Text { sounds.map(sound => sound.letter).join("+") }

fn pattern_name(pattern: Pattern) -> Text {
  match pattern {
    :sound(sound) => sound.letter
    :classes(classes) => class_names(classes)
  }
}

fn class_names(classes: [Class]) -> Text { classes.map(class => class.name).join(" ") }
