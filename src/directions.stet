// Reads a sound change in English, such as "raise every vowel before a nasal".
import ./changes { Action, Change, Side, Sounds, Stress, Verb }
import ./descriptions { noun }
import ./phrases { Phrase, Unclear }
import ./sound_lists { read_list, read_sounds, skip_article, with_hint }

// Reads the rest of the phrase as a direction. Returns none if it doesn't begin with a verb.
pub fn read_direction(edit phrase: Phrase) -> Change? {
  verb = copy phrase.peek()
  shift = Verb.from_name(verb)
  if shift is none and verb is not "drop" | "delete" | "turn" | "change" | "swap" | "insert" {
    return none
  }

  phrase.begin_direction()
  if verb == "insert" { return read_insertion(edit phrase) }

  skip_article(edit phrase)
  var stress: Stress? = none, left = Side {}, right = Side {}
  loop {
    match phrase.peek() {
      "stressed" | "unstressed" if stress is none => stress = Stress.from_name(phrase.peek())
      "initial" => left.or_edge = true
      "final" => right.or_edge = true
      else => break
    }

    phrase.advance()
  }

  targets = read_list(edit phrase, ["and", "or", ","])
  if verb == "swap" and targets.any(run => run.size != 2) {
    fail Unclear { message: "A swap takes a run of two, as in \"swap s+k\"." }
  }

  if stress is some(kind) and targets.first_where(run => not run[0].has_vowel()) is some(target) {
    fail Unclear {
      message: "The choir has no such sound as \"{kind.name} {noun(target)}\". Only a vowel is "
        + "stressed or unstressed.",
    }
  }

  action: Action = match (shift, verb) {
    (some(known), _) => :shift(known)
    (none, "drop" | "delete") => :drop
    (none, "swap") => :swap
    else => :turn_into(read_replacement(edit phrase))
  }

  var change = Change { action, targets, stress, left, right }
  while not phrase.is_finished() { read_condition(edit phrase, edit change) }
  change
}

fn read_insertion(edit phrase: Phrase) -> Change {
  var change = Change { action: :insert(read_sounds(edit phrase, "a sound to insert")) }
  while not phrase.is_finished() { read_condition(edit phrase, edit change) }
  if change.left.is_free() and change.right.is_free() {
    fail Unclear { message: "Say where, as in \"insert e at the start\"." }
  }

  change
}

fn read_replacement(edit phrase: Phrase) -> Sounds {
  if not phrase.accept(["into", "to"]) { fail phrase.expected("\"into\" and a sound") }
  read_sounds(edit phrase, "one sound to turn it into")
}

fn read_condition(edit phrase: Phrase, edit change: Change) {
  _ = phrase.accept([","])
  _ = phrase.accept(["and"])
  if phrase.accept(["after"]) {
    restrict(edit change.left, read_side(edit phrase, "start"))
  } else if phrase.accept(["before"]) {
    restrict(edit change.right, read_side(edit phrase, "end"))
  } else if phrase.accept(["between"]) {
    _ = phrase.accept(["two"])
    left = Side { runs: read_list(edit phrase, ["or", ","]) }
    right = if phrase.accept(["and"]) {
      Side { runs: read_list(edit phrase, ["or", ","]) }
    } else {
      left
    }

    restrict(edit change.left, left)
    restrict(edit change.right, right)
  } else if phrase.accept(["at"]) {
    edit side = if read_edge(edit phrase) == "start" { change.left } else { change.right }
    restrict(edit side, Side { or_edge: true })
  } else if not phrase.accept(["everywhere"]) {
    fail phrase.expected("\"before\", \"after\", \"between\", \"at the start\" or \"at the end\"")
  }
}

fn restrict(edit side: Side, take condition: Side) {
  if not side.is_free() {
    fail Unclear {
      message: "That puts two conditions on the same side of the sound. Join them with \"or\", as "
        + "in \"before a stop or a nasal or at the end\", or give two directions.",
    }
  }

  side = condition
}

// Reads what follows "after" or "before". `edge` is the edge of the word that's on that side.
fn read_side(edit phrase: Phrase, edge: Str) -> Side {
  runs = read_list(edit phrase, ["and", "or", ","])
  or_edge = phrase.accept(["or"])
  if or_edge and not (phrase.accept(["at"]) and read_edge(edit phrase) == edge) {
    refusal = Unclear {
      message: "After that \"or\", expected a sound, a class or \"at the {edge}\".",
    }

    fail if phrase.previous() == "or" { with_hint(refusal, phrase.peek()) } else { refusal }
  }

  Side { runs, or_edge }
}

// Reads what follows "at", and returns "start" or "end".
fn read_edge(edit phrase: Phrase) -> Text {
  _ = phrase.accept(["the"])
  is_start = phrase.accept(["start", "beginning"])
  if not is_start and not phrase.accept(["end"]) { fail phrase.expected("\"start\" or \"end\"") }
  if phrase.accept(["of"]) {
    _ = phrase.accept(["a", "the", "every"])
    if not phrase.accept(["word", "words"]) { fail phrase.expected("\"a word\"") }
  }

  if is_start { "start" } else { "end" }
}
