// Reads a sound change in English, such as "raise every vowel before a nasal".
import ./changes { Action, Change, Edge, Run, Side, Stress, Verb }
import ./descriptions { noun }
import ./phrases { Phrase, Unclear }
import ./sound_lists { position_named, read_list, read_sounds, skip_or_refuse_article, with_hint }

// What a direction's first word asks for.
type Command = shift(Verb) | drop | turn | swap | insert

fn command_named(word: Str) -> Command? {
  match word {
    "drop" | "delete" => :drop
    "turn" | "change" => :turn
    "swap" => :swap
    "insert" => :insert
    else => :shift(try Verb.from_name(word))
  }
}

// Reads the rest of the phrase as a direction. Returns none if it doesn't begin with a verb.
pub fn read_direction(edit phrase: Phrase) -> Change? {
  command = try command_named(phrase.peek())
  phrase.begin_direction()
  match command {
    :shift(verb) => read_conditions(edit phrase, read_subject(edit phrase).undergoing(:shift(verb)))
    :drop => read_conditions(edit phrase, read_subject(edit phrase).undergoing(:drop))
    :turn => read_turn(edit phrase)
    :swap => read_swap(edit phrase)
    :insert => read_insertion(edit phrase)
  }
}

fn read_turn(edit phrase: Phrase) -> Change {
  subject = read_subject(edit phrase)
  if not phrase.accept(["into", "to"]) { fail phrase.expected("\"into\" and a sound") }
  sounds = read_sounds(edit phrase, "one sound to turn it into")
  read_conditions(edit phrase, subject.undergoing(:turn_into(sounds)))
}

fn read_swap(edit phrase: Phrase) -> Change {
  subject = read_subject(edit phrase, only_pairs: true)
  read_conditions(edit phrase, subject.undergoing(:swap))
}

fn read_insertion(edit phrase: Phrase) -> Change {
  sounds = read_sounds(edit phrase, "a sound to insert")
  change = read_conditions(edit phrase, Change { action: :insert(sounds) })
  if change.left.is_free() and change.right.is_free() {
    fail Unclear { message: "Say where, as in \"insert e at the start\"." }
  }

  change
}

// The sounds that a direction changes, as in "every unstressed final vowel".
type Subject { targets: List<Run>, stress: Stress?, left: Side, right: Side }

fn Subject.undergoing(take self, take action: Action) -> Change {
  Subject { targets, stress, left, right } = take self
  Change { action, targets, stress, left, right }
}

fn read_subject(edit phrase: Phrase, only_pairs: Bool = false) -> Subject {
  skip_or_refuse_article(edit phrase)
  var stress: Stress? = none, left = Side {}, right = Side {}
  while position_named(phrase.peek()) is some(position) {
    match position {
      :stress(_) if stress is not none => break
      :stress(kind) => stress = kind
      :edge(:start) => left.or_edge = true
      :edge(:end) => right.or_edge = true
    }

    phrase.advance()
  }

  targets = read_list(edit phrase, ["and", "or", ","])
  if only_pairs and targets.any(run => run.size != 2) {
    fail Unclear { message: "A swap takes a run of two, as in \"swap s+k\"." }
  }

  if stress is some(kind) and targets.first_where(run => not run[0].has_vowel()) is some(target) {
    fail Unclear {
      message: "The choir has no such sound as \"{kind.name} {noun(target)}\". Only a vowel is "
        + "stressed or unstressed.",
    }
  }

  Subject { targets, stress, left, right }
}

// Adds to the change each condition in the rest of the phrase.
fn read_conditions(edit phrase: Phrase, take change: Change) -> Change {
  var restricted = change
  while not phrase.is_finished() { read_condition(edit phrase, edit restricted) }
  restricted
}

fn read_condition(edit phrase: Phrase, edit change: Change) {
  _ = phrase.accept([","])
  _ = phrase.accept(["and"])
  if phrase.accept(["after"]) {
    restrict(edit change.left, read_side(edit phrase, :start))
  } else if phrase.accept(["before"]) {
    restrict(edit change.right, read_side(edit phrase, :end))
  } else if phrase.accept(["between"]) {
    _ = phrase.accept(["two"])
    left = Side { runs: read_list(edit phrase, ["or", ","]) }
    right = if phrase.accept(["and"]) {
      Side { runs: read_list(edit phrase, ["or", ","]) }
    } else {
      left
    }

    restrict(edit change.left, left)
    restrict(edit change.right, right)
  } else if phrase.accept(["at"]) {
    match read_edge(edit phrase) {
      :start => restrict(edit change.left, Side { or_edge: true })
      :end => restrict(edit change.right, Side { or_edge: true })
    }
  } else if not phrase.accept(["everywhere"]) {
    fail phrase.expected("\"before\", \"after\", \"between\", \"at the start\" or \"at the end\"")
  }
}

fn restrict(edit side: Side, take condition: Side) {
  if not side.is_free() {
    fail Unclear {
      message: "That puts two conditions on the same side of the sound. Join them with \"or\", as "
        + "in \"before a stop or a nasal or at the end\", or give two directions.",
    }
  }

  side = condition
}

// Reads what follows "after" or "before". `edge` is the edge of the word that's on that side.
fn read_side(edit phrase: Phrase, edge: Edge) -> Side {
  runs = read_list(edit phrase, ["and", "or", ","])
  if not phrase.accept(["or"]) { return Side { runs } }
  if not phrase.accept(["at"]) { fail with_hint(unclear_after_or(edge), phrase.peek()) }
  if read_edge(edit phrase) != edge { fail unclear_after_or(edge) }
  Side { runs, or_edge: true }
}

fn unclear_after_or(edge: Edge) -> Unclear {
  Unclear { message: "After that \"or\", expected a sound, a class or \"at the {edge.name}\"." }
}

// Reads what follows "at".
fn read_edge(edit phrase: Phrase) -> Edge {
  _ = phrase.accept(["the"])
  edge: Edge = match phrase.peek() {
    "start" | "beginning" => :start
    "end" => :end
    else => fail phrase.expected("\"start\" or \"end\"")
  }

  phrase.advance()
  if phrase.accept(["of"]) {
    _ = phrase.accept(["a", "the", "every"])
    if not phrase.accept(["word", "words"]) { fail phrase.expected("\"a word\"") }
  }

  edge
}
