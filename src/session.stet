// One sitting with the choir: understands each of the conductor's lines, and replies to it.
import ./audience { Audience, Sections, read_audience }
import ./changes { Change }
import ./choir { Choir, Direction, Harmful, Needed, Section, years_per_direction }
import ./descriptions { describe }
import ./dialects { survives }
import ./directions { read_direction }
import ./help
import ./invention { invent_roots }
import ./layout { name_sections }
import ./news
import ./phrases { Phrase, Unclear }
import ./recitals
import ./refusals
import ./song
import ./survey
import ./talk
import ./vocabulary { founding_roots }

// `led` has the sections that hear a line which isn't addressed to anyone.
pub type Session {
  seed: Int?,
  choir: Choir,
  led: Sections = Section.all,
  chats: Size = 0,
  pub readonly is_over: Bool = false,
}

pub fn Session.new(seed: Int? = none) -> Session {
  roots = if seed is some(number) { invent_roots(number) } else { founding_roots() }
  Session { seed, choir: Choir(roots) }
}

// Returns whole lines, or nothing for a blank line or a comment.
pub fn Session.reply(edit self, line: Str) -> Text {
  // A plain undo takes just the last direction off the score, unless there's none, or there's a
  // comment that might name another.
  claim if is_plain_undo(Phrase(line)) {
    if (old @choir).score.is_empty() or line.has('#') {
      identical(self, old self)
    } else {
      @choir.score == (old @choir).score[..(old @choir).score.size - 1]
    }
  }

  var phrase = Phrase(line)
  if phrase.is_finished() { return "" }

  @obey(edit phrase) catch e {
    match e {
      Unclear(unclear) => "{unclear.message}\n"
      Harmful(harmful) => refusals.of_direction(harmful)
      Needed(needed) => refusals.of_undo(needed)
    }
  }
}

fn Session.obey(edit self, edit phrase: Phrase) -> Text {
  // A line that's refused, for whatever reason, changes nothing.
  claim if fails { identical(self, old self) }

  // Nobody's speech changes unless a direction is given or taken back, and that's one at a time.
  // The exception is a seed, which starts the choir afresh, and only while the score is empty.
  claim (@seed == old @seed
      and (@choir == old @choir or (@choir.score.size - (old @choir).score.size).abs() == 1))
    or ((old @choir).score.is_empty()
      and @seed is some(number)
      and @choir == Choir(invent_roots(number)))

  // A plain undo is refused only if it has a comment or the score is empty. Otherwise it takes just
  // the last direction off the score.
  claim if is_plain_undo(old phrase) {
    fails == ((old phrase).has_hash or (old @choir).score.is_empty())
      and (fails or @choir.score == (old @choir).score[..(old @choir).score.size - 1])
  }

  audience = read_address(edit phrase) else Audience { sections: @led }
  if read_direction(edit phrase) is some(change) {
    return conduct(edit @choir, audience.sections, change)
  }

  request = phrase.read_word("a direction or a request")
  match request {
    "lead" => @lead(edit phrase)
    "words" => recitals.word_list(@choir, read_last_names(edit phrase, audience).sections)
    "history" | "recount" => recount(@choir, edit phrase, audience)
    "sing" | "recite" | "song" => sing(@choir, edit phrase, audience)
    "talk" | "speak" | "listen" => @chat(read_last_names(edit phrase, audience))
    "dialects" => survey.report(@choir)
    "score" => recitals.score(@choir, @seed)
    "seed" => @reseed(read_last_number(edit phrase))
    "undo" => undo(edit @choir, edit phrase)
    "help" => help.manual()
    "sounds" => help.sound_chart()
    "quit" | "exit" => @quit(phrase)
    else => fail Unclear { message: "The choir doesn't know \"{request}\". Try \"help\"." }
  }
}

// Reads the start of a line, such as "ask Mira to", and returns whom it names, if anyone.
fn read_address(edit phrase: Phrase) -> Audience? {
  _ = phrase.accept(["ask", "tell"])
  audience = read_audience(edit phrase)
  _ = phrase.accept([",", "to"])
  audience
}

// After any address, the line's only word is "undo".
spec fn is_plain_undo(line: Phrase) -> Bool {
  if line.is_finished() { return false }
  var phrase = line
  _ = read_address(edit phrase) catch _ { return false }
  phrase.accept(["undo"]) and phrase.is_finished()
}

// The score's directions were given to the old words, so a seed has to come before them all.
fn Session.reseed(edit self, seed: Int) -> Text {
  claim succeeds == (old @choir).score.is_empty()
  claim if succeeds {
    @seed == seed and @choir == Choir(invent_roots(seed)) and @led == old @led
  }

  if not @choir.score.is_empty() {
    fail Unclear { message: "It's too late for another seed. Undo every direction first." }
  }

  @seed = seed
  @choir = Choir(invent_roots(seed))
  "The founders now speak the vocabulary of seed {seed}.\n"
}

fn Session.lead(edit self, edit phrase: Phrase) -> Text {
  chosen =
    read_audience(edit phrase) else fail phrase.expected("sopranos, altos, tenors, basses or all")
  phrase.finish()
  @led = chosen.sections
  "You turn to the {name_sections(@led)}.\n"
}

fn Session.chat(edit self, audience: Audience) -> Text {
  text = talk.chat(@choir, audience, @chats)
  @chats += 1
  text
}

fn Session.quit(edit self, phrase: Phrase) -> Text {
  phrase.finish()
  @is_over = true
  "You lay down the baton in the year {@choir.year()}.\n"
}

// A request may also name its audience at the end, as in "words altos".
fn read_last_names(edit phrase: Phrase, otherwise: Audience) -> Audience {
  audience = read_audience(edit phrase) else otherwise
  phrase.finish()
  audience
}

fn read_last_number(edit phrase: Phrase) -> Int {
  number = phrase.peek().to_int() else fail phrase.expected("a whole number")
  phrase.advance()
  phrase.finish()
  number
}

fn conduct(edit choir: Choir, sections: [Section], change: Change) -> Text {
  // A direction is taken unless it's too narrow, is idle or would harm a word, and it's taken as
  // it was given.
  claim succeeds
    == (not change.matches_only_one_sound()
      and change.can_alter()
      and every section in sections { survives((old choir).dialect(section), change) })
  claim if succeeds {
    choir.score.last() is some(given) and given.sections == sections and given.change == change
  }

  if change.matches_only_one_sound() {
    fail Unclear {
      message: "That would match only a word of one sound. For either end, give two directions.",
    }
  }

  if not change.can_alter() {
    fail Unclear {
      message: "To {describe(change)} could never alter a word. \"sounds\" shows what each verb does.",
    }
  }

  direction = Direction { sections, change }
  groups_before = choir.by_dialect(Section.all)
  choir.conduct(direction)
  groups = choir.by_dialect(Section.all)
  news.report(choir, direction) + if groups == groups_before { "" } else { survey.headline(groups) }
}

fn undo(edit choir: Choir, edit phrase: Phrase) -> Text {
  if phrase.accept(["year"]) { return undo_year(edit choir, read_last_number(edit phrase)) }
  phrase.finish()

  // The score prints "# year 100", so a comment may well name another direction than the last.
  if phrase.has_hash {
    fail Unclear {
      message: "A plain \"undo\" takes no comment. To name a direction, type as in \"undo year 100\".",
    }
  }

  if choir.score.is_empty() {
    fail Unclear { message: "There's no direction to take back." }
  }

  undo_year(edit choir, choir.year())
}

fn undo_year(edit choir: Choir, year: Int) -> Text {
  undone = choir.undo(year) else fail Unclear {
    message: "No direction was given in the year {year}. \"score\" lists them.",
  }

  moved: Text = match undone.moved {
    0 => ""
    1 => "The direction after it now comes {years_per_direction} years earlier.\n"
    else => "The {undone.moved.with_commas()} directions after it now come {years_per_direction} years earlier.\n"
  }

  "It's the year {choir.year()} again. You never taught the {name_sections(undone.direction.sections)} "
    + "to {describe(undone.direction.change)}.\n{moved}"
}

fn sing(choir: Choir, edit phrase: Phrase, addressed: Audience) -> Text {
  for word in ["the", "old", "song"] { _ = phrase.accept([word]) }
  singers = read_last_names(edit phrase, addressed)
  singers.answers(choir, "sings the old song", section => song.recite(choir, section))
}

fn recount(choir: Choir, edit phrase: Phrase, addressed: Audience) -> Text {
  // At the end of the line, "of" is the word itself, which the choir may well have.
  if not phrase.peek(1).is_empty() { _ = phrase.accept(["of"]) }
  wanted = phrase.read_word("a word, as in \"history moon\"")
  audience = read_last_names(edit phrase, addressed)
  text = audience.answers(
    choir,
    "recounts it",
    section => recitals.histories(choir.dialect(section), wanted),
  )
  if text.is_empty() {
    fail Unclear {
      message: "\"{wanted}\" is no word of the {name_sections(audience.sections)}. Try \"words\".",
    }
  }

  text
}
