// A model of a whole game. It plays each move through `Session.reply` too, and checks the reply.
import ../changes { Change }
import ../choir { Direction, Section }
import ../descriptions { describe }
import ../session { Session }
import ../testing/drawn_moves { Move, Seats, sections_of }
import ./printed_directions { meaning_of }
import ./printed_lists { joined, listed, squeezed }
import ./printed_news { expect_news }
import ./shared_nouns { spelled_out }
import ./sound_changes as model
import ./speech { Entry, Speech, followed, forms, founded }

// Something that the conductor does before a move. `undo_year` picks one of the years so far.
pub type Aside = lead(Seats) | undo | undo_year(u8) | seed(Int)

// How the sections are called.
pub type Manner = by_section | by_singer | in_a_sentence | all_of_each

pub data Turn { aside: Aside?, move: Move, manner: Manner }
pub type Turns = List<Turn> where it.size <= 10

// `eras` has each section's speech in the year 0, and after each direction of the score.
pub type Game {
  session: Session,
  seed: Int?,
  led: List<Section> = Section.all,
  pub readonly score: List<Direction> = [],
  eras: List<List<Speech>>,
}

pub fn Game.new(seed: Int? = none) -> Game {
  var session = Session(seed)
  cells = session.reply("words").lines()[1..].join(" ").words().map(cell => "{cell}")
  founders = founded(cells.chunks(2).map(pair => pair[1]))
  Game { session, seed, eras: [List.filled(4, founders)] }
}

pub fn Game.ask(edit self, line: Str) -> Text { @session.reply(line) }

pub fn Game.year(self) -> Int { 50 * @score.size }

pub fn Game.speech(self, section: Section) -> Speech { @eras[@score.size][Int(section)] }

// Groups the sections that say every word alike.
pub fn Game.dialects(self) -> List<List<Section>> {
  Section.all
    .map(one => Section.all.filter(other => forms(@speech(other)) == forms(@speech(one))))
    .group_by(group => group)
    .keys()
}

pub fn played(seed: Int?, turns: Turns) -> Game {
  var game = Game(seed)
  for turn in turns {
    match turn.aside {
      some(:lead(seats)) => game.lead(sections_of(seats), turn.manner)
      some(:undo) => game.undo()
      some(:undo_year(pick)) => game.undo_year(50 * (Int(pick) % (game.score.size + 1)))
      some(:seed(number)) => game.reseed(number)
      none => {}
    }

    given = turn.move.direction(game.led)
    address: Text = if turn.move.seats is none {
      ""
    } else {
      addressed(given.sections, turn.manner)
    }

    game.direct(address + describe(given.change), given)
  }

  game
}

fn called(sections: [Section], manner: Manner) -> Text {
  match manner {
    :by_section => sections.map(section => section.name).join(", ")
    :by_singer => sections.reversed().map(one => ["Lio", "Noor", "Ivo", "Orso"][Int(one)]).join(" ")
    :in_a_sentence => "the {listed(sections)}"
    :all_of_each => sections.map(section => "all the {section.name}").join(" and ")
  }
}

fn addressed(sections: [Section], manner: Manner) -> Text {
  names = called(sections, manner)
  if manner == :in_a_sentence { "tell {names} to " } else { "{names}: " }
}

// Checks that the text is `start`, then wording that means the direction's change, and then `end`.
fn expect_worded(text: Str, start: Str, given: Direction, end: Str) {
  expect text.starts_with(start) and text.ends_with(end)
  expect meaning_of(text.trim_prefix(start).trim_suffix(end)) == spelled_out(given.change)
}

fn Game.lead(edit self, sections: [Section], manner: Manner) {
  expect @ask("lead {called(sections, manner)}") == "You turn to the {listed(sections)}.\n"
  @led = sections
}

pub fn Game.undo(edit self) {
  reply = @ask("undo")
  undone = @score.pop() else {
    expect reply == "There's no direction to take back.\n"
    return
  }

  _ = @eras.pop()
  start = "It's the year {@year()} again. You never taught the {listed(undone.sections)} to "
  expect_worded(reply, start, undone, ".\n")
}

pub fn Game.undo_year(edit self, year: Int) {
  reply = @ask("undo year {year}")
  undone_at = List.filled_by(@score.size, at => 50 * (at + 1)).find(year) else {
    expect reply == "No direction was given in the year {year}. \"score\" lists them.\n"
    return
  }

  // The eras before it stand, and each later direction is followed anew, 50 years earlier.
  var eras = copy @eras[..undone_at + 1]
  later = copy @score[undone_at + 1..]
  for given in later {
    var era = eras[eras.size - 1]
    for section in given.sections {
      if harm(era[Int(section)], given.change) is some(deed) {
        expect reply
          == "The {section.name} refuse: without that direction, the one of the year "
            + "{50 * eras.size + 50} would {deed}. Nobody's speech has changed.\n"
        return
      }

      era[Int(section)] = followed(era[Int(section)], given.change, 50 * eras.size)
    }

    eras.push(era)
  }

  undone = @score.remove(undone_at)
  @eras = eras
  start = "It's the year {@year()} again. You never taught the {listed(undone.sections)} to "
  end: Text = match later.size {
    0 => ".\n"
    1 => ".\nThe direction after it now comes 50 years earlier.\n"
    else => ".\nThe {later.size} directions after it now come 50 years earlier.\n"
  }

  expect_worded(reply, start, undone, end)
}

// What the change would do to the first word that it harms.
fn harm(speech: Speech, change: Change) -> Text? {
  for entry in speech {
    word = "{entry.form}, \"{entry.name}\""
    if model.changed(change, entry.form) == "" { return "leave nothing of {word}" }
    if model.balloons(change, entry.form) { return "grow {word}, past 40 sounds" }
  }

  none
}

fn Game.reseed(edit self, seed: Int) {
  reply = @ask("seed {seed}")
  if not @score.is_empty() {
    expect reply == "It's too late for another seed. Undo every direction first.\n"
    return
  }

  expect reply == "The founders now speak the vocabulary of seed {seed}.\n"
  @seed = seed
  @eras = Game(seed).eras
}

pub fn Game.direct(edit self, line: Str, given: Direction) {
  reply = @ask(line)
  if model.misworded(given.change) is some(refusal) {
    expect reply.starts_with(refusal)
    return
  }

  if model.matches_only_one_sound(given.change) {
    expect reply.starts_with("That would match only a word of one sound.")
    return
  }

  if not model.could_alter(given.change) {
    end = " could never alter a word. \"sounds\" shows what each verb does.\n"
    expect_worded(reply, "To ", given, end)
    return
  }

  var era = @eras[@score.size]
  for section in given.sections {
    before = @speech(section)
    if before.first_where(entry => model.changed(given.change, entry.form) == "") is some(lost) {
      expect reply
        == "The {section.name} refuse: nothing would be left of {lost.form}, "
          + "\"{lost.name}\". Nobody's speech has changed.\n"
      return
    }

    if before.first_where(entry => model.balloons(given.change, entry.form)) is some(long) {
      expect reply
        == "The {section.name} refuse: {long.form}, \"{long.name}\", would grow past 40 sounds. "
          + "Nobody's speech has changed.\n"
      return
    }

    era[Int(section)] = followed(before, given.change, @year() + 50)
  }

  dialects_before = @dialects()
  @score.push(given)
  @eras.push(era)
  start = "Year {@year()}. You teach the {listed(given.sections)} to "
  (first_line, some(rest)) = reply.cut('\n') else panic("not a whole line")
  expect_worded(first_line, start, given, ".")

  headline: Text = if @dialects() == dialects_before { "" } else { @headline() }
  expect rest.ends_with(headline)
  expect_news(rest.trim_suffix(headline), given.sections, @eras[@score.size - 1], era, @year())
}

pub fn Game.headline(self) -> Text {
  names = @dialects().map(group => joined(group))
  if names.size == 1 { return "The whole choir speaks alike.\n" }
  "The choir speaks {names.size} dialects: {names.join(", ")}.\n"
}

pub fn Game.expect_words(edit self) {
  groups = @dialects()
  var expected = "The words of the whole choir in the year {@year()} (* is important):"
  if groups.size > 1 {
    expected += " " + groups.map(group => joined(group)).join(" ")
  }

  columns = groups.map(group => @speech(group[0]))
  for at, entry in columns[0] {
    expected += " {entry.name}{if entry.is_important() { "*" } else { "" }} "
    expected += columns.map(column => column[at].form).join(" ")
  }

  expect squeezed(@ask("words all")) == expected
}

fn expect_history(printed: Str, entry: Entry) {
  rows = printed.lines()[1..].map(line => squeezed(line))
  expect rows.size == entry.events.size + 2
  expect rows[0] == "year 0 {entry.root} the founders' word for \"{entry.name}\""
  for at, event in entry.events {
    start = "year {event.year} {event.form} "
    match event.cause {
      :change(change) => expect_worded(rows[at + 1], start, Direction { sections: [], change }, "")
      :repair(repair) => expect rows[at + 1]
        == start
          + "put {repair.prefix} (\"{repair.helper}\") in front, to tell it from \"{repair.rival}\""
    }
  }

  expect rows.last() == "Today we say {entry.form}, \"{entry.gloss}\"."
}

pub fn Game.expect_histories(edit self, section: Section) {
  for entry in @speech(section) {
    expect_history(@ask("{section.name}: history {entry.name}"), entry)
  }
}

pub fn Game.expect_score(edit self) {
  printed = @ask("score")
  var lines = printed.lines()[1..].map(line => "{line}")
  if @seed is some(number) { expect lines.remove(0) == "seed {number}" }
  expect lines.size == @score.size
  for at, given in @score {
    expect_worded(lines[at], "{listed(given.sections)}: ", given, "  # year {50 * (at + 1)}")
  }

  // Played into a fresh start with no seed, it gives every section the same words.
  var fresh = Session()
  for line in printed.lines() { _ = fresh.reply(line) }
  expect fresh.reply("words") == @ask("words all")
}

// Gives these directions, each to the sections in its seats.
pub fn scripted(lines: [(Seats, Str)]) -> Game {
  var game = Game()
  for (seats, line) in lines {
    given = Direction { sections: sections_of(seats), change: meaning_of(line) }
    game.direct(addressed(given.sections, :by_section) + line, given)
  }

  game
}
