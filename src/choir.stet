// The four sections, each with its own dialect, and the directions that they've been given.
part proofs/choir

import ./changes { Change, after_change }
import ./dialects {
  Dialect, Harm, does_harm, has_followed, is_first_harmed, is_overgrown, survives,
}
import ./said { Said, after_direction, founders_of, speech_of }
import ./sounds { Form, Sound }
import ./vocabulary { Meaning }
import ./words { Step, replayed }

pub const years_per_direction = 50

// The year of the direction that's at this place in a score.
pub fn year_of(at: Size) -> Int { (at + 1) * years_per_direction }

pub table Section | singular: Str {
  sopranos        | "soprano"
  altos           | "alto"
  tenors          | "tenor"
  basses          | "bass"
}

// A singer's name is handed down with the seat, so the same names last through the centuries.
pub table Singer | title: Str | section: Section {
  mira           | "Mira"     | :sopranos
  lio            | "Lio"      | :sopranos
  noor           | "Noor"     | :altos
  edda           | "Edda"     | :altos
  tam            | "Tam"      | :tenors
  ivo            | "Ivo"      | :tenors
  orso           | "Orso"     | :basses
  bruna          | "Bruna"    | :basses
}

pub data Direction { sections: List<Section>, change: Change }

// A direction that has been taken back. `moved` counts the later ones, which now come earlier.
pub data Undone { direction: Direction, moved: Size }

// A direction would have harmed a word of this section.
pub data Harmful { section: Section, harm: Harm }

// Without the direction that was to be taken back, the later one of this year would have been
// harmful.
pub data Needed { year: Int, harmful: Harmful }

pub type Choir { dialects: [Dialect; 4], pub readonly score: List<Direction> }
  // Every history follows the score: no direction is skipped, made up or out of order.
  claim every section: Section { keeps_score(@dialects[Int(section)], @score, section) }

  // What a section says comes of the founders' words and its directions in the score, and of
  // nothing else. So a direction that has left the score has left no trace, not even in a compound.
  claim every section: Section {
    speech_of(@dialects[Int(section)].words)
      == speech_after(founders_of(@dialects[0].words), @score, section)
  }

  // No direction of the score grows a word past the limit, whichever others have been taken back.
  claim every at, given in @score {
    every section in given.sections {
      every said in speech_after(founders_of(@dialects[0].words), @score[..at], section) {
        not is_overgrown(given.change, said.form)
      }
    }
  }

spec fn speech_after(founders: [Said], score: [Direction], section: Section) -> [Said] {
  last = score.last() else return founders
  before = speech_after(founders, score[..score.size - 1], section)
  if last.sections.has(section) { after_direction(before, last.change) } else { before }
}

spec fn keeps_score(dialect: Dialect, score: [Direction], section: Section) -> Bool {
  every word in dialect.words { follows_score(word.root, word.steps, score, section) }
}

// The history has a run of steps for each direction that this section was given, and no others.
spec fn follows_score(root: [Sound], steps: [Step], score: [Direction], section: Section) -> Bool {
  last = score.last() else return steps.size == 0
  earlier = score[..score.size - 1]
  if not last.sections.has(section) { return follows_score(root, steps, earlier, section) }

  any count in 0..=steps.size {
    follows_score(root, steps[..count], earlier, section)
      and is_run_for(last.change, 50 * score.size, replayed(root, steps[..count]), steps[count..])
  }
}

// The run has the change if it alters this form, and then at most a compound, all in one year.
spec fn is_run_for(change: Change, year: Int, form: [Sound], run: [Step]) -> Bool {
  changes = if after_change(change, form) == form { 0 } else { 1 }
  changes <= run.size <= changes + 1 and every at, step in run {
    step.year == year
      and if at < changes { step.cause == :change(change) } else { step.cause is :compound(_) }
  }
}

spec fn is_first_to_refuse(
  choir: Choir,
  given: Direction,
  section: Section,
  meaning: Meaning,
) -> Bool {
  is_first_harmed(choir.dialect(section), given.change, meaning)
    and any at, named in given.sections {
      named == section
        and every other in given.sections[..at] { survives(choir.dialect(other), given.change) }
    }
}

pub fn Choir.new(roots: [Form]) -> Choir {
  founders = Dialect(roots)
  Choir { dialects: [founders, founders, founders, founders], score: [] }
}

pub fn Choir.dialect(self, section: Section) -> read Dialect { @dialects[Int(section)] }

pub fn Choir.year(self) -> Int { @score.size * years_per_direction }

// The place in the score of this year's direction, if there is one.
fn Choir.place_of(self, year: Int) -> Size? {
  if year % years_per_direction != 0 or not (0 < year <= @year()) { return none }
  year / years_per_direction - 1
}

pub fn Choir.conduct(edit self, direction: Direction) {
  // A direction is refused only if it would silence or overgrow a word, and then it changes
  // nothing.
  claim succeeds == every section in direction.sections {
    survives((old self).dialect(section), direction.change)
  }

  claim if fails { identical(self, old self) }
  claim founders_of(@dialects[0].words) == founders_of((old @dialects)[0].words)

  // A refusal names the first word that would have been harmed, and says rightly how.
  claim if fails Harmful { section, harm } {
    is_first_to_refuse(self, direction, section, harm.meaning)
      and harm.form == @dialect(section).word(harm.meaning).form
      and does_harm(direction.change, harm)
  }

  // No word anywhere grows past 40 sounds, unless it has just been given a compound.
  claim every section: Section {
    every at, word in @dialect(section).words {
      word.form.size <= max(40, (old self).dialect(section).words[at].form.size)
        or (word.steps.last() is some(step) and step.year == @year() and step.cause is :compound(_))
    }
  }

  // The sections that it's given to follow it, and the others speak as they did.
  claim if succeeds { @score == old @score + [direction] }
  claim if succeeds {
    every section: Section {
      if direction.sections.has(section) {
        has_followed(
          (old self).dialect(section),
          @dialect(section),
          direction.change,
          50 * @score.size,
        )
      } else {
        @dialect(section) == (old self).dialect(section)
      }
    }
  }

  for section in direction.sections {
    if @dialect(section).first_harm(direction.change) is some(harm) {
      fail Harmful { section, harm }
    }
  }

  year = year_of(@score.size)
  for section in Section.all {
    if direction.sections.has(section) { @dialects[Int(section)].follow(direction.change, year) }
  }

  prove every section: Section {
    keeps_score(@dialects[Int(section)], @score + [direction], section)
  } by {
    keeps_longer_score(
      (old @dialects)[Int(section)],
      @dialects[Int(section)],
      @score,
      direction,
      section,
    )
  }

  @score.push(direction)
}

// Takes back the direction of this year, if there is one, and returns it. The choir starts afresh
// and follows all the others again, so nothing of that one can linger.
pub fn Choir.undo(edit self, year: Int) -> Undone? {
  claim if succeeds and result is some(undone) {
    undone.direction == (old @score)[year / 50 - 1]
      and @score == without(old @score, year / 50 - 1)
      and undone.moved == (old @score).size - year / 50
  } else {
    identical(self, old self)
  }

  claim (succeeds and result is none)
    == not (year % 50 == 0 and 50 <= year <= 50 * (old @score).size)

  claim founders_of(@dialects[0].words) == founders_of((old @dialects)[0].words)

  // A section that was never given it keeps every word as it was.
  claim if succeeds and result is some(undone) {
    every section: Section {
      undone.direction.sections.has(section)
        or speech_of(@dialect(section).words) == speech_of((old self).dialect(section).words)
    }
  }

  // Only a later direction can stand in the way, so the last one can always be taken back.
  claim if fails Needed { year: later, .. } { year < later <= 50 * @score.size }
  claim if fails Needed(needed) { would_harm(self, year / 50 - 1, needed) }

  undone_at = try @place_of(year)
  undone = Undone { direction: @score[undone_at], moved: @score.size - 1 - undone_at }
  var afresh = Choir(@dialects[0].words.map(word => word.root))
  for at, direction in @score {
    invariant afresh.score == without(@score[..at], undone_at)
    invariant founders_of(afresh.dialects[0].words) == founders_of(@dialects[0].words)

    if at == undone_at { continue }
    afresh.conduct(direction) catch harmful {
      if at < undone_at { panic("the choir followed this direction before") }
      fail Needed { year: year_of(at), harmful }
    }
  }

  prove every section: Section {
    undone.direction.sections.has(section)
      or speech_of(afresh.dialect(section).words) == speech_of(@dialect(section).words)
  } by {
    unheard_is_not_missed(founders_of(@dialects[0].words), @score, undone_at, section)
  }

  self = afresh
  undone
}

// The refusal names a word that its direction would really harm, and says rightly how.
spec fn would_harm(choir: Choir, undone_at: Int, needed: Needed) -> Bool {
  at = needed.year / 50 - 1
  given = choir.score.get(at) else return false
  earlier = without(choir.score[..at], undone_at)
  Harmful { section, harm } = needed.harmful
  speech = speech_after(founders_of(choir.dialects[0].words), earlier, section)
  given.sections.has(section)
    and speech.get(Int(harm.meaning)) is some(said)
    and said.form == harm.form
    and does_harm(given.change, harm)
}

spec fn without(score: [Direction], at: Int) -> [Direction] {
  if 0 <= at < score.size { score[..at] + score[at + 1..] } else { score }
}

// Groups these sections so that those who say every word alike are together.
pub fn Choir.by_dialect(self, sections: [Section]) -> List<List<Section>> {
  sections.group_by(section => @dialect(section).words.map(word => word.form)).values()
}

// The singers of these sections take turns to speak for them, a generation at a time.
pub fn Choir.spokesperson(self, sections: [Section]) -> Singer {
  require not sections.is_empty()

  singers = Singer.all.filter(singer => sections.has(singer.section))
  singers[@score.size % singers.size]
}
