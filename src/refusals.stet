// How a section refuses a direction that would harm a word, or an undo that would lead to harm.
import ./choir { Harmful, Needed, Section }
import ./dialects { Harm, max_sounds }
import ./sounds { spell }

pub fn of_direction(harmful: Harmful) -> Text {
  word = quoted(harmful.harm)
  reason: Text = match harmful.harm.kind {
    :silenced => "nothing would be left of {word}"
    :overgrown => "{word}, would grow past {max_sounds} sounds"
  }

  refusal(harmful.section, reason)
}

pub fn of_undo(needed: Needed) -> Text {
  word = quoted(needed.harmful.harm)
  deed: Text = match needed.harmful.harm.kind {
    :silenced => "leave nothing of {word}"
    :overgrown => "grow {word}, past {max_sounds} sounds"
  }

  reason = "without that direction, the one of the year {needed.year} would {deed}"
  refusal(needed.harmful.section, reason)
}

fn quoted(harm: Harm) -> Text { "{spell(harm.form)}, \"{harm.meaning.name}\"" }

fn refusal(section: Section, reason: Str) -> Text {
  "The {section.name} refuse: {reason}. Nobody's speech has changed.\n"
}
