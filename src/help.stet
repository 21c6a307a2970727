// The pages that explain how to play.
import ./changes { Verb }
import ./choir { Section, Singer, years_per_direction }
import ./dialects { max_sounds }
import ./layout { indented_table }
import ./sounds { Class, Sound, pronounce }

pub const greeting: Text = """
  CONDUCTING A LANGUAGE
  It's the year 0, and the choir waits for your baton. Whatever you teach them,
  their grandchildren will still be saying. Try these, one line at a time:
    sing
    raise every vowel before a nasal
    history moon
    basses: voice every stop between vowels
    talk
  "help" has the rest.

  """

pub fn manual() -> Text {
  var seats = List<List<Text>>()
  for section in Section.all {
    singers = Singer.all.filter(singer => singer.section == section)
    seats.push([section.name, singers.map(singer => singer.title).join(", ")])
  }

  """
    A direction is a verb, the sounds to change, and where. It takes {years_per_direction} years.
      raise every vowel before a nasal      voice every stop between vowels
      drop unstressed vowels at the end     soften p, t and k after a vowel
      turn s into sh before a front vowel   drop r before a stop or at the end
      turn a+u into o                       turn k into t+s before a front vowel
      swap vowel+liquid                     insert e at the start before s+stop
    Verbs:  raise, lower, front, back, round, unround, reduce, voice, devoice,
            soften, harden, palatalize, nasalize, drop, turn ... into ...,
            swap (a run of two), insert (sounds, and then say where)
    Where:  before ..., after ..., between ... and ..., at the start, at the end.
            All that you name has to hold. A word's first vowel is stressed.
    Runs:   "+" joins sounds or classes that stand side by side: s+voiceless stop.
            Matches go from left to right and never overlap, and the longest wins.
            No direction may grow a word past {max_sounds} sounds.
    Requests:
      words         list the vocabulary
      talk          hear some everyday speech
      sing          hear the old song
      history WORD  hear a word's history, as in "history moon" or "history sina"
      dialects      see how far the sections have drifted apart
      lead altos    lead only some sections from now on, until "lead all"
      undo          take back the last direction, or an earlier one, as in
                    "undo year 100". Those after it then come {years_per_direction} years earlier
      score         list your directions, to keep and play again
      seed 7        invent another founding vocabulary, before any direction
      sounds        list the sounds, their classes and what each verb does
      quit
    To address one line, begin it with names: "altos, tenors: drop h", "Mira, sing".

    """
    + indented_table(seats)
}

pub fn sound_chart() -> Text {
  var classes = List<List<Text>>(), verbs = List<List<Text>>()
  for class in Class.all {
    classes.push([class.name, pronounce(class.letters).map(sound => sound.letter).join(" ")])
  }

  for verb in Verb.all {
    shifts = pronounce(verb.from).map(sound => "{sound.letter}>{verb.shift(sound).letter}")
    verbs.push([verb.name, shifts.join(" ")])
  }

  typed = Sound.all
    .filter(sound => sound.letter != sound.name)
    .map(sound => "{sound.name}={sound.letter}")

  "The classes of sounds. Combine them as in \"voiceless stop\" or \"front vowel\".\n"
    + indented_table(classes)
    + "What each verb does. It leaves other sounds alone.\n"
    + indented_table(verbs)
    + "To type the odd ones: {typed.join(" ")}\n"
}
