// The pages that explain how to play.
import ./changes { Verb }
import ./layout { indented_table }
import ./sounds { Class, Sound, pronounce }

pub fn sound_chart() -> Text {
  var classes = List<List<Text>>(), verbs = List<List<Text>>()
  for class in Class.all {
    classes.push([class.name, pronounce(class.letters).map(sound => sound.letter).join(" ")])
  }

  for verb in Verb.all {
    shifts = pronounce(verb.from).map(sound => "{sound.letter}>{verb.shift(sound).letter}")
    verbs.push([verb.name, shifts.join(" ")])
  }

  typed = Sound.all
    .filter(sound => sound.letter != sound.name)
    .map(sound => "{sound.name}={sound.letter}")

  "The classes of sounds. Combine them as in \"voiceless stop\" or \"front vowel\".\n"
    + indented_table(classes)
    + "What each verb does. It leaves other sounds alone.\n"
    + indented_table(verbs)
    + "To type the odd ones: {typed.join(" ")}\n"
}
