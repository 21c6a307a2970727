// The pages that explain how to play.
import unicode
import ./sounds { Class, Sound, pronounce }

pub fn sound_chart() -> Text {
  rows = Class.all.map(class => {
    letters = pronounce(class.letters).map(sound => sound.letter).join(" ")
    row: List<Text> = ["  {class.name}", letters]
    row
  })

  typed = Sound.all
    .filter(sound => sound.letter != sound.name)
    .map(sound => "{sound.name}={sound.letter}")

  "The classes of sounds. Combine them as in \"voiceless stop\" or \"front vowel\".\n"
    + unicode.format_table(rows, [])
    + "To type the odd ones: {typed.join(" ")}\n"
}
