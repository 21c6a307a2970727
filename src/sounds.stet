// The sounds that the choir can make, and the classes that a direction can name.

// Each sound is printed as one letter, so a printed word can be read in only one way. Its name is
// how to type it on a plain keyboard.
pub table Sound | letter: Str {
  i             | "i"
  ue            | "ü"
  u             | "u"
  e             | "e"
  oe            | "ö"
  uh            | "ə"
  o             | "o"
  a             | "a"
  p             | "p"
  b             | "b"
  t             | "t"
  d             | "d"
  ch            | "č"
  j             | "j"
  k             | "k"
  g             | "g"
  f             | "f"
  v             | "v"
  th            | "θ"
  dh            | "ð"
  s             | "s"
  z             | "z"
  sh            | "š"
  zh            | "ž"
  x             | "x"
  gh            | "ɣ"
  h             | "h"
  m             | "m"
  n             | "n"
  ny            | "ñ"
  ng            | "ŋ"
  l             | "l"
  r             | "r"
  w             | "w"
  y             | "y"
}

// Finds a sound by its letter or by its name.
pub fn Sound.named(word: Str) -> Sound? {
  Sound.all.first_where(sound => sound.letter == word or sound.name == word)
}

pub table Class | letters: Str {
  vowel         | "iüueöəoa"
  high          | "iüu"
  mid           | "eöəo"
  low           | "a"
  front         | "iüeö"
  back          | "uo"
  rounded       | "üuöo"
  consonant     | "pbtdčjkgfvθðszšžxɣhmnñŋlrwy"
  stop          | "pbtdčjkg"
  fricative     | "fvθðszšžxɣh"
  sibilant      | "čjszšž"
  nasal         | "mnñŋ"
  liquid        | "lr"
  glide         | "wy"
  labial        | "pbfvmw"
  dental        | "tdθðsznlr"
  palatal       | "čjšžñy"
  velar         | "kgxɣŋ"
  voiced        | "bdjgvðzžɣmnñŋlrwy"
  voiceless     | "ptčkfθsšxh"
}

// Finds a class by its name, in the singular or the plural.
pub fn Class.named(word: Str) -> Class? {
  Class.from_name(word) else Class.from_name(word.trim_suffix("s"))
}

pub fn Class.has(self, sound: Sound) -> Bool { @letters.contains(sound.letter) }

// Says whether the name is an adjective, as "velar" is in "velar stop".
pub table Class.is_describing(self) -> Bool {
  :high or :mid or :low or :front or :back or :rounded                                    => true
  :labial or :dental or :palatal or :velar or :voiced or :voiceless                       => true
  :vowel or :consonant or :stop or :fricative or :sibilant or :nasal or :liquid or :glide => false
}

pub fn some_sound_fits(classes: [Class]) -> Bool {
  Sound.all.any(sound => classes.all(class => class.has(sound)))
}

// How a word is pronounced.
pub type Form = List<Sound>

pub fn spell(form: [Sound]) -> Text { form.map(sound => sound.letter).join("") }

// Reads back what `spell` printed. It's only for text that the program itself wrote.
pub fn pronounce(spelling: Str) -> Form {
  spelling.char_list().map(letter => Sound.named("{letter}") else panic("not a sound's letter"))
}
