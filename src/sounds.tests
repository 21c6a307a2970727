import ./models/phonetics

test "a printed word reads back as the same sounds" (form: Form) {
  expect pronounce(spell(form)) == form
}

test "a sound is found by its letter and by its name" {
  sound = each(Sound.all)
  expect Sound.named(sound.letter) == sound
  expect Sound.named(sound.name) == sound
}

expect Sound.named("q") is none

fn count_classes(sound: Sound, classes: [Class]) -> Int { classes.count(class => class.has(sound)) }

test "a vowel has one height, and a consonant has one manner and one voicing" {
  sound = each(Sound.all)
  vowels = count_classes(sound, [:vowel])
  consonants = count_classes(sound, [:consonant])
  expect vowels + consonants == 1
  expect count_classes(sound, [:high, :mid, :low]) == vowels
  expect count_classes(sound, [:stop, :fricative, :nasal, :liquid, :glide]) == consonants
  expect count_classes(sound, [:voiced, :voiceless]) == consonants
}

expect Map.of(Sound.all, sound => ("{sound.letter}", "{sound.name}")) == phonetics.typed

test "a class has just the sounds with that feature" {
  class = each(Class.all)
  expect spell(Sound.all.filter(sound => class.has(sound)))
    == spell(Sound.all.filter(sound => phonetics.is_in(class.name, sound.letter)))
}
