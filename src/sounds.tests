test "a printed word reads back as the same sounds" (form: Form) {
  expect pronounce(spell(form)) == form
}

test "a sound is found by its letter and by its name" {
  sound = each(Sound.all)
  expect Sound.named(sound.letter) == sound
  expect Sound.named(sound.name) == sound
}

expect Sound.named("q") is none

fn count_classes(sound: Sound, classes: [Class]) -> Int { classes.count(class => class.has(sound)) }

test "a vowel has one height, and a consonant has one manner and one voicing" {
  sound = each(Sound.all)
  vowels = count_classes(sound, [:vowel])
  consonants = count_classes(sound, [:consonant])
  expect vowels + consonants == 1
  expect count_classes(sound, [:high, :mid, :low]) == vowels
  expect count_classes(sound, [:stop, :fricative, :nasal, :liquid, :glide]) == consonants
  expect count_classes(sound, [:voiced, :voiceless]) == consonants
}
