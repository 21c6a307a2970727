// A slow, plain account of sound changes, written from the rules that README.md gives. It works on
// printed letters, and calls nothing of the code that it checks. It has its own tables too.
import ./changes { Change, Pattern, Side }
import ./phonetics

fn fits(patterns: [Pattern], letter: Str) -> Bool {
  patterns.any(pattern => match pattern {
    :sound(sound) => sound.letter == letter
    :classes(classes) => classes.all(class => phonetics.is_in(class.name, letter))
  })
}

fn side_fits(side: Side, letter: Str) -> Bool {
  side == Side {} or if letter == "#" { side.or_edge } else { fits(side.patterns, letter) }
}

fn replacement(change: Change, letter: Str) -> Text {
  match change.action {
    :drop => ""
    :turn_into(sound) => sound.letter
    :shift(verb) => phonetics.shifted(verb.name, letter)
  }
}

pub fn changed(change: Change, word: Str) -> Text {
  letters = "#{word}#".char_list().map(letter => "{letter}")
  var output = "", vowels_seen = 0
  for at in 1..letters.size - 1 {
    is_vowel = phonetics.is_in("vowel", letters[at])
    if is_vowel { vowels_seen += 1 }
    stress_fits = match change.stress {
      none => true
      some(:stressed) => is_vowel and vowels_seen == 1
      some(:unstressed) => is_vowel and vowels_seen > 1
    }

    matches = stress_fits
      and fits(change.targets, letters[at])
      and side_fits(change.left, letters[at - 1])
      and side_fits(change.right, letters[at + 1])
    output += if matches { replacement(change, letters[at]) } else { letters[at] }
  }

  output
}

// Short words that have each target, with each kind of neighbor that the change could ask for.
fn trial_words(change: Change) -> List<Text> {
  var starts: List<Text> = [""], ends: List<Text> = [""]
  letters = phonetics.typed.keys()
  for class in ["vowel", "consonant"] {
    kind = letters.filter(letter => phonetics.is_in(class, letter))
    if kind.first_where(letter => side_fits(change.left, letter)) is some(letter) {
      starts.extend([letter, "a{letter}"])
    }

    if kind.first_where(letter => side_fits(change.right, letter)) is some(letter) {
      ends.push(letter)
    }
  }

  letters.filter(letter => fits(change.targets, letter)).flat_map(letter => {
    starts.flat_map(start => ends.map(end => start + letter + end))
  })
}

pub fn could_alter(change: Change) -> Bool {
  trial_words(change).any(word => changed(change, word) != word)
}

// Any match shows once the sound is dropped, whatever the change's own verb would make of it.
pub fn matches_only_one_sound(change: Change) -> Bool {
  probe = Change { ..change, action: :drop }
  words = trial_words(change)
  words.any(word => word.char_count() == 1 and changed(probe, word) != word)
    and words.all(word => word.char_count() == 1 or changed(probe, word) == word)
}

// False if the change names a kind of sound that the choir doesn't have, such as a voiceless vowel.
// Each target has to be one that some word could lose, with the stress that the change asks for.
pub fn names_real_sounds(change: Change) -> Bool {
  (change.left.patterns + change.right.patterns).all(pattern => {
    phonetics.typed.any((letter, _) => fits([pattern], letter))
  })
    and change.targets.all(target => {
      could_alter(Change { action: :drop, targets: [target], stress: change.stress })
    })
}
