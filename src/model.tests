// A slow, plain account of sound changes, written from the rules that README.md gives. It works on
// printed letters, and calls nothing of the code that it checks. It only shares the tables.
import ./changes { Change, Pattern, Side }

fn fits(patterns: [Pattern], letter: Str) -> Bool {
  patterns.any(pattern => match pattern {
    :sound(sound) => sound.letter == letter
    :classes(classes) => classes.all(class => class.letters.contains(letter))
  })
}

fn side_fits(side: Side, letter: Str) -> Bool {
  side == Side {} or if letter == "#" { side.or_edge } else { fits(side.patterns, letter) }
}

fn replacement(change: Change, letter: Str) -> Text {
  match change.action {
    :drop => ""
    :turn_into(sound) => sound.letter
    :shift(verb) => {
      for at, from in verb.from.char_list() {
        if "{from}" == letter { return "{verb.to.char_list()[at]}" }
      }

      letter
    }
  }
}

pub fn changed(change: Change, word: Str) -> Text {
  letters = "#{word}#".char_list().map(letter => "{letter}")
  var output = "", vowels_seen = 0
  for at in 1..letters.size - 1 {
    is_vowel = "aeiouüöə".contains(letters[at])
    if is_vowel { vowels_seen += 1 }
    stress_fits = match change.stress {
      none => true
      some(:stressed) => is_vowel and vowels_seen == 1
      some(:unstressed) => is_vowel and vowels_seen > 1
    }

    matches = stress_fits
      and fits(change.targets, letters[at])
      and side_fits(change.left, letters[at - 1])
      and side_fits(change.right, letters[at + 1])
    output += if matches { replacement(change, letters[at]) } else { letters[at] }
  }

  output
}
