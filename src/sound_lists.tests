import ./changes { Change }
import ./models/phonetics
import ./testing/typing { direction, heard, transcript }

test "\"a\" is told from the vowel a" {
  expect heard("raise a before a nasal") == "raise every a before a nasal"
  expect heard("drop h before a") == "drop every h before a"
  expect heard("drop h before a k").starts_with("Is \"a k\" one sound or two?")
  expect heard("drop e a h") == "drop every e and a and h"
  expect heard("drop final a h") == "drop every a and h at the end"
  expect heard("front a t before a k").starts_with("Is \"a t\" one sound or two?")
  expect heard("turn k into a [t+s]").starts_with("Is \"a t\" one sound or two?")
  expect heard("drop a final h") == "drop every h at the end"
  expect heard("drop h before a, k") == "drop every h before a or k"
  expect heard("turn a e o into a after k") == "turn every a and e and o into a after k"
}

test "a sound that's named with its class isn't taken for the whole class" {
  expect heard("drop the consonant h")
    == "Is \"consonant h\" one thing or two? Name a sound without its class, or put a comma "
      + "between them."
  expect heard("turn voiced th into d").starts_with("Is \"voiced th\" one thing or two?")
  expect heard("voice the p and t stops").starts_with("Is \"t stops\" one thing or two?")
  expect heard("raise every a vowel").starts_with("Is \"a vowel\" one thing or two?")
  expect heard("raise the e and a vowels").starts_with("Is \"a vowels\" one thing or two?")
  expect heard("raise e and front u").starts_with("Is \"front u\" one thing or two?")
  expect heard("drop nasals labials").starts_with("Is \"nasals labials\" one thing or two?")
  expect heard("drop nasals, h") == "drop every nasal and h"
}

test "a run is read with or without spaces, and printed without" {
  expect heard("turn a + u into o") == "turn every a+u into o"
  expect heard("voice s+ voiceless stops, k +s") == "voice every s+voiceless stop and k+s"
  expect heard("front back vowels before consonant+i")
    == "front every back vowel before a consonant+i"
  expect heard("drop h between vowel+s") == "drop every h between a vowel+s and a vowel+s"
  expect heard("turn k to t + sh before i") == "turn every k into t+š before i"
  expect heard("drop a+i a+u") == "drop every a+i and a+u"
  expect heard("drop h before k+a or a + k") == "drop every h before k+a or a+k"
}

test "a run that isn't clear is refused with the reason" {
  expected = "Expected a sound or a class (\"sounds\" lists them), but"
  expect heard("drop a+") == "{expected} the line ended."
  expect heard(each("drop +a", "drop a++i", "drop a, +i")).ends_with("but found \"+\".")
  expect heard("turn k into t+stop") == "Expected one sound to turn it into, but found \"stop\"."
  expect heard("turn k into t+") == "Expected one sound to turn it into, but the line ended."
  expect heard("drop a+final n") == "{expected} found \"final\"."
  expect heard("drop s + a nasal").starts_with("Is \"a nasal\" one thing or two?")
  expect heard("drop s+stop k").starts_with("Is \"stop k\" one thing or two?")
  expect heard("drop s+voiceless vowel") == "The choir has no such sound as a voiceless vowel."
  expect heard("drop unstressed k+a")
    == "The choir has no such sound as \"unstressed k+a\". Only a vowel is stressed or unstressed."
}

const hint: Text = "\nJoin sounds with \"+\", as in a+i."

test "a word of two or three letters gets a hint wherever a sound is expected" {
  frame = each(
    "drop _",
    "swap s+_",
    "turn k into _",
    "turn k into t+_",
    "insert _ at the end",
    "drop h before _",
    "drop h after e or _",
    "drop h between _ and t",
    "drop h between t and _",
  )
  for word in ["ai", "str", "öü", "tšə", "qq"] {
    expect heard(frame.replace("_", word)).ends_with(hint)
  }

  for word in ["q", "é", "aiai", "12", "a-i", ","] {
    expect heard(frame.replace("_", word)).lines().size == 1
  }
}

expect heard("turn k into ts") == "Expected one sound to turn it into, but found \"ts\".{hint}"
expect heard("turn ng into ny") == "turn every ŋ into ñ"

test "there's no hint where no sound is expected" {
  line = each("drop h if", "turn p as t", "drop h at the top", "drop h before t or at the start if")
  expect heard(line).lines().size == 1
}

// A word of a list, and the letters that it stands for.
table Term | word: Str | letters: Str | is_plural: Bool {
  a        | "a"       | "a"          | false
  e        | "e"       | "e"          | false
  m        | "m"       | "m"          | false
  vowel    | "vowel"   | "iüueöəoa"   | false
  front    | "front"   | "iüeö"       | false
  labial   | "labial"  | "pbfvmw"     | false
  vowels   | "vowels"  | "iüueöəoa"   | true
  nasals   | "nasals"  | "mnñŋ"       | true
}

// The letters that these words stand for when nothing joins them, or none if that isn't clear.
fn meant_by(terms: [Term]) -> List<Text>? {
  letters = Sound.all.map(sound => "{sound.letter}")
  if terms.all(term => term.word.size == 1) {
    return letters.filter(letter => terms.any(term => term.letters == letter))
  }

  if terms.any(term => term.word.size == 1) { return none }
  if terms[..terms.size - 1].any(term => term.is_plural) { return none }
  shared = letters.filter(letter => terms.all(term => term.letters.contains(letter)))
  if shared.is_empty() { none } else { shared }
}

// The letters that the direction's last list stands for, or none if the direction is refused.
fn last_list(line: Str) -> List<Text>? {
  change = direction(line) catch _ { return none }
  runs = if change.right.is_free() { copy change.targets } else { copy change.right.runs }
  Sound.all
    .filter(sound => runs.any(run => run is [pattern] and pattern.has(sound)))
    .map(sound => "{sound.letter}")
}

test "words side by side are a list of single sounds or one kind of sound, or else refused" {
  start = each("drop the", "drop initial", "drop h before every", "drop h between t and the")
  terms: List<Term> = [each(Term.all), each(Term.all), each(Term.all)]
  for count in 1..=terms.size {
    line = "{start} {terms[..count].map(term => term.word).join(" ")}"
    expect last_list(line) == meant_by(terms[..count])
  }
}

// The letters of the single sounds that the change names, in any of its parts.
fn sounds_named(change: Change) -> List<Text> {
  patterns = (change.targets + change.left.runs + change.right.runs).flatten()
  listed = patterns.filter_map(pattern => if pattern is :sound(sound) { some(sound) } else { none })
  added: List<Sound> = match change.action {
    :turn_into(sounds) | :insert(sounds) => sounds
    else => []
  }

  (listed + added).map(sound => "{sound.letter}").sorted()
}

test "no sound that's typed is left out, and just an \"a\" that could be an article is asked about" {
  // Each frame has one sound of its own, which is e.
  (frame, is_list, takes_article) = each(
    ("drop _ after e", true, true),
    ("drop e, _", true, true),
    ("drop e and _", true, true),
    ("turn _ into e", true, true),
    ("drop _+e", true, true),
    ("drop e after _", true, true),
    ("drop e before nasals or _", true, true),
    ("drop e between _ and stops", true, true),
    ("drop e between stops and _", true, true),
    ("insert e before _", true, true),
    ("turn e into _", false, true),
    ("insert _ after e", false, true),
    ("drop every _ after e", true, false),
    ("drop final _ after e", true, false),
    ("drop e _", true, false),
    ("drop e+_", true, false),
  )
  for first in phonetics.typed.keys() {
    for second, name in phonetics.typed {
      for pair in ["{first} {second}", "{first} {name}"] {
        line = frame.replace("_", pair)
        if takes_article and first == "a" and phonetics.is_in("consonant", second) {
          expect heard(line)
            == "Is \"{pair}\" one sound or two? Leave out \"a\", or put a comma or \"+\" between them."
        } else if is_list {
          typed: List<Text> = ["e", first, second]
          expect sounds_named(direction(line)) == typed.sorted()
        } else {
          expect direction(line) fails Unclear { .. }
        }
      }
    }
  }
}

test "\"a\" before a consonant is refused where it could be an article" {
  lines: List<Str> = [
    "drop a t k",
    "turn a w into o",
    "turn o into a w",
    "drop s before a sh",
    "insert a h at the start",
    "drop s before e a k",
    "undo",
    "drop h before a, i",
    "raise o before a nasal",
    "score",
  ]
  expect transcript(lines) == """
    Is "a t" one sound or two? Leave out "a", or put a comma or "+" between them.

    Is "a w" one sound or two? Leave out "a", or put a comma or "+" between them.

    Is "a w" one sound or two? Leave out "a", or put a comma or "+" between them.

    Is "a sh" one sound or two? Leave out "a", or put a comma or "+" between them.

    Is "a h" one sound or two? Leave out "a", or put a comma or "+" between them.

    Year 50. You teach the whole choir to drop every s before e or a or k.
    It alters 4 words:
      moon  sena > ena  star  eski > eki  ash  aska > aka  heart  sem > em
    Overheard: "We can see the moon and the stars."
      the old say    mi sena eski ikte
      the young say  mi ena eki ikte

    It's the year 0 again. You never taught the whole choir to drop every s before e or a or k.

    Year 50. You teach the whole choir to drop every h before a or i.
    It alters 2 words:
      weep  yahi > yai  cold  hil > il
    Overheard: "The cold night sky is weeping."
      the old say    hil tiru an yahi
      the young say  il tiru an yai

    Year 100. You teach the whole choir to raise every o before a nasal.
    It alters 2 words:
      give  domi > dumi  mouth  om > um
    Noor complains: "I only said thank you for the goat, and now there's a trial!"
      Both give and steal are dumi, so they coin tirudumi, "night-steal".
    Overheard: "A wolf is stealing Father's fish!"
      the old say    uro aba lipo dumi
      the young say  uro aba lipo tirudumi

    # The score: 2 directions so far.
    whole choir: drop every h before a or i  # year 50
    whole choir: raise every o before a nasal  # year 100

    """
}
