import ./models/phonetics
import ./models/sound_changes as model
import ./sounds { Sound }
import ./testing/typing { direction, heard, transcript }

expect direction("raise every vowel before a nasal") == Change {
  action: :shift(:raise),
  targets: [[:classes([:vowel])]],
  right: Side { runs: [[:classes([:nasal])]] },
}

test "a direction can be worded in several ways" {
  expect heard("Voice all stops between two vowels.") == "voice every stop between vowels"
  expect heard("drop final unstressed vowels") == "drop every unstressed vowel at the end"
  expect heard("drop unstressed final vowels") == "drop every unstressed vowel at the end"
  expect heard("devoice final b, d, and g") == "devoice every b and d and g at the end"
  expect heard("delete an h at the start of a word") == "drop every h at the start"
  expect heard("change s to sh before i or e") == "turn every s into š before i or e"
  expect heard("soften p t k everywhere # a comment") == "soften every p and t and k"
  expect heard("drop n after a vowel and before a stop")
    == "drop every n between a vowel and a stop"
  expect heard("drop r before a stop or at the end") == "drop every r before a stop or at the end"
}

test "\"a\" is told from the vowel a" {
  expect heard("raise a before a nasal") == "raise every a before a nasal"
  expect heard("drop h before a") == "drop every h before a"
  expect heard("drop h before a k").starts_with("Is \"a k\" one sound or two?")
  expect heard("drop e a h") == "drop every e and a and h"
  expect heard("drop final a h") == "drop every a and h at the end"
  expect heard("front a t before a k").starts_with("Is \"a t\" one sound or two?")
  expect heard("turn k into a [t+s]").starts_with("Is \"a t\" one sound or two?")
  expect heard("drop a final h") == "drop every h at the end"
  expect heard("drop h before a, k") == "drop every h before a or k"
  expect heard("turn a e o into a after k") == "turn every a and e and o into a after k"
}

test "a direction that isn't clear is refused with the reason" {
  expect heard("raise")
    == "Expected a sound or a class (\"sounds\" lists them), but the line ended."
  expect heard("turn p") == "Expected \"into\" and a sound, but the line ended."
  expect heard("turn p into stops") == "Expected one sound to turn it into, but found \"stops\"."
  expect heard("drop p at the middle") == "Expected \"start\" or \"end\", but found \"middle\"."
  expect heard("drop voiceless vowels") == "The choir has no such sound as a voiceless vowel."
  expect heard("drop final p before t").starts_with("That puts two conditions")
  expect heard("drop p before t or after s").starts_with("After that \"or\"")
  expect heard("drop p before t or at the start").starts_with("After that \"or\"")
  expect heard("drop p at the end of it") == "Expected \"a word\", but found \"it\"."
  expect heard("drop stressed unstressed e").ends_with("but found \"unstressed\".")
  expect heard("drop p loudly").ends_with("but found \"loudly\".")
}

test "a sound that's named with its class isn't taken for the whole class" {
  expect heard("drop the consonant h")
    == "Is \"consonant h\" one thing or two? Name a sound without its class, or put a comma "
      + "between them."
  expect heard("turn voiced th into d").starts_with("Is \"voiced th\" one thing or two?")
  expect heard("voice the p and t stops").starts_with("Is \"t stops\" one thing or two?")
  expect heard("raise every a vowel").starts_with("Is \"a vowel\" one thing or two?")
  expect heard("raise the e and a vowels").starts_with("Is \"a vowels\" one thing or two?")
  expect heard("raise e and front u").starts_with("Is \"front u\" one thing or two?")
  expect heard("drop nasals labials").starts_with("Is \"nasals labials\" one thing or two?")
  expect heard("drop nasals, h") == "drop every nasal and h"
}

test "a consonant in a list of unstressed sounds isn't quietly spared" {
  expect heard("drop unstressed vowels and h")
    == "The choir has no such sound as \"unstressed h\". Only a vowel is stressed or unstressed."
  expect heard("drop stressed e, nasals").contains("no such sound as \"stressed nasal\"")
  expect heard("drop unstressed e, high vowels") == "drop every unstressed e and high vowel"
}

test "a run is read with or without spaces, and printed without" {
  expect heard("turn a + u into o") == "turn every a+u into o"
  expect heard("voice s+ voiceless stops, k +s") == "voice every s+voiceless stop and k+s"
  expect heard("front back vowels before consonant+i")
    == "front every back vowel before a consonant+i"
  expect heard("drop h between vowel+s") == "drop every h between a vowel+s and a vowel+s"
  expect heard("turn k to t + sh before i") == "turn every k into t+š before i"
  expect heard("drop a+i a+u") == "drop every a+i and a+u"
  expect heard("drop h before k+a or a + k") == "drop every h before k+a or a+k"
}

test "a run that isn't clear is refused with the reason" {
  expected = "Expected a sound or a class (\"sounds\" lists them), but"
  expect heard("drop a+") == "{expected} the line ended."
  expect heard(each("drop +a", "drop a++i", "drop a, +i")).ends_with("but found \"+\".")
  expect heard("turn k into t+stop") == "Expected one sound to turn it into, but found \"stop\"."
  expect heard("turn k into t+") == "Expected one sound to turn it into, but the line ended."
  expect heard("drop a+final n") == "{expected} found \"final\"."
  expect heard("drop s + a nasal").starts_with("Is \"a nasal\" one thing or two?")
  expect heard("drop s+stop k").starts_with("Is \"stop k\" one thing or two?")
  expect heard("drop s+voiceless vowel") == "The choir has no such sound as a voiceless vowel."
  expect heard("drop unstressed k+a")
    == "The choir has no such sound as \"unstressed k+a\". Only a vowel is stressed or unstressed."
}

test "brackets round a whole run change nothing, and any others are refused" {
  line = each(
    "turn unstressed [a+u], o and [high vowel+n+a] into [t+s] after i or a [vowel+velar nasal]",
    "drop [s+voiceless stops] and labial and [velar stop+u] between [a+i] a k and [k+a] or vowels",
    "insert [a+y] at the start before [s+p] [s+t] or at the end",
  )
  marked = line.replace("+", " + ").replace(",", " ,").words().list()
  words = marked.map(word => "{word.trim_prefix("[").trim_suffix("]")}")
  plain = direction(words.join(" "))
  expect direction(line) == plain

  for first in 1..words.size {
    for end in first + 1..=words.size {
      inside = marked[first..end].join(" ")
      is_whole_run = inside.starts_with("[") and inside.ends_with("]") and inside.count("[") == 1
      for space in ["", " "] {
        bracketed = "[{space}{words[first..end].join(" ")}{space}]"
        typed = "{words[..first].join(" ")} {bracketed} {words[end..].join(" ")}"
        if is_whole_run {
          expect direction(typed) == plain
        } else {
          expect direction(typed) fails Unclear { .. }
        }
      }
    }
  }
}

test "brackets that don't pair off round one run are refused" {
  list = each(
    "[s+p",
    "s+p]",
    "]s+p[",
    "[[s+p]]",
    "[s]+[p]",
    "[s+[p+t]]",
    "[s+p]+[t+k]",
    "[] s+p",
    "[s+]",
    "[+nasal]",
    "[s+voiceless] [stop+u]",
    "(s+p)",
  )
  expect direction("drop {list}") fails Unclear { .. }
}

expect heard("drop [k]").ends_with("but found \"[k]\".")
expect heard("drop h before[s+p][s+t],k") == "drop every h before [s+p] or [s+t] or k"

const hint: Text = "\nJoin sounds with \"+\", as in a+i."

test "a word of two or three letters gets a hint wherever a sound is expected" {
  frame = each(
    "drop _",
    "swap s+_",
    "turn k into _",
    "turn k into t+_",
    "insert _ at the end",
    "drop h before _",
    "drop h after e or _",
    "drop h between _ and t",
    "drop h between t and _",
  )
  for word in ["ai", "str", "öü", "tšə", "qq"] {
    expect heard(frame.replace("_", word)).ends_with(hint)
  }

  for word in ["q", "é", "aiai", "12", "a-i", ","] {
    expect heard(frame.replace("_", word)).lines().size == 1
  }
}

expect heard("turn k into ts") == "Expected one sound to turn it into, but found \"ts\".{hint}"
expect heard("turn ng into ny") == "turn every ŋ into ñ"

test "there's no hint where no sound is expected" {
  line = each("drop h if", "turn p as t", "drop h at the top", "drop h before t or at the start if")
  expect heard(line).lines().size == 1
}

test "a swap is refused unless every item is a run of two" {
  line = each("swap s", "swap s and k", "swap s with k", "swap s+k and s+t+r", "swap stop, s+k")
  expect heard(line) == "A swap takes a run of two, as in \"swap s+k\"."
}

test "a wrong stress is pointed out after a wrong swap, and before a missing \"into\"" {
  expect heard("swap unstressed k").starts_with("A swap takes a run of two")
  expect heard("turn unstressed k").starts_with("The choir has no such sound")
}

test "an insertion names its sounds, and then says where" {
  expect heard("insert an m between m and r") == "insert m between m and r"
  expect heard("insert a before s + stop, at the start") == "insert a at the start before s+stop"
  expect heard("insert a + y after a vowel+stop") == "insert a+y after a vowel+stop"
  expect heard(each("insert e", "insert e everywhere"))
    == "Say where, as in \"insert e at the start\"."
  expect heard("insert vowels at the end") == "Expected a sound to insert, but found \"vowels\"."
  expect heard("insert") == "Expected a sound to insert, but the line ended."
}

// A word of a list, and the letters that it stands for.
table Term | word: Str | letters: Str | is_plural: Bool {
  a        | "a"       | "a"          | false
  e        | "e"       | "e"          | false
  m        | "m"       | "m"          | false
  vowel    | "vowel"   | "iüueöəoa"   | false
  front    | "front"   | "iüeö"       | false
  labial   | "labial"  | "pbfvmw"     | false
  vowels   | "vowels"  | "iüueöəoa"   | true
  nasals   | "nasals"  | "mnñŋ"       | true
}

// The letters that these words stand for when nothing joins them, or none if that isn't clear.
fn meant_by(terms: [Term]) -> List<Text>? {
  letters = Sound.all.map(sound => "{sound.letter}")
  if terms.all(term => term.word.size == 1) {
    return letters.filter(letter => terms.any(term => term.letters == letter))
  }

  if terms.any(term => term.word.size == 1) { return none }
  if terms[..terms.size - 1].any(term => term.is_plural) { return none }
  shared = letters.filter(letter => terms.all(term => term.letters.contains(letter)))
  if shared.is_empty() { none } else { shared }
}

// The letters that the direction's last list stands for, or none if the direction is refused.
fn last_list(line: Str) -> List<Text>? {
  change = direction(line) catch _ { return none }
  runs = if change.right.is_free() { copy change.targets } else { copy change.right.runs }
  Sound.all
    .filter(sound => runs.any(run => run is [pattern] and pattern.has(sound)))
    .map(sound => "{sound.letter}")
}

test "words side by side are a list of single sounds or one kind of sound, or else refused" {
  start = each("drop the", "drop initial", "drop h before every", "drop h between t and the")
  terms: List<Term> = [each(Term.all), each(Term.all), each(Term.all)]
  for count in 1..=terms.size {
    line = "{start} {terms[..count].map(term => term.word).join(" ")}"
    expect last_list(line) == meant_by(terms[..count])
  }
}

// The letters of the single sounds that the change names, in any of its parts.
fn sounds_named(change: Change) -> List<Text> {
  patterns = (change.targets + change.left.runs + change.right.runs).flatten()
  listed = patterns.filter_map(pattern => if pattern is :sound(sound) { some(sound) } else { none })
  added: List<Sound> = match change.action {
    :turn_into(sounds) | :insert(sounds) => sounds
    else => []
  }

  (listed + added).map(sound => "{sound.letter}").sorted()
}

test "no sound that's typed is left out, and just an \"a\" that could be an article is asked about" {
  // Each frame has one sound of its own, which is e.
  (frame, is_list, takes_article) = each(
    ("drop _ after e", true, true),
    ("drop e, _", true, true),
    ("drop e and _", true, true),
    ("turn _ into e", true, true),
    ("drop _+e", true, true),
    ("drop e after _", true, true),
    ("drop e before nasals or _", true, true),
    ("drop e between _ and stops", true, true),
    ("drop e between stops and _", true, true),
    ("insert e before _", true, true),
    ("turn e into _", false, true),
    ("insert _ after e", false, true),
    ("drop every _ after e", true, false),
    ("drop final _ after e", true, false),
    ("drop e _", true, false),
    ("drop e+_", true, false),
  )
  for first in phonetics.typed.keys() {
    for second, name in phonetics.typed {
      for pair in ["{first} {second}", "{first} {name}"] {
        line = frame.replace("_", pair)
        if takes_article and first == "a" and phonetics.is_in("consonant", second) {
          expect heard(line)
            == "Is \"{pair}\" one sound or two? Leave out \"a\", or put a comma or \"+\" between them."
        } else if is_list {
          typed: List<Text> = ["e", first, second]
          expect sounds_named(direction(line)) == typed.sorted()
        } else {
          expect direction(line) fails Unclear { .. }
        }
      }
    }
  }
}

// Worked by hand, so that the wording is tied to real words and not just to a Change.
fn said(line: Str, word: Str) -> Text { model.changed(direction(line), word) }

test said {
  "drop t after s", "tsatstast"                   => "tsatsas"
  "drop t before s", "tsatstast"                  => "sastast"
  "drop t between a and s", "tsatstast"           => "tsastast"
  "drop t between s and a", "tsatstast"           => "tsatsast"
  "drop t at the start", "tsatstast"              => "satstast"
  "drop initial t", "tsatstast"                   => "satstast"
  "drop t at the beginning of words", "tsatstast" => "satstast"
  "drop t at the end", "tsatstast"                => "tsatstas"
  "drop t after a or at the start", "tsatstast"   => "sastast"
  "drop t before a or at the end", "tsatstast"    => "tsatsas"
  "drop stressed a", "tsatstast"                  => "tststast"
  "drop unstressed a", "tsatstast"                => "tsatstst"
  "turn t into s", "tsatstast"                    => "ssasssass"
}

test "a direction is taken in other words and punctuation, or refused with the reason" {
  lines: List<Str> = [
    "Delete an h at the beginning of a word.",
    "change each s to zh between two vowels",
    "nasalize \"g\" everywhere!",
    "drop[k+t]",
    "drop [k+t],z?",
    "harden v.w",
    "drop [k]",
    "drop s+[p+t]",
    "drop s+p]",
    "drop the consonant h",
    "drop voiceless vowels",
    "drop final p before t",
    "drop p before t or ai",
    "score",
  ]
  expect transcript(lines) == """
    Year 50. You teach the whole choir to drop every h at the start.
    It alters 2 words:
      dog  huro > uro  cold  hil > il
    Lio complains: "They said to let the dog in. We used to have sheep!"
      Both dog and wolf are uro, so they coin goruro, "tree-wolf".
    Overheard: "A wolf is stealing Father's fish!"
      the old say    uro aba lipo dumi
      the young say  goruro aba lipo dumi

    Year 100. You teach the whole choir to turn every s into ž between vowels.
    It alters 1 word:
      sing  yasi > yaži
    Overheard: "A little bird sings in the tree."
      the old say    ti pit gor yasi
      the young say  ti pit gor yaži

    Year 150. You teach the whole choir to nasalize every g.
    It alters 4 words:
      stranger  tagu > taŋu  wolf  goruro > ŋoruro  tree  gor > ŋor  old  gan > ŋan
    Overheard: "A wolf is stealing Father's fish!"
      the old say    goruro aba lipo dumi
      the young say  ŋoruro aba lipo dumi

    The choir doesn't know "drop[k+t]". Try "help".

    Year 200. You teach the whole choir to drop every [k+t] and z.
    It alters 1 word:
      see  ikte > ie
    Overheard: "When the eye sleeps, the heart sees."
      the old say    ik nanuk sem ikte
      the young say  ik nanuk sem ie

    Year 250. You teach the whole choir to harden every v and w.
    It alters 3 words:
      come  welo > belo  go  wero > bero  road  wan > ban
    Overheard: "Rain is coming, so we're going home."
      the old say    lus welo mi bet wero
      the young say  lus belo mi bet bero

    Expected a sound or a class ("sounds" lists them), but found "[k]".

    Expected a sound or a class ("sounds" lists them), but found "[p".

    Expected a sound or a class ("sounds" lists them), but found "p]".

    Is "consonant h" one thing or two? Name a sound without its class, or put a comma between them.

    The choir has no such sound as a voiceless vowel.

    That puts two conditions on the same side of the sound. Join them with "or", as in "before a stop or a nasal or at the end", or give two directions.

    After that "or", expected a sound, a class or "at the end".
    Join sounds with "+", as in a+i.

    # The score: 5 directions so far.
    whole choir: drop every h at the start  # year 50
    whole choir: turn every s into ž between vowels  # year 100
    whole choir: nasalize every g  # year 150
    whole choir: drop every [k+t] and z  # year 200
    whole choir: harden every v and w  # year 250

    """
}
