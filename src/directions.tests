import ./models/sound_changes as model
import ./testing/typing { direction, heard, transcript }

expect direction("raise every vowel before a nasal") == Change {
  action: :shift(:raise),
  targets: [[:classes([:vowel])]],
  right: Side { runs: [[:classes([:nasal])]] },
}

test "a direction can be worded in several ways" {
  expect heard("Voice all stops between two vowels.") == "voice every stop between vowels"
  expect heard("drop final unstressed vowels") == "drop every unstressed vowel at the end"
  expect heard("drop unstressed final vowels") == "drop every unstressed vowel at the end"
  expect heard("devoice final b, d, and g") == "devoice every b and d and g at the end"
  expect heard("delete an h at the start of a word") == "drop every h at the start"
  expect heard("change s to sh before i or e") == "turn every s into š before i or e"
  expect heard("soften p t k everywhere # a comment") == "soften every p and t and k"
  expect heard("drop n after a vowel and before a stop")
    == "drop every n between a vowel and a stop"
  expect heard("drop r before a stop or at the end") == "drop every r before a stop or at the end"
}

test "a direction that isn't clear is refused with the reason" {
  expect heard("raise")
    == "Expected a sound or a class (\"sounds\" lists them), but the line ended."
  expect heard("turn p") == "Expected \"into\" and a sound, but the line ended."
  expect heard("turn p into stops") == "Expected one sound to turn it into, but found \"stops\"."
  expect heard("drop p at the middle") == "Expected \"start\" or \"end\", but found \"middle\"."
  expect heard("drop voiceless vowels") == "The choir has no such sound as a voiceless vowel."
  expect heard("drop final p before t").starts_with("That puts two conditions")
  expect heard("drop p before t or after s").starts_with("After that \"or\"")
  expect heard("drop p before t or at the start").starts_with("After that \"or\"")
  expect heard("drop p at the end of it") == "Expected \"a word\", but found \"it\"."
  expect heard("drop stressed unstressed e").ends_with("but found \"unstressed\".")
  expect heard("drop p loudly").ends_with("but found \"loudly\".")
}

test "a consonant in a list of unstressed sounds isn't quietly spared" {
  expect heard("drop unstressed vowels and h")
    == "The choir has no such sound as \"unstressed h\". Only a vowel is stressed or unstressed."
  expect heard("drop stressed e, nasals").contains("no such sound as \"stressed nasal\"")
  expect heard("drop unstressed e, high vowels") == "drop every unstressed e and high vowel"
}

test "a swap is refused unless every item is a run of two" {
  line = each("swap s", "swap s and k", "swap s with k", "swap s+k and s+t+r", "swap stop, s+k")
  expect heard(line) == "A swap takes a run of two, as in \"swap s+k\"."
}

test "a wrong stress is pointed out after a wrong swap, and before a missing \"into\"" {
  expect heard("swap unstressed k").starts_with("A swap takes a run of two")
  expect heard("turn unstressed k").starts_with("The choir has no such sound")
}

test "an insertion names its sounds, and then says where" {
  expect heard("insert an m between m and r") == "insert m between m and r"
  expect heard("insert a before s + stop, at the start") == "insert a at the start before s+stop"
  expect heard("insert a + y after a vowel+stop") == "insert a+y after a vowel+stop"
  expect heard(each("insert e", "insert e everywhere"))
    == "Say where, as in \"insert e at the start\"."
  expect heard("insert vowels at the end") == "Expected a sound to insert, but found \"vowels\"."
  expect heard("insert") == "Expected a sound to insert, but the line ended."
}

// Worked by hand, so that the wording is tied to real words and not just to a Change.
fn said(line: Str, word: Str) -> Text { model.changed(direction(line), word) }

test said {
  "drop t after s", "tsatstast"                   => "tsatsas"
  "drop t before s", "tsatstast"                  => "sastast"
  "drop t between a and s", "tsatstast"           => "tsastast"
  "drop t between s and a", "tsatstast"           => "tsatsast"
  "drop t at the start", "tsatstast"              => "satstast"
  "drop initial t", "tsatstast"                   => "satstast"
  "drop t at the beginning of words", "tsatstast" => "satstast"
  "drop t at the end", "tsatstast"                => "tsatstas"
  "drop t after a or at the start", "tsatstast"   => "sastast"
  "drop t before a or at the end", "tsatstast"    => "tsatsas"
  "drop stressed a", "tsatstast"                  => "tststast"
  "drop unstressed a", "tsatstast"                => "tsatstst"
  "turn t into s", "tsatstast"                    => "ssasssass"
}

test "a direction is taken in other words and punctuation, or refused with the reason" {
  lines: List<Str> = [
    "Delete an h at the beginning of a word.",
    "change each s to zh between two vowels",
    "nasalize \"g\" everywhere!",
    "drop[k+t]",
    "drop [k+t],z?",
    "harden v.w",
    "drop [k]",
    "drop s+[p+t]",
    "drop s+p]",
    "drop the consonant h",
    "drop voiceless vowels",
    "drop final p before t",
    "drop p before t or ai",
    "score",
  ]
  expect transcript(lines) == """
    Year 50. You teach the whole choir to drop every h at the start.
    It alters 2 words:
      dog  huro > uro  cold  hil > il
    Lio complains: "They said to let the dog in. We used to have sheep!"
      Both dog and wolf are uro, so they coin goruro, "tree-wolf".
    Overheard: "A wolf is stealing Father's fish!"
      the old say    uro aba lipo dumi
      the young say  goruro aba lipo dumi

    Year 100. You teach the whole choir to turn every s into ž between vowels.
    It alters 1 word:
      sing  yasi > yaži
    Overheard: "A little bird sings in the tree."
      the old say    ti pit gor yasi
      the young say  ti pit gor yaži

    Year 150. You teach the whole choir to nasalize every g.
    It alters 4 words:
      stranger  tagu > taŋu  wolf  goruro > ŋoruro  tree  gor > ŋor  old  gan > ŋan
    Overheard: "A wolf is stealing Father's fish!"
      the old say    goruro aba lipo dumi
      the young say  ŋoruro aba lipo dumi

    The choir doesn't know "drop[k+t]". Try "help".

    Year 200. You teach the whole choir to drop every [k+t] and z.
    It alters 1 word:
      see  ikte > ie
    Overheard: "When the eye sleeps, the heart sees."
      the old say    ik nanuk sem ikte
      the young say  ik nanuk sem ie

    Year 250. You teach the whole choir to harden every v and w.
    It alters 3 words:
      come  welo > belo  go  wero > bero  road  wan > ban
    Overheard: "Rain is coming, so we're going home."
      the old say    lus welo mi bet wero
      the young say  lus belo mi bet bero

    Expected a sound or a class ("sounds" lists them), but found "[k]".

    Expected a sound or a class ("sounds" lists them), but found "[p".

    Expected a sound or a class ("sounds" lists them), but found "p]".

    Is "consonant h" one thing or two? Name a sound without its class, or put a comma between them.

    The choir has no such sound as a voiceless vowel.

    That puts two conditions on the same side of the sound. Join them with "or", as in "before a stop or a nasal or at the end", or give two directions.

    After that "or", expected a sound, a class or "at the end".
    Join sounds with "+", as in a+i.

    # The score: 5 directions so far.
    whole choir: drop every h at the start  # year 50
    whole choir: turn every s into ž between vowels  # year 100
    whole choir: nasalize every g  # year 150
    whole choir: drop every [k+t] and z  # year 200
    whole choir: harden every v and w  # year 250

    """
}
