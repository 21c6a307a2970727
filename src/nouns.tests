import ./models/shared_nouns { letters_of, meant }
import ./testing/read_back { expect_read_back, letters_named }
import ./testing/typing { direction, last_reply }

// Puts the list in a direction, where `frame` has a _, and checks what's heard and what's printed.
fn expect_list_meant(frame: Str, items: [Text], joiner: Str) {
  change = direction(frame.replace("_", items.join(joiner)))
  named = letters_named(change).first_where(list => list.size > 1) else panic("no list")
  expect named == meant(items).map(item => item.split('+').map(part => Set.of(letters_of(part))))
  expect_read_back(change)
}

const few_items: List<Text> = [
  "k", "labial", "labials", "voiced", "high", "nasal", "stop voiced", "voiceless dental",
  "voiced labials", "velar stops", "front vowel", "high rounded", "voiced velar nasal",
  "s+labial", "velar stop+u", "k+velar stop",
]

test "each item of a list means what the rule of shared nouns says" {
  first = each(few_items)
  for second in few_items {
    for third in few_items { expect_list_meant("drop _", [first, second, third], ", ") }
  }
}

test "just the describing words borrow, and just a word that fits" {
  first = each(Class.all)
  for noun in Class.all {
    next = "{noun.name} {noun.name}"
    for ending in ["", "s"] {
      expect_list_meant("drop _", [first.name + ending, next], " and ")
    }
  }
}

test "a noun is shared in every list, whatever the joiners and articles" {
  frame = each(
    "turn final _ into h",
    "drop h after _ or at the start",
    "drop h before a _",
    "drop h between _ and t",
    "drop h between t and _",
    "drop h between two _",
  )
  joiners: List<Text> = [" or ", ", ", " or every ", " or the "]
  items: List<Text> = each(
    ["labial", "dental", "velar stop"],
    ["labial", "stop"],
    ["voiced", "dentals", "velar stops"],
    ["palatal", "high", "mid vowel"],
  )
  for joiner in joiners { expect_list_meant(frame, items, joiner) }

  // Before a plural, "a" is no article.
  if not items.any(item => item.ends_with("s")) { expect_list_meant(frame, items, ", or a ") }
}

test "\"labial and velar stops\" are all stops" {
  line = "soften labial and velar stops"
  expect not last_reply([line]).contains("lifo > liho")
  expect last_reply([line]).starts_with("""
    Year 50. You teach the whole choir to soften every labial stop and velar stop.
    It alters 21 words:
    """)
  expect last_reply([line, "history snake"]).ends_with("Today we say sulilifo, \"reed-snake\".\n")
  expect last_reply([line, "history fish"])
    .contains("  year 50  lifo  soften every labial stop and velar stop\n")
}

test "\"voiced and voiceless stops\" are all stops" {
  line = "drop voiced and voiceless stops at the end"
  expect not last_reply([line]).contains("mel > me")
  expect last_reply([line]).contains("It alters 5 words:")
  expect last_reply([line, "score"]) == """
    # The score: 1 direction so far.
    whole choir: drop every voiced stop and voiceless stop at the end  # year 50

    """
}

test "a shared noun is spelled out, and an item that stands alone is kept apart" {
  (typed, printed) = each(
    (
      "raise vowels before a labial, dental or velar stop",
      "raise every vowel before a labial stop or a dental stop or a velar stop",
    ),
    (
      "turn k into ch before a palatal or a front vowel",
      "turn every k into č before a palatal or a front vowel",
    ),
    ("voice labials and velar stops", "voice every labial consonant and velar stop"),
    (
      "voice labials, dentals and velar stops",
      "voice every labial consonant and dental consonant and velar stop",
    ),
    ("lower highs and front vowels", "lower every high vowel and front vowel"),
    ("drop voiced labial and voiceless labials", "drop every voiced labial and voiceless labial"),
    ("drop labial and velar voiced stops", "drop every labial stop and velar voiced stop"),
    ("drop a between labial and velar stops", "drop every a between a labial and a velar stop"),
  )
  expect last_reply([typed]).starts_with("Year 50. You teach the whole choir to {printed}.\n")
  expect last_reply([typed, "score"]).contains("whole choir: {printed}  # year 50\n")
  expect last_reply([printed]) == last_reply([typed])
}

expect last_reply(["voice labials and velar stops", "history snake"])
  .contains("  year 50  livo  voice every labial consonant and velar stop\n")
