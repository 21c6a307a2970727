// Directions that the choir refuses. undo.tests has the refusals of an undo.
import ./testing/typing { last_reply, transcript }

test "a line that's refused takes no time" {
  refused = each("drop vowels and nasals", "raise every stop", "drop", "dance")
  expect last_reply([refused, "drop z"]).starts_with("Year 50.")
}

expect last_reply(["drop vowels and nasals"])
  .starts_with("The sopranos refuse: nothing would be left of ama")

expect last_reply(["raise every stop"]).contains("could never alter a word")
expect last_reply(["drop unstressed initial vowels"]).contains("could never alter a word")

expect last_reply(["drop unstressed initial vowels at the end"])
  .contains("could never alter a word")

expect last_reply(["raise stressed vowels after a vowel"]).contains("could never alter a word")

test "a direction that could match only a word of one sound is refused" {
  line = each(
    "devoice stops at the start and at the end",
    "drop h at the end and at the start",
    "drop vowels at the start and at the end",
    "raise initial vowels at the end",
    "raise initial final stops",
    "turn stressed e into i after a vowel or at the start, at the end",
  )
  expect last_reply([line])
    == "That would match only a word of one sound. For either end, give two directions.\n"
  expect last_reply([line, "score"]) == "# The score: 0 directions so far.\n"
}

test "a word may grow to 40 sounds, and no further" {
  lines: List<Str> = [
    "basses: turn f+a+u into oe+oe+oe+oe+oe at the start at the end",
    "turn ö into ö+ö+ö+ö+ö+ö+ö+ö+ö",
    "basses: turn ö into ö+ö+ö+ö+ö+ö+ö+ö",
    "insert h after a vowel at the end",
    "score",
  ]
  expect transcript(lines) == """
    Year 50. You teach the basses to turn every f+a+u into ö+ö+ö+ö+ö at the start at the end.
    It alters 1 word:
      wind  fau > ööööö
    Overheard: "You hear the hill wind in the reeds."
      the old say    ne kum fau suli kelu
      the young say  ne kum ööööö suli kelu
    The choir speaks 2 dialects: sopranos+altos+tenors, basses.

    The basses refuse: ööööö, "wind", would grow past 40 sounds. Nobody's speech has changed.

    Year 100. You teach the basses to turn every ö into ö+ö+ö+ö+ö+ö+ö+ö.
    It alters 1 word:
      wind  ööööö > öööööööööööööööööööööööööööööööööööööööö
    Overheard: "You hear the hill wind in the reeds."
      the old say    ne kum ööööö suli kelu
      the young say  ne kum öööööööööööööööööööööööööööööööööööööööö suli kelu

    The basses refuse: öööööööööööööööööööööööööööööööööööööööö, "wind", would grow past 40 sounds. Nobody's speech has changed.

    # The score: 2 directions so far.
    basses: turn every f+a+u into ö+ö+ö+ö+ö at the start at the end  # year 50
    basses: turn every ö into ö+ö+ö+ö+ö+ö+ö+ö  # year 100

    """
}

test "a line that's refused gets its reason, and stays off the score" {
  lines: List<Str> = [
    "turn ai into e",
    "insert e",
    "swap s and k",
    "swap s+k and s+t+r",
    "drop unstressed k+a",
    "turn a+i into a+i",
    "swap t+t",
    "insert e at the start and at the end",
    "turn e into i+e at the start and at the end",
    "drop m+i",
    "score",
  ]
  expect transcript(lines) == """
    Expected a sound or a class ("sounds" lists them), but found "ai".
    Join sounds with "+", as in a+i.

    Say where, as in "insert e at the start".

    A swap takes a run of two, as in "swap s+k".

    A swap takes a run of two, as in "swap s+k".

    The choir has no such sound as "unstressed k+a". Only a vowel is stressed or unstressed.

    To turn every a+i into a+i could never alter a word. "sounds" shows what each verb does.

    To swap every t+t could never alter a word. "sounds" shows what each verb does.

    To insert e at the start at the end could never alter a word. "sounds" shows what each verb does.

    That would match only a word of one sound. For either end, give two directions.

    The sopranos refuse: nothing would be left of mi, "we". Nobody's speech has changed.

    # The score: 0 directions so far.

    """
}
