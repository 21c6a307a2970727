// The reply to the last of these lines.
fn play(lines: [Str]) -> Text {
  var session = Session(), reply = ""
  for line in lines { reply = session.reply(line) }
  reply
}

test "a direction reports the altered words, the complaints and the compounds" {
  expect play(["raise e before n"]) == """
    Year 50. You teach the whole choir to raise every e before n.
    It alters 1 word:
      moon  sena > sina
    Lio complains: "We agreed to meet at sunrise, and I stood there all night!"
      Both sun and moon are sina, so they coin tirusina, "night-moon".

    """
}

test "harmless homophones are mentioned once" {
  expect play(["raise o before l"]).contains("Nobody minds that suli now means reed and salt.\n")
  expect not play(["raise o before l", "raise i o u"]).contains("reed and salt")
}

test "a line that's refused takes no time" {
  refused = each("drop vowels and nasals", "raise every stop", "drop", "dance")
  expect play([refused, "drop z"]).starts_with("Year 50.")
}

expect play(["drop z"]).contains("No word matches")

expect play(["drop vowels and nasals"])
  .starts_with("The sopranos refuse: nothing would be left of ama")

expect play(["raise every stop"]).contains("could never alter a word")
expect play(["dance\u{1b}"]) == "The choir doesn't know \"dance\u{fffd}\". Try \"help\".\n"
expect play(["  # a comment"]) == ""
