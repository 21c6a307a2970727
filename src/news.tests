import ./testing/typing { last_reply }

test "a direction reports the altered words, the complaints and the compounds" {
  expect last_reply(["raise e before n"]) == """
    Year 50. You teach the whole choir to raise every e before n.
    It alters 1 word:
      moon  sena > sina
    Lio complains: "We agreed to meet at sunrise, and I stood there all night!"
      Both sun and moon are sina, so they coin tirusina, "night-moon".
    Overheard: "We can see the moon and the stars."
      the old say    mi sena eski ikte
      the young say  mi tirusina eski ikte

    """
}

test "singers don't complain again of a collision that they've repaired" {
  reply = last_reply(["raise e before n", "turn w into v"])
  expect reply.contains("It alters 3 words:") and not reply.contains("complains")
}

test "harmless homophones are mentioned once" {
  expect last_reply(["raise o before l"])
    .contains("Nobody minds that suli now means reed and salt.\n")
  expect not last_reply(["raise o before l", "raise i o u"]).contains("reed and salt")
}

expect last_reply(["drop z"]).contains("No word matches")

test "sections whose news differs are reported apart" {
  reply = last_reply(["altos: drop h", "drop h"])
  expect reply.contains("Among the sopranos, tenors and basses:\nIt alters 3 words:\n")
  expect reply.contains("Among the altos:\nNo word matches")
}
