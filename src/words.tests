import ./sounds { pronounce, spell }

test "a word remembers the steps that altered it" {
  var word = Word(:moon, pronounce("sena"))
  word.undergo(Change { action: :shift(:raise), targets: [[:sound(:e)]] }, 50)
  word.extend(Compound { rival: :sun, helper: :night, prefix: pronounce("tiru") }, 50)
  word.undergo(Change { action: :drop, targets: [[:sound(:k)]] }, 100)
  word.undergo(Change { action: :drop, targets: [[:sound(:r)]] }, 150)

  expect word.steps.map(step => "{step.year} {spell(step.form)}").join(", ")
    == "50 sina, 50 tirusina, 150 tiusina"
  expect spell(word.form) == "tiusina"
  expect spell(word.form_before(50)) == "sena"
  expect spell(word.form_before(150)) == "tirusina"
  expect word.gloss() == "night-moon"
}
