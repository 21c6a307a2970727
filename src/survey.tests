import ./games { Game, Turns, played, scripted }
import ./prose { joined, listed, squeezed, with_and }
import ./speech { Speech }

// The shares in NOTES.md, as counts of the 52 words.
fn expected_verdict(alike: Int) -> Str {
  if alike >= 45 { return "just an accent" }
  if alike >= 32 { return "they follow each other easily" }
  if alike >= 16 { "they have to speak slowly" } else { "they need an interpreter" }
}

test "every count of shared words has its verdict" {
  alike = each(0..=52)
  expect verdict(alike * 100 / 52) == expected_verdict(alike)
}

// How the basses compare with the rest, once they've turned these sounds into ž.
fn likeness(sounds: Str) -> Text {
  var game = scripted([(8, "turn every {sounds} into ž")])
  squeezed(game.ask("dialects").lines()[2]).trim_prefix("sopranos+altos+tenors / basses ")
}

// Each side of each boundary.
test likeness {
  "b and d"       => "45 just an accent"
  "r"             => "44 they follow each other easily"
  "i"             => "32 they follow each other easily"
  "a"             => "31 they have to speak slowly"
  "a and e and l" => "16 they have to speak slowly"
  "a and i"       => "15 they need an interpreter"
}

fn senses(speech: Speech, form: Str) -> List<Text> {
  speech.filter(entry => entry.form == form).map(entry => "\"{entry.name}\"")
}

// The five words with the most forms, and of those that tie, the ones that are listed first.
fn expected_telltales(columns: [Speech]) -> List<Text> {
  var rows = List<Text>()
  for variety in [4, 3, 2] {
    for at, entry in columns[0] {
      forms = columns.map(column => column[at].form)
      if Set.of(forms).size == variety { rows.push("{entry.name} {forms.join(" ")}") }
    }
  }

  rows.truncate(5)
  rows
}

fn expected_survey(game: Game) -> List<Text> {
  groups = game.dialects()
  var counts = List<Text>(), friends = List<Text>()
  for at, first in groups {
    for second in groups[at + 1..] {
      ours = game.speech(first[0])
      theirs = game.speech(second[0])
      var alike = 0
      for place, entry in ours {
        if entry.form == theirs[place].form { alike += 1 }
        here = senses(ours, entry.form)
        there = senses(theirs, entry.form)
        if there.size > 0 and there.all(sense => not here.has(sense)) {
          friends.push_unique(
            "{entry.form} is {with_and(here)} to the {listed(first)}, but {with_and(there)} to the {listed(second)}."
          )
        }
      }

      counts.push("{joined(first)} / {joined(second)} {alike} {expected_verdict(alike)}")
    }
  }

  var lines: List<Text> = [game.headline().trim(), "Words that they say alike, of 52:"]
  lines.extend(counts)
  lines.extend(["Words that give a singer away:", groups.map(group => joined(group)).join(" ")])
  lines.extend(expected_telltales(groups.map(group => game.speech(group[0]))))
  if not friends.is_empty() { lines.push("False friends:") }
  lines + friends
}

test "the dialects of a drawn game compare as the model's do" (seed: Int?, turns: Turns) {
  var game = played(seed, turns)
  printed = game.ask("dialects")
  if game.dialects().size == 1 {
    expect printed.starts_with("The whole choir speaks alike.\n")
  } else {
    expect printed.lines().map(line => squeezed(line)) == expected_survey(game)
  }
}
