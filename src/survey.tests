import ./models/game { Game, Turns, played, scripted }
import ./models/printed_lists { joined, listed, squeezed, with_and }
import ./models/speech { Speech }
import ./testing/typing { last_reply, transcript }

// The shares in NOTES.md, as counts of the 52 words.
fn expected_verdict(alike: Int) -> Str {
  if alike >= 45 { return "just an accent" }
  if alike >= 32 { return "they follow each other easily" }
  if alike >= 16 { "they have to speak slowly" } else { "they need an interpreter" }
}

test "every count of shared words has its verdict" {
  alike = each(0..=52)
  expect verdict(alike * 100 / 52) == expected_verdict(alike)
}

// How the basses compare with the rest, once they've turned these sounds into ž.
fn likeness(sounds: Str) -> Text {
  var game = scripted([(8, "turn every {sounds} into ž")])
  squeezed(game.ask("dialects").lines()[2]).trim_prefix("sopranos+altos+tenors / basses ")
}

// Each side of each boundary.
test likeness {
  "b and d"       => "45 just an accent"
  "r"             => "44 they follow each other easily"
  "i"             => "32 they follow each other easily"
  "a"             => "31 they have to speak slowly"
  "a and e and l" => "16 they have to speak slowly"
  "a and i"       => "15 they need an interpreter"
}

fn senses(speech: Speech, form: Str) -> List<Text> {
  speech.filter(entry => entry.form == form).map(entry => "\"{entry.name}\"")
}

// The five words with the most forms, and of those that tie, the ones that are listed first.
fn expected_telltales(columns: [Speech]) -> List<Text> {
  var rows = List<Text>()
  for variety in [4, 3, 2] {
    for at, entry in columns[0] {
      forms = columns.map(column => column[at].form)
      if Set.of(forms).size == variety { rows.push("{entry.name} {forms.join(" ")}") }
    }
  }

  rows.truncate(5)
  rows
}

fn expected_survey(game: Game) -> List<Text> {
  groups = game.dialects()
  var counts = List<Text>(), friends = List<Text>()
  for at, first in groups {
    for second in groups[at + 1..] {
      ours = game.speech(first[0])
      theirs = game.speech(second[0])
      var alike = 0
      for place, entry in ours {
        if entry.form == theirs[place].form { alike += 1 }
        here = senses(ours, entry.form)
        there = senses(theirs, entry.form)
        if there.size > 0 and there.all(sense => not here.has(sense)) {
          friends.push_unique(
            "{entry.form} is {with_and(here)} to the {listed(first)}, but {with_and(there)} to the {listed(second)}."
          )
        }
      }

      counts.push("{joined(first)} / {joined(second)} {alike} {expected_verdict(alike)}")
    }
  }

  var lines: List<Text> = [game.headline().trim(), "Words that they say alike, of 52:"]
  lines.extend(counts)
  lines.extend(["Words that give a singer away:", groups.map(group => joined(group)).join(" ")])
  lines.extend(expected_telltales(groups.map(group => game.speech(group[0]))))
  if not friends.is_empty() { lines.push("False friends:") }
  lines + friends
}

test "the dialects of a drawn game compare as the model's do" (seed: Int?, turns: Turns) {
  var game = played(seed, turns)
  printed = game.ask("dialects")
  if game.dialects().size == 1 {
    expect printed.starts_with("The whole choir speaks alike.\n")
  } else {
    expect printed.lines().map(line => squeezed(line)) == expected_survey(game)
  }
}

test "dialects split, meet again and drift apart" {
  lines: List<Str> = [
    "dialects",
    "altos: turn w into v",
    "turn w into v",
    "altos, tenors: drop h",
    "tenors: reduce unstressed vowels",
    "dialects",
  ]
  expect transcript(lines) == """
    The whole choir speaks alike.
    Direct one section alone to split it, as in "basses: drop h".

    Year 50. You teach the altos to turn every w into v.
    It alters 3 words:
      come  welo > velo  go  wero > vero  road  wan > van
    Overheard: "A stranger is coming by the river road."
      the old say    tagu rinda wan welo
      the young say  tagu rinda van velo
    The choir speaks 2 dialects: sopranos+tenors+basses, altos.

    Year 100. You teach the whole choir to turn every w into v.

    Among the sopranos, tenors and basses:
    It alters 3 words:
      come  welo > velo  go  wero > vero  road  wan > van
    Overheard: "A stranger is coming by the river road."
      the old say    tagu rinda wan welo
      the young say  tagu rinda van velo

    Among the altos:
    No word matches, so their speech stays as it was.
    The whole choir speaks alike.

    Year 150. You teach the altos and tenors to drop every h.
    It alters 3 words:
      dog  huro > uro  weep  yahi > yai  cold  hil > il
    Ivo complains: "They said to let the dog in. We used to have sheep!"
      Both dog and wolf are uro, so they coin goruro, "tree-wolf".
    Overheard: "A wolf is stealing Father's fish!"
      the old say    uro aba lipo dumi
      the young say  goruro aba lipo dumi
    The choir speaks 2 dialects: sopranos+basses, altos+tenors.

    Year 200. You teach the tenors to reduce every unstressed vowel.
    It alters 33 words:
      sun       sina > sinə    moon    sena > senə      water   tela > telə
      fire      dela > delə    day     kiru > kirə      night   tiru > tirə
      mother    ama > amə      father  aba > abə        friend  taku > takə
      stranger  tagu > tagə    bread   pano > panə      stone   panu > panə
      dog       uro > urə      wolf    goruro > gorərə  fish    lipo > lipə
      snake     lifo > lifə    give    domi > domə      steal   dumi > dumə
      come      velo > velə    go      vero > verə      eat     namut > namət
      sleep     nanuk > nanək  sing    yasi > yasə      weep    yai > yaə
      child     miko > mikə    reed    suli > sulə      salt    soli > solə
      star      eski > eskə    ash     aska > askə      wind    fau > faə
      river     rinda > rində  see     ikte > iktə      hear    kelu > kelə
    Tam complains: "I asked for bread, and I've broken a tooth!"
      Both bread and stone are panə, so they coin kumpanə, "hill-stone".
    Overheard: "A snake sleeps on the sunny stone."
      the old say    lifo sina panu nanuk
      the young say  lifə sinə kumpanə nanək
    The choir speaks 3 dialects: sopranos+basses, altos, tenors.

    The choir speaks 3 dialects: sopranos+basses, altos, tenors.
    Words that they say alike, of 52:
      sopranos+basses / altos   48  just an accent
      sopranos+basses / tenors  18  they have to speak slowly
      altos / tenors            19  they have to speak slowly
    Words that give a singer away:
            sopranos+basses  altos   tenors
      dog   huro             uro     urə
      wolf  uro              goruro  gorərə
      weep  yahi             yai     yaə
      sun   sina             sina    sinə
      moon  sena             sena    senə
    False friends:
      uro is "wolf" to the sopranos and basses, but "dog" to the altos.

    """
}

test "a split is announced, and so is a reunion" {
  expect last_reply(["altos: turn w into v"])
    .ends_with("2 dialects: sopranos+tenors+basses, altos.\n")
  expect not last_reply(["altos: turn w into v", "altos: drop h"]).contains("dialects")
  expect last_reply(["altos: turn w into v", "turn w into v"])
    .ends_with("The whole choir speaks alike.\n")
}

test "the dialects are compared" {
  expect last_reply(["altos tenors basses: drop h", "basses: turn l into r before o", "dialects"])
    == """
      The choir speaks 3 dialects: sopranos, altos+tenors, basses.
      Words that they say alike, of 52:
        sopranos / altos+tenors  48  just an accent
        sopranos / basses        46  just an accent
        altos+tenors / basses    50  just an accent
      Words that give a singer away:
              sopranos  altos+tenors  basses
        dog   huro      uro           uro
        wolf  uro       goruro        goruro
        come  welo      welo          wero
        go    wero      wero          wanwero
        weep  yahi      yai           yai
      False friends:
        uro is "wolf" to the sopranos, but "dog" to the altos and tenors.
        uro is "wolf" to the sopranos, but "dog" to the basses.
        wero is "go" to the sopranos, but "come" to the basses.
        wero is "go" to the altos and tenors, but "come" to the basses.

      """
}

expect last_reply(["dialects"]).starts_with("The whole choir speaks alike.\n")
