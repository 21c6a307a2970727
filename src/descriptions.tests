import ./changes { Action, Stress }
import ./models/printed_directions { meaning_of }
import ./models/shared_nouns { spelled_out }
import ./testing/drawn_changes { Drawn }
import ./testing/read_back { expect_read_back }
import ./testing/typing { transcript }

test "a printed direction reads back as the same change" (drawn: Drawn) {
  change = drawn.change()
  expect_read_back(change)
}

test "a printed direction says what the change does" (drawn: Drawn) {
  change = drawn.change()
  expect meaning_of(describe(change)) == spelled_out(change)
}

// The vowel a is awkward, since it's also an article. So is "high", which could borrow a noun.
const few_lists: List<List<Run>> = [
  [[:sound(:a)]],
  [[:sound(:a)], [:sound(:k)]],
  [[:classes([:vowel])]],
  [[:classes([:voiceless, :stop])], [:sound(:a)]],
  [[:classes([:high, :vowel])], [:sound(:a)]],
  [[:classes([:high])], [:classes([:front, :vowel])]],
  [[:classes([:vowel]), :sound(:a)]],
  [[:classes([:vowel]), :sound(:n), :sound(:a)]],
  [[:sound(:a), :classes([:high])], [:classes([:front, :vowel])]],
  [[:sound(:a)], [:classes([:high, :vowel]), :sound(:k)]],
]

fn few_sides() -> List<Side> {
  none_named: List<List<Run>> = [[]]
  (none_named + few_lists).flat_map(runs => {
    [false, true].map(or_edge => Side { runs, or_edge })
  })
}

test "every shape of direction is printed as it's meant, and read as it's printed" {
  action = each(Action.drop, :shift(:front), :turn_into([:a]), :swap)
  stress: Stress? = each(none, :stressed, :unstressed)
  for targets in few_lists {
    for left in few_sides() {
      for right in few_sides() {
        change = Change { action, targets, stress, left, right }
        expect meaning_of(describe(change)) == spelled_out(change)
        expect_read_back(change)
      }
    }
  }
}

test "every shape of insertion is printed as it's meant, and read as it's printed" {
  action = Action.insert(each([:a], [:a, :k], [:k, :a]))
  for left in few_sides() {
    for right in few_sides() {
      change = Change { action, left, right }
      expect meaning_of(describe(change)) == spelled_out(change)
      expect_read_back(change)
    }
  }
}

test "a run that is listed with single sounds is printed in brackets" {
  lines: List<Str> = [
    "drop initial e",
    "insert e at the start before s+p, t or k",
    "history water",
    "undo",
    "insert e at the start before s+p, s+t or s+k",
    "score",
  ]
  expect transcript(lines) == """
    Year 50. You teach the whole choir to drop every e at the start.
    It alters 1 word:
      star  eski > ski
    Overheard: "We can see the moon and the stars."
      the old say    mi sena eski ikte
      the young say  mi sena ski ikte

    Year 100. You teach the whole choir to insert e at the start before [s+p] or t or k.
    It alters 9 words:
      water   tela > etela  day       kiru > ekiru  night  tiru > etiru
      friend  taku > etaku  stranger  tagu > etagu  hill   kum > ekum
      hand    kas > ekas    little    ti > eti      hear   kelu > ekelu
    Overheard: "You hear the hill wind in the reeds."
      the old say    ne kum fau suli kelu
      the young say  ne ekum fau suli ekelu

    Noor recounts it for the whole choir:
      year 0    tela   the founders' word for "water"
      year 100  etela  insert e at the start before [s+p] or t or k
      Today we say etela, "water".

    It's the year 50 again. You never taught the whole choir to insert e at the start before [s+p] or t or k.

    Year 100. You teach the whole choir to insert e at the start before s+p or s+t or s+k.
    It alters 1 word:
      star  ski > eski
    Overheard: "We can see the moon and the stars."
      the old say    mi sena ski ikte
      the young say  mi sena eski ikte

    # The score: 2 directions so far.
    whole choir: drop every e at the start  # year 50
    whole choir: insert e at the start before s+p or s+t or s+k  # year 100

    """
}

test "brackets follow the article or the stress, and an edge is no item" {
  lines: List<Str> = [
    "altos: drop unstressed u+k and o at the end",
    "devoice d after i or a vowel+nasal",
    "voice k between e+s or i and a vowel",
    "drop i after a+s or at the start",
    "tenors: history river",
    "score",
  ]
  expect transcript(lines) == """
    Year 50. You teach the altos to drop every unstressed [u+k] and o at the end.
    It alters 9 words:
      bread  pano > pan  dog   huro > hur  wolf  uro > ur    fish   lipo > lip
      snake  lifo > lif  come  welo > wel  go    wero > wer  sleep  nanuk > nan
      child  miko > mik
    Overheard: "A wolf is stealing Father's fish!"
      the old say    uro aba lipo dumi
      the young say  ur aba lip dumi
    The choir speaks 2 dialects: sopranos+tenors+basses, altos.

    Year 100. You teach the whole choir to devoice every d after i or a [vowel+nasal].

    Among the sopranos, tenors and basses:
    It alters 1 word:
      river  rinda > rinta
    Overheard: "A stranger is coming by the river road."
      the old say    tagu rinda wan welo
      the young say  tagu rinta wan welo

    Among the altos:
    It alters 1 word:
      river  rinda > rinta
    Overheard: "A stranger is coming by the river road."
      the old say    tagu rinda wan wel
      the young say  tagu rinta wan wel

    Year 150. You teach the whole choir to voice every k between [e+s] or i and a vowel.

    Among the sopranos, tenors and basses:
    It alters 2 words:
      child  miko > migo  star  eski > esgi
    Overheard: "We can see the moon and the stars."
      the old say    mi sena eski ikte
      the young say  mi sena esgi ikte

    Among the altos:
    It alters 1 word:
      star  eski > esgi
    Overheard: "We can see the moon and the stars."
      the old say    mi sena eski ikte
      the young say  mi sena esgi ikte

    Year 200. You teach the whole choir to drop every i after a+s or at the start.

    Among the sopranos, tenors and basses:
    It alters 3 words:
      sing  yasi > yas  eye  ik > k  see  ikte > kte
    Overheard: "When the eye sleeps, the heart sees."
      the old say    ik nanuk sem ikte
      the young say  k nanuk sem kte

    Among the altos:
    It alters 3 words:
      sing  yasi > yas  eye  ik > k  see  ikte > kte
    Overheard: "When the eye sleeps, the heart sees."
      the old say    ik nan sem ikte
      the young say  k nan sem kte

    Tam recounts it for the tenors:
      year 0    rinda  the founders' word for "river"
      year 100  rinta  devoice every d after i or a [vowel+nasal]
      Today we say rinta, "river".

    # The score: 4 directions so far.
    altos: drop every unstressed [u+k] and o at the end  # year 50
    whole choir: devoice every d after i or a [vowel+nasal]  # year 100
    whole choir: voice every k between [e+s] or i and a vowel  # year 150
    whole choir: drop every i after a+s or at the start  # year 200

    """
}

test "a score is read with or without its brackets" {
  lines: List<Str> = [
    "# The score: 3 directions so far.",
    "whole choir: devoice every d after i or a [vowel+nasal]  # year 50",
    "basses: turn every [a+u] and ö into o  # year 100",
    "altos: turn every a+u and ö into o  # year 150",
    "turn [s + k] into [t+s]",
    "basses: history wind",
    "score",
  ]
  expect transcript(lines) == """
    Year 50. You teach the whole choir to devoice every d after i or a [vowel+nasal].
    It alters 1 word:
      river  rinda > rinta
    Overheard: "A stranger is coming by the river road."
      the old say    tagu rinda wan welo
      the young say  tagu rinta wan welo

    Year 100. You teach the basses to turn every [a+u] and ö into o.
    It alters 1 word:
      wind  fau > fo
    Overheard: "You hear the hill wind in the reeds."
      the old say    ne kum fau suli kelu
      the young say  ne kum fo suli kelu
    The choir speaks 2 dialects: sopranos+altos+tenors, basses.

    Year 150. You teach the altos to turn every [a+u] and ö into o.
    It alters 1 word:
      wind  fau > fo
    Overheard: "You hear the hill wind in the reeds."
      the old say    ne kum fau suli kelu
      the young say  ne kum fo suli kelu
    The choir speaks 2 dialects: sopranos+tenors, altos+basses.

    Year 200. You teach the whole choir to turn every s+k into t+s.
    It alters 2 words:
      star  eski > etsi  ash  aska > atsa
    Overheard: "The old dog sleeps in the fire's ashes."
      the old say    gan huro dela aska nanuk
      the young say  gan huro dela atsa nanuk

    Orso recounts it for the basses:
      year 0    fau  the founders' word for "wind"
      year 100  fo   turn every [a+u] and ö into o
      Today we say fo, "wind".

    # The score: 4 directions so far.
    whole choir: devoice every d after i or a [vowel+nasal]  # year 50
    basses: turn every [a+u] and ö into o  # year 100
    altos: turn every [a+u] and ö into o  # year 150
    whole choir: turn every s+k into t+s  # year 200

    """
}
