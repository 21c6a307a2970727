import ./models/phonetics
import ./models/sound_changes as model
import ./sounds { spell }
import ./testing/drawn_changes { Dense, Drawn, Letter, alone, form_of }
import ./testing/typing { direction, transcript }

fn after(change: Change, word: Str) -> Text { spell(change.apply(pronounce(word))) }

fn beside(class: Class) -> Side { Side { runs: [[:classes([class])]] } }

test "a change alters every place that matches, and no other" {
  change = Change { action: :shift(:raise), targets: [[:classes([:vowel])]], right: beside(:nasal) }
  expect after(change, "senamota") == "sinemota"
  expect after(change, "taku") == "taku"
}

test "a change doesn't feed on its own results" {
  spread = Change { action: :turn_into([:n]), targets: [[:sound(:t)]], left: beside(:nasal) }
  expect after(spread, "anttt") == "anntt"

  final = Change { action: :drop, targets: [[:classes([:vowel])]], right: Side { or_edge: true } }
  expect after(final, "tai") == "ta"
}

test "a side may allow a sound or the edge" {
  coda = Side { runs: [[:classes([:consonant])]], or_edge: true }
  expect after(Change { action: :drop, targets: [[:sound(:s)]], right: coda }, "saskas") == "saka"
}

test "the first vowel is the stressed one" {
  change = Change { action: :shift(:reduce), targets: [[:classes([:vowel])]], stress: :unstressed }
  expect after(change, "stanomi") == "stanəmə"
  expect after(Change { ..change, stress: :stressed }, "stanomi") == "stənomi"
}

test "a pattern needs all of its classes" {
  change = Change { action: :shift(:soften), targets: [[:classes([:voiceless, :stop])]] }
  expect after(change, "pabask") == "fabasx"
}

fn directed(line: Str, word: Str) -> Text { after(direction(line), word) }

test directed {
  // Matches are taken from the left and never overlap.
  "turn a+a into o", "aaa"                           => "oa"
  "turn a+a into a", "aaaa"                          => "aa"
  "turn a into a+a", "aa"                            => "aaaa"
  "turn a+t and t+i+k into o", "atik"                => "oik"
  // The longest whose conditions hold wins, wherever it's listed.
  "turn n and n+d into r", "rinda"                   => "rira"
  "turn n+d and n into r", "rinda"                   => "rira"
  "turn s and s+k into h before k", "eski"           => "ehki"
  // Conditions look just outside the match, at the word as it was.
  "turn vowel+nasal and u+k into o after n", "nanuk" => "noo"
  "drop initial s+t", "stast"                        => "ast"
  "drop final s+t", "stast"                          => "sta"
  "front a before a consonant+i", "atiatai"          => "etiatai"
  "drop i after a+t", "tiatitai"                     => "tiattai"
  "drop i after a+t or at the start", "iti"          => "ti"
  // Stress is that of the first sound.
  "drop stressed a+i", "taiai"                       => "tai"
  "drop unstressed a+i", "taitai"                    => "tait"
  "voice s+voiceless stop", "askas"                  => "azgas"
  "swap vowel+consonant", "atikta"                   => "takita"
  "swap vowel+vowel", "aiu"                          => "iau"
  // Each gap is filled once, and the new sounds make no new gaps.
  "insert a after a", "taa"                          => "taaaa"
  "insert t between consonants", "stk"               => "stttk"
  "insert e at the start before s+stop", "stast"     => "estast"
  "insert h+i after t or at the start", "tat"        => "hithiathi"
  "insert o before t or at the end", "tat"           => "otaoto"
  "raise a+e", "aea"                                 => "eia"
}

test "a verb moves each of its sounds, and keeps vowels and consonants apart" {
  verb = each(Verb.all)
  expect verb.from.char_count() == verb.to.char_count()
  for sound in pronounce(verb.from) {
    expect verb.shift(sound) != sound
    expect Class.vowel.has(verb.shift(sound)) == Class.vowel.has(sound)
  }
}

test "a verb changes each sound's features as its name says" {
  verb = each(Verb.all)
  expect spell(Sound.all.map(sound => verb.shift(sound)))
    == Sound.all.map(sound => phonetics.shifted(verb.name, sound.letter)).join("")
}

test "a change that's said to be idle alters no word" (drawn: Drawn, form: Form) {
  change = drawn.change()
  if not change.can_alter() { expect change.apply(form) == form }
}

test "a change is said to be idle whenever no word could be altered" (drawn: Drawn) {
  change = drawn.change()
  expect change.can_alter() == model.could_alter(change)
}

test "a change is said to match only a word of one sound just when it does" (drawn: Drawn) {
  change = drawn.change()
  expect change.matches_only_one_sound() == model.matches_only_one_sound(change)
}

test "stress and the edges of the word rule out some places" {
  stress: Stress? = each(none, :stressed, :unstressed)
  patterns: List<Pattern> = each([], [:sound(:a)], [:sound(:t)], [:sound(:a), :sound(:t)])
  left = Side { runs: alone(patterns), or_edge: each(false, true) }
  right = each(Side {}, Side { or_edge: true }, Side { runs: [[:sound(:t)]], or_edge: true })
  action = each(Action.drop, :turn_into([:o]))
  change = Change { action, targets: [[:sound(each(Sound.e, :k))]], stress, left, right }
  expect change.can_alter() == model.could_alter(change)
}

expect not Change { action: :shift(:raise), targets: [[:classes([:stop])]] }.can_alter()
expect not direction("swap t+t and a+low vowel").can_alter()
expect not direction("insert e at the start and at the end").can_alter()
expect not model.matches_only_one_sound(direction("insert r at the start before a voiced"))
expect direction("swap stop+stop").can_alter()
expect not direction("turn low vowel+i into a+i").can_alter()
expect direction("turn a and a+i into a+i before i").can_alter()
expect Change { action: :shift(:voice), targets: [[:classes([:stop])]] }.can_alter()

test "a change agrees with a plain model" (drawn: Drawn, form: Form) {
  change = drawn.change()
  expect spell(change.apply(form)) == model.changed(change, spell(form))
}

test "runs that meet and overlap are changed as the model says" (dense: Dense, word: List<Letter>) {
  change = dense.change()
  for form in short_words(4) + [form_of(word)] {
    expect spell(change.apply(form)) == model.changed(change, spell(form))
  }
}

// The program and the model both judge targets one by one. This tries the words themselves, where
// one match might hide another or cancel it out.
test "a change with overlapping runs is idle or narrow just when every short word says so" {
  command = each("turn _ into a+i", "turn _ into a+a", "turn _ into a", "raise _")
  stress = each("", "stressed", "unstressed")
  words = short_words(6)
  for targets in ["a", "a+i", "i+i", "a, a+i", "a+a, a", "i+i, i+a", "a+i, vowel+i"] {
    for left in ["", "at the start", "after a", "after t"] {
      for right in ["", "at the end", "before i", "before a+i"] {
        change = direction("{command.replace("_", "{stress} {targets}")} {left} {right}")
        expect change.can_alter() == words.any(word => change.apply(word) != word)

        probe = Change { ..change, action: :drop }
        longest = words.last_where(word => probe.apply(word) != word)
        expect change.matches_only_one_sound() == (longest?.size == 1)
      }
    }
  }
}

// Every word of a, i and t that has up to this many sounds, from the shortest to the longest.
fn short_words(most: Int) -> List<Form> {
  letters: List<Form> = Letter.all.map(letter => [letter.sound])
  if most == 1 { return letters }
  letters + short_words(most - 1).flat_map(form => letters.map(letter => form + letter))
}

test "a run is a target or a condition, and shares no noun" {
  lines: List<Str> = [
    "front back vowels before a consonant+i",
    "drop unstressed vowels after a+n at the end",
    "drop unstressed vowel+stop",
    "soften labial and velar stop+u",
    "history stone",
    "score",
  ]
  expect transcript(lines) == """
    Year 50. You teach the whole choir to front every back vowel before a consonant+i.
    It alters 4 words:
      give  domi > dömi  steal  dumi > dümi  reed  suli > süli  salt  soli > söli
    Overheard: "The sea leaves salt on hands and mouths."
      the old say    mor kas om soli domi
      the young say  mor kas om söli dömi

    Year 100. You teach the whole choir to drop every unstressed vowel after a+n at the end.
    It alters 2 words:
      bread  pano > pan  stone  panu > pan
    Noor complains: "I asked for bread, and I've broken a tooth!"
      Both bread and stone are pan, so they coin kumpan, "hill-stone".
    Overheard: "A snake sleeps on the sunny stone."
      the old say    lifo sina panu nanuk
      the young say  lifo sina kumpan nanuk

    Year 150. You teach the whole choir to drop every unstressed vowel+stop.
    It alters 2 words:
      eat  namut > nam  sleep  nanuk > nan
    Overheard: "You're eating bread and honey."
      the old say    ne pan mel namut
      the young say  ne pan mel nam

    Year 200. You teach the whole choir to soften every labial and [velar stop+u].
    It alters 12 words:
      father  aba > ava    friend  taku > taxu      stranger  tagu > taɣu
      bread   pan > fan    stone   kumpan > xumfan  fish      lipo > lifo
      snake   lifo > liho  bird    pit > fit        wind      fau > hau
      hill    kum > xum    house   bet > vet        good      bo > vo
    Overheard: "A snake sleeps on the sunny stone."
      the old say    lifo sina kumpan nan
      the young say  liho sina xumfan nan

    Tam recounts it for the whole choir:
      year 0    panu    the founders' word for "stone"
      year 100  pan     drop every unstressed vowel after a+n at the end
      year 100  kumpan  put kum ("hill") in front, to tell it from "bread"
      year 200  xumfan  soften every labial and [velar stop+u]
      Today we say xumfan, "hill-stone".

    # The score: 4 directions so far.
    whole choir: front every back vowel before a consonant+i  # year 50
    whole choir: drop every unstressed vowel after a+n at the end  # year 100
    whole choir: drop every unstressed vowel+stop  # year 150
    whole choir: soften every labial and [velar stop+u]  # year 200

    """
}

test "sounds fuse and split" {
  lines: List<Str> = [
    "turn a+u into o",
    "turn stressed e into i + e before a consonant+consonant",
    "turn k into t+s before a front vowel",
    "turn s+t+s and k+t into sh",
    "history star",
    "score",
  ]
  expect transcript(lines) == """
    Year 50. You teach the whole choir to turn every a+u into o.
    It alters 1 word:
      wind  fau > fo
    Overheard: "You hear the hill wind in the reeds."
      the old say    ne kum fau suli kelu
      the young say  ne kum fo suli kelu

    Year 100. You teach the whole choir to turn every stressed e into i+e before a consonant+consonant.
    It alters 1 word:
      star  eski > ieski
    Overheard: "We can see the moon and the stars."
      the old say    mi sena eski ikte
      the young say  mi sena ieski ikte

    Year 150. You teach the whole choir to turn every k into t+s before a front vowel.
    It alters 3 words:
      day  kiru > tsiru  star  ieski > iestsi  hear  kelu > tselu
    Overheard: "You hear the hill wind in the reeds."
      the old say    ne kum fo suli kelu
      the young say  ne kum fo suli tselu

    Year 200. You teach the whole choir to turn every s+t+s and k+t into š.
    It alters 2 words:
      star  iestsi > ieši  see  ikte > iše
    Overheard: "We can see the moon and the stars."
      the old say    mi sena iestsi ikte
      the young say  mi sena ieši iše

    Tam recounts it for the whole choir:
      year 0    eski    the founders' word for "star"
      year 100  ieski   turn every stressed e into i+e before a consonant+consonant
      year 150  iestsi  turn every k into t+s before a front vowel
      year 200  ieši    turn every s+t+s and k+t into š
      Today we say ieši, "star".

    # The score: 4 directions so far.
    whole choir: turn every a+u into o  # year 50
    whole choir: turn every stressed e into i+e before a consonant+consonant  # year 100
    whole choir: turn every k into t+s before a front vowel  # year 150
    whole choir: turn every s+t+s and k+t into š  # year 200

    """
}

test "the leftmost match wins, and then the longest" {
  lines: List<Str> = [
    "turn a+u into a+a+a",
    "turn a+a into o",
    "turn n and n+d into r after i",
    "turn s and s+k into h before k",
    "turn vowel+nasal and u+k into o after n",
    "history wind",
    "history river",
  ]
  expect transcript(lines) == """
    Year 50. You teach the whole choir to turn every a+u into a+a+a.
    It alters 1 word:
      wind  fau > faaa
    Overheard: "You hear the hill wind in the reeds."
      the old say    ne kum fau suli kelu
      the young say  ne kum faaa suli kelu

    Year 100. You teach the whole choir to turn every a+a into o.
    It alters 1 word:
      wind  faaa > foa
    Overheard: "You hear the hill wind in the reeds."
      the old say    ne kum faaa suli kelu
      the young say  ne kum foa suli kelu

    Year 150. You teach the whole choir to turn every n and [n+d] into r after i.
    It alters 2 words:
      sun  sina > sira  river  rinda > rira
    Overheard: "A stranger is coming by the river road."
      the old say    tagu rinda wan welo
      the young say  tagu rira wan welo

    Year 200. You teach the whole choir to turn every s and [s+k] into h before k.
    It alters 2 words:
      star  eski > ehki  ash  aska > ahka
    Overheard: "The old dog sleeps in the fire's ashes."
      the old say    gan huro dela aska nanuk
      the young say  gan huro dela ahka nanuk

    Year 250. You teach the whole choir to turn every vowel+nasal and u+k into o after n.
    It alters 2 words:
      eat  namut > nout  sleep  nanuk > noo
    Overheard: "You're eating bread and honey."
      the old say    ne pano mel namut
      the young say  ne pano mel nout

    Ivo recounts it for the whole choir:
      year 0    fau   the founders' word for "wind"
      year 50   faaa  turn every a+u into a+a+a
      year 100  foa   turn every a+a into o
      Today we say foa, "wind".

    Ivo recounts it for the whole choir:
      year 0    rinda  the founders' word for "river"
      year 150  rira   turn every n and [n+d] into r after i
      Today we say rira, "river".

    """
}

test "neighbors swap, and a verb acts on each sound of a run" {
  lines: List<Str> = [
    "altos: swap final vowel+liquid",
    "altos, basses: swap s+k and k+t",
    "voice s+voiceless stop and k+s",
    "altos: history ash",
    "tenors: history ash",
    "score",
  ]
  expect transcript(lines) == """
    Year 50. You teach the altos to swap every vowel+liquid at the end.
    It alters 4 words:
      tree  gor > gro  honey  mel > mle  sea  mor > mro  cold  hil > hli
    Overheard: "You're eating bread and honey."
      the old say    ne pano mel namut
      the young say  ne pano mle namut
    The choir speaks 2 dialects: sopranos+tenors+basses, altos.

    Year 100. You teach the altos and basses to swap every s+k and k+t.
    It alters 3 words:
      star  eski > eksi  ash  aska > aksa  see  ikte > itke
    Overheard: "We can see the moon and the stars."
      the old say    mi sena eski ikte
      the young say  mi sena eksi itke
    The choir speaks 3 dialects: sopranos+tenors, altos, basses.

    Year 150. You teach the whole choir to voice every s+voiceless stop and k+s.

    Among the sopranos and tenors:
    It alters 2 words:
      star  eski > ezgi  ash  aska > azga
    Overheard: "The old dog sleeps in the fire's ashes."
      the old say    gan huro dela aska nanuk
      the young say  gan huro dela azga nanuk

    Among the altos and basses:
    It alters 2 words:
      star  eksi > egzi  ash  aksa > agza
    Overheard: "The old dog sleeps in the fire's ashes."
      the old say    gan huro dela aksa nanuk
      the young say  gan huro dela agza nanuk

    Edda recounts it for the altos:
      year 0    aska  the founders' word for "ash"
      year 100  aksa  swap every s+k and k+t
      year 150  agza  voice every s+voiceless stop and k+s
      Today we say agza, "ash".

    Ivo recounts it for the tenors:
      year 0    aska  the founders' word for "ash"
      year 150  azga  voice every s+voiceless stop and k+s
      Today we say azga, "ash".

    # The score: 3 directions so far.
    altos: swap every vowel+liquid at the end  # year 50
    altos and basses: swap every s+k and k+t  # year 100
    whole choir: voice every s+voiceless stop and k+s  # year 150

    """
}

test "sounds are inserted, and may make words collide" {
  lines: List<Str> = [
    "drop initial e",
    "insert i at the start before s+stop",
    "insert uh between consonants",
    "insert a after r at the end",
    "insert h at the start before u",
    "history star",
    "history wolf",
    "score",
  ]
  expect transcript(lines) == """
    Year 50. You teach the whole choir to drop every e at the start.
    It alters 1 word:
      star  eski > ski
    Overheard: "We can see the moon and the stars."
      the old say    mi sena eski ikte
      the young say  mi sena ski ikte

    Year 100. You teach the whole choir to insert i at the start before s+stop.
    It alters 1 word:
      star  ski > iski
    Overheard: "We can see the moon and the stars."
      the old say    mi sena ski ikte
      the young say  mi sena iski ikte

    Year 150. You teach the whole choir to insert ə between consonants.
    It alters 4 words:
      star  iski > isəki  ash  aska > asəka  river  rinda > rinəda
      see   ikte > ikəte
    Overheard: "We can see the moon and the stars."
      the old say    mi sena iski ikte
      the young say  mi sena isəki ikəte

    Year 200. You teach the whole choir to insert a after r at the end.
    It alters 2 words:
      tree  gor > gora  sea  mor > mora
    Overheard: "A little bird sings in the tree."
      the old say    ti pit gor yasi
      the young say  ti pit gora yasi

    Year 250. You teach the whole choir to insert h at the start before u.
    It alters 1 word:
      wolf  uro > huro
    Ivo complains: "They said to let the dog in. We used to have sheep!"
      Both dog and wolf are huro, so they coin gorahuro, "tree-wolf".
    Overheard: "A wolf is stealing Father's fish!"
      the old say    uro aba lipo dumi
      the young say  gorahuro aba lipo dumi

    Ivo recounts it for the whole choir:
      year 0    eski   the founders' word for "star"
      year 50   ski    drop every e at the start
      year 100  iski   insert i at the start before s+stop
      year 150  isəki  insert ə between consonants
      Today we say isəki, "star".

    Ivo recounts it for the whole choir:
      year 0    uro       the founders' word for "wolf"
      year 250  huro      insert h at the start before u
      year 250  gorahuro  put gora ("tree") in front, to tell it from "dog"
      Today we say gorahuro, "tree-wolf".

    # The score: 5 directions so far.
    whole choir: drop every e at the start  # year 50
    whole choir: insert i at the start before s+stop  # year 100
    whole choir: insert ə between consonants  # year 150
    whole choir: insert a after r at the end  # year 200
    whole choir: insert h at the start before u  # year 250

    """
}
