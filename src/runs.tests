// Whole sittings with runs of sounds, as the owner gave them.
import ./testing/typing { transcript }

test "a run is a target or a condition, and shares no noun" {
  lines: List<Str> = [
    "front back vowels before a consonant+i",
    "drop unstressed vowels after a+n at the end",
    "drop unstressed vowel+stop",
    "soften labial and velar stop+u",
    "history stone",
    "score",
  ]
  expect transcript(lines) == """
    Year 50. You teach the whole choir to front every back vowel before a consonant+i.
    It alters 4 words:
      give  domi > dömi  steal  dumi > dümi  reed  suli > süli  salt  soli > söli
    Overheard: "The sea leaves salt on hands and mouths."
      the old say    mor kas om soli domi
      the young say  mor kas om söli dömi

    Year 100. You teach the whole choir to drop every unstressed vowel after a+n at the end.
    It alters 2 words:
      bread  pano > pan  stone  panu > pan
    Noor complains: "I asked for bread, and I've broken a tooth!"
      Both bread and stone are pan, so they coin kumpan, "hill-stone".
    Overheard: "A snake sleeps on the sunny stone."
      the old say    lifo sina panu nanuk
      the young say  lifo sina kumpan nanuk

    Year 150. You teach the whole choir to drop every unstressed vowel+stop.
    It alters 2 words:
      eat  namut > nam  sleep  nanuk > nan
    Overheard: "You're eating bread and honey."
      the old say    ne pan mel namut
      the young say  ne pan mel nam

    Year 200. You teach the whole choir to soften every labial and [velar stop+u].
    It alters 12 words:
      father  aba > ava    friend  taku > taxu      stranger  tagu > taɣu
      bread   pan > fan    stone   kumpan > xumfan  fish      lipo > lifo
      snake   lifo > liho  bird    pit > fit        wind      fau > hau
      hill    kum > xum    house   bet > vet        good      bo > vo
    Overheard: "A snake sleeps on the sunny stone."
      the old say    lifo sina kumpan nan
      the young say  liho sina xumfan nan

    Tam recounts it for the whole choir:
      year 0    panu    the founders' word for "stone"
      year 100  pan     drop every unstressed vowel after a+n at the end
      year 100  kumpan  put kum ("hill") in front, to tell it from "bread"
      year 200  xumfan  soften every labial and [velar stop+u]
      Today we say xumfan, "hill-stone".

    # The score: 4 directions so far.
    whole choir: front every back vowel before a consonant+i  # year 50
    whole choir: drop every unstressed vowel after a+n at the end  # year 100
    whole choir: drop every unstressed vowel+stop  # year 150
    whole choir: soften every labial and [velar stop+u]  # year 200

    """
}

test "sounds fuse and split" {
  lines: List<Str> = [
    "turn a+u into o",
    "turn stressed e into i + e before a consonant+consonant",
    "turn k into t+s before a front vowel",
    "turn s+t+s and k+t into sh",
    "history star",
    "score",
  ]
  expect transcript(lines) == """
    Year 50. You teach the whole choir to turn every a+u into o.
    It alters 1 word:
      wind  fau > fo
    Overheard: "You hear the hill wind in the reeds."
      the old say    ne kum fau suli kelu
      the young say  ne kum fo suli kelu

    Year 100. You teach the whole choir to turn every stressed e into i+e before a consonant+consonant.
    It alters 1 word:
      star  eski > ieski
    Overheard: "We can see the moon and the stars."
      the old say    mi sena eski ikte
      the young say  mi sena ieski ikte

    Year 150. You teach the whole choir to turn every k into t+s before a front vowel.
    It alters 3 words:
      day  kiru > tsiru  star  ieski > iestsi  hear  kelu > tselu
    Overheard: "You hear the hill wind in the reeds."
      the old say    ne kum fo suli kelu
      the young say  ne kum fo suli tselu

    Year 200. You teach the whole choir to turn every s+t+s and k+t into š.
    It alters 2 words:
      star  iestsi > ieši  see  ikte > iše
    Overheard: "We can see the moon and the stars."
      the old say    mi sena iestsi ikte
      the young say  mi sena ieši iše

    Tam recounts it for the whole choir:
      year 0    eski    the founders' word for "star"
      year 100  ieski   turn every stressed e into i+e before a consonant+consonant
      year 150  iestsi  turn every k into t+s before a front vowel
      year 200  ieši    turn every s+t+s and k+t into š
      Today we say ieši, "star".

    # The score: 4 directions so far.
    whole choir: turn every a+u into o  # year 50
    whole choir: turn every stressed e into i+e before a consonant+consonant  # year 100
    whole choir: turn every k into t+s before a front vowel  # year 150
    whole choir: turn every s+t+s and k+t into š  # year 200

    """
}

test "the leftmost match wins, and then the longest" {
  lines: List<Str> = [
    "turn a+u into a+a+a",
    "turn a+a into o",
    "turn n and n+d into r after i",
    "turn s and s+k into h before k",
    "turn vowel+nasal and u+k into o after n",
    "history wind",
    "history river",
  ]
  expect transcript(lines) == """
    Year 50. You teach the whole choir to turn every a+u into a+a+a.
    It alters 1 word:
      wind  fau > faaa
    Overheard: "You hear the hill wind in the reeds."
      the old say    ne kum fau suli kelu
      the young say  ne kum faaa suli kelu

    Year 100. You teach the whole choir to turn every a+a into o.
    It alters 1 word:
      wind  faaa > foa
    Overheard: "You hear the hill wind in the reeds."
      the old say    ne kum faaa suli kelu
      the young say  ne kum foa suli kelu

    Year 150. You teach the whole choir to turn every n and [n+d] into r after i.
    It alters 2 words:
      sun  sina > sira  river  rinda > rira
    Overheard: "A stranger is coming by the river road."
      the old say    tagu rinda wan welo
      the young say  tagu rira wan welo

    Year 200. You teach the whole choir to turn every s and [s+k] into h before k.
    It alters 2 words:
      star  eski > ehki  ash  aska > ahka
    Overheard: "The old dog sleeps in the fire's ashes."
      the old say    gan huro dela aska nanuk
      the young say  gan huro dela ahka nanuk

    Year 250. You teach the whole choir to turn every vowel+nasal and u+k into o after n.
    It alters 2 words:
      eat  namut > nout  sleep  nanuk > noo
    Overheard: "You're eating bread and honey."
      the old say    ne pano mel namut
      the young say  ne pano mel nout

    Ivo recounts it for the whole choir:
      year 0    fau   the founders' word for "wind"
      year 50   faaa  turn every a+u into a+a+a
      year 100  foa   turn every a+a into o
      Today we say foa, "wind".

    Ivo recounts it for the whole choir:
      year 0    rinda  the founders' word for "river"
      year 150  rira   turn every n and [n+d] into r after i
      Today we say rira, "river".

    """
}

test "neighbors swap, and a verb acts on each sound of a run" {
  lines: List<Str> = [
    "altos: swap final vowel+liquid",
    "altos, basses: swap s+k and k+t",
    "voice s+voiceless stop and k+s",
    "altos: history ash",
    "tenors: history ash",
    "score",
  ]
  expect transcript(lines) == """
    Year 50. You teach the altos to swap every vowel+liquid at the end.
    It alters 4 words:
      tree  gor > gro  honey  mel > mle  sea  mor > mro  cold  hil > hli
    Overheard: "You're eating bread and honey."
      the old say    ne pano mel namut
      the young say  ne pano mle namut
    The choir speaks 2 dialects: sopranos+tenors+basses, altos.

    Year 100. You teach the altos and basses to swap every s+k and k+t.
    It alters 3 words:
      star  eski > eksi  ash  aska > aksa  see  ikte > itke
    Overheard: "We can see the moon and the stars."
      the old say    mi sena eski ikte
      the young say  mi sena eksi itke
    The choir speaks 3 dialects: sopranos+tenors, altos, basses.

    Year 150. You teach the whole choir to voice every s+voiceless stop and k+s.

    Among the sopranos and tenors:
    It alters 2 words:
      star  eski > ezgi  ash  aska > azga
    Overheard: "The old dog sleeps in the fire's ashes."
      the old say    gan huro dela aska nanuk
      the young say  gan huro dela azga nanuk

    Among the altos and basses:
    It alters 2 words:
      star  eksi > egzi  ash  aksa > agza
    Overheard: "The old dog sleeps in the fire's ashes."
      the old say    gan huro dela aksa nanuk
      the young say  gan huro dela agza nanuk

    Edda recounts it for the altos:
      year 0    aska  the founders' word for "ash"
      year 100  aksa  swap every s+k and k+t
      year 150  agza  voice every s+voiceless stop and k+s
      Today we say agza, "ash".

    Ivo recounts it for the tenors:
      year 0    aska  the founders' word for "ash"
      year 150  azga  voice every s+voiceless stop and k+s
      Today we say azga, "ash".

    # The score: 3 directions so far.
    altos: swap every vowel+liquid at the end  # year 50
    altos and basses: swap every s+k and k+t  # year 100
    whole choir: voice every s+voiceless stop and k+s  # year 150

    """
}

test "sounds are inserted, and may make words collide" {
  lines: List<Str> = [
    "drop initial e",
    "insert i at the start before s+stop",
    "insert uh between consonants",
    "insert a after r at the end",
    "insert h at the start before u",
    "history star",
    "history wolf",
    "score",
  ]
  expect transcript(lines) == """
    Year 50. You teach the whole choir to drop every e at the start.
    It alters 1 word:
      star  eski > ski
    Overheard: "We can see the moon and the stars."
      the old say    mi sena eski ikte
      the young say  mi sena ski ikte

    Year 100. You teach the whole choir to insert i at the start before s+stop.
    It alters 1 word:
      star  ski > iski
    Overheard: "We can see the moon and the stars."
      the old say    mi sena ski ikte
      the young say  mi sena iski ikte

    Year 150. You teach the whole choir to insert ə between consonants.
    It alters 4 words:
      star  iski > isəki  ash  aska > asəka  river  rinda > rinəda
      see   ikte > ikəte
    Overheard: "We can see the moon and the stars."
      the old say    mi sena iski ikte
      the young say  mi sena isəki ikəte

    Year 200. You teach the whole choir to insert a after r at the end.
    It alters 2 words:
      tree  gor > gora  sea  mor > mora
    Overheard: "A little bird sings in the tree."
      the old say    ti pit gor yasi
      the young say  ti pit gora yasi

    Year 250. You teach the whole choir to insert h at the start before u.
    It alters 1 word:
      wolf  uro > huro
    Ivo complains: "They said to let the dog in. We used to have sheep!"
      Both dog and wolf are huro, so they coin gorahuro, "tree-wolf".
    Overheard: "A wolf is stealing Father's fish!"
      the old say    uro aba lipo dumi
      the young say  gorahuro aba lipo dumi

    Ivo recounts it for the whole choir:
      year 0    eski   the founders' word for "star"
      year 50   ski    drop every e at the start
      year 100  iski   insert i at the start before s+stop
      year 150  isəki  insert ə between consonants
      Today we say isəki, "star".

    Ivo recounts it for the whole choir:
      year 0    uro       the founders' word for "wolf"
      year 250  huro      insert h at the start before u
      year 250  gorahuro  put gora ("tree") in front, to tell it from "dog"
      Today we say gorahuro, "tree-wolf".

    # The score: 5 directions so far.
    whole choir: drop every e at the start  # year 50
    whole choir: insert i at the start before s+stop  # year 100
    whole choir: insert ə between consonants  # year 150
    whole choir: insert a after r at the end  # year 200
    whole choir: insert h at the start before u  # year 250

    """
}

test "a word may grow to 40 sounds, and no further" {
  lines: List<Str> = [
    "basses: turn f+a+u into oe+oe+oe+oe+oe at the start at the end",
    "turn ö into ö+ö+ö+ö+ö+ö+ö+ö+ö",
    "basses: turn ö into ö+ö+ö+ö+ö+ö+ö+ö",
    "insert h after a vowel at the end",
    "score",
  ]
  expect transcript(lines) == """
    Year 50. You teach the basses to turn every f+a+u into ö+ö+ö+ö+ö at the start at the end.
    It alters 1 word:
      wind  fau > ööööö
    Overheard: "You hear the hill wind in the reeds."
      the old say    ne kum fau suli kelu
      the young say  ne kum ööööö suli kelu
    The choir speaks 2 dialects: sopranos+altos+tenors, basses.

    The basses refuse: ööööö, "wind", would grow past 40 sounds. Nobody's speech has changed.

    Year 100. You teach the basses to turn every ö into ö+ö+ö+ö+ö+ö+ö+ö.
    It alters 1 word:
      wind  ööööö > öööööööööööööööööööööööööööööööööööööööö
    Overheard: "You hear the hill wind in the reeds."
      the old say    ne kum ööööö suli kelu
      the young say  ne kum öööööööööööööööööööööööööööööööööööööööö suli kelu

    The basses refuse: öööööööööööööööööööööööööööööööööööööööö, "wind", would grow past 40 sounds. Nobody's speech has changed.

    # The score: 2 directions so far.
    basses: turn every f+a+u into ö+ö+ö+ö+ö at the start at the end  # year 50
    basses: turn every ö into ö+ö+ö+ö+ö+ö+ö+ö  # year 100

    """
}

test "a line that's refused gets its reason, and stays off the score" {
  lines: List<Str> = [
    "turn ai into e",
    "insert e",
    "swap s and k",
    "swap s+k and s+t+r",
    "drop unstressed k+a",
    "turn a+i into a+i",
    "swap t+t",
    "insert e at the start and at the end",
    "turn e into i+e at the start and at the end",
    "drop m+i",
    "score",
  ]
  expect transcript(lines) == """
    Expected a sound or a class ("sounds" lists them), but found "ai".
    Join sounds with "+", as in a+i.

    Say where, as in "insert e at the start".

    A swap takes a run of two, as in "swap s+k".

    A swap takes a run of two, as in "swap s+k".

    The choir has no such sound as "unstressed k+a". Only a vowel is stressed or unstressed.

    To turn every a+i into a+i could never alter a word. "sounds" shows what each verb does.

    To swap every t+t could never alter a word. "sounds" shows what each verb does.

    To insert e at the start at the end could never alter a word. "sounds" shows what each verb does.

    That would match only a word of one sound. For either end, give two directions.

    The sopranos refuse: nothing would be left of mi, "we". Nobody's speech has changed.

    # The score: 0 directions so far.

    """
}
