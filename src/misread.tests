// Whole sittings with lines that could be read in two ways, as the owner gave them.
import ./testing/typing { transcript }

test "a run that is listed with single sounds is printed in brackets" {
  lines: List<Str> = [
    "drop initial e",
    "insert e at the start before s+p, t or k",
    "history water",
    "undo",
    "insert e at the start before s+p, s+t or s+k",
    "score",
  ]
  expect transcript(lines) == """
    Year 50. You teach the whole choir to drop every e at the start.
    It alters 1 word:
      star  eski > ski
    Overheard: "We can see the moon and the stars."
      the old say    mi sena eski ikte
      the young say  mi sena ski ikte

    Year 100. You teach the whole choir to insert e at the start before [s+p] or t or k.
    It alters 9 words:
      water   tela > etela  day       kiru > ekiru  night  tiru > etiru
      friend  taku > etaku  stranger  tagu > etagu  hill   kum > ekum
      hand    kas > ekas    little    ti > eti      hear   kelu > ekelu
    Overheard: "You hear the hill wind in the reeds."
      the old say    ne kum fau suli kelu
      the young say  ne ekum fau suli ekelu

    Noor recounts it for the whole choir:
      year 0    tela   the founders' word for "water"
      year 100  etela  insert e at the start before [s+p] or t or k
      Today we say etela, "water".

    It's the year 50 again. You never taught the whole choir to insert e at the start before [s+p] or t or k.

    Year 100. You teach the whole choir to insert e at the start before s+p or s+t or s+k.
    It alters 1 word:
      star  ski > eski
    Overheard: "We can see the moon and the stars."
      the old say    mi sena ski ikte
      the young say  mi sena eski ikte

    # The score: 2 directions so far.
    whole choir: drop every e at the start  # year 50
    whole choir: insert e at the start before s+p or s+t or s+k  # year 100

    """
}

test "brackets follow the article or the stress, and an edge is no item" {
  lines: List<Str> = [
    "altos: drop unstressed u+k and o at the end",
    "devoice d after i or a vowel+nasal",
    "voice k between e+s or i and a vowel",
    "drop i after a+s or at the start",
    "tenors: history river",
    "score",
  ]
  expect transcript(lines) == """
    Year 50. You teach the altos to drop every unstressed [u+k] and o at the end.
    It alters 9 words:
      bread  pano > pan  dog   huro > hur  wolf  uro > ur    fish   lipo > lip
      snake  lifo > lif  come  welo > wel  go    wero > wer  sleep  nanuk > nan
      child  miko > mik
    Overheard: "A wolf is stealing Father's fish!"
      the old say    uro aba lipo dumi
      the young say  ur aba lip dumi
    The choir speaks 2 dialects: sopranos+tenors+basses, altos.

    Year 100. You teach the whole choir to devoice every d after i or a [vowel+nasal].

    Among the sopranos, tenors and basses:
    It alters 1 word:
      river  rinda > rinta
    Overheard: "A stranger is coming by the river road."
      the old say    tagu rinda wan welo
      the young say  tagu rinta wan welo

    Among the altos:
    It alters 1 word:
      river  rinda > rinta
    Overheard: "A stranger is coming by the river road."
      the old say    tagu rinda wan wel
      the young say  tagu rinta wan wel

    Year 150. You teach the whole choir to voice every k between [e+s] or i and a vowel.

    Among the sopranos, tenors and basses:
    It alters 2 words:
      child  miko > migo  star  eski > esgi
    Overheard: "We can see the moon and the stars."
      the old say    mi sena eski ikte
      the young say  mi sena esgi ikte

    Among the altos:
    It alters 1 word:
      star  eski > esgi
    Overheard: "We can see the moon and the stars."
      the old say    mi sena eski ikte
      the young say  mi sena esgi ikte

    Year 200. You teach the whole choir to drop every i after a+s or at the start.

    Among the sopranos, tenors and basses:
    It alters 3 words:
      sing  yasi > yas  eye  ik > k  see  ikte > kte
    Overheard: "When the eye sleeps, the heart sees."
      the old say    ik nanuk sem ikte
      the young say  k nanuk sem kte

    Among the altos:
    It alters 3 words:
      sing  yasi > yas  eye  ik > k  see  ikte > kte
    Overheard: "When the eye sleeps, the heart sees."
      the old say    ik nan sem ikte
      the young say  k nan sem kte

    Tam recounts it for the tenors:
      year 0    rinda  the founders' word for "river"
      year 100  rinta  devoice every d after i or a [vowel+nasal]
      Today we say rinta, "river".

    # The score: 4 directions so far.
    altos: drop every unstressed [u+k] and o at the end  # year 50
    whole choir: devoice every d after i or a [vowel+nasal]  # year 100
    whole choir: voice every k between [e+s] or i and a vowel  # year 150
    whole choir: drop every i after a+s or at the start  # year 200

    """
}

test "a score is read with or without its brackets" {
  lines: List<Str> = [
    "# The score: 3 directions so far.",
    "whole choir: devoice every d after i or a [vowel+nasal]  # year 50",
    "basses: turn every [a+u] and ö into o  # year 100",
    "altos: turn every a+u and ö into o  # year 150",
    "turn [s + k] into [t+s]",
    "basses: history wind",
    "score",
  ]
  expect transcript(lines) == """
    Year 50. You teach the whole choir to devoice every d after i or a [vowel+nasal].
    It alters 1 word:
      river  rinda > rinta
    Overheard: "A stranger is coming by the river road."
      the old say    tagu rinda wan welo
      the young say  tagu rinta wan welo

    Year 100. You teach the basses to turn every [a+u] and ö into o.
    It alters 1 word:
      wind  fau > fo
    Overheard: "You hear the hill wind in the reeds."
      the old say    ne kum fau suli kelu
      the young say  ne kum fo suli kelu
    The choir speaks 2 dialects: sopranos+altos+tenors, basses.

    Year 150. You teach the altos to turn every [a+u] and ö into o.
    It alters 1 word:
      wind  fau > fo
    Overheard: "You hear the hill wind in the reeds."
      the old say    ne kum fau suli kelu
      the young say  ne kum fo suli kelu
    The choir speaks 2 dialects: sopranos+tenors, altos+basses.

    Year 200. You teach the whole choir to turn every s+k into t+s.
    It alters 2 words:
      star  eski > etsi  ash  aska > atsa
    Overheard: "The old dog sleeps in the fire's ashes."
      the old say    gan huro dela aska nanuk
      the young say  gan huro dela atsa nanuk

    Orso recounts it for the basses:
      year 0    fau  the founders' word for "wind"
      year 100  fo   turn every [a+u] and ö into o
      Today we say fo, "wind".

    # The score: 4 directions so far.
    whole choir: devoice every d after i or a [vowel+nasal]  # year 50
    basses: turn every [a+u] and ö into o  # year 100
    altos: turn every [a+u] and ö into o  # year 150
    whole choir: turn every s+k into t+s  # year 200

    """
}

test "a linguist's marks are refused in a direction" {
  lines: List<Str> = [
    "drop e#",
    "drop e #",
    "altos: turn e: into i",
    "turn a into o:",
    "drop h before !a",
    "drop s before t?+a",
    "drop e before consonant*+i#",
    "#drop e",
    "basses: drop h!",
    "turn a+u into o? # why not: V+V* > V!",
    "history sun*",
    "score",
  ]
  expect transcript(lines) == """
    The choir doesn't know the mark "#". Say it in words.

    The choir doesn't know the mark "#". Say it in words.

    The choir doesn't know the mark ":". Say it in words.

    The choir doesn't know the mark ":". Say it in words.

    The choir doesn't know the mark "!". Say it in words.

    The choir doesn't know the mark "?". Say it in words.

    The choir doesn't know the mark "*". Say it in words.

    Year 50. You teach the basses to drop every h.
    It alters 3 words:
      dog  huro > uro  weep  yahi > yai  cold  hil > il
    Bruna complains: "They said to let the dog in. We used to have sheep!"
      Both dog and wolf are uro, so they coin goruro, "tree-wolf".
    Overheard: "A wolf is stealing Father's fish!"
      the old say    uro aba lipo dumi
      the young say  goruro aba lipo dumi
    The choir speaks 2 dialects: sopranos+altos+tenors, basses.

    Year 100. You teach the whole choir to turn every a+u into o.
    It alters 1 word:
      wind  fau > fo
    Overheard: "You hear the hill wind in the reeds."
      the old say    ne kum fau suli kelu
      the young say  ne kum fo suli kelu

    Noor recounts it for the whole choir:
      year 0  sina  the founders' word for "sun"
      Today we say sina, "sun".

    # The score: 2 directions so far.
    basses: drop every h  # year 50
    whole choir: turn every a+u into o  # year 100

    """
}

test "\"a\" before a consonant is refused where it could be an article" {
  lines: List<Str> = [
    "drop a t k",
    "turn a w into o",
    "turn o into a w",
    "drop s before a sh",
    "insert a h at the start",
    "drop s before e a k",
    "undo",
    "drop h before a, i",
    "raise o before a nasal",
    "score",
  ]
  expect transcript(lines) == """
    Is "a t" one sound or two? Leave out "a", or put a comma or "+" between them.

    Is "a w" one sound or two? Leave out "a", or put a comma or "+" between them.

    Is "a w" one sound or two? Leave out "a", or put a comma or "+" between them.

    Is "a sh" one sound or two? Leave out "a", or put a comma or "+" between them.

    Is "a h" one sound or two? Leave out "a", or put a comma or "+" between them.

    Year 50. You teach the whole choir to drop every s before e or a or k.
    It alters 4 words:
      moon  sena > ena  star  eski > eki  ash  aska > aka  heart  sem > em
    Overheard: "We can see the moon and the stars."
      the old say    mi sena eski ikte
      the young say  mi ena eki ikte

    It's the year 0 again. You never taught the whole choir to drop every s before e or a or k.

    Year 50. You teach the whole choir to drop every h before a or i.
    It alters 2 words:
      weep  yahi > yai  cold  hil > il
    Overheard: "The cold night sky is weeping."
      the old say    hil tiru an yahi
      the young say  il tiru an yai

    Year 100. You teach the whole choir to raise every o before a nasal.
    It alters 2 words:
      give  domi > dumi  mouth  om > um
    Noor complains: "I only said thank you for the goat, and now there's a trial!"
      Both give and steal are dumi, so they coin tirudumi, "night-steal".
    Overheard: "A wolf is stealing Father's fish!"
      the old say    uro aba lipo dumi
      the young say  uro aba lipo tirudumi

    # The score: 2 directions so far.
    whole choir: drop every h before a or i  # year 50
    whole choir: raise every o before a nasal  # year 100

    """
}

test "a word of one capital letter is refused in a direction" {
  lines: List<Str> = [
    "raise vowels before N",
    "voice s between V and V",
    "front u before C+i",
    "altos: drop s+K",
    "Basses: Turn s into SH Before k  # S",
    "score",
  ]
  expect transcript(lines) == """
    Is "N" a sound or a class? Type a sound in small letters, and a class by its name.

    Is "V" a sound or a class? Type a sound in small letters, and a class by its name.

    Is "C" a sound or a class? Type a sound in small letters, and a class by its name.

    Is "K" a sound or a class? Type a sound in small letters, and a class by its name.

    Year 50. You teach the basses to turn every s into š before k.
    It alters 2 words:
      star  eski > eški  ash  aska > aška
    Overheard: "We can see the moon and the stars."
      the old say    mi sena eski ikte
      the young say  mi sena eški ikte
    The choir speaks 2 dialects: sopranos+altos+tenors, basses.

    # The score: 1 direction so far.
    basses: turn every s into š before k  # year 50

    """
}
