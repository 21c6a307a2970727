// Whole sittings with lines that could be read in two ways, as the owner gave them.
import ./testing/typing { transcript }

test "a linguist's marks are refused in a direction" {
  lines: List<Str> = [
    "drop e#",
    "drop e #",
    "altos: turn e: into i",
    "turn a into o:",
    "drop h before !a",
    "drop s before t?+a",
    "drop e before consonant*+i#",
    "#drop e",
    "basses: drop h!",
    "turn a+u into o? # why not: V+V* > V!",
    "history sun*",
    "score",
  ]
  expect transcript(lines) == """
    The choir doesn't know the mark "#". Say it in words.

    The choir doesn't know the mark "#". Say it in words.

    The choir doesn't know the mark ":". Say it in words.

    The choir doesn't know the mark ":". Say it in words.

    The choir doesn't know the mark "!". Say it in words.

    The choir doesn't know the mark "?". Say it in words.

    The choir doesn't know the mark "*". Say it in words.

    Year 50. You teach the basses to drop every h.
    It alters 3 words:
      dog  huro > uro  weep  yahi > yai  cold  hil > il
    Bruna complains: "They said to let the dog in. We used to have sheep!"
      Both dog and wolf are uro, so they coin goruro, "tree-wolf".
    Overheard: "A wolf is stealing Father's fish!"
      the old say    uro aba lipo dumi
      the young say  goruro aba lipo dumi
    The choir speaks 2 dialects: sopranos+altos+tenors, basses.

    Year 100. You teach the whole choir to turn every a+u into o.
    It alters 1 word:
      wind  fau > fo
    Overheard: "You hear the hill wind in the reeds."
      the old say    ne kum fau suli kelu
      the young say  ne kum fo suli kelu

    Noor recounts it for the whole choir:
      year 0  sina  the founders' word for "sun"
      Today we say sina, "sun".

    # The score: 2 directions so far.
    basses: drop every h  # year 50
    whole choir: turn every a+u into o  # year 100

    """
}

test "\"a\" before a consonant is refused where it could be an article" {
  lines: List<Str> = [
    "drop a t k",
    "turn a w into o",
    "turn o into a w",
    "drop s before a sh",
    "insert a h at the start",
    "drop s before e a k",
    "undo",
    "drop h before a, i",
    "raise o before a nasal",
    "score",
  ]
  expect transcript(lines) == """
    Is "a t" one sound or two? Leave out "a", or put a comma or "+" between them.

    Is "a w" one sound or two? Leave out "a", or put a comma or "+" between them.

    Is "a w" one sound or two? Leave out "a", or put a comma or "+" between them.

    Is "a sh" one sound or two? Leave out "a", or put a comma or "+" between them.

    Is "a h" one sound or two? Leave out "a", or put a comma or "+" between them.

    Year 50. You teach the whole choir to drop every s before e or a or k.
    It alters 4 words:
      moon  sena > ena  star  eski > eki  ash  aska > aka  heart  sem > em
    Overheard: "We can see the moon and the stars."
      the old say    mi sena eski ikte
      the young say  mi ena eki ikte

    It's the year 0 again. You never taught the whole choir to drop every s before e or a or k.

    Year 50. You teach the whole choir to drop every h before a or i.
    It alters 2 words:
      weep  yahi > yai  cold  hil > il
    Overheard: "The cold night sky is weeping."
      the old say    hil tiru an yahi
      the young say  il tiru an yai

    Year 100. You teach the whole choir to raise every o before a nasal.
    It alters 2 words:
      give  domi > dumi  mouth  om > um
    Noor complains: "I only said thank you for the goat, and now there's a trial!"
      Both give and steal are dumi, so they coin tirudumi, "night-steal".
    Overheard: "A wolf is stealing Father's fish!"
      the old say    uro aba lipo dumi
      the young say  uro aba lipo tirudumi

    # The score: 2 directions so far.
    whole choir: drop every h before a or i  # year 50
    whole choir: raise every o before a nasal  # year 100

    """
}

test "a word of one capital letter is refused in a direction" {
  lines: List<Str> = [
    "raise vowels before N",
    "voice s between V and V",
    "front u before C+i",
    "altos: drop s+K",
    "Basses: Turn s into SH Before k  # S",
    "score",
  ]
  expect transcript(lines) == """
    Is "N" a sound or a class? Type a sound in small letters, and a class by its name.

    Is "V" a sound or a class? Type a sound in small letters, and a class by its name.

    Is "C" a sound or a class? Type a sound in small letters, and a class by its name.

    Is "K" a sound or a class? Type a sound in small letters, and a class by its name.

    Year 50. You teach the basses to turn every s into š before k.
    It alters 2 words:
      star  eski > eški  ash  aska > aška
    Overheard: "We can see the moon and the stars."
      the old say    mi sena eski ikte
      the young say  mi sena eški ikte
    The choir speaks 2 dialects: sopranos+altos+tenors, basses.

    # The score: 1 direction so far.
    basses: turn every s into š before k  # year 50

    """
}
