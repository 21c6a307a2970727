// Taking a direction back, with "undo" or "undo year N".
import ./session { Session }
import ./testing/typing { last_reply, transcript }

test "a compound vanishes with the direction that caused it" {
  lines: List<Str> = [
    "raise e before n",
    "turn s into sh at the start",
    "turn a+u into o",
    "history moon",
    "undo year 50",
    "history moon",
    "score",
  ]
  expect transcript(lines) == """
    Year 50. You teach the whole choir to raise every e before n.
    It alters 1 word:
      moon  sena > sina
    Lio complains: "We agreed to meet at sunrise, and I stood there all night!"
      Both sun and moon are sina, so they coin tirusina, "night-moon".
    Overheard: "We can see the moon and the stars."
      the old say    mi sena eski ikte
      the young say  mi tirusina eski ikte

    Year 100. You teach the whole choir to turn every s into š at the start.
    It alters 4 words:
      sun  sina > šina  reed  suli > šuli  salt  soli > šoli  heart  sem > šem
    Overheard: "A snake sleeps on the sunny stone."
      the old say    lifo sina panu nanuk
      the young say  lifo šina panu nanuk

    Year 150. You teach the whole choir to turn every a+u into o.
    It alters 1 word:
      wind  fau > fo
    Overheard: "You hear the hill wind in the reeds."
      the old say    ne kum fau šuli kelu
      the young say  ne kum fo šuli kelu

    Edda recounts it for the whole choir:
      year 0   sena      the founders' word for "moon"
      year 50  sina      raise every e before n
      year 50  tirusina  put tiru ("night") in front, to tell it from "sun"
      Today we say tirusina, "night-moon".

    It's the year 100 again. You never taught the whole choir to raise every e before n.
    The 2 directions after it now come 50 years earlier.

    Noor recounts it for the whole choir:
      year 0   sena  the founders' word for "moon"
      year 50  šena  turn every s into š at the start
      Today we say šena, "moon".

    # The score: 2 directions so far.
    whole choir: turn every s into š at the start  # year 50
    whole choir: turn every a+u into o  # year 100

    """
}

test "a compound appears, and follows the later changes" {
  lines: List<Str> = [
    "turn s into h before e",
    "raise e before n",
    "history moon",
    "undo year 50",
    "history moon",
    "sing",
    "turn r into l after i",
    "history moon",
  ]
  expect transcript(lines) == """
    Year 50. You teach the whole choir to turn every s into h before e.
    It alters 2 words:
      moon  sena > hena  heart  sem > hem
    Overheard: "We can see the moon and the stars."
      the old say    mi sena eski ikte
      the young say  mi hena eski ikte

    Year 100. You teach the whole choir to raise every e before n.
    It alters 1 word:
      moon  hena > hina
    Overheard: "We can see the moon and the stars."
      the old say    mi hena eski ikte
      the young say  mi hina eski ikte

    Noor recounts it for the whole choir:
      year 0    sena  the founders' word for "moon"
      year 50   hena  turn every s into h before e
      year 100  hina  raise every e before n
      Today we say hina, "moon".

    It's the year 50 again. You never taught the whole choir to turn every s into h before e.
    The direction after it now comes 50 years earlier.

    Lio recounts it for the whole choir:
      year 0   sena      the founders' word for "moon"
      year 50  sina      raise every e before n
      year 50  tirusina  put tiru ("night") in front, to tell it from "sun"
      Today we say tirusina, "night-moon".

    Lio sings the old song for the whole choir:
      sina mor nanuk, sina kum welo
          once: sina mor nanuk, sena kum welo
          "Sun sleeps in the sea, moon climbs the hill."
      uro tiru yahi, huro dela ikte
          "Wolf weeps at night, dog watches the fire."
      ama pano domi, rinda panu dumi
          "Mother gives bread, river steals stones."
      taku wan wero, tagu bet welo
          "Friend takes the road, stranger comes in."
      ti miko kelu, mi ne yasi
          "Listen, little child, we sing to you."
    The song keeps the old word where everyday speech has a compound:
      moon  sung sina  spoken tirusina

    Year 100. You teach the whole choir to turn every r into l after i.
    It alters 3 words:
      moon  tirusina > tilusina  day  kiru > kilu  night  tiru > tilu
    Overheard: "The cold night sky is weeping."
      the old say    hil tiru an yahi
      the young say  hil tilu an yahi

    Noor recounts it for the whole choir:
      year 0    sena      the founders' word for "moon"
      year 50   sina      raise every e before n
      year 50   tirusina  put tiru ("night") in front, to tell it from "sun"
      year 100  tilusina  turn every r into l after i
      Today we say tilusina, "night-moon".

    """
}

test "a compound gets another helper" {
  lines: List<Str> = [
    "turn t into k before i+r",
    "raise e before n",
    "history moon",
    "undo year 50",
    "history moon",
    "history night",
  ]
  expect transcript(lines) == """
    Year 50. You teach the whole choir to turn every t into k before i+r.
    It alters 1 word:
      night  tiru > kiru
    Lio complains: "Nobody knows when the rehearsal is any more!"
      Both day and night are kiru, so they coin eskikiru, "star-night".
    Overheard: "The cold night sky is weeping."
      the old say    hil tiru an yahi
      the young say  hil eskikiru an yahi

    Year 100. You teach the whole choir to raise every e before n.
    It alters 1 word:
      moon  sena > sina
    Noor complains: "We agreed to meet at sunrise, and I stood there all night!"
      Both sun and moon are sina, so they coin ansina, "sky-moon".
    Overheard: "We can see the moon and the stars."
      the old say    mi sena eski ikte
      the young say  mi ansina eski ikte

    Noor recounts it for the whole choir:
      year 0    sena    the founders' word for "moon"
      year 100  sina    raise every e before n
      year 100  ansina  put an ("sky") in front, to tell it from "sun"
      Today we say ansina, "sky-moon".

    It's the year 50 again. You never taught the whole choir to turn every t into k before i+r.
    The direction after it now comes 50 years earlier.

    Lio recounts it for the whole choir:
      year 0   sena      the founders' word for "moon"
      year 50  sina      raise every e before n
      year 50  tirusina  put tiru ("night") in front, to tell it from "sun"
      Today we say tirusina, "night-moon".

    Lio recounts it for the whole choir:
      year 0  tiru  the founders' word for "night"
      Today we say tiru, "night".

    """
}

test "later directions keep their sections, whoever is addressed" {
  lines: List<Str> = [
    "altos: turn k into t+s before a front vowel",
    "basses: drop h",
    "swap s+k",
    "tenors: drop s before a vowel+n+a",
    "sopranos: undo year 100",
    "basses: history wolf",
    "altos: history star",
    "dialects",
    "score",
  ]
  expect transcript(lines) == """
    Year 50. You teach the altos to turn every k into t+s before a front vowel.
    It alters 3 words:
      day  kiru > tsiru  star  eski > estsi  hear  kelu > tselu
    Overheard: "We can see the moon and the stars."
      the old say    mi sena eski ikte
      the young say  mi sena estsi ikte
    The choir speaks 2 dialects: sopranos+tenors+basses, altos.

    Year 100. You teach the basses to drop every h.
    It alters 3 words:
      dog  huro > uro  weep  yahi > yai  cold  hil > il
    Orso complains: "They said to let the dog in. We used to have sheep!"
      Both dog and wolf are uro, so they coin goruro, "tree-wolf".
    Overheard: "A wolf is stealing Father's fish!"
      the old say    uro aba lipo dumi
      the young say  goruro aba lipo dumi
    The choir speaks 3 dialects: sopranos+tenors, altos, basses.

    Year 150. You teach the whole choir to swap every s+k.

    Among the sopranos and tenors:
    It alters 2 words:
      star  eski > eksi  ash  aska > aksa
    Overheard: "The old dog sleeps in the fire's ashes."
      the old say    gan huro dela aska nanuk
      the young say  gan huro dela aksa nanuk

    Among the altos:
    It alters 1 word:
      ash  aska > aksa
    Overheard: "The old dog sleeps in the fire's ashes."
      the old say    gan huro dela aska nanuk
      the young say  gan huro dela aksa nanuk

    Among the basses:
    It alters 2 words:
      star  eski > eksi  ash  aska > aksa
    Overheard: "The old dog sleeps in the fire's ashes."
      the old say    gan uro dela aska nanuk
      the young say  gan uro dela aksa nanuk

    Year 200. You teach the tenors to drop every s before a vowel+n+a.
    It alters 2 words:
      sun  sina > ina  moon  sena > ena
    Overheard: "A snake sleeps on the sunny stone."
      the old say    lifo sina panu nanuk
      the young say  lifo ina panu nanuk
    The choir speaks 4 dialects: sopranos, altos, tenors, basses.

    It's the year 150 again. You never taught the basses to drop every h.
    The 2 directions after it now come 50 years earlier.

    Bruna recounts it for the basses:
      year 0  uro  the founders' word for "wolf"
      Today we say uro, "wolf".

    Edda recounts it for the altos:
      year 0   eski   the founders' word for "star"
      year 50  estsi  turn every k into t+s before a front vowel
      Today we say estsi, "star".

    The choir speaks 3 dialects: sopranos+basses, altos, tenors.
    Words that they say alike, of 52:
      sopranos+basses / altos   49  just an accent
      sopranos+basses / tenors  50  just an accent
      altos / tenors            47  just an accent
    Words that give a singer away:
            sopranos+basses  altos  tenors
      sun   sina             sina   ina
      moon  sena             sena   ena
      day   kiru             tsiru  kiru
      star  eksi             estsi  eksi
      hear  kelu             tselu  kelu

    # The score: 3 directions so far.
    altos: turn every k into t+s before a front vowel  # year 50
    whole choir: swap every s+k  # year 100
    tenors: drop every s before a vowel+n+a  # year 150

    """
}

test "a plain undo takes the last direction, and never restores one" {
  lines: List<Str> = [
    "drop h",
    "turn a+u into o",
    "insert e after m at the end",
    "swap k+t",
    "undo year 200",
    "undo year 50",
    "undo",
    "score",
    "undo year 50",
    "undo",
    "score",
  ]
  expect transcript(lines) == """
    Year 50. You teach the whole choir to drop every h.
    It alters 3 words:
      dog  huro > uro  weep  yahi > yai  cold  hil > il
    Lio complains: "They said to let the dog in. We used to have sheep!"
      Both dog and wolf are uro, so they coin goruro, "tree-wolf".
    Overheard: "A wolf is stealing Father's fish!"
      the old say    uro aba lipo dumi
      the young say  goruro aba lipo dumi

    Year 100. You teach the whole choir to turn every a+u into o.
    It alters 1 word:
      wind  fau > fo
    Overheard: "You hear the hill wind in the reeds."
      the old say    ne kum fau suli kelu
      the young say  ne kum fo suli kelu

    Year 150. You teach the whole choir to insert e after m at the end.
    It alters 3 words:
      hill  kum > kume  mouth  om > ome  heart  sem > seme
    Overheard: "You hear the hill wind in the reeds."
      the old say    ne kum fo suli kelu
      the young say  ne kume fo suli kelu

    Year 200. You teach the whole choir to swap every k+t.
    It alters 1 word:
      see  ikte > itke
    Overheard: "When the eye sleeps, the heart sees."
      the old say    ik nanuk seme ikte
      the young say  ik nanuk seme itke

    It's the year 150 again. You never taught the whole choir to swap every k+t.

    It's the year 100 again. You never taught the whole choir to drop every h.
    The 2 directions after it now come 50 years earlier.

    It's the year 50 again. You never taught the whole choir to insert e after m at the end.

    # The score: 1 direction so far.
    whole choir: turn every a+u into o  # year 50

    It's the year 0 again. You never taught the whole choir to turn every a+u into o.

    There's no direction to take back.

    # The score: 0 directions so far.

    """
}

test "the seed and who is being led stay as they were" {
  lines: List<Str> = [
    "seed 7",
    "lead altos",
    "turn a into o at the end",
    "basses: devoice stops",
    "undo year 50",
    "score",
    "insert h at the start before a vowel",
    "score",
  ]
  expect transcript(lines) == """
    The founders now speak the vocabulary of seed 7.

    You turn to the altos.

    Year 50. You teach the altos to turn every a into o at the end.
    It alters 10 words:
      water  mika > miko  day   oya > oyo    night  aya > ayo  come  yopa > yopo
      go     yapa > yapo  sing  vawa > vawo  bird   va > vo    star  ta > to
      mouth  sa > so      cold  ka > ko
    Edda complains: "The barn was burning, I called for water, and they brought torches!"
      Both water and fire are miko, so they coin walmiko, "ash-fire".
    Overheard: "The old dog sleeps in the fire's ashes."
      the old say    tar ili miko wal kotu
      the young say  tar ili walmiko wal kotu
    The choir speaks 2 dialects: sopranos+tenors+basses, altos.

    Year 100. You teach the basses to devoice every stop.
    No word matches, so their speech stays as it was.

    It's the year 50 again. You never taught the altos to turn every a into o at the end.
    The direction after it now comes 50 years earlier.

    # The score: 1 direction so far.
    seed 7
    basses: devoice every stop  # year 50

    Year 100. You teach the altos to insert h at the start before a vowel.
    It alters 18 words:
      day    oya > hoya  night  aya > haya  friend  ako > hako  stranger  aku > haku
      bread  uhu > huhu  stone  ihu > hihu  dog     ili > hili  wolf      ile > hile
      child  uto > huto  tree   ik > hik    sky     ate > hate  sea       onu > honu
      house  uh > huh    hand   ay > hay    eye     ar > har    little    om > hom
      good   ak > hak    hear   ah > hah
    Nobody minds that hay now means salt and hand.
    Overheard: "Good day, friend!"
      the old say    ak oya ako
      the young say  hak hoya hako
    The choir speaks 2 dialects: sopranos+tenors+basses, altos.

    # The score: 2 directions so far.
    seed 7
    basses: devoice every stop  # year 50
    altos: insert h at the start before a vowel  # year 100

    """
}

test "a year with no direction, or a bad number, is refused" {
  lines: List<Str> = [
    "undo year 50",
    "drop h",
    "turn a+u into o",
    "undo year 0",
    "undo year 75",
    "undo year 150",
    "undo year -50",
    "undo year",
    "undo year ago",
    "undo year 50 100",
    "undo 100",
    "score",
  ]
  expect transcript(lines) == """
    No direction was given in the year 50. "score" lists them.

    Year 50. You teach the whole choir to drop every h.
    It alters 3 words:
      dog  huro > uro  weep  yahi > yai  cold  hil > il
    Lio complains: "They said to let the dog in. We used to have sheep!"
      Both dog and wolf are uro, so they coin goruro, "tree-wolf".
    Overheard: "A wolf is stealing Father's fish!"
      the old say    uro aba lipo dumi
      the young say  goruro aba lipo dumi

    Year 100. You teach the whole choir to turn every a+u into o.
    It alters 1 word:
      wind  fau > fo
    Overheard: "You hear the hill wind in the reeds."
      the old say    ne kum fau suli kelu
      the young say  ne kum fo suli kelu

    No direction was given in the year 0. "score" lists them.

    No direction was given in the year 75. "score" lists them.

    No direction was given in the year 150. "score" lists them.

    No direction was given in the year -50. "score" lists them.

    Expected a whole number, but the line ended.

    Expected a whole number, but found "ago".

    Expected the end of the line, but found "100".

    Expected the end of the line, but found "100".

    # The score: 2 directions so far.
    whole choir: drop every h  # year 50
    whole choir: turn every a+u into o  # year 100

    """
}

test "a direction that a later one needs can be taken back once that one has been" {
  lines: List<Str> = [
    "turn n+e into n+u",
    "turn a+u into a+i",
    "basses: drop n+e",
    "tenors: turn a+u into o+o+o+o+o+o+o+o+o+o+o+o+o+o+o+o+o+o+o+o+o+o+o+o+o+o+o+o+o+o+o+o+o+o+o+o+o+o+o+o",
    "undo year 50",
    "undo year 100",
    "score",
    "undo year 150",
    "undo year 50",
    "score",
  ]
  expect transcript(lines) == """
    Year 50. You teach the whole choir to turn every n+e into n+u.
    It alters 1 word:
      you  ne > nu
    Overheard: "You're eating bread and honey."
      the old say    ne pano mel namut
      the young say  nu pano mel namut

    Year 100. You teach the whole choir to turn every a+u into a+i.
    It alters 1 word:
      wind  fau > fai
    Overheard: "You hear the hill wind in the reeds."
      the old say    nu kum fau suli kelu
      the young say  nu kum fai suli kelu

    Year 150. You teach the basses to drop every n+e.
    No word matches, so their speech stays as it was.

    Year 200. You teach the tenors to turn every a+u into o+o+o+o+o+o+o+o+o+o+o+o+o+o+o+o+o+o+o+o+o+o+o+o+o+o+o+o+o+o+o+o+o+o+o+o+o+o+o+o.
    No word matches, so their speech stays as it was.

    The basses refuse: without that direction, the one of the year 150 would leave nothing of ne, "you". Nobody's speech has changed.

    The tenors refuse: without that direction, the one of the year 200 would grow fau, "wind", past 40 sounds. Nobody's speech has changed.

    # The score: 4 directions so far.
    whole choir: turn every n+e into n+u  # year 50
    whole choir: turn every a+u into a+i  # year 100
    basses: drop every n+e  # year 150
    tenors: turn every a+u into o+o+o+o+o+o+o+o+o+o+o+o+o+o+o+o+o+o+o+o+o+o+o+o+o+o+o+o+o+o+o+o+o+o+o+o+o+o+o+o  # year 200

    It's the year 150 again. You never taught the basses to drop every n+e.
    The direction after it now comes 50 years earlier.

    It's the year 100 again. You never taught the whole choir to turn every n+e into n+u.
    The 2 directions after it now come 50 years earlier.

    # The score: 2 directions so far.
    whole choir: turn every a+u into a+i  # year 50
    tenors: turn every a+u into o+o+o+o+o+o+o+o+o+o+o+o+o+o+o+o+o+o+o+o+o+o+o+o+o+o+o+o+o+o+o+o+o+o+o+o+o+o+o+o  # year 100

    """
}

test "a plain undo with a comment is refused" {
  lines: List<Str> = [
    "undo # year 50",
    "turn a+u into o",
    "swap s+k",
    "swap k+t",
    "undo # year 100",
    "altos: undo #1",
    "undo#",
    "score",
    "undo year 150  # too late",
    "undo",
    "score",
  ]
  expect transcript(lines) == """
    A plain "undo" takes no comment. To name a direction, type as in "undo year 100".

    Year 50. You teach the whole choir to turn every a+u into o.
    It alters 1 word:
      wind  fau > fo
    Overheard: "You hear the hill wind in the reeds."
      the old say    ne kum fau suli kelu
      the young say  ne kum fo suli kelu

    Year 100. You teach the whole choir to swap every s+k.
    It alters 2 words:
      star  eski > eksi  ash  aska > aksa
    Overheard: "The old dog sleeps in the fire's ashes."
      the old say    gan huro dela aska nanuk
      the young say  gan huro dela aksa nanuk

    Year 150. You teach the whole choir to swap every k+t.
    It alters 1 word:
      see  ikte > itke
    Overheard: "When the eye sleeps, the heart sees."
      the old say    ik nanuk sem ikte
      the young say  ik nanuk sem itke

    A plain "undo" takes no comment. To name a direction, type as in "undo year 100".

    A plain "undo" takes no comment. To name a direction, type as in "undo year 100".

    A plain "undo" takes no comment. To name a direction, type as in "undo year 100".

    # The score: 3 directions so far.
    whole choir: turn every a+u into o  # year 50
    whole choir: swap every s+k  # year 100
    whole choir: swap every k+t  # year 150

    It's the year 100 again. You never taught the whole choir to swap every k+t.

    It's the year 50 again. You never taught the whole choir to swap every s+k.

    # The score: 1 direction so far.
    whole choir: turn every a+u into o  # year 50

    """
}

expect last_reply(["drop z", "altos: drop h", "undo"])
  == "It's the year 50 again. You never taught the altos to drop every h.\n"

expect last_reply(["undo"]) == "There's no direction to take back.\n"

test "nothing that's typed after a plain undo is passed over as a comment" (
  has_direction: Bool,
  comment: Text,
) {
  var session = Session()
  if has_direction { _ = session.reply("drop h") }
  before = copy session
  for start in ["undo#", "undo # ", "Undo! #", "ask the altos to undo.\t#"] {
    expect session.reply(start + comment)
      == "A plain \"undo\" takes no comment. To name a direction, type as in \"undo year 100\".\n"
    expect session == before
  }
}

test "a year is read as a seed is" {
  for number in ["", "x", "1e3", "50.0", ".5", "1,000", "50 50", "9223372036854775808"] {
    expect last_reply(["drop h", "undo year {number}"]) == last_reply(["seed {number}"])
  }

  for number in ["+50", "050", "50."] {
    expect last_reply(["drop h", "Undo Year {number}"]) == last_reply(["drop h", "undo"])
  }

  for year in [Int.min_value(), -100, 49, 51, Int.max_value() - 7, Int.max_value()] {
    expect last_reply(["drop h", "undo year {year}"])
      == "No direction was given in the year {year}. \"score\" lists them.\n"
  }
}

// The first of the three directions is all that keeps the last from harming a word.
fn expect_first_needed(lines: [Str], refusal: Str) {
  var session = Session()
  for line in lines { expect session.reply(line).starts_with("Year ") }
  before = copy session
  expect session.reply("undo year 50") == "{refusal} Nobody's speech has changed.\n"
  expect session == before

  _ = session.reply("undo year 150")
  expect session.reply("undo year 50").starts_with("It's the year 50 again.")
}

test "a direction stays if a later one would wear a word away without it" {
  expect_first_needed(
    ["basses: turn n+e into n+u", "turn n into m", "basses: drop m+e"],
    "The basses refuse: without that direction, the one of the year 150 would leave nothing of "
      + "me, \"you\".",
  )
}

test "a direction stays if a later one would grow a word past 40 sounds without it" {
  long = List.filled(40, "o").join("+")
  expect_first_needed(
    ["turn u into o", "turn f into v", "tenors: turn a+u into {long}"],
    "The tenors refuse: without that direction, the one of the year 150 would grow vau, \"wind\", "
      + "past 40 sounds.",
  )
}
