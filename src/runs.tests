// Whole sittings with runs of sounds, as the owner gave them.
import ./session { Session }

// The replies to these lines, one after another.
fn replies(lines: [Str]) -> Text {
  var session = Session()
  lines.map(line => session.reply(line)).join("\n")
}

test "a run is a target or a condition, and shares no noun" {
  lines: List<Str> = [
    "front back vowels before a consonant+i",
    "drop unstressed vowels after a+n at the end",
    "drop unstressed vowel+stop",
    "soften labial and velar stop+u",
    "history stone",
    "score",
  ]
  expect replies(lines) == """
    Year 50. You teach the whole choir to front every back vowel before a consonant+i.
    It alters 4 words:
      give  domi > dömi  steal  dumi > dümi  reed  suli > süli  salt  soli > söli
    Overheard: "The sea leaves salt on hands and mouths."
      the old say    mor kas om soli domi
      the young say  mor kas om söli dömi

    Year 100. You teach the whole choir to drop every unstressed vowel after a+n at the end.
    It alters 2 words:
      bread  pano > pan  stone  panu > pan
    Noor complains: "I asked for bread, and I've broken a tooth!"
      Both bread and stone are pan, so they coin kumpan, "hill-stone".
    Overheard: "A snake sleeps on the sunny stone."
      the old say    lifo sina panu nanuk
      the young say  lifo sina kumpan nanuk

    Year 150. You teach the whole choir to drop every unstressed vowel+stop.
    It alters 2 words:
      eat  namut > nam  sleep  nanuk > nan
    Overheard: "You're eating bread and honey."
      the old say    ne pan mel namut
      the young say  ne pan mel nam

    Year 200. You teach the whole choir to soften every labial and velar stop+u.
    It alters 12 words:
      father  aba > ava    friend  taku > taxu      stranger  tagu > taɣu
      bread   pan > fan    stone   kumpan > xumfan  fish      lipo > lifo
      snake   lifo > liho  bird    pit > fit        wind      fau > hau
      hill    kum > xum    house   bet > vet        good      bo > vo
    Overheard: "A snake sleeps on the sunny stone."
      the old say    lifo sina kumpan nan
      the young say  liho sina xumfan nan

    Tam recounts it for the whole choir:
      year 0    panu    the founders' word for "stone"
      year 100  pan     drop every unstressed vowel after a+n at the end
      year 100  kumpan  put kum ("hill") in front, to tell it from "bread"
      year 200  xumfan  soften every labial and velar stop+u
      Today we say xumfan, "hill-stone".

    # The score: 4 directions so far.
    whole choir: front every back vowel before a consonant+i  # year 50
    whole choir: drop every unstressed vowel after a+n at the end  # year 100
    whole choir: drop every unstressed vowel+stop  # year 150
    whole choir: soften every labial and velar stop+u  # year 200

    """
}
