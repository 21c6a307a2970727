import ./models/printed_directions { meaning_of }
import ./models/sound_changes as model
import ./session { Session }
import ./testing/drawn_moves { Moves }
import ./testing/typing { last_reply, transcript }

test "the word list is of those who are named or led, until the conductor quits" {
  lines: List<Str> = [
    "words",
    "basses: drop h",
    "words",
    "words basses",
    "lead altos and tenors",
    "words",
    "quit",
    "drop k",
  ]
  expect transcript(lines) == """
    The words of the whole choir in the year 0 (* is important):
      sun*     sina   moon*      sena   water*   tela  fire*    dela
      day*     kiru   night*     tiru   mother*  ama   father*  aba
      friend*  taku   stranger*  tagu   bread*   pano  stone*   panu
      dog*     huro   wolf*      uro    fish*    lipo  snake*   lifo
      give*    domi   steal*     dumi   come*    welo  go*      wero
      eat*     namut  sleep*     nanuk  sing*    yasi  weep*    yahi
      we       mi     you        ne     child    miko  bird     pit
      tree     gor    reed       suli   salt     soli  honey    mel
      star     eski   ash        aska   sky      an    rain     lus
      wind     fau    river      rinda  sea      mor   hill     kum
      house    bet    road       wan    hand     kas   mouth    om
      eye      ik     heart      sem    old      gan   little   ti
      cold     hil    good       bo     see      ikte  hear     kelu

    Year 50. You teach the basses to drop every h.
    It alters 3 words:
      dog  huro > uro  weep  yahi > yai  cold  hil > il
    Bruna complains: "They said to let the dog in. We used to have sheep!"
      Both dog and wolf are uro, so they coin goruro, "tree-wolf".
    Overheard: "A wolf is stealing Father's fish!"
      the old say    uro aba lipo dumi
      the young say  goruro aba lipo dumi
    The choir speaks 2 dialects: sopranos+altos+tenors, basses.

    The words of the whole choir in the year 50 (* is important):
                 sopranos+altos+tenors  basses
      sun*       sina                   sina
      moon*      sena                   sena
      water*     tela                   tela
      fire*      dela                   dela
      day*       kiru                   kiru
      night*     tiru                   tiru
      mother*    ama                    ama
      father*    aba                    aba
      friend*    taku                   taku
      stranger*  tagu                   tagu
      bread*     pano                   pano
      stone*     panu                   panu
      dog*       huro                   uro
      wolf*      uro                    goruro
      fish*      lipo                   lipo
      snake*     lifo                   lifo
      give*      domi                   domi
      steal*     dumi                   dumi
      come*      welo                   welo
      go*        wero                   wero
      eat*       namut                  namut
      sleep*     nanuk                  nanuk
      sing*      yasi                   yasi
      weep*      yahi                   yai
      we         mi                     mi
      you        ne                     ne
      child      miko                   miko
      bird       pit                    pit
      tree       gor                    gor
      reed       suli                   suli
      salt       soli                   soli
      honey      mel                    mel
      star       eski                   eski
      ash        aska                   aska
      sky        an                     an
      rain       lus                    lus
      wind       fau                    fau
      river      rinda                  rinda
      sea        mor                    mor
      hill       kum                    kum
      house      bet                    bet
      road       wan                    wan
      hand       kas                    kas
      mouth      om                     om
      eye        ik                     ik
      heart      sem                    sem
      old        gan                    gan
      little     ti                     ti
      cold       hil                    il
      good       bo                     bo
      see        ikte                   ikte
      hear       kelu                   kelu

    The words of the basses in the year 50 (* is important):
      sun*     sina   moon*      sena    water*   tela  fire*    dela
      day*     kiru   night*     tiru    mother*  ama   father*  aba
      friend*  taku   stranger*  tagu    bread*   pano  stone*   panu
      dog*     uro    wolf*      goruro  fish*    lipo  snake*   lifo
      give*    domi   steal*     dumi    come*    welo  go*      wero
      eat*     namut  sleep*     nanuk   sing*    yasi  weep*    yai
      we       mi     you        ne      child    miko  bird     pit
      tree     gor    reed       suli    salt     soli  honey    mel
      star     eski   ash        aska    sky      an    rain     lus
      wind     fau    river      rinda   sea      mor   hill     kum
      house    bet    road       wan     hand     kas   mouth    om
      eye      ik     heart      sem     old      gan   little   ti
      cold     il     good       bo      see      ikte  hear     kelu

    You turn to the altos and tenors.

    The words of the altos and tenors in the year 50 (* is important):
      sun*     sina   moon*      sena   water*   tela  fire*    dela
      day*     kiru   night*     tiru   mother*  ama   father*  aba
      friend*  taku   stranger*  tagu   bread*   pano  stone*   panu
      dog*     huro   wolf*      uro    fish*    lipo  snake*   lifo
      give*    domi   steal*     dumi   come*    welo  go*      wero
      eat*     namut  sleep*     nanuk  sing*    yasi  weep*    yahi
      we       mi     you        ne     child    miko  bird     pit
      tree     gor    reed       suli   salt     soli  honey    mel
      star     eski   ash        aska   sky      an    rain     lus
      wind     fau    river      rinda  sea      mor   hill     kum
      house    bet    road       wan    hand     kas   mouth    om
      eye      ik     heart      sem    old      gan   little   ti
      cold     hil    good       bo     see      ikte  hear     kelu

    You lay down the baton in the year 50.

    """
}

test "the word list has a column for each dialect" {
  rows = last_reply(["altos: drop h", "words"]).lines().map(line => line.words().list().join(" "))
  expect rows[1] == "sopranos+tenors+basses altos"
  expect rows.has("dog* huro uro") and rows.has("wolf* uro goruro") and rows.has("cold hil il")
  expect not last_reply(["altos: drop h", "words altos"]).contains("huro")
}

test "a singer recounts a word, by its meaning or by its sound" {
  request = each("Tam, history of moon", "ask tam to recount tiružina", "history tiruzhina Tam")
  expect last_reply(["raise e before n", "drop h", "turn s into zh between vowels", request]) == """
    Tam recounts it for the tenors:
      year 0    sena      the founders' word for "moon"
      year 50   sina      raise every e before n
      year 50   tirusina  put tiru ("night") in front, to tell it from "sun"
      year 150  tiružina  turn every s into ž between vowels
      Today we say tiružina, "night-moon".

    """
}

expect last_reply(["raise o before l", "history suli"]).count("Today we say suli") == 2
expect last_reply(["turn m into f", "history of"]).ends_with("Today we say of, \"mouth\".\n")
expect last_reply(["turn m into f", "history of of"]).ends_with("Today we say of, \"mouth\".\n")
expect last_reply(["altos: drop h", "history dog"]).count("recounts it") == 2

expect last_reply(["altos: drop h", "altos: history huro"])
  .starts_with("\"huro\" is no word of the altos")

// Follows the printed rows with the model, as a reader would with a pencil.
fn replay(history: Str) -> Text {
  lines = history.lines()
  var form = "", last_year = 0
  for at, line in lines[1..lines.size - 1] {
    cells = line.words().list()
    year = cells[1].to_int() else panic("no year")
    expect year >= last_year
    last_year = year
    form = if at == 0 {
      cells[2]
    } else if cells[3] == "put" {
      "{cells[4]}{form}"
    } else {
      model.changed(meaning_of(cells[3..].join(" ")), form)
    }

    expect cells[2] == form
  }

  expect lines[lines.size - 1].starts_with("  Today we say {form},")
  form
}

test "replaying any word's printed history gives the word in the printed list" (
  seed: Int?,
  moves: Moves,
  section: Section,
) {
  var session = Session(seed)
  for move in moves { _ = session.reply(move.line()) }

  listed = session.reply("words {section.name}").replace("*", "").cut('\n').1 else panic("no list")
  cells = listed.words().list()
  expect cells.size == 2 * Meaning.all.size
  for pair in cells.chunks(2) {
    expect replay(session.reply("{section.name}: history {pair[0]}")) == pair[1]
  }
}
