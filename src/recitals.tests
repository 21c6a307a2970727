import ./testing/typing { transcript }

test "the word list is of those who are named or led, until the conductor quits" {
  lines: List<Str> = [
    "words",
    "basses: drop h",
    "words",
    "words basses",
    "lead altos and tenors",
    "words",
    "quit",
    "drop k",
  ]
  expect transcript(lines) == """
    The words of the whole choir in the year 0 (* is important):
      sun*     sina   moon*      sena   water*   tela  fire*    dela
      day*     kiru   night*     tiru   mother*  ama   father*  aba
      friend*  taku   stranger*  tagu   bread*   pano  stone*   panu
      dog*     huro   wolf*      uro    fish*    lipo  snake*   lifo
      give*    domi   steal*     dumi   come*    welo  go*      wero
      eat*     namut  sleep*     nanuk  sing*    yasi  weep*    yahi
      we       mi     you        ne     child    miko  bird     pit
      tree     gor    reed       suli   salt     soli  honey    mel
      star     eski   ash        aska   sky      an    rain     lus
      wind     fau    river      rinda  sea      mor   hill     kum
      house    bet    road       wan    hand     kas   mouth    om
      eye      ik     heart      sem    old      gan   little   ti
      cold     hil    good       bo     see      ikte  hear     kelu

    Year 50. You teach the basses to drop every h.
    It alters 3 words:
      dog  huro > uro  weep  yahi > yai  cold  hil > il
    Bruna complains: "They said to let the dog in. We used to have sheep!"
      Both dog and wolf are uro, so they coin goruro, "tree-wolf".
    Overheard: "A wolf is stealing Father's fish!"
      the old say    uro aba lipo dumi
      the young say  goruro aba lipo dumi
    The choir speaks 2 dialects: sopranos+altos+tenors, basses.

    The words of the whole choir in the year 50 (* is important):
                 sopranos+altos+tenors  basses
      sun*       sina                   sina
      moon*      sena                   sena
      water*     tela                   tela
      fire*      dela                   dela
      day*       kiru                   kiru
      night*     tiru                   tiru
      mother*    ama                    ama
      father*    aba                    aba
      friend*    taku                   taku
      stranger*  tagu                   tagu
      bread*     pano                   pano
      stone*     panu                   panu
      dog*       huro                   uro
      wolf*      uro                    goruro
      fish*      lipo                   lipo
      snake*     lifo                   lifo
      give*      domi                   domi
      steal*     dumi                   dumi
      come*      welo                   welo
      go*        wero                   wero
      eat*       namut                  namut
      sleep*     nanuk                  nanuk
      sing*      yasi                   yasi
      weep*      yahi                   yai
      we         mi                     mi
      you        ne                     ne
      child      miko                   miko
      bird       pit                    pit
      tree       gor                    gor
      reed       suli                   suli
      salt       soli                   soli
      honey      mel                    mel
      star       eski                   eski
      ash        aska                   aska
      sky        an                     an
      rain       lus                    lus
      wind       fau                    fau
      river      rinda                  rinda
      sea        mor                    mor
      hill       kum                    kum
      house      bet                    bet
      road       wan                    wan
      hand       kas                    kas
      mouth      om                     om
      eye        ik                     ik
      heart      sem                    sem
      old        gan                    gan
      little     ti                     ti
      cold       hil                    il
      good       bo                     bo
      see        ikte                   ikte
      hear       kelu                   kelu

    The words of the basses in the year 50 (* is important):
      sun*     sina   moon*      sena    water*   tela  fire*    dela
      day*     kiru   night*     tiru    mother*  ama   father*  aba
      friend*  taku   stranger*  tagu    bread*   pano  stone*   panu
      dog*     uro    wolf*      goruro  fish*    lipo  snake*   lifo
      give*    domi   steal*     dumi    come*    welo  go*      wero
      eat*     namut  sleep*     nanuk   sing*    yasi  weep*    yai
      we       mi     you        ne      child    miko  bird     pit
      tree     gor    reed       suli    salt     soli  honey    mel
      star     eski   ash        aska    sky      an    rain     lus
      wind     fau    river      rinda   sea      mor   hill     kum
      house    bet    road       wan     hand     kas   mouth    om
      eye      ik     heart      sem     old      gan   little   ti
      cold     il     good       bo      see      ikte  hear     kelu

    You turn to the altos and tenors.

    The words of the altos and tenors in the year 50 (* is important):
      sun*     sina   moon*      sena   water*   tela  fire*    dela
      day*     kiru   night*     tiru   mother*  ama   father*  aba
      friend*  taku   stranger*  tagu   bread*   pano  stone*   panu
      dog*     huro   wolf*      uro    fish*    lipo  snake*   lifo
      give*    domi   steal*     dumi   come*    welo  go*      wero
      eat*     namut  sleep*     nanuk  sing*    yasi  weep*    yahi
      we       mi     you        ne     child    miko  bird     pit
      tree     gor    reed       suli   salt     soli  honey    mel
      star     eski   ash        aska   sky      an    rain     lus
      wind     fau    river      rinda  sea      mor   hill     kum
      house    bet    road       wan    hand     kas   mouth    om
      eye      ik     heart      sem    old      gan   little   ti
      cold     hil    good       bo     see      ikte  hear     kelu

    You lay down the baton in the year 50.

    """
}
