# Conducting a Language

This is a terminal game for people who invent languages, and who'd like to see what centuries of
sound change would do to one. You conduct a choir that speaks a small invented language of 52 words.
Each direction that you give is a sound change, which alters every word that it matches. When two
important words come to sound the same, the singers complain and coin a compound to tell them apart.
If you lead the sopranos, altos, tenors and basses separately, they split into dialects.

## How to play
Build the program and start it:

    stet build
    tmp/main

It greets you, and then answers each line that you type. In this sitting, the lines to type are
marked with `>`, which you leave out:

    > raise e before n
    Year 50. You teach the whole choir to raise every e before n.
    It alters 1 word:
      moon  sena > sina
    Lio complains: "We agreed to meet at sunrise, and I stood there all night!"
      Both sun and moon are sina, so they coin tirusina, "night-moon".
    Overheard: "We can see the moon and the stars."
      the old say    mi sena eski ikte
      the young say  mi tirusina eski ikte

    > Mira, history moon
    Mira recounts it for the sopranos:
      year 0   sena      the founders' word for "moon"
      year 50  sina      raise every e before n
      year 50  tirusina  put tiru ("night") in front, to tell it from "sun"
      Today we say tirusina, "night-moon".

    > basses: drop h
    Year 100. You teach the basses to drop every h.
    It alters 3 words:
      dog  huro > uro  weep  yahi > yai  cold  hil > il
    Orso complains: "They said to let the dog in. We used to have sheep!"
      Both dog and wolf are uro, so they coin goruro, "tree-wolf".
    Overheard: "A wolf is stealing Father's fish!"
      the old say    uro aba lipo dumi
      the young say  goruro aba lipo dumi
    The choir speaks 2 dialects: sopranos+altos+tenors, basses.

    > score
    # The score: 2 directions so far.
    whole choir: raise every e before n  # year 50
    basses: drop every h  # year 100

### Giving directions
A direction is a verb, the sounds to change, and where to change them. It goes to the whole choir,
unless you begin it with the names of some sections or singers, or have chosen some with `lead`. The
reply's first line says how it was understood. Here are some to try:

    raise every vowel before a nasal
    basses: voice every stop between vowels
    altos, tenors: drop unstressed vowels at the end
    turn s into sh before a front vowel
    drop r before a stop or at the end
    turn a+u into o

### Making requests
Any other line is a request.

| Type | To |
|-|-|
| `words` | list the vocabulary, with a column for each dialect |
| `talk` | hear everyday speech, and what other sections mishear |
| `sing`, `ask Orso to sing` | hear the old song |
| `history moon`, `history sina` | hear a word's history, by its meaning or its present sound |
| `dialects` | compare the sections, and find their false friends |
| `lead altos`, `lead all` | choose who hears the lines that follow |
| `undo` | take back the last direction |
| `undo year 100` | take back the direction that `score` lists for that year |
| `score` | list your seed, if any, and your directions so far |
| `seed 7` | give the whole choir the founding vocabulary of `--seed 7`, while the score has no direction |
| `sounds` | list the verbs and the classes of sounds, and how to type letters such as š and ŋ |
| `help` | see a page on how to play |
| `quit` | stop playing |

You can also choose another founding vocabulary as you start, with `tmp/main --seed 7`.

### Keeping a language
The program saves nothing. To keep a language, copy what `score` prints into a file such as
score.txt. Save only that, and not the whole sitting, since the greeting's examples would be obeyed
too. This command plays the score again, and then lets you carry on:

    (cat score.txt; echo; cat) | tmp/main

Don't shorten it to `cat score.txt - | tmp/main`, which loses the first line that you type if the
file has no final newline.

## The exact rules, and their limits
### Directions
- A change happens at every matching place at once, judged by the word as it was before. It never
  changes a sound twice, or feeds on its own results.
- A word's first vowel is stressed, and the others are unstressed. That goes for compounds too.
- Name a sound without its class: "drop h", not "drop the consonant h".
- "a" before a consonant's letter or typed name, as in `drop a t k` or `turn o into a w`, could be an
  article or the vowel, so it's refused. Leave it out, or put a comma or "+" between them. It's still
  an article in "a nasal". It's the vowel right after a sound, a "+", another article, a stress,
  "initial" or "final", as in "e a k" and "every a k".
- A word that's one capital letter, as in `before N` or `C+i`, is refused, and the reply names the
  first. That goes for the article "A" too. Type a sound in small letters, and a class by its name.
  Longer words, such as "SH", and comments may have capitals.
- All the conditions that you name have to hold.
- A direction that could match only a word of one sound, as "at the start and at the end" would, is
  refused, even in an old score. For either end, give two directions.
- From its verb on, a direction with any of `# : * ! ?` is refused, and the reply names the first. So
  say `drop e at the end`, and not `drop e#`. There are two exceptions. "!" and "?" may end a
  direction. A "#" with a space on each side, and more text after it, begins a comment, which may
  hold anything.
- Before the verb and in a request, those marks are ignored, and any "#" begins a comment, though a
  plain `undo` takes none.
- A period marks no syllable break, so `drop a.i` drops every a and every i.

### Runs of sounds
A run is any number of sounds or classes joined by "+", with or without spaces. It matches those
sounds side by side, in order, and may be an item of any list. The "+" is always needed, since "an",
"or" and "ng" already mean something.

| To | Type | Which |
|-|-|-|
| fuse | `turn a+u into o` | replaces each whole match |
| split | `turn k into t+s` | takes a sound or a run of sounds after "into", never a class |
| drop | `drop final vowel+stop` | removes the whole match |
| shift | `voice s+voiceless stop` | acts on each sound of the match |
| swap | `swap vowel+liquid` | reverses each match, and takes only runs of two |
| insert | `insert b between m and r` | puts a sound or a run of sounds in each gap that fits |

- Matches are taken from left to right and never overlap, so `turn a+a into o` makes aaa into oa.
  Where several items start at one place, the longest whose conditions hold wins.
- Conditions, "initial" and "final" look just outside the whole match, and may look at sounds of
  other matches. A run in a condition stands right next to the match, as in `front back vowels before
  a consonant+i`. A run may match a whole word.
- Stress is judged on a run's first sound, which has to be a vowel.
- The gaps are between two sounds and at each end of the word, and each is filled once. `insert`
  needs a condition, as in `insert e at the start before s+stop`.
- If a change would leave some word both longer than it was and longer than 40 sounds, the whole
  direction is refused. A compound may still pass 40.
- A "+" never reaches across a list, so `before s+p, t or k` means sp, any t or any k. For sp, st
  and sk, type `before s+p, s+t or s+k`.
- To show that, a printed list that has both a run and a single sound or class puts each run in
  square brackets, after any article or stress: "before [s+p] or t or k", "every unstressed [a+u] and
  o", "after i or a [vowel+nasal]". Other lists have none. "at the start" and "at the end" aren't
  items, and the two sides of "between" are two lists.
- You may type brackets round any whole run, and they change nothing, so an old score needs none.
  Other brackets are refused, as in `[k]`, `s+[p+t]`, `[s+p, t]` and `[a vowel+nasal]`.

### Sharing a noun
"labial and velar stops" are two kinds of stop. The describing words are high, mid, low, front, back,
rounded, labial, dental, palatal, velar, voiced and voiceless. In any list, an item that ends in one
of them, in the singular, borrows the last word of the next item, if that item has two or more words
and some sound fits the result. It never borrows a word that it has. Articles, such as "a" and
"every", don't count. This works from the right, so "labial, dental or velar stop" is three kinds of
stop. "a palatal or a front vowel" borrows nothing, since no vowel is palatal. A run
neither borrows nor lends.

- Only that one word is shared, and only leftward. Both "labial and velar voiced stops" and "voiced
  labial and velar stops" take in one voiceless stop, so write "voiced" in each item. The two sides
  of "between ... and ..." are two lists, and share nothing.
- For every labial (m, f and w too) and the velar stops, write "labials and velar stops" or "labial
  consonants and velar stops". An old score that says "every labial and velar stop" is now read as
  two kinds of stop, so reword it that way to get its old words.
- Replies, histories and scores spell each item out, as in "every labial stop and velar stop" or
  "every labial consonant and velar stop".

### Scores
- A score sets its own seed, if you had one. If an old score has the comment
  `# Play it again with --seed 7.`, put `seed 7` in its place.
- A score is played like any lines that you type. Its comments aren't checked, so neither the count
  in its heading nor its years are.
- Play goes on after a line that's refused, such as an old "drop every unstressed vowel and h". The
  later directions then come 50 years early, so look through the replies for a refusal.

### Taking back an earlier direction
Suppose that you've given four directions, and the second was `basses: drop h`:

    > undo year 100
    It's the year 150 again. You never taught the basses to drop every h.
    The 2 directions after it now come 50 years earlier.

The whole choir then speaks as though you had never given it, whoever is addressed. Later directions
stay in order, for the same sections, so a compound may vanish, appear or get another helper. The
seed and who is being led stay as they were. A plain `undo` never brings a direction back.

Each undo moves the years that follow it. So to take back several years that you've read off one
score, begin with the latest.

A plain `undo` with any "#" after it is refused, even while the score is empty, so neither
`undo # year 100` nor `undo #1` takes anything back. `undo year 100` may have a comment.

If a later direction would then leave nothing of a word, or grow one past 40 sounds, the choir
refuses and nothing changes. The reply names that direction's year, so you can take it back first.

## What's proved
The proofs cover what the choir does with a sound change for some sections, a year to take back, or a
seed. Reading those from your line, handing them to the choir and printing the reply are only tested.

**Sound changes**
- Each section that's given a change applies it to every word, at exactly the places that match: from
  left to right, the longest first and with no overlap. `insert` fills each gap that fits, once. Each
  place is judged by the word as it was. The other sections stay as they were.
- A verb such as `raise` moves no sound more than one step. `turn` and `insert` add their new sounds
  at most once for each sound or gap that the word had, and no other verb lengthens a word.
- No direction grows an everyday word past 40 sounds, though a compound may. That stays so for the
  rest of the score when a direction is taken back.

**Collisions**
- A word gets a compound if, and only if, it's important and the change made it sound exactly like
  an important word that's listed before it in that section. Its history names such a rival, which
  keeps the form that they shared.
- A compound begins with its helper, another word, as that sounded at the time. The new compound
  sounds like no other word of the section.
- No section ever has an empty word, or two important words that sound the same.

**Histories and the song**
- Replaying a word's history from the founders' word gives each form that it records, and then the
  present form. A direction only adds to a history.
- A history's changes are just the directions that were given to that section and altered the word,
  in the order of the score and with their years. That's still so after an undo.
- The song has the founders' words after the section's changes, in the order of the score.

**Taking a direction back**
- Taking back a year removes just that year's direction from the score, and keeps the founders'
  words. If no direction has that year, nothing changes.
- A section's words and histories, compounds included, come of the founders' words and its own
  directions in the score, and of nothing else. So a direction that's taken back leaves no trace. A
  section that was never given it keeps every word, and only the years in its histories move.
- The choir refuses only if a later direction would then leave nothing of a word or grow one past 40
  sounds. The refusal rightly names such a direction, section and word.
- A plain `undo`, whoever is addressed, takes back just the last direction. It's refused if, and only
  if, there's none or the line has a "#". That's proved of the function that the program gives each
  line to. Splitting the line into words and finding where its address ends are only tested.

**Seeds**
- A seed is taken if, and only if, the score is empty. The whole choir then starts afresh from that
  seed's words, and who is being led stays as it was.
- A seed's words are all different, and none is empty. For the built-in vocabulary, that's checked
  when the program starts.

**Refusals**
- When a line is refused, for any reason, nothing has changed.
- A direction is refused for just three reasons, and otherwise it's taken:
  1. It could match only a word of one sound. Every such direction is refused, and no other is
     refused for this reason.
  2. It could never alter a word. That's true of each one that's refused for it, but that all of them
     are caught is only tested.
  3. It would leave nothing of some word, or grow one past 40 sounds. Every such direction is refused.
     The refusal rightly says which harm, and names the first such section and its first such word.

The proofs take as given which sounds are in each class, what each verb makes of a sound, which words
are important and which helpers fit each. They don't say that the program never panics, or that it
always finishes inventing a vocabulary.

## What's only tested
- **Whole games,** against a separate model (src/models/game.tests). They're drawn with any seed,
  address any choice of sections, and use `lead`, `undo`, `undo year` and `seed`. Each reply to a
  direction, with its altered words and its complaints, has to match the model's. So do the word
  list, the score, every printed history, the song, the talk and the comparison of dialects. The
  model shares the lists of meanings, fitting helpers, verses and sayings with the program. Nothing
  checks their English, or that of the stories in the complaints.
- **Reading a line,** and working out whom it addresses. The tests read each printed direction with
  a reader of their own (src/models/printed_directions.tests), with runs of up to three as targets
  and in conditions. They also draw addresses, and try up to three sounds and classes with nothing
  between them. Shared nouns are tried against a model (src/models/shared_nouns.tests), on lists of
  three and on each pair of classes. Other ways to word a line are tried by examples. So is the hint
  about "+". Refusing a swap that isn't of two sounds, or an insertion with no condition, is part of
  reading.
- **Lines that could be read in two ways.** Marks and capitals are tried all through fixed and drawn
  directions (src/tokens.tests). Each pair of sounds is tried in each kind of list, to see that no
  "a" is lost, and brackets are tried round each stretch of three directions. The tests' own reader
  checks the brackets of each printed direction.
- **Typing back what's printed:** that a direction changes the same sounds again, with its brackets
  or without, and that a score, played into a fresh start with no options, gives every section the
  same words.
- **The tables of classes and verbs,** sound by sound, against phonetic features
  (src/models/phonetics.tests). The model has its own list of important words.
- That `undo` keeps who is being led, and that a refused one names the first direction in its way.
- That the helper which goes into a compound is the one that NOTES.md describes, and that no word of
  the song is empty or grows past the limit.

## Finding your way in the code
- A line becomes words in src/tokens.stet. src/session.stet reads them as a request, or has
  src/directions.stet read them as a sound change, which src/choir.stet then gives to the sections.
- The tests of x.stet are in x.tests. src/undo.tests has the sittings that take a direction back,
  src/games.tests plays whole games, and test/run.sh plays the built program.
- src/testing has what the tests share: ways to type lines, and the changes and moves that they draw.
- src/models has the tests' own slow, plain accounts of the rules. They look like copies of the code
  on purpose, as do src/said.stet and the spec functions. Never merge one with what it checks.

`stet prove` proves the claims, and `stet test --scripts` runs the tests.
