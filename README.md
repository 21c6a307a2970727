# Conducting a Language

You conduct a choir's pronunciation through the centuries. Each direction that you give is a sound
change that lasts for good. When it makes two important words sound the same, the singers complain
and coin a compound. Lead the sections apart, and they split into dialects.

    stet build
    tmp/main              # or `tmp/main --seed 7`, for another founding vocabulary

It reads and prints whole lines. Here the lines that you type are marked with `>`:

    > raise e before n
    Year 50. You teach the whole choir to raise every e before n.
    It alters 1 word:
      moon  sena > sina
    Lio complains: "We agreed to meet at sunrise, and I stood there all night!"
      Both sun and moon are sina, so they coin tirusina, "night-moon".
    Overheard: "We can see the moon and the stars."
      the old say    mi sena eski ikte
      the young say  mi tirusina eski ikte

    > Mira, history moon
    Mira recounts it for the sopranos:
      year 0   sena      the founders' word for "moon"
      year 50  sina      raise every e before n
      year 50  tirusina  put tiru ("night") in front, to tell it from "sun"
      Today we say tirusina, "night-moon".

## Directions
A direction is a verb, the sounds to change, and where. Names before it address just those sections.

    raise every vowel before a nasal
    basses: voice every stop between vowels
    altos, tenors: drop unstressed vowels at the end
    turn s into sh before a front vowel
    drop r before a stop or at the end

- `sounds` lists the verbs and the classes of sounds, and how to type letters such as š and ŋ.
- A change happens at every matching place at once, judged by the word as it was before.
- A word's first vowel is stressed, and the others are unstressed. That goes for compounds too.
- All the conditions that you name have to hold. Each reply says how the direction was understood.

## Requests
| Type | To |
|-|-|
| `words` | list the vocabulary, with a column for each dialect |
| `talk` | hear everyday speech, and what other sections mishear |
| `sing`, `ask Orso to sing` | hear the old song |
| `history moon`, `history sina` | hear a word's history, by its meaning or its present sound |
| `dialects` | compare the sections, and find their false friends |
| `lead altos`, `lead all` | choose who hears the lines that follow |
| `undo` | take back the last direction |
| `score` | list your directions so far |
| `help`, `quit` | |

The program saves nothing. To keep a language, copy what `score` prints into a file such as
score.txt, and carry on later with `cat score.txt - | tmp/main`, and the same seed if you had one.

## What's proved
These hold for every sound change, once it has been read, and every state of the choir:
- Each section that's addressed applies the change to the present form of every word, at exactly the
  places that match. The other sections stay as they were.
- Replaying the steps of a word's stored history, from its root, gives each form that's recorded
  there and then its present form. A direction only adds to a history.
- A word gets a compound if, and only if, it's important and the change made it sound exactly like
  an important word that's listed before it in that section.
- No section ever has two important words that sound the same, or an empty word. For the founding
  vocabulary, that's checked when the program starts.
- The choir refuses a change if, and only if, it would leave nothing of some word. Then nothing
  changes.

## What's only tested
- Reading directions, and working out whom a line addresses.
- All that's printed. For generated games, a test replays every word's *printed* history with a
  separate model of sound changes, and compares the result with the printed word list.
- The tables of classes and verbs, which the proofs take as given.
- Which word goes into a compound, and which rival a complaint names.
- The song, the talk, the comparison of dialects, `undo`, `score` and the invented vocabularies.
