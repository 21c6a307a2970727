import ./models/phonetics
import ./testing/typing { direction, transcript }

test "the manual names every verb" { expect manual().contains(each(Verb.all).name) }

expect manual().contains("  seed 7 ")
expect manual().contains("\"undo year 100\"")

test "the manual teaches runs" {
  expect manual()
    .contains(each("turn a+u into o", "swap vowel+liquid", "insert e", "past 40 sounds"))
}

test "each of the manual's directions can be read" {
  for line in manual().lines()[1..6] {
    for example in line.split_text("  ") {
      if not example.is_blank() { expect direction(example).can_alter() }
    }
  }
}

// The rest of the chart's row with this label. "front" and "back" label a class, and later a verb.
fn chart_rows(label: Str) -> List<Set<Text>> {
  sound_chart().lines().filter_map(line => {
    Set.of((try line.strip_prefix("  {label} ")).words().map(cell => "{cell}"))
  })
}

test "the chart shows the sounds of each class" {
  class = each(Class.all)
  letters = phonetics.typed.keys().filter(letter => phonetics.is_in(class.name, letter))
  expect chart_rows(class.name).first() == Set.of(letters)
}

test "the chart shows all that each verb does" {
  verb = each(Verb.all)
  moved = phonetics.typed.keys().filter(letter => phonetics.shifted(verb.name, letter) != letter)
  expect chart_rows(verb.name).last()
    == Set.of(moved.map(letter => "{letter}>{phonetics.shifted(verb.name, letter)}"))
}

test "the manual and the chart are printed, and a request that isn't clear gets its reason" {
  lines: List<Str> = [
    "help",
    "sounds",
    "dance",
    "altos:",
    "lead",
    "quit now",
    "exit",
    "score",
  ]
  expect transcript(lines) == """
    A direction is a verb, the sounds to change, and where. It takes 50 years.
      raise every vowel before a nasal      voice every stop between vowels
      drop unstressed vowels at the end     soften p, t and k after a vowel
      turn s into sh before a front vowel   drop r before a stop or at the end
      turn a+u into o                       turn k into t+s before a front vowel
      swap vowel+liquid                     insert e at the start before s+stop
    Verbs:  raise, lower, front, back, round, unround, reduce, voice, devoice,
            soften, harden, palatalize, nasalize, drop, turn ... into ...,
            swap (a run of two), insert (sounds, and then say where)
    Where:  before ..., after ..., between ... and ..., at the start, at the end.
            All that you name has to hold. A word's first vowel is stressed.
    Runs:   "+" joins sounds or classes that stand side by side: s+voiceless stop.
            Matches go from left to right and never overlap, and the longest wins.
            No direction may grow a word past 40 sounds.
    Requests:
      words         list the vocabulary
      talk          hear some everyday speech
      sing          hear the old song
      history WORD  hear a word's history, as in "history moon" or "history sina"
      dialects      see how far the sections have drifted apart
      lead altos    lead only some sections from now on, until "lead all"
      undo          take back the last direction, or an earlier one, as in
                    "undo year 100". Those after it then come 50 years earlier
      score         list your directions, to keep and play again
      seed 7        invent another founding vocabulary, before any direction
      sounds        list the sounds, their classes and what each verb does
      quit
    To address one line, begin it with names: "altos, tenors: drop h", "Mira, sing".
      sopranos  Mira, Lio
      altos     Noor, Edda
      tenors    Tam, Ivo
      basses    Orso, Bruna

    The classes of sounds. Combine them as in "voiceless stop" or "front vowel".
      vowel      i ü u e ö ə o a
      high       i ü u
      mid        e ö ə o
      low        a
      front      i ü e ö
      back       u o
      rounded    ü u ö o
      consonant  p b t d č j k g f v θ ð s z š ž x ɣ h m n ñ ŋ l r w y
      stop       p b t d č j k g
      fricative  f v θ ð s z š ž x ɣ h
      sibilant   č j s z š ž
      nasal      m n ñ ŋ
      liquid     l r
      glide      w y
      labial     p b f v m w
      dental     t d θ ð s z n l r
      palatal    č j š ž ñ y
      velar      k g x ɣ ŋ
      voiced     b d j g v ð z ž ɣ m n ñ ŋ l r w y
      voiceless  p t č k f θ s š x h
    What each verb does. It leaves other sounds alone.
      raise       a>e e>i ö>ü ə>i o>u
      lower       i>e ü>ö u>o e>a ö>a ə>a o>a
      front       u>ü o>ö ə>e a>e
      back        i>u ü>u e>o ö>o ə>o a>o
      round       i>ü e>ö ə>o a>o
      unround     ü>i u>i ö>e o>a
      reduce      i>ə ü>ə u>ə e>ə ö>ə o>ə a>ə
      voice       p>b t>d č>j k>g f>v θ>ð s>z š>ž x>ɣ
      devoice     b>p d>t j>č g>k v>f ð>θ z>s ž>š ɣ>x
      soften      p>f b>v t>θ d>ð č>š j>ž k>x g>ɣ f>h s>h x>h
      harden      f>p v>b θ>t ð>d s>t z>d š>č ž>j x>k ɣ>g h>k w>b y>j
      palatalize  t>č d>j k>č g>j s>š z>ž x>š ɣ>y n>ñ ŋ>ñ l>y
      nasalize    p>m b>m t>n d>n č>ñ j>ñ k>ŋ g>ŋ
    To type the odd ones: ue=ü oe=ö uh=ə ch=č th=θ dh=ð sh=š zh=ž gh=ɣ ny=ñ ng=ŋ

    The choir doesn't know "dance". Try "help".

    Expected a direction or a request, but the line ended.

    Expected sopranos, altos, tenors, basses or all, but the line ended.

    Expected the end of the line, but found "now".

    You lay down the baton in the year 0.

    """
}
