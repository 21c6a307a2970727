// How the items of a list share a noun, as in "labial and velar stops". It's written from the rule
// in README.md, works on words, and calls nothing of the program's reader or writer.
import ../changes { Change, Pattern, Run, Side }
import ../sounds { Class }
import ./phonetics

const describing: List<Text> = [
  "high", "mid", "low", "front", "back", "rounded", "labial", "dental", "palatal", "velar",
  "voiced", "voiceless",
]

fn singular(word: Str) -> Str {
  if word == "voiceless" { word } else { word.trim_suffix("s") }
}

// The letters that an item such as "k" or "voiced stops" stands for, taken alone.
pub fn letters_of(item: Str) -> List<Text> {
  phonetics.typed.keys().filter(letter => {
    letter == item or item.words().all(word => phonetics.is_in(singular(word), letter))
  })
}

// The item with whatever it borrows from the next. Neither has an article.
fn completed(item: Str, next: Str) -> Text {
  if item.has('+') or next.has('+') { return item }
  (_, some(last)) = next.cut_last(' ') else return item
  longer = "{item} {singular(last)}"
  borrows = describing.any(word => " {item}".ends_with(" {word}"))
    and not item.words().has(singular(last))
    and not letters_of(longer).is_empty()
  if borrows { longer } else { item }
}

// What each item of a typed list means.
pub fn meant(items: [Text]) -> List<Text> {
  if items.size == 1 { return copy items }
  rest = meant(items[1..])
  [completed(items[0], rest[0])] + rest
}

// The change as it has to be printed, so that no item would be read back as borrowing.
pub fn spelled_out(change: Change) -> Change {
  Change {
    ..change,
    targets: with_nouns(change.targets),
    left: Side { ..change.left, runs: with_nouns(change.left.runs) },
    right: Side { ..change.right, runs: with_nouns(change.right.runs) },
  }
}

fn with_nouns(runs: [Run]) -> List<Run> {
  if runs.size <= 1 { return copy runs }
  rest = with_nouns(runs[1..])
  item = worded(runs[0])
  first: Run = match runs[0] {
    [:classes(classes)] if completed(item, worded(rest[0])) != item => {
      is_vowel = phonetics.is_in("vowel", letters_of(item)[0])
      [:classes(classes + [if is_vowel { Class.vowel } else { Class.consonant }])]
    }
    else => runs[0]
  }

  [first] + rest
}

fn worded(run: Run) -> Text {
  parts: List<Text> = run.map(pattern => match pattern {
    :sound(sound) => sound.letter
    :classes(classes) => classes.map(class => class.name).join(" ")
  })

  parts.join("+")
}
