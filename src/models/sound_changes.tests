// A slow, plain account of sound changes, written from the rules that README.md gives. It works on
// printed letters, and calls nothing of the code that it checks. It has its own tables too.
import ../changes { Change, Pattern, Run, Side }
import ./phonetics

fn fits(pattern: Pattern, letter: Str) -> Bool {
  match pattern {
    :sound(sound) => sound.letter == letter
    :classes(classes) => classes.all(class => phonetics.is_in(class.name, letter))
  }
}

fn is_vowel(letter: Str) -> Bool { phonetics.is_in("vowel", letter) }

fn spells(run: Run, letters: [Text]) -> Bool {
  if run.size != letters.size { return false }
  for at, letter in letters {
    if not fits(run[at], letter) { return false }
  }

  true
}

// `before` and `after` are the rest of the word, on each side of a match.
fn conditions_hold(change: Change, before: [Text], after: [Text]) -> Bool {
  left_holds = change.left == Side {}
    or (change.left.or_edge and before.is_empty())
    or change.left.runs.any(run => spells(run, before.last_items(run.size)))
  right_holds = change.right == Side {}
    or (change.right.or_edge and after.is_empty())
    or change.right.runs.any(run => spells(run, after.first_items(run.size)))
  left_holds and right_holds
}

fn replacement(change: Change, letters: [Text]) -> Text {
  match change.action {
    :drop => ""
    :swap => letters.reversed().join("")
    :turn_into(sounds) | :insert(sounds) => sounds.map(sound => sound.letter).join("")
    :shift(verb) => letters.map(letter => "{phonetics.shifted(verb.name, letter)}").join("")
  }
}

// Where each match starts and ends, even those that overlap. A gap starts and ends at once.
fn matches(change: Change, letters: [Text]) -> List<(Int, Int)> {
  var found = List<(Int, Int)>(), vowels_seen = 0
  if change.action is :insert(_) and not letters.is_empty() {
    for gap in 0..=letters.size {
      if conditions_hold(change, letters[..gap], letters[gap..]) { found.push((gap, gap)) }
    }
  }

  for start, letter in letters {
    if is_vowel(letter) { vowels_seen += 1 }
    stress_fits = match change.stress {
      none => true
      some(:stressed) => is_vowel(letter) and vowels_seen == 1
      some(:unstressed) => is_vowel(letter) and vowels_seen > 1
    }

    for run in change.targets {
      end = start + run.size
      is_match = stress_fits
        and spells(run, letters[start..].first_items(run.size))
        and conditions_hold(change, letters[..start], letters[end..])
      if is_match { found.push((start, end)) }
    }
  }

  found
}

pub fn changed(change: Change, word: Str) -> Text {
  letters = word.char_list().map(letter => "{letter}")
  var output = "", done = 0
  for (start, end) in matches(change, letters).sorted_by(((start, end)) => (start, -end)) {
    if start < done { continue }
    output += letters[done..start].join("") + replacement(change, letters[start..end])
    done = end
  }

  output + letters[done..].join("")
}

pub fn balloons(change: Change, word: Str) -> Bool {
  size = changed(change, word).char_count()
  size > word.char_count() and size > 40
}

fn letters_for(pattern: Pattern) -> List<Text> {
  phonetics.typed.keys().filter(letter => fits(pattern, letter))
}

// One way to say the run, with consonants where it allows them.
fn sample(run: Run) -> List<Text>? {
  var letters = List<Text>()
  for pattern in run { letters.push(try letters_for(pattern).last()) }
  letters
}

// The run's sample, with each letter that could stand at each place in turn.
fn samples(run: Run) -> List<Text> {
  base = sample(run) else return []
  var words = List<Text>()
  for at, pattern in run {
    for letter in letters_for(pattern) {
      words.push(base[..at].join("") + letter + base[at + 1..].join(""))
    }
  }

  words
}

// Short words that have each target, with each kind of neighbor that the change could ask for.
fn trial_words(change: Change) -> Set<Text> {
  lefts = change.left.runs.filter_map(run => sample(run))
  var starts: List<Text> = ["", "a", "t"], ends: List<Text> = ["", "t"]
  for has_vowel in [false, true] {
    if lefts.first_where(left => left.any(one => is_vowel(one)) == has_vowel) is some(left) {
      starts.extend([left.join(""), "a{left.join("")}"])
    }
  }

  if change.right.runs.filter_map(run => sample(run)).first() is some(right) {
    ends.extend([right.join(""), "{right.join("")}t"])
  }

  middles: List<Text> = if change.action is :insert(_) {
    [""]
  } else {
    Set.of(change.targets.flat_map(run => samples(run))).keys()
  }

  Set.of(
    middles.flat_map(middle => starts.flat_map(start => ends.map(end => start + middle + end)))
  )
}

pub fn could_alter(change: Change) -> Bool {
  trial_words(change).any(word => changed(change, word) != word)
}

// Any match shows once its sounds are dropped, whatever the change's own verb would make of them.
pub fn matches_only_one_sound(change: Change) -> Bool {
  probe = if change.action is :insert(_) { change } else { Change { ..change, action: :drop } }
  words = trial_words(change)
  words.any(word => word.char_count() == 1 and changed(probe, word) != word)
    and words.all(word => word.char_count() == 1 or changed(probe, word) == word)
}

// How the refusal begins, if the change's wording isn't even read.
pub fn misworded(change: Change) -> Text? {
  if change.targets.any(run => sample(run) is none) { return "The choir has no such sound" }
  if change.action == :swap and change.targets.any(run => run.size != 2) {
    return "A swap takes a run of two, as in \"swap s+k\"."
  }

  if change.action is :insert(_) and change.left == Side {} and change.right == Side {} {
    return "Say where, as in \"insert e at the start\"."
  }

  if names_real_sounds(change) { none } else { "The choir has no such sound" }
}

// False if the change names a kind of sound that the choir doesn't have, such as a voiceless vowel.
// Each target has to be one that some word could lose, with the stress that the change asks for.
fn names_real_sounds(change: Change) -> Bool {
  (change.left.runs + change.right.runs).all(run => sample(run) is not none)
    and change.targets.all(target => {
      could_alter(Change { action: :drop, targets: [target], stress: change.stress })
    })
}
