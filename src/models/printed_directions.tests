// Reads a direction as the program prints it, by what its English says. It shares no code with the
// program's reader or writer, so the two can't agree on a wrong wording unnoticed. It panics at
// anything else.
import ../changes { Action, Change, Pattern, Run, Side, Stress, Verb }
import ../sounds { Class, Sound }

pub fn meaning_of(wording: Str) -> Change {
  (before_right, right) = cut_side(wording, " before ", " at the end")
  (before_left, left) = cut_side(before_right, " after ", " at the start")
  (command, between) = before_left.cut_text(" between ")

  neighbors = between else return Change { ..unconditioned(command), left, right }
  if left != Side {} or right != Side {} { panic("\"between\" names both sides") }
  (first, second) = match neighbors.cut_text(" and ") {
    (one, some(other)) => (alternatives(one), alternatives(other))
    (plural, none) => {
      both: List<Run> = [[classes(plural.strip_suffix("s") else panic("not a plural"))]]
      (both, both)
    }
  }

  Change { ..unconditioned(command), left: Side { runs: first }, right: Side { runs: second } }
}

fn unconditioned(command: Str) -> Change {
  if command.strip_prefix("insert ") is some(letters) {
    return Change { action: :insert(sounds(letters)) }
  }

  (verb, some(rest)) = command.cut_text(" every ") else panic("no \"every\"")
  (subject, new_sounds) = rest.cut_text(" into ")

  action: Action = match (verb, new_sounds) {
    ("turn", some(letters)) => :turn_into(sounds(letters))
    ("drop", none) => :drop
    ("swap", none) => :swap
    (_, none) => :shift(Verb.from_name(verb) else panic("not a verb"))
    else => panic("only \"turn\" takes \"into\"")
  }

  stress = Stress.from_name(subject.cut(' ').0)
  nouns = if stress is none { subject } else { subject.cut(' ').1 else panic("no sounds") }
  Change { action, targets: listed(nouns.split_text(" and ")), stress }
}

// Takes one side's condition off the end of the text.
fn cut_side(text: Str, preposition: Str, edge: Str) -> (Str, Side) {
  (start, some(condition)) = text.cut_text(preposition)
    else return (text.trim_suffix(edge), Side { or_edge: text.ends_with(edge) })
  or_edge = " or{edge}"
  runs = alternatives(condition.trim_suffix(or_edge))
  (start, Side { runs, or_edge: condition.ends_with(or_edge) })
}

// Reads "k or a voiced stop+i". An item has "a" just if it begins with a class.
fn alternatives(text: Str) -> List<Run> {
  items = text.split_text(" or ")
  runs = listed(items.map(item => item.trim_prefix("a ")))
  for at, item in items {
    if item.starts_with("a ") != (runs[at][0] is :classes(_)) { panic("the article is wrong") }
  }

  runs
}

// Beside a single sound or class, a "+" could be read as reaching across the list, so there a run
// has to be in brackets. Nothing else may be.
fn listed(items: [Str]) -> List<Run> {
  has_single = items.any(item => not item.has('+'))
  items.map(item => {
    if not (has_single and item.has('+')) { return run(item) }
    run(item.strip_prefix("[")?.strip_suffix("]") else panic("can't tell how far a + reaches"))
  })
}

fn run(text: Str) -> Run {
  if text.contains(" +") or text.contains("+ ") { panic("a space beside a +") }
  text.split('+').map(part => {
    if part.char_count() == 1 { Pattern.sound(sound(part)) } else { classes(part) }
  })
}

fn classes(names: Str) -> Pattern {
  :classes(names.words().map(name => Class.from_name(name) else panic("not a class")))
}

fn sounds(letters: Str) -> List<Sound> { letters.split('+').map(letter => sound(letter)) }

fn sound(letter: Str) -> Sound {
  Sound.all.first_where(one => one.letter == letter) else panic("not a letter")
}
