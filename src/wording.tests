// Reads a direction as the program prints it, by what its English says. It shares no code with the
// program's reader or writer, so the two can't agree on a wrong wording unnoticed. It panics at
// anything else.
import ./changes { Action, Change, Pattern, Side, Stress, Verb }
import ./sounds { Class, Sound }

pub fn meaning_of(wording: Str) -> Change {
  (verb, some(rest)) = wording.cut_text(" every ") else panic("no \"every\"")
  (before_right, right) = cut_side(rest, " before ", " at the end")
  (before_left, left) = cut_side(before_right, " after ", " at the start")
  (before_between, between) = before_left.cut_text(" between ")
  (subject, new_sound) = before_between.cut_text(" into ")

  action: Action = match (verb, new_sound) {
    ("turn", some(letter)) => :turn_into(sound(letter))
    ("drop", none) => :drop
    (_, none) => :shift(Verb.from_name(verb) else panic("not a verb"))
    else => panic("only \"turn\" takes \"into\"")
  }

  stress = Stress.from_name(subject.cut(' ').0)
  nouns = if stress is none { subject } else { subject.cut(' ').1 else panic("no sounds") }
  targets = nouns.split_text(" and ").map(noun => {
    if noun.char_count() == 1 { Pattern.sound(sound(noun)) } else { classes(noun) }
  })

  neighbors = between else return Change { action, targets, stress, left, right }
  if left != Side {} or right != Side {} { panic("\"between\" names both sides") }
  (first, second) = match neighbors.cut_text(" and ") {
    (one, some(other)) => (alternatives(one), alternatives(other))
    (plural, none) => {
      both: List<Pattern> = [classes(plural.strip_suffix("s") else panic("not a plural"))]
      (both, both)
    }
  }

  Change {
    action,
    targets,
    stress,
    left: Side { patterns: first },
    right: Side { patterns: second },
  }
}

// Takes one side's condition off the end of the text.
fn cut_side(text: Str, preposition: Str, edge: Str) -> (Str, Side) {
  (start, some(condition)) = text.cut_text(preposition)
    else return (text.trim_suffix(edge), Side { or_edge: text.ends_with(edge) })
  or_edge = " or{edge}"
  patterns = alternatives(condition.trim_suffix(or_edge))
  (start, Side { patterns, or_edge: condition.ends_with(or_edge) })
}

// Reads "k or a voiced stop".
fn alternatives(text: Str) -> List<Pattern> {
  text.split_text(" or ").map(item => {
    if item.strip_prefix("a ") is some(names) { classes(names) } else { Pattern.sound(sound(item)) }
  })
}

fn classes(names: Str) -> Pattern {
  :classes(names.words().map(name => Class.from_name(name) else panic("not a class")))
}

fn sound(letter: Str) -> Sound {
  Sound.all.first_where(one => one.letter == letter) else panic("not a letter")
}
