// Prints a sound change in English, so that it can be read again.
import ./changes { Change, Edge, Pattern, Run, Side, Sounds }
import ./nouns { kept_apart }
import ./sounds { Class }

pub fn describe(change: Change) -> Text {
  stress: Text = if change.stress is some(kind) { "{kind.name} " } else { "" }
  targets = "every {stress}{listed_nouns(change.targets).join(" and ")}"
  command = match change.action {
    :shift(verb) => "{verb.name} {targets}"
    :turn_into(sounds) => "turn {targets} into {joined(sounds)}"
    :drop => "drop {targets}"
    :swap => "swap {targets}"
    :insert(sounds) => "insert {joined(sounds)}"
  }

  command + describe_sides(change.left, change.right)
}

fn describe_sides(left: Side, right: Side) -> Text {
  if left.or_edge or right.or_edge or left.is_free() or right.is_free() {
    return describe_side(left, "after", :start) + describe_side(right, "before", :end)
  }

  if left == right and left.runs is [[:classes(classes)]] {
    return " between {class_names(classes)}s"
  }

  " between {alternatives(left)} and {alternatives(right)}"
}

fn describe_side(side: Side, preposition: Str, edge: Edge) -> Text {
  if side.is_free() { return "" }
  if side.runs.is_empty() { return " at the {edge.name}" }
  " {preposition} {alternatives(side)}" + if side.or_edge { " or at the {edge.name}" } else { "" }
}

fn alternatives(side: Side) -> Text {
  var nouns = listed_nouns(side.runs)
  for at, run in side.runs {
    if run[0] is :classes(_) { nouns[at] = "a {nouns[at]}" }
  }

  nouns.join(" or ")
}

// Beside a single sound or class, a run is put in brackets, since "s+p or t" could pass for sp or
// st.
fn listed_nouns(list: [Run]) -> List<Text> {
  has_single = list.any(run => run.size == 1)
  kept_apart(list).map(run => if has_single and run.size > 1 { "[{noun(run)}]" } else { noun(run) })
}

pub fn noun(run: Run) -> Text { run.map(pattern => pattern_name(pattern)).join("+") }

fn joined(sounds: Sounds) -> Text { sounds.map(sound => sound.letter).join("+") }

fn pattern_name(pattern: Pattern) -> Text {
  match pattern {
    :sound(sound) => sound.letter
    :classes(classes) => class_names(classes)
  }
}

pub fn class_names(classes: [Class]) -> Text { classes.map(class => class.name).join(" ") }
