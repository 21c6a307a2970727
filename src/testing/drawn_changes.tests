// Changes for the tests to draw. A `Change` that's generated as it is has long runs of any sounds,
// which hardly ever match, so most are drawn from narrower types.
import ../changes { Action, Change, Pattern, Run, Side, Stress }
import ../sounds { Form, Sound }

pub type Drawn = singles(Singles) | dense(Dense) | whole(Change)

pub fn Drawn.change(self) -> Change {
  match self {
    :singles(singles) => singles.change()
    :dense(dense) => dense.change()
    :whole(change) => change
  }
}

// A change that names any sounds and classes, but no runs.
pub data Singles {
  action: Action,
  targets: Patterns,
  stress: Stress?,
  left: (List<Pattern>, Bool),
  right: (List<Pattern>, Bool),
}

pub type Patterns = List<Pattern> where it.size > 0

// Makes a run of one from each pattern.
pub fn alone(patterns: [Pattern]) -> List<Run> { patterns.map(pattern => [pattern]) }

fn Singles.change(self) -> Change {
  left = Side { runs: alone(@left.0), or_edge: @left.1 }
  right = Side { runs: alone(@right.0), or_edge: @right.1 }
  if @action is :insert(_) { return Change { action: @action, left, right } }
  Change { action: @action, targets: alone(@targets), stress: @stress, left, right }
}

// A change with a few short runs of a few sounds, so that its matches often meet and overlap.
pub data Dense {
  action: DenseAction,
  targets: DenseTargets,
  stress: Stress?,
  left: DenseSide?,
  right: DenseSide?,
}

pub table Letter | sound: Sound {
  a              | :a
  i              | :i
  t              | :t
}

// A list that's drawn this deep inside a value never gets a third item, so each size is a case.
pub type Few<T> = one(T) | two(T, T) | three(T, T, T)

fn items<T: Copy>(few: Few<T>) -> List<T> {
  match few {
    :one(first) => [first]
    :two(first, second) => [first, second]
    :three(first, second, third) => [first, second, third]
  }
}

pub type Near = letter(Letter) | vowel | consonant
pub type DenseRun = Few<Near>
pub type DenseTargets = Few<DenseRun>
pub type DenseSide = edge | one(DenseRun, Bool) | two(DenseRun, DenseRun)
pub type DenseSounds = Few<Letter>
pub type DenseAction = raise | voice | turn_into(DenseSounds) | drop | swap | insert(DenseSounds)

pub fn form_of(letters: [Letter]) -> Form { letters.map(letter => letter.sound) }

fn run_of(run: DenseRun) -> Run {
  items(run).map(near => match near {
    :letter(letter) => Pattern.sound(letter.sound)
    :vowel => Pattern.classes([:vowel])
    :consonant => Pattern.classes([:consonant])
  })
}

fn side_of(side: DenseSide?) -> Side {
  match side {
    none => Side {}
    some(:edge) => Side { or_edge: true }
    some(:one(run, or_edge)) => Side { runs: [run_of(run)], or_edge }
    some(:two(first, second)) => Side { runs: [run_of(first), run_of(second)] }
  }
}

pub fn Dense.change(self) -> Change {
  left = side_of(@left)
  right = side_of(@right)
  action: Action = match @action {
    :raise => :shift(:raise)
    :voice => :shift(:voice)
    :turn_into(letters) => :turn_into(form_of(items(letters)))
    :drop => :drop
    :swap => :swap
    :insert(letters) => return Change { action: :insert(form_of(items(letters))), left, right }
  }

  // A swap is read only with runs of two, so each run is cut or repeated to that size.
  targets: List<Run> = items(@targets).map(dense => {
    run = run_of(dense)
    if @action == :swap { copy (run + run)[..2] } else { run }
  })

  Change { action, targets, stress: @stress, left, right }
}
