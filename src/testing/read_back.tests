// Checks that a printed direction, typed back in, means what the original did.
import ../changes { Change }
import ../descriptions { describe }
import ../models/shared_nouns { spelled_out }
import ../models/sound_changes as model
import ../sounds { Sound }
import ./typing { direction, heard }

// The letters that stand at each place of each item of each of the change's lists.
pub fn letters_named(change: Change) -> List<List<List<Set<Text>>>> {
  [change.targets, change.left.runs, change.right.runs].map(runs => {
    runs.map(run => run.map(pattern => {
      Set.of(Sound.all.filter(sound => pattern.has(sound)).map(sound => "{sound.letter}"))
    }))
  })
}

pub fn expect_read_back(change: Change) {
  if model.misworded(change) is some(refusal) {
    expect heard(describe(change)).starts_with(refusal)
  } else {
    expect direction(describe(change)) == spelled_out(change)
    expect letters_named(direction(describe(change))) == letters_named(change)

    // An older score has no brackets.
    expect direction(describe(change).replace("[", "").replace("]", "")) == spelled_out(change)
  }
}
