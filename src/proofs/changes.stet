// Why the refusals of idle and narrow directions are right, and why no sound changes twice.
part of changes

proof fn spelled_run_is_possible(run: Run, form: Form, start: Int) {
  require is_spelled(run, form, start)
  claim is_possible(run)

  prove every at, pattern in run { pattern.has(form[start + at]) }
}

proof fn left_is_foreseen(change: Change, form: Form, start: Int) {
  require 0 <= start <= form.size and fits_left(change.left, form, start)
  require if change.stress == :stressed {
    every sound in form[..start] { not Class.vowel.has(sound) }
  }

  claim if start == 0 { change.left.allows_edge() } else { change.can_follow() }

  prove every run in change.left.runs {
    if is_spelled(run, form, start - run.size) { change.can_come_after(run) }
  } by {
    if is_spelled(run, form, start - run.size) {
      prove every at, pattern in run {
        pattern.has(form[start - run.size + at]) and change.can_pass(form[start - run.size + at])
      }
    }
  }
}

proof fn right_is_foreseen(change: Change, form: Form, end: Int) {
  require 0 <= end <= form.size and fits_right(change.right, form, end)
  claim if end == form.size { change.can_be_last() } else { change.can_precede() }

  prove every run in change.right.runs {
    if is_spelled(run, form, end) { is_possible(run) }
  } by {
    if is_spelled(run, form, end) { spelled_run_is_possible(run, form, end) }
  }
}

// Wherever a change does match, the tests that look at no word say that it could.
proof fn match_is_foreseen(change: Change, form: Form, at: Int, size: Int) {
  require is_match(change, form, at, size)
  claim if at == 0 { change.can_be_first() } else { change.can_follow() }
  claim if at + size == form.size { change.can_be_last() } else { change.can_precede() }
  claim every run in change.targets {
    if is_spelled(run, form, at) { change.can_reach(run) }
  }

  left_is_foreseen(change, form, at)
  right_is_foreseen(change, form, at + size)  // The right side is judged past the whole match.
  prove every run in change.targets {
    if is_spelled(run, form, at) { change.can_reach(run) }
  } by {
    if is_spelled(run, form, at) {
      spelled_run_is_possible(run, form, at)
      prove run[0].has(form[at])
    }
  }
}

proof fn idle_action_keeps_run(action: Action, run: Run, matched: Form) {
  require not action.can_alter(run) and matched.size == run.size and is_spelled(run, matched, 0)
  claim outcome(action, matched) == matched

  prove every at, pattern in run { pattern.has(matched[at]) }
  prove outcome(action, matched).size == matched.size
  prove every at, sound in matched { outcome(action, matched)[at] == sound } by {
    prove run[at].has(sound) and run[run.size - 1 - at].has(matched[run.size - 1 - at])
    cases action
  }
}

proof fn idle_change_keeps_match(change: Change, form: Form, at: Int, size: Int) {
  require not change.can_alter() and is_match(change, form, at, size)
  claim outcome(change.action, form[at..at + size]) == form[at..at + size]

  match_is_foreseen(change, form, at, size)
  run = change.targets.first_where(run => run.size == size and is_spelled(run, form, at))
    else return
  idle_action_keeps_run(change.action, run, form[at..at + size])
}

proof fn idle_change_keeps_rest(change: Change, form: Form, at: Int) {
  require not change.can_alter() and 0 <= at <= form.size
  claim changed_from(change, form, at) == form[at..]
  decreases form.size - at

  if at == form.size { return }
  size = longest_match(change, form, at, form.size - at)
  if size > 0 { idle_change_keeps_match(change, form, at, size) }
  idle_change_keeps_rest(change, form, at + max(size, 1))
}

proof fn idle_insertion_fills_nothing(change: Change, form: Form, count: Int) {
  require change.action is :insert(_) and not change.can_alter() and 1 <= count <= form.size + 1
  claim filled_before(change, form, count) == form[..count - 1]

  if fits_left(change.left, form, count - 1) and fits_right(change.right, form, count - 1) {
    left_is_foreseen(change, form, count - 1)
    right_is_foreseen(change, form, count - 1)
  }

  if count > 1 { idle_insertion_fills_nothing(change, form, count - 1) }
}

// Some sounds that fit the run, with no vowel if none is allowed.
spec fn example(run: [Pattern], allows_vowels: Bool) -> [Sound] {
  run.map(pattern => example_sound(pattern, allows_vowels))
}

spec fn example_sound(pattern: Pattern, allows_vowels: Bool) -> Sound {
  Sound.all.first_where(
    sound => pattern.has(sound) and (allows_vowels or not Class.vowel.has(sound))
  ) else :t
}

proof fn example_fits(run: Run) {
  require is_possible(run)
  claim every at, pattern in run { is_named(pattern, example(run, true)[at]) }
}

proof fn matches_with_more_after(change: Change, only: Sound) {
  require is_match(change, [only], 0, 1) and change.can_precede()
  claim any word: AnyWord { is_longer_match(change, word) }

  if change.right.is_free() {
    prove is_match(change, [only, Sound.t], 0, 1)
      and is_longer_match(change, AnyWord { form: [only, Sound.t] })
    return
  }

  run = change.right.runs.first_where(run => is_possible(run)) else return
  word = [only] + example(run, true)
  prove is_spelled(run, word, 1)
}

proof fn matches_with_more_before(change: Change, only: Sound) {
  require is_match(change, [only], 0, 1) and change.can_follow()
  claim any word: AnyWord { is_longer_match(change, word) }

  if change.left.is_free() {
    prove is_match(change, [Sound.t, only], 1, 1)
      and is_longer_match(change, AnyWord { form: [Sound.t, only] })
    return
  }

  run = change.left.runs.first_where(run => change.can_come_after(run)) else return
  start = example(run, change.stress != :stressed)
  prove every at, pattern in run { is_named(pattern, start[at]) and change.can_pass(start[at]) }
  word = start + [only]
  prove is_spelled(run, word, 0)
  prove is_match(change, word, run.size, 1) and is_longer_match(change, AnyWord { form: word })
}

proof fn matches_longer_target(change: Change) {
  require change.can_be_first() and change.can_be_last()
  require any run in change.targets { run.size > 1 and change.can_reach(run) }
  claim any word: AnyWord { is_longer_match(change, word) }

  run = change.targets.first_where(run => run.size > 1 and change.can_reach(run)) else return
  example_fits(run)
  first = Sound.all.first_where(
    sound => run[0].has(sound) and (change.stress is none or Class.vowel.has(sound))
  ) else return
  word = [first] + example(run, true)[1..]
  prove is_spelled(run, word, 0)
}

proof fn rest_is_shifted_once(change: Change, verb: Verb, form: Form, at: Int) {
  require change.action == :shift(verb) and 0 <= at <= form.size
  claim is_shifted_once(verb, form[at..], changed_from(change, form, at))
  decreases form.size - at

  if at == form.size { return }
  size = longest_match(change, form, at, form.size - at)
  rest_is_shifted_once(change, verb, form, at + max(size, 1))
}

proof fn rest_is_bounded(change: Change, form: Form, at: Int) {
  require 0 <= at <= form.size
  claim match change.action {
    :shift(_) | :swap => changed_from(change, form, at).size == form.size - at
    :drop => changed_from(change, form, at).size <= form.size - at
    :turn_into(sounds) => changed_from(change, form, at).size <= (form.size - at) * sounds.size
    :insert(_) => true
  }

  decreases form.size - at

  if at == form.size { return }
  size = longest_match(change, form, at, form.size - at)
  rest_is_bounded(change, form, at + max(size, 1))
}

proof fn filling_is_bounded(change: Change, sounds: Sounds, form: Form, count: Int) {
  require change.action == :insert(sounds) and 1 <= count <= form.size + 1
  claim filled_before(change, form, count).size <= count - 1 + count * sounds.size

  if count > 1 { filling_is_bounded(change, sounds, form, count - 1) }
}
