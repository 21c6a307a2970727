// Why the histories still follow the score after one more direction.
part of choir

proof fn keeps_longer_score(
  before: Dialect,
  after: Dialect,
  score: [Direction],
  direction: Direction,
  section: Section,
) {
  require keeps_score(before, score, section)
  require if direction.sections.has(section) {
    has_followed(before, after, direction.change, 50 * (score.size + 1))
  } else {
    after == before
  }

  claim keeps_score(after, score + [direction], section)

  prove every at, word in after.words {
    follows_score(word.root, word.steps, score + [direction], section)
  } by {
    if direction.sections.has(section) {
      follows_longer_score(
        word.root,
        word.steps,
        before.words[at].steps.size,
        score,
        direction,
        section,
      )
    }
  }
}

proof fn follows_longer_score(
  root: [Sound],
  steps: [Step],
  count: Int,
  score: [Direction],
  direction: Direction,
  section: Section,
) {
  require direction.sections.has(section) and 0 <= count <= steps.size
  require follows_score(root, steps[..count], score, section)
  require is_run_for(
    direction.change,
    50 * (score.size + 1),
    replayed(root, steps[..count]),
    steps[count..],
  )
  claim follows_score(root, steps, score + [direction], section)
}

proof fn unheard_is_not_missed(founders: [Said], score: [Direction], at: Int, section: Section) {
  require 0 <= at < score.size
  claim score[at].sections.has(section)
    or speech_after(founders, without(score, at), section) == speech_after(founders, score, section)

  earlier = score[..score.size - 1]
  if at < earlier.size { unheard_is_not_missed(founders, earlier, at, section) }
}
