// How the items of a list share a noun, as in "labial and velar stops", and how they're kept from
// sharing one when they're printed.
import ./changes { Classes, Run }
import ./sounds { Class, some_sound_fits }

// An item of a list, as it was typed.
pub data Item { run: Run, is_plural: Bool = false }

// Works from the right, so that "stop" reaches both the others in "labial, dental or velar stop".
pub fn share_nouns(items: [Item]) -> List<Run> {
  claim result.size == items.size

  var runs = items.map(item => item.run)
  for at in reverse 1..runs.size {
    [:classes(own)] = items[at - 1].run else continue
    if not items[at - 1].is_plural and borrowed(own, runs[at]) is some(class) {
      runs[at - 1] = [:classes(own + [class])]
    }
  }

  runs
}

// The word that an item in the singular borrows from the next, if it borrows one. A run of several
// sounds neither borrows nor lends.
fn borrowed(own: Classes, next: Run) -> Class? {
  [:classes([_, .., last])] = next else return none
  borrows =
    own[own.size - 1].is_describing() and not own.has(last) and some_sound_fits(own + [last])
  if borrows { last } else { none }
}

// Puts "vowel" or "consonant" after each item that would otherwise be read back as borrowing.
pub fn kept_apart(list: [Run]) -> List<Run> {
  var runs = copy list
  for at in reverse 1..runs.size {
    [:classes(own)] = list[at - 1] else continue
    if borrowed(own, runs[at]) is not none {
      kind: Class = if list[at - 1][0].has_vowel() { :vowel } else { :consonant }
      runs[at - 1] = [:classes(own + [kind])]
    }
  }

  runs
}
