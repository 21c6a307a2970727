// Invents another founding vocabulary from a seed.
import random
import ./changes { Verb }
import ./sounds { Form, Sound, pronounce }
import ./vocabulary { Meaning }

// The sounds that the founders use.
type Inventory { consonants: List<Sound>, vowels: List<Sound> }

// How often the second word of an important pair is tried as a near twin of the first. It's below 1
// because every twin of a root might be in use already, and the search would then never end. The
// exact number is arbitrary, but another would give some seeds other words, and spoil saved scores.
const twin_chance = 0.98

// Returns a different form for each word, in the order of `Meaning.all`.
pub fn invent_roots(seed: Int) -> List<Form> {
  claim result.size == Meaning.all.size
  claim every at, root in result {
    root.size > 0 and every other in 0..at { result[other] != root }
  }

  var rng = random.new(seed), roots = List<Form>()
  inventory = Inventory {
    consonants: pronounce("ptkmnsl") + rng.sample(pronounce("bdgfvθzščxhŋrwy"), 6),
    vowels: pronounce("aeiou") + rng.sample(pronounce("aaiüöə"), 1),
  }

  while roots.size < Meaning.all.size {
    // Important words come in pairs, such as sun and moon. Most pairs begin one sound apart, so
    // that they can collide.
    is_important = Meaning.all[roots.size].is_important()
    root = if is_important and roots.size % 2 == 1 and rng.chance(twin_chance) {
      inventory.near_twin(roots[roots.size - 1], edit rng)
    } else {
      inventory.new_root(if is_important { long_shapes } else { short_shapes }, edit rng)
    }

    if not roots.has(root) { roots.push(root) }
  }

  roots
}

const long_shapes: List<Text> = ["CVCV", "CVCV", "CVCV", "CVCVC", "VCV"]
const short_shapes: List<Text> = ["CVC", "CVC", "CVC", "CV", "VC", "CVCV", "VCV"]

fn Inventory.new_root(self, shapes: [Text], edit rng: random.Rng) -> Form {
  shape = shapes[rng.below(shapes.size)]
  shape.bytes.map(slot => {
    choices = if slot == 'C' { @consonants } else { @vowels }
    choices[rng.below(choices.size)]
  })
}

// Shifts one sound of the root. If the shift doesn't suit that sound, the root stays as it is.
fn Inventory.near_twin(self, root: Form, edit rng: random.Rng) -> Form {
  var twin = root
  at = rng.below(twin.size)
  sound = Verb.all[rng.below(Verb.all.size)].shift(twin[at])
  if @consonants.has(sound) or @vowels.has(sound) { twin[at] = sound }
  twin
}
