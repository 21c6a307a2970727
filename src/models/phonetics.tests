// The sounds as a phonetician would describe them, for the tests. The program lists the letters of
// each class and each verb. Here they're worked out from features, so a slip in a list shows.
// Keep this file free of imports.

type Height = high | mid | low
type Backness = front | central | back

table Vowel | letter: Str | height: Height | backness: Backness | is_rounded: Bool {
  i         | "i"         | :high          | :front             | false
  ue        | "ü"         | :high          | :front             | true
  u         | "u"         | :high          | :back              | true
  e         | "e"         | :mid           | :front             | false
  oe        | "ö"         | :mid           | :front             | true
  uh        | "ə"         | :mid           | :central           | false
  o         | "o"         | :mid           | :back              | true
  a         | "a"         | :low           | :central           | false
}

type Place = labial | dental | palatal | velar | glottal
type Manner = stop | fricative | nasal | liquid | glide

table Consonant | letter: Str | place: Place | manner: Manner | is_voiced: Bool
    | is_sibilant: Bool {
  p  | "p" | :labial  | :stop      | false | false
  b  | "b" | :labial  | :stop      | true  | false
  f  | "f" | :labial  | :fricative | false | false
  v  | "v" | :labial  | :fricative | true  | false
  m  | "m" | :labial  | :nasal     | true  | false
  w  | "w" | :labial  | :glide     | true  | false
  t  | "t" | :dental  | :stop      | false | false
  d  | "d" | :dental  | :stop      | true  | false
  th | "θ" | :dental  | :fricative | false | false
  dh | "ð" | :dental  | :fricative | true  | false
  s  | "s" | :dental  | :fricative | false | true
  z  | "z" | :dental  | :fricative | true  | true
  n  | "n" | :dental  | :nasal     | true  | false
  l  | "l" | :dental  | :liquid    | true  | false
  r  | "r" | :dental  | :liquid    | true  | false
  ch | "č" | :palatal | :stop      | false | true
  j  | "j" | :palatal | :stop      | true  | true
  sh | "š" | :palatal | :fricative | false | true
  zh | "ž" | :palatal | :fricative | true  | true
  ny | "ñ" | :palatal | :nasal     | true  | false
  y  | "y" | :palatal | :glide     | true  | false
  k  | "k" | :velar   | :stop      | false | false
  g  | "g" | :velar   | :stop      | true  | false
  x  | "x" | :velar   | :fricative | false | false
  gh | "ɣ" | :velar   | :fricative | true  | false
  ng | "ŋ" | :velar   | :nasal     | true  | false
  h  | "h" | :glottal | :fricative | false | false
}

// How to type each letter on a plain keyboard.
pub const typed: Map<Text, Text> = Map.of_pairs(
  Vowel.all.map(one => ("{one.letter}", "{one.name}"))
    + Consonant.all.map(one => ("{one.letter}", "{one.name}"))
)

// The words that describe each letter, such as "velar" and "stop".
const features: Map<Text, List<Text>> = Map.of_pairs(
  Vowel.all.map(one => ("{one.letter}", one.features()))
    + Consonant.all.map(one => ("{one.letter}", one.features()))
)

fn Vowel.features(self) -> List<Text> {
  ["vowel", @height.name, @backness.name, if @is_rounded { "rounded" } else { "unrounded" }]
}

fn Consonant.features(self) -> List<Text> {
  [
    "consonant",
    @place.name,
    @manner.name,
    if @is_voiced { "voiced" } else { "voiceless" },
    if @is_sibilant { "sibilant" } else { "plain" },
  ]
}

pub fn is_in(class: Str, letter: Str) -> Bool {
  (features.get(letter) else panic("not a letter")).any(feature => feature == class)
}

// What a verb, such as "raise", makes of a letter.
pub fn shifted(verb: Str, letter: Str) -> Str {
  if Vowel.all.first_where(one => one.letter == letter) is some(vowel) {
    return vowel.shifted(verb).letter
  }

  consonant = Consonant.all.first_where(one => one.letter == letter) else panic("not a letter")
  (consonant.shifted(verb) else consonant).letter
}

fn vowel_at(height: Height, backness: Backness, is_rounded: Bool) -> Vowel {
  Vowel.all.first_where(one => {
    one.height == height and one.backness == backness and one.is_rounded == is_rounded
  }) else panic("the choir has no such vowel")
}

// There's one low vowel, so "a" rises as it moves. Every back vowel is rounded.
fn Vowel.shifted(self, verb: Str) -> Vowel {
  height: Height = if @height == :low { :mid } else { @height }
  match verb {
    "raise" if self == :a => :e
    "raise" if self == :uh => :i
    "raise" => vowel_at(:high, @backness, @is_rounded)
    "lower" => if @height == :high { vowel_at(:mid, @backness, @is_rounded) } else { :a }
    "front" => vowel_at(height, :front, @is_rounded)
    "back" => vowel_at(height, :back, true)
    "round" => vowel_at(height, if @backness == :front { :front } else { :back }, true)
    "unround" if self == :o => :a
    "unround" if @is_rounded => vowel_at(height, :front, false)
    "reduce" => :uh
    else => self
  }
}

// Of θ and s, this finds θ, which is listed first.
fn consonant_at(place: Place, manner: Manner, is_voiced: Bool) -> Consonant? {
  Consonant.all.first_where(one => {
    one.place == place and one.manner == manner and one.is_voiced == is_voiced
  })
}

// None if the verb leaves this consonant alone.
fn Consonant.shifted(self, verb: Str) -> Consonant? {
  match verb {
    "voice" | "devoice" => Consonant.all.first_where(one => {
      (one.place, one.manner, one.is_sibilant) == (@place, @manner, @is_sibilant)
        and one.is_voiced == (verb == "voice")
        and one.is_voiced != @is_voiced
    })
    "soften" if @manner == :stop => consonant_at(@place, :fricative, @is_voiced)
    "soften" if self is :f | :s | :x => :h
    "harden" if self == :h => :k
    "harden" if @manner is :fricative | :glide => consonant_at(@place, :stop, @is_voiced)
    "palatalize" if self is :gh | :l => :y
    "palatalize" if self is :th | :dh | :r => none
    "palatalize" if @place is :dental | :velar => consonant_at(:palatal, @manner, @is_voiced)
    "nasalize" if @manner == :stop => consonant_at(@place, :nasal, true)
    else => none
  }
}
