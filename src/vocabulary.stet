// What the words mean, and how the founders of the choir said them.
import ./sounds { Form, pronounce }

// When important words collide, the one that's listed first keeps its form. `helpers` are the words
// that come to mind when this one needs a compound, as "night" does in "night-moon". A word that
// isn't important never needs one.
//
// Many roots differ from their neighbor by one sound, so that common changes make them collide.
pub table Meaning | root: Str | helpers: Str {
  sun             | "sina"    | "day sky fire"
  moon            | "sena"    | "night sky cold"
  water           | "tela"    | "rain river sea"
  fire            | "dela"    | "ash house sun"
  day             | "kiru"    | "sun sky good"
  night           | "tiru"    | "star cold moon"
  mother          | "ama"     | "heart house good"
  father          | "aba"     | "old house hill"
  friend          | "taku"    | "heart good house"
  stranger        | "tagu"    | "road sea wind"
  bread           | "pano"    | "honey salt good"
  stone           | "panu"    | "hill cold river"
  dog             | "huro"    | "house little friend"
  wolf            | "uro"     | "tree hill night"
  fish            | "lipo"    | "river sea water"
  snake           | "lifo"    | "reed cold stone"
  give            | "domi"    | "hand heart good"
  steal           | "dumi"    | "night hand wolf"
  come            | "welo"    | "house road friend"
  go              | "wero"    | "road wind hill"
  eat             | "namut"   | "mouth bread salt"
  sleep           | "nanuk"   | "eye night moon"
  sing            | "yasi"    | "bird mouth reed"
  weep            | "yahi"    | "eye salt rain"
  we              | "mi"      | ""
  you             | "ne"      | ""
  child           | "miko"    | ""
  bird            | "pit"     | ""
  tree            | "gor"     | ""
  reed            | "suli"    | ""
  salt            | "soli"    | ""
  honey           | "mel"     | ""
  star            | "eski"    | ""
  ash             | "aska"    | ""
  sky             | "an"      | ""
  rain            | "lus"     | ""
  wind            | "fau"     | ""
  river           | "rinda"   | ""
  sea             | "mor"     | ""
  hill            | "kum"     | ""
  house           | "bet"     | ""
  road            | "wan"     | ""
  hand            | "kas"     | ""
  mouth           | "om"      | ""
  eye             | "ik"      | ""
  heart           | "sem"     | ""
  old             | "gan"     | ""
  little          | "ti"      | ""
  cold            | "hil"     | ""
  good            | "bo"      | ""
  see             | "ikte"    | ""
  hear            | "kelu"    | ""
}

pub fn Meaning.is_important(self) -> Bool { not @helpers.is_empty() }

// Reads a list of meanings that's written in the program, such as "night sky".
pub fn meanings(names: Str) -> List<Meaning> {
  names.words().map(name => Meaning.from_name(name) else panic("not a meaning"))
}

// The first form of each word, in the order of `Meaning.all`.
pub fn founding_roots() -> List<Form> { Meaning.all.map(meaning => pronounce(meaning.root)) }
