// Who everybody is. The same people cross the plaza every day, so all of this follows from an id.
import ./luck { Luck }

pub const crowd_size = 300

pub type PersonId = Int where 0 <= it < crowd_size

// `pace` is in centimeters a tick.
pub table Gait | title: Str           | pace: Int {
  shuffle      | "Apologetic Shuffle" | 20
  mime         | "Arms-Only Mime"     | 19
  trot         | "Show Pony"          | 22
  lope         | "Late Giraffe"       | 24
  scuttle      | "Low Scuttle"        | 23
  penguin      | "Formal Penguin"     | 20
}

// `drag` comes off the pace, and `shame` is in tenths of a wince.
pub table Burden | title: Str                | drag: Int | shame: Int | spills: Bool {
  nothing        | "empty-handed"            | 0         | 0          | false
  coffee         | "with a full coffee"      | 1         | 4          | true
  oranges        | "with a bag of oranges"   | 1         | 5          | true
  papers         | "with loose paperwork"    | 1         | 5          | true
  suitcase       | "with a wheeled suitcase" | 2         | 6          | false
  cake           | "with a three-tier cake"  | 2         | 9          | false
  dog            | "with an unwilling dog"   | 2         | 8          | false
  sofa           | "with a sofa"             | 4         | 15         | true
}

pub data Character { name: Text, gait: Gait, burden: Burden, shyness: Int }

const surnames = [
  "Abara", "Banerjee", "Bellweather", "Castillo", "Chen", "Crumb", "Dimmock", "Dubois", "Eriksen",
  "Farouk", "Fenwick", "Gallo", "Goodbody", "Haddad", "Hobb", "Ito", "Jansen", "Kaur", "Kim",
  "Kowalski", "Larkin", "Lovejoy", "Mensah", "Moreau", "Murphy", "Nakamura", "Nguyen", "Novak",
  "Oddie", "Okafor", "Ortiz", "Patel", "Petrov", "Pickering", "Plumb", "Quill", "Rahman", "Rossi",
  "Santos", "Sato", "Smallwood", "Tan", "Thistle", "Umeh", "Varga", "Weiss", "Whitlow", "Yilmaz",
  "Young", "Zhang",
]

const initials = "ABCDEFGHIJKLMNOPRSTVWYZ"

const characters: List<Character> = List.filled_by(crowd_size, id => invent(id))

fn invent(id: Int) -> Character {
  dice = Luck { bits: 1 }.mixed_with(id)
  Character {
    name: "{Char(initials[id % initials.size])}. {surnames[id % surnames.size]}",
    gait: dice.pick(0, Gait.all),
    burden: if id % 60 == 0 { :sofa } else { burden_for(id % 29) },
    shyness: dice.below(1, 12),
  }
}

table burden_for(ticket: Int) -> Burden {
  1..=3   => :dog
  4..=10  => :coffee
  11..=12 => :oranges
  13..=14 => :papers
  15..=16 => :suitcase
  17      => :cake
  else    => :nothing
}

pub fn name(id: PersonId) -> Text { characters[id].name }

pub fn gait(id: PersonId) -> Gait { characters[id].gait }

pub fn burden(id: PersonId) -> Burden { characters[id].burden }

pub fn shyness(id: PersonId) -> Int { characters[id].shyness }

// In centimeters a tick.
pub fn jogging_pace(id: PersonId) -> Int {
  claim 15 <= result <= 24

  gait(id).pace - burden(id).drag
}

expect Set.of(characters.map(character => copy character.name)).size == crowd_size
expect Burden.all.all(burden => characters.any(character => character.burden == burden))
