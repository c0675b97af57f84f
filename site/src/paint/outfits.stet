// What everyone is wearing.
import ../rules/cast { PersonId }
import ../rules/luck { Luck }
import ./brush { ink, paving }

pub type Headgear = short | long | bun | bowler | bald | peaked_cap

pub data Outfit {
  coat: Text,
  sleeve: Text,
  trousers: Text,
  skin: Text,
  hair: Text,
  headgear: Headgear,
  size: F64,
}

const coats = [
  ("#3d6fb4", "#2f5893"), ("#2f9088", "#23716b"), ("#e0913a", "#bb7426"), ("#7c5aa8", "#624489"),
  ("#4a5572", "#363f58"), ("#d96f6f", "#b65656"), ("#6f9a4a", "#577b38"), ("#fafafa", "#ccd0da"),
  ("#9a6b4f", "#7b533b"), ("#e58fb1", "#c47193"), ("#58b0d8", "#4191b6"),
]

// Bystanders are washed out toward the color of the paving, in this many steps.
const washes = 6

const wardrobe: List<List<Outfit>> = List.filled_by(washes + 1, wash => {
  List.filled_by(cast.crowd_size, id => outfit_of(id).washed(wash * 9))
})

const uniform = Outfit {
  coat: "#c8102e",
  sleeve: "#9c0c24",
  trousers: ink,
  skin: "#e8b48c",
  hair: "#c8102e",
  headgear: :peaked_cap,
  size: 1.2,
}

fn outfit_of(id: Int) -> Outfit {
  dice = Luck { bits: 2 }.mixed_with(id)
  (coat, sleeve) = dice.pick(0, coats)
  Outfit {
    coat,
    sleeve,
    trousers: dice.pick(1, ["#2b3350", "#46506b", "#5a4638", "#35577d"]),
    skin: dice.pick(2, ["#f7cfae", "#eab58b", "#cf9565", "#a56c44", "#7a4c31"]),
    hair: dice.pick(3, ["#241c1c", "#241c1c", "#59381f", "#b0602a", "#d9ad4e", "#9c9ca4"]),
    headgear: dice.pick(4, [Headgear.short, :short, :long, :long, :bun, :bowler, :bald]),
    size: dice.between(5, 0.88, 1.05),
  }
}

fn Outfit.washed(self, percent: Int) -> Outfit {
  Outfit {
    ..self,
    coat: washed(@coat, percent),
    sleeve: washed(@sleeve, percent),
    trousers: washed(@trousers, percent),
    skin: washed(@skin, percent),
    hair: washed(@hair, percent),
  }
}

fn washed(color: Str, percent: Int) -> Text {
  channels = [1, 3, 5].map(
    at => (channel(color, at) * (100 - percent) + channel(paving, at) * percent) / 100
  )
  "#" + channels.map(level => level.hex(2)).join("")
}

fn channel(color: Str, at: Int) -> Int {
  color[at..at + 2].parse_digits(16) else panic("it isn't a hex color")
}

expect washed("#3d6fb4", 0) == "#3d6fb4" and washed("#3d6fb4", 100) == paving

// `id` is none for an attendant, and `paleness` is from 0 to 1.
pub fn worn_by(id: PersonId?, paleness: F64) -> Outfit {
  wardrobe[(paleness * F64(washes)).round().to_int_clamped(0, washes)][id else return uniform]
}
