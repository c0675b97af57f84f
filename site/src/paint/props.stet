// What people carry, tow and drop. A prop is drawn in its owner's coordinates.
import browser
import ../broadcast/camera { on_stage }
import ../rules/litter { Litter, litter_time }
import ../rules/units { Point, point }
import ./brush { Brush, ink, shade, white }
import ./figures { Figure }
import ./pose { Limb, limb }

const coffee = "#7a4a28"
const stain = "rgb(150 90 35 / 0.5)"
const orange = "#f58a1f"

// How the near arm has to be held for this load, if it isn't free.
pub fn carrying_arm(figure: Figure) -> Limb? {
  match figure.burden {
    :nothing => none
    :coffee | :cake => if figure.is_running { limb(1.4, 1.7) } else { limb(0.3, 1.6) }
    :oranges | :papers => limb(0.2, 1.5)
    :suitcase | :sofa => limb(-0.7, -0.6)
    :dog => if figure.is_running { limb(-1.2, -1.2) } else { limb(0.4, 0.9) }
  }
}

pub fn draw(brush: Brush, figure: Figure, hand: Point) {
  wobble = figure.phase.sin() * (if figure.is_running { 1.0 } else { 0.1 })
  match figure.burden {
    :nothing => {}
    :coffee => brush.placed(hand, () => draw_cup(brush, wobble))
    :oranges => {
      for x in [-0.1, 0.2] {
        brush.dot(orange, hand.x + x, hand.y - 0.55 - x * wobble, 0.15)
      }

      brush.box("#c39558", hand.x - 0.25, hand.y - 0.5, 0.6, 0.6)
    }
    :papers => for sheet in 0..4 {
      brush.box(
        white,
        hand.x - 0.25 + F64(sheet) * wobble * 0.06,
        hand.y - F64(sheet + 1) * 0.13,
        0.65,
        0.1,
      )
    }
    :suitcase => draw_suitcase(brush, hand, wobble)
    :cake => brush.placed(hand, () => draw_cake(brush, wobble))
    :dog => draw_dog(brush, figure, hand)
    :sofa => brush.placed(hand, () => draw_sofa(brush, 3 - figure.spills, wobble))
  }
}

fn draw_cup(brush: Brush, wobble: F64) {
  brush.oval(coffee, wobble * 0.06, -0.42, 0.14, 0.05 + wobble.abs() * 0.2)
  brush.shape(white, [
    point(-0.18, -0.42), point(0.18, -0.42), point(0.12, 0.05), point(-0.12, 0.05),
  ])
  brush.box("#2f6b5a", -0.16, -0.27, 0.32, 0.15)
}

fn draw_suitcase(brush: Brush, hand: Point, wobble: F64) {
  brush.placed(hand, () => {
    brush.pen.rotate(0.7 + wobble.abs() * 0.55)
    brush.line(ink, 0.05, [point(0.0, 0.0), point(0.0, 0.5)])
    brush.dot(ink, 0.05, 1.35, 0.1)
    brush.rounded("#12a5b8", -0.45, 0.45, 0.55, 0.88, 0.1)
  })
}

fn draw_cake(brush: Brush, wobble: F64) {
  for tier in 0..3 {
    half = 0.45 - F64(tier) * 0.12
    (x, y) = (0.1 + F64(tier) * wobble * 0.12, -0.35 - F64(tier) * 0.3)
    brush.box(white, x - half, y, half * 2.0, 0.3)
    brush.box("#f2668b", x - half, y, half * 2.0, 0.1)
  }
}

// A dog leads on a walk. It wants no part of a jog, so it sits down and is towed.
fn draw_dog(brush: Brush, figure: Figure, hand: Point) {
  fur = ["#a8662f", "#3c3436", "#d19a4e"][(figure.id else 0) % 3]
  chest = point(if figure.is_running { -2.2 } else { 1.7 }, -0.45)
  rump = chest + point(-0.6, if figure.is_running { 0.28 } else { 0.0 })
  step = if figure.is_running { 0.45 } else { (figure.phase * 2.0).sin() * 0.15 }
  if figure.is_running {
    for puff in 1..=3 {
      brush.dot(
        "rgb(255 255 255 / 0.6)",
        rump.x - F64(puff) * 0.3,
        -0.1,
        0.16 + (figure.phase + F64(puff)).sin() * 0.07,
      )
    }
  }

  brush.line("#d9473f", 0.05, [hand, chest + point(0.1, -0.15)])
  brush.line(fur, 0.12, [point(chest.x + step, 0.0), chest, rump, point(rump.x + step, 0.0)])
  brush.line(fur, 0.08, [rump, rump + point(-0.3, -0.3)])
  brush.line(fur, 0.36, [rump, chest, chest + point(0.1, -0.28)])
  brush.oval(fur, chest.x + 0.33, chest.y - 0.24, 0.18, 0.1)
  brush.oval("#2a1e1a", chest.x, chest.y - 0.24, 0.08, 0.17)
  brush.dot(white, chest.x + 0.18, chest.y - 0.34, 0.04)
}

// From the front bearer's hand to the back bearer's feet.
pub const sofa_length = 3.2

fn draw_sofa(brush: Brush, cushions: Int, wobble: F64) {
  brush.oval(shade, -1.4, 1.1, 1.5, 0.25)
  brush.pen.rotate(wobble * 0.05)
  brush.rounded("#a82f66", -2.55, -1.2, 2.4, 1.0, 0.3)
  for cushion in 0..cushions {
    brush.rounded("#f7c548", F64(cushion) * 0.68 - 2.33, -0.98, 0.6, 0.55, 0.15)
  }

  brush.rounded("#cc437f", -2.6, -0.48, 2.5, 0.48, 0.1)
  for x in [-2.75, -0.35] { brush.rounded("#dd5c94", x, -0.8, 0.4, 0.8, 0.18) }
}

// A piece flies up from hand height, lands where it was dropped, and fades as it's swept up.
pub fn draw_litter(brush: Brush, piece: Litter, time: F64) {
  age = max(0.0, time - F64(piece.dropped))
  flight = min(1.0, age / (if piece.burden == :papers { 30.0 } else { 12.0 }))
  brush.placed(on_stage(piece.at, height: (1.0 - flight) * (1.8 + flight * 5.0)), () => {
    brush.pen.global_alpha = min(1.0, (F64(litter_time) - age) / 100.0)
    if piece.burden != :coffee { brush.pen.rotate(flight * 5.0 + piece.at.x) }
    match piece.burden {
      :oranges => brush.dot(orange, 0.0, 0.0, 0.2)
      :papers => brush.box(white, -0.3, -0.2, 0.6, 0.4)
      :sofa => brush.rounded("#f7c548", -0.35, -0.3, 0.7, 0.6, 0.15)
      :coffee if flight < 1.0 => brush.dot(coffee, 0.0, 0.0, 0.16)
      else => {
        brush.oval(stain, 0.0, 0.0, 0.5, 0.24)
        brush.oval(stain, 0.65, 0.2, 0.16, 0.09)
      }
    }
  })
}
