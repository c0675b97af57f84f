// The crescent. A building is drawn in two layers, so that people can lurk between them.
import browser
import ../broadcast/camera { on_stage, tilt }
import ../rules/layout { Building, DoorId }
import ../rules/units { point }
import ./brush { Brush, gold, white }

const door_width = 2.3
const door_height = 3.9

const lobby_height = 4.4
const storey_height = 2.7

data Style { wall: Text, trim: Text, storeys: Int, roof: Roof }
type Roof = flat | gable | dome | spire | mansard

table style(building: Building) -> Style {
  :dentist     => Style { wall: "#b5e0d5", trim: "#22756f", storeys: 2, roof: :flat }
  :tax_office  => Style { wall: "#b9bcc6", trim: "#414a63", storeys: 3, roof: :flat }
  :library     => Style { wall: "#d98566", trim: "#6e3326", storeys: 2, roof: :gable }
  :hotel       => Style { wall: "#f7e7c4", trim: "#9c2740", storeys: 2, roof: :mansard }
  :museum      => Style { wall: "#a9c4e4", trim: "#2b4c85", storeys: 2, roof: :dome }
  :tuba_school => Style { wall: "#f0bf5e", trim: "#7b4a17", storeys: 2, roof: :mansard }
  :chapel      => Style { wall: "#f6cdd3", trim: "#8f4470", storeys: 1, roof: :spire }
}

fn width_of(building: Building) -> F64 { building.along(1.0).x - building.along(0.0).x }

// Draws on a building's front as if it faced the viewer, from its bottom left corner.
fn on_front(brush: Brush, building: Building, draw: fn()) {
  left = on_stage(building.along(0.0))
  slope = (on_stage(building.along(1.0)).y - left.y) / width_of(building)
  brush.placed(left, () => {
    brush.pen.transform(1, slope, 0, 1, 0, 0)
    draw()
  })
}

pub fn draw_walls(brush: Brush, building: Building) {
  look = style(building)
  width = width_of(building)
  top = -lobby_height - 2.4 - F64(look.storeys) * storey_height
  on_front(brush, building, () => {
    brush.placed(point(width / 2.0, top), () => draw_roof(brush, look, width / 2.0))
    brush.box(look.wall, 0.0, top, width, -top)
    brush.box("rgb(0 0 0 / 0.1)", width - 0.3, top, 0.3, -top)
    brush.box(look.trim, -0.1, top - 0.2, width + 0.2, 0.45)
    for storey in 0..look.storeys {
      draw_windows(brush, width, top + 0.8 + F64(storey) * storey_height, storey + Int(building))
    }

    brush.box(look.trim, 0.3, -lobby_height - 1.9, width - 0.6, 1.9)
    brush.words(white, building.title.upper_ascii(), point(width / 2.0, -lobby_height - 0.95), 1.1)
    brush.box("#fbe9bb", 0.6, -lobby_height, width - 1.2, lobby_height)
    brush.box("#d8b382", 0.6, -1.1, width - 1.2, 1.1)
  })
}

fn draw_roof(brush: Brush, look: Style, half: F64) {
  match look.roof {
    :flat => brush.box(look.trim, half - 4.0, -1.3, 2.0, 1.3)
    :gable => {
      brush.shape(look.trim, [point(-half, 0.0), point(0.0, -2.8), point(half, 0.0)])
      brush.dot(white, 0.0, -1.2, 0.7)
    }
    :dome => {
      brush.dot("#6fae9f", 0.0, 0.6, 3.0)
      brush.line("#e9edf2", 0.3, [point(-2.0, -2.6), point(1.0, -2.6)])
      brush.oval("#e9edf2", 1.6, -2.6, 0.9, 0.5)
    }
    :spire => {
      brush.box(look.wall, -1.6, -3.0, 3.2, 3.0)
      brush.shape(look.trim, [point(-2.0, -3.0), point(0.0, -7.0), point(2.0, -3.0)])
      brush.dot(gold, 0.0, -1.6, 0.7)
    }
    :mansard => brush.shape("#4c5470", [
      point(-half, 0.0),
      point(1.2 - half, -2.0),
      point(half - 1.2, -2.0),
      point(half, 0.0),
    ])
  }
}

fn draw_windows(brush: Brush, width: F64, top: F64, row: Int) {
  for column in 0..5 {
    x = width * (F64(column) + 0.5) / 5.0
    brush.box(white, x - 0.75, top, 1.5, 2.0)
    for pane in [x - 0.62, x + 0.05] {
      brush.box(
        if (column * 3 + row * 2) % 7 == 0 { "#ffdf8e" } else { "#5c7699" },
        pane,
        top + 0.13,
        0.57,
        1.65,
      )
    }
  }
}

// The lobby's window, and the potted palm that isn't big enough to hide behind.
pub fn draw_glass(brush: Brush, building: Building) {
  trim = style(building).trim
  width = width_of(building)
  on_front(brush, building, () => {
    pot = point(width / 2.0, -0.8)
    for frond in -2..=2 {
      lean = F64(frond) * 0.3
      brush.line("#4d9457", 0.2, [
        pot,
        pot + point(lean, -1.2),
        pot + point(lean * 1.7, lean.abs() - 1.7),
      ])
    }

    brush.box("#b5623f", pot.x - 0.35, pot.y, 0.7, 0.7)

    brush.box("rgb(150 205 235 / 0.2)", 0.6, -lobby_height, width - 1.2, lobby_height)
    brush.box(trim, 0.5, -0.2, width - 1.0, 0.2)
    for x in [0.5, width - 0.65] { brush.box(trim, x, -lobby_height, 0.15, lobby_height) }
  })
}

// `openness` runs from 0 to 1. A door is hinged on the side where its holder stands.
pub fn draw_door(brush: Brush, id: DoorId, openness: F64) {
  building = layout.building_of(id)
  trim = style(building).trim
  on_front(brush, building, () => {
    brush.pen.translate(width_of(building) * layout.door_share(id), 0)
    brush.pen.scale(if id % 2 == 0 { 1.0 } else { -1.0 }, 1)
    hinge = point(-door_width / 2.0, 0.0)
    brush.box(white, hinge.x - 0.2, -door_height - 0.2, door_width + 0.4, door_height + 0.2)
    brush.box("#ffc94d", hinge.x, -door_height, door_width, door_height)

    swing = openness * 1.2
    leaf = point(swing.cos(), swing.sin() * tilt) * door_width
    brush.pen.transform(leaf.x, leaf.y, 0, 1, hinge.x, 0)
    brush.box(trim, 0.0, -door_height, 1.0, door_height)
    brush.box("#cfe6f0", 0.17, 0.4 - door_height, 0.66, 1.6)
    brush.box(gold, 0.78, -1.7, 0.08, 0.6)
  })
}
