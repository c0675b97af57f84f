// The graphics that help the viewer to choose a door, and then a stranger.
import ../broadcast/camera { on_stage, tilt }
import ../broadcast/picking { Target }
import ../rules/cast { PersonId }
import ../rules/layout { DoorId, doorway }
import ../rules/plaza { Plaza, Refusal }
import ../rules/units { Point, distance_text, point }
import ./brush { Brush, gold, ink, white }
import ./figures
import ./tags { Label }

const warning = "#ff8fa3"

// What goes on the ground, under everyone's feet.
pub fn draw_below(brush: Brush, square: Plaza, time: F64, target: Target) {
  id = square.waiting_door() else return
  draw_blind_spots(brush, square, id)
  :person(runner) = target else return
  at = figures.position(square, runner, time)
  if square.refusal(id, runner) is none {
    brush.line("rgb(255 190 20 / 0.45)", 1.4, [on_stage(doorway(id)), on_stage(at)])
    brush.line(white, 0.14, [on_stage(doorway(id)), on_stage(at)])
  }

  brush.ring(ink, 0.2, on_stage(at), 1.3, 1.3 * tilt)
}

// Shades the ground from which the door can't be seen.
fn draw_blind_spots(brush: Brush, square: Plaza, id: DoorId) {
  for obstacle in square.obstacles() {
    line = obstacle.at - doorway(id)
    sine = obstacle.thing.radius / line.length()
    if not obstacle.thing.is_tall or sine >= 1.0 { continue }
    cosine = (1.0 - sine * sine).sqrt()
    (left, right) = (line.rotate(point(cosine, sine)), line.rotate(point(cosine, -sine)))
    corners = [left, left * 40.0, right * 40.0, right]
    brush.shape(
      "rgb(20 27 52 / 0.2)",
      corners.map(corner => on_stage(doorway(id) + corner * cosine)),
    )
  }
}

// The label under the pointer, if there is one.
pub fn label_for(square: Plaza, time: F64, target: Target) -> Label? {
  match target {
    :door(id) if square.doors[id] is :shut(_, _) => Label {
      at: on_stage(doorway(id), height: 4.2),
      text: "Hold this door",
      color: gold,
    }
    :person(runner) => {
      (text, color) = describe(square, runner)
      Label { at: on_stage(figures.position(square, runner, time), height: 2.9), text, color }
    }
    else => none
  }
}

fn describe(square: Plaza, runner: PersonId) -> (Text, Text) {
  who = "{cast.name(runner)}, {cast.burden(runner).title}"
  id = square.waiting_door() else return (who, white)
  if square.refusal(id, runner) is some(reason) { return (objection(reason), warning) }
  ("{distance_text(square.distance(id, runner))} · {who}", gold)
}

table objection(reason: Refusal) -> Str {
  :too_close            => "Too close"
  :out_of_sight         => "Can't see the door"
  :busy or :not_offered => "Otherwise engaged"
}

// An arrow bobs in front of each door.
pub fn draw_invitations(brush: Brush, time: F64) {
  arrow = [point(0.0, 0.0), point(0.7, 0.9), point(-0.7, 0.9), point(0.0, 0.0)]
  for id in 0..layout.door_count {
    bob = (time * 0.2 - F64(id) * 0.6).sin() * 0.25
    brush.placed(on_stage(doorway(id), height: bob - 0.6), () => {
      brush.line(ink, 0.25, arrow)
      brush.shape(gold, arrow)
    })
  }
}
