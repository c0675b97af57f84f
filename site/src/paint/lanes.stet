// The athletics graphics. Each lane is the line that its runner really takes.
import ../broadcast/camera { Lens, on_stage, tilt }
import ../broadcast/race { Race }
import ../rules/layout { DoorId, doorway }
import ../rules/plaza { Plaza }
import ../rules/run { Run }
import ../rules/units { Point, point }
import ./brush { Brush, gold, ink, white }
import ./figures
import ./tags

const track_color = "#6dbbec"
const other_color = "#f0654a"

// `featured` is the door whose race gets the full treatment.
pub fn draw_below(brush: Brush, square: Plaza, time: F64, featured: DoorId?) {
  if featured is some(id) and square.doors[id] is :held(hold) { draw_track(brush, hold.run) }
  for id, someone in square.people {
    :jogging(jog) = someone.role else continue
    at = on_stage(figures.position(square, id, time))
    (bold, faint) = if jog.door == featured {
      (gold, white)
    } else {
      (other_color, "rgb(240 101 74 / 0.3)")
    }

    lane = [at, on_stage(doorway(jog.door))]
    if jog.is_intended { brush.line(bold, 0.3, lane) } else { brush.line(faint, 0.09, lane) }
    brush.oval(bold, at.x, at.y, 0.9, 0.9 * tilt)
  }
}

// A strip of running track, with a mark at every ten meters from the door.
fn draw_track(brush: Brush, jog: Run) {
  finish = doorway(jog.door)
  outward = (jog.from - finish).normalize_or_zero()
  side = outward.perpendicular() * 2.4
  line = finish + outward * 1.5
  corners =
    [line + side, jog.from + side, jog.from - side, line - side].map(corner => on_stage(corner))
  brush.shape(track_color, corners)
  brush.line(white, 0.14, corners)
  draw_checkers(brush, line, outward * 0.8, side / 3.0)

  for tens in 1..=jog.centimeters / 1000 {
    mark = finish + outward * F64(tens * 10)
    brush.line(white, 0.1, [on_stage(mark + side), on_stage(mark - side)])
    nearer_side = if side.y > 0.0 { side } else { -side }
    brush.words("#1f6ea3", "{tens * 10}", on_stage(mark + nearer_side * 1.7), 1.2)
  }
}

fn draw_checkers(brush: Brush, middle: Point, along: Point, across: Point) {
  for row in 0..2 {
    for column in -3..3 {
      at = middle + along * F64(row) + across * F64(column)
      corners = [at, at + along, at + along + across, at + across].map(corner => on_stage(corner))
      brush.shape(if (row + column) % 2 == 0 { ink } else { white }, corners)
    }
  }
}

// Only those on the leaderboard are numbered, or the numbers would hide the pack. The intended
// runner has a tag instead.
pub fn draw_numbers(brush: Brush, lens: Lens, square: Plaza, time: F64, shown: Race) {
  if lens.scale() <= 7.0 { return }
  for (number, lane) in reverse shown.leaderboard() {
    if lane.is_intended or square.people[lane.runner].role != :jogging(lane) { continue }
    draw_lane_number(brush, lens, figures.position(square, lane.runner, time), number)
  }
}

fn draw_lane_number(brush: Brush, lens: Lens, at: Point, number: Int) {
  tags.pinned(brush, lens, on_stage(at, height: -0.5), () => {
    brush.rounded(ink, -8.0, -3.0, 16.0, 13.0, 3.0)
    brush.words(white, "{number}", point(0.0, 3.5), 10.0)
  })
}
