// The athletics graphics. Each lane is the line that its runner really takes.
import ../broadcast/camera { Lens, on_stage, tilt }
import ../broadcast/race { Race }
import ../rules/cast { PersonId }
import ../rules/layout { DoorId, doorway }
import ../rules/plaza { Plaza }
import ../rules/run { Run }
import ../rules/units { Point, distance_text, point }
import ./brush { Brush, gold, ink, white }
import ./figures
import ./tags { Area }

const track_color = "#6dbbec"
const other_color = "#f0654a"
const name_tag_color = "#d81e3f"

const apologies = [
  "Sorry!", "Oh, me?", "Coming!", "Thanks!", "So sorry!", "Nearly there!", "Too kind!",
]

// `featured` is the door whose race gets the full treatment.
pub fn draw_below(brush: Brush, square: Plaza, time: F64, featured: DoorId?) {
  if featured is some(id) and square.doors[id] is :held(hold) { draw_track(brush, hold.run) }
  for id, someone in square.people {
    :jogging(jog) = someone.role else continue
    at = on_stage(figures.position(square, id, time))
    (bold, faint) = if jog.door == featured {
      (gold, white)
    } else {
      (other_color, "rgb(240 101 74 / 0.3)")
    }

    lane = [at, on_stage(doorway(jog.door))]
    if jog.is_intended { brush.line(bold, 0.3, lane) } else { brush.line(faint, 0.09, lane) }
    brush.oval(bold, at.x, at.y, 0.9, 0.9 * tilt)
  }
}

// A strip of running track, with a mark at every ten meters from the door.
fn draw_track(brush: Brush, jog: Run) {
  finish = doorway(jog.door)
  outward = (jog.from - finish).normalize_or_zero()
  side = outward.perpendicular() * 2.4
  line = finish + outward * 1.5
  corners =
    [line + side, jog.from + side, jog.from - side, line - side].map(corner => on_stage(corner))
  brush.shape(track_color, corners)
  brush.line(white, 0.14, corners)
  draw_checkers(brush, line, outward * 0.8, side / 3.0)

  for tens in 1..=jog.centimeters / 1000 {
    mark = finish + outward * F64(tens * 10)
    brush.line(white, 0.1, [on_stage(mark + side), on_stage(mark - side)])
    nearer_side = if side.y > 0.0 { side } else { -side }
    brush.words("#1f6ea3", "{tens * 10}", on_stage(mark + nearer_side * 1.7), 1.2)
  }
}

fn draw_checkers(brush: Brush, middle: Point, along: Point, across: Point) {
  for row in 0..2 {
    for column in -3..3 {
      at = middle + along * F64(row) + across * F64(column)
      corners = [at, at + along, at + along + across, at + across].map(corner => on_stage(corner))
      brush.shape(if (row + column) % 2 == 0 { ink } else { white }, corners)
    }
  }
}

// Those who are `named` get a name tag, which keeps clear of the label that's `under_pointer`.
pub fn draw_above(
  brush: Brush,
  lens: Lens,
  square: Plaza,
  time: F64,
  featured: read Race?,
  named: [PersonId] = [],
  under_pointer: Area? = none,
) {
  lead = featured?.hold.run
  labels =
    name_tags(lens, square, time, lead, named, text => tags.text_width(brush, text), under_pointer)
  for bubble in bubbles(lens, square, time, lead, text => tags.text_width(brush, text), labels) {
    tags.draw_speech(brush, lens, bubble.at, bubble.text)
  }

  if featured is some(shown) { draw_lane_labels(brush, lens, square, time, shown) }
  for label in labels {
    tags.draw(brush, lens, label.at, label.text, white, background: name_tag_color)
  }
}

fn draw_lane_labels(brush: Brush, lens: Lens, square: Plaza, time: F64, shown: Race) {
  // Only those on the leaderboard are labeled, or the labels would hide the pack.
  for (number, lane) in reverse shown.leaderboard() {
    if square.people[lane.runner].role != :jogging(lane) { continue }
    if lane.is_intended {
      tags.draw(brush, lens, overhead(square, lane.runner, time), tag_text(lane, square.now), gold)
    } else if lens.scale() > 7.0 {
      draw_lane_number(brush, lens, figures.position(square, lane.runner, time), number)
    }
  }
}

fn tag_text(lead: Run, now: Int) -> Text {
  "{cast.name(lead.runner)} · {distance_text(lead.centimeters_left(now))}"
}

data Bubble { at: Point, text: Text }

// What the featured runner's tag covers, while they have one.
fn runners_area(
  lens: Lens,
  square: Plaza,
  time: F64,
  featured: Run?,
  measure: fn(Str) -> F64,
) -> List<Area> {
  lead = featured else return []
  if square.people[lead.runner].role != :jogging(lead) { return [] }
  [tags.area(lens, overhead(square, lead.runner, time), measure(tag_text(lead, square.now)))]
}

// The featured runner's own tag has their name already. Any other is raised until it's clear.
fn name_tags(
  lens: Lens,
  square: Plaza,
  time: F64,
  featured: Run?,
  named: [PersonId],
  measure: fn(Str) -> F64,
  under_pointer: Area? = none,
) -> List<Bubble> {
  var shown = List<Bubble>(), taken = runners_area(lens, square, time, featured, measure)
  if under_pointer is some(area) { taken.push(area) }
  for id in named {
    if featured is some(lead) and square.people[id].role == :jogging(lead) { continue }
    text = cast.name(id)
    var at = overhead(square, id, time)
    while taken.any(other => other.overlaps(tags.area(lens, at, measure(text)))) {
      at.y -= 2.0 / lens.scale()
    }

    taken.push(tags.area(lens, at, measure(text)))
    shown.push(Bubble { at, text })
  }

  shown
}

// The pack takes turns to apologize, and nobody talks over a neighbor, the featured runner's tag or
// a name tag.
fn bubbles(
  lens: Lens,
  square: Plaza,
  time: F64,
  featured: Run?,
  measure: fn(Str) -> F64,
  labels: [Bubble] = [],
) -> List<Bubble> {
  var shown = List<Bubble>(), taken = runners_area(lens, square, time, featured, measure)
  for label in labels { taken.push(tags.area(lens, label.at, measure(label.text))) }
  for id, someone in square.people {
    :jogging(jog) = someone.role else continue
    turn = square.now - jog.started + id * 37
    if jog.is_intended or turn % 260 >= 22 { continue }
    at = overhead(square, id, time)
    if shown.any(other => (other.at - at).length() * lens.scale() < 100.0) { continue }
    text = apologies[turn / 260 % apologies.size]
    area = tags.area(lens, at, measure(text))
    if taken.any(other => other.overlaps(area)) { continue }
    taken.push(area)
    shown.push(Bubble { at, text })
  }

  shown
}

fn overhead(square: Plaza, id: PersonId, time: F64) -> Point {
  on_stage(figures.position(square, id, time), height: 3.0)
}

fn draw_lane_number(brush: Brush, lens: Lens, at: Point, number: Int) {
  tags.pinned(brush, lens, on_stage(at, height: -0.5), () => {
    brush.rounded(ink, -8.0, -3.0, 16.0, 13.0, 3.0)
    brush.words(white, "{number}", point(0.0, 3.5), 10.0)
  })
}
