// The labels over people's heads, and how they're kept apart.
import ../broadcast/camera { Lens, on_stage }
import ../broadcast/picking { Target }
import ../broadcast/race { Race }
import ../rules/cast { PersonId }
import ../rules/plaza { Plaza }
import ../rules/run { Run }
import ../rules/units { Point, distance_text }
import ./aiming
import ./brush { Brush, gold, ink, red, white }
import ./figures
import ./lanes
import ./tags { Area, Label }

const apologies = [
  "Sorry!", "Oh, me?", "Coming!", "Thanks!", "So sorry!", "Nearly there!", "Too kind!",
]

// Everything that goes over the scene, from back to front. Those who are `named` get a name tag.
// A replay has no `target`, since nothing in it can be aimed at.
pub fn draw(
  brush: Brush,
  lens: Lens,
  square: Plaza,
  time: F64,
  featured: read Race?,
  named: [PersonId] = [],
  target: Target? = none,
) {
  pointed = if target is some(it) { aiming.label_for(square, time, it) } else { none }
  lead = featured?.hold.run
  placed = arrange(lens, square, time, lead, named, pointed, text => tags.text_width(brush, text))

  for bubble in placed.bubbles { tags.draw(brush, lens, bubble) }
  if featured is some(shown) { lanes.draw_numbers(brush, lens, square, time, shown) }
  for tag in placed.tags { tags.draw(brush, lens, tag) }
  if target is not none and square.is_calm() { aiming.draw_invitations(brush, time) }
  if pointed is some(label) { tags.draw(brush, lens, label) }
}

// `tags` has the featured runner's, and then the name tags. `taken` is what all of them cover.
data Arrangement { tags: List<Label> = [], bubbles: List<Label> = [], taken: List<Area> = [] }

fn Arrangement.has_room(self, area: Area) -> Bool { not @taken.any(other => other.overlaps(area)) }

// Each label gives way to those that are placed before it. Only name tags give way to the one
// that's `pointed` at, which is drawn over any other.
fn arrange(
  lens: Lens,
  square: Plaza,
  time: F64,
  featured: Run?,
  named: [PersonId],
  pointed: Label?,
  measure: fn(Str) -> F64,
) -> Arrangement {
  var placed = Arrangement {}
  var runner: PersonId? = none
  if featured is some(jog) and square.people[jog.runner].role == :jogging(jog) {
    runner = jog.runner
    text = "{cast.name(jog.runner)} · {distance_text(jog.centimeters_left(square.now))}"
    at = overhead(square, jog.runner, time)
    placed.taken.push(tags.area(lens, at, measure(text)))
    placed.tags.push(Label { at, text, color: gold })
  }

  // The featured runner's own tag has their name already.
  under_pointer = pointed.map(label => tags.area(lens, label.at, measure(label.text)))
  for id in named {
    if runner == id { continue }
    tag = Label {
      at: overhead(square, id, time),
      text: cast.name(id),
      color: white,
      background: red,
    }

    placed.add_name_tag(lens, tag, measure(tag.text), under_pointer)
  }

  placed.add_bubbles(lens, square, time, measure)
  placed
}

// It's raised until it's clear.
fn Arrangement.add_name_tag(edit self, lens: Lens, take tag: Label, width: F64, avoided: Area?) {
  loop {
    area = tags.area(lens, tag.at, width)
    if @has_room(area) and not (avoided is some(other) and other.overlaps(area)) {
      @taken.push(area)
      return @tags.push(tag)
    }

    tag.at.y -= 2.0 / lens.scale()
  }
}

// The pack takes turns to apologize. Anyone who'd talk over a neighbor or a tag keeps quiet.
fn Arrangement.add_bubbles(
  edit self,
  lens: Lens,
  square: Plaza,
  time: F64,
  measure: fn(Str) -> F64,
) {
  for id, someone in square.people {
    :jogging(jog) = someone.role else continue
    turn = square.now - jog.started + id * 37
    if jog.is_intended or turn % 260 >= 22 { continue }
    at = overhead(square, id, time)
    if @bubbles.any(other => (other.at - at).length() * lens.scale() < 100.0) { continue }
    text = apologies[turn / 260 % apologies.size]
    area = tags.area(lens, at, measure(text))
    if not @has_room(area) { continue }
    @taken.push(area)
    @bubbles.push(Label { at, text, color: ink, background: white })
  }
}

fn overhead(square: Plaza, id: PersonId, time: F64) -> Point {
  on_stage(figures.position(square, id, time), height: 3.0)
}
