// What the viewer is pointing at.
import ../rules/cast { PersonId }
import ../rules/layout { DoorId }
import ../rules/plaza { Plaza }
import ../rules/units { Point, meters_between }
import ./camera { Lens, on_stage }

pub type Target = door(DoorId) | person(PersonId) | nothing

// People are small and they move, so a near miss counts, and more so on a small screen.
pub fn target_at(square: Plaza, lens: Lens, pixel: Point) -> Target {
  at = lens.to_stage(pixel)
  var best = Target.nothing, least = max(3.0, 24.0 / lens.scale())

  // A door is bigger than a person, and until one is open it's all that there is to pick.
  head_start = if square.waiting_door() is none { 3.0 } else { 1.2 }
  for id in 0..layout.door_count {
    miss = meters_between(at, on_stage(layout.doorway(id), height: 2.0)) - head_start
    if miss < least { (best, least) = (:door(id), miss) }
  }

  for id, someone in square.people {
    miss = meters_between(at, on_stage(someone.body.at, height: 1.3))
    if miss < least and not someone.errand.is_away(square.now) {
      (best, least) = (:person(id), miss)
    }
  }

  best
}

test "a click finds the door or the person under it, and nothing in the sky" {
  var square = Plaza(1)
  square.apply(:open(0))
  lens = Lens { shot: camera.wide_shot, width: 1040.0, height: 520.0 }
  expect target_at(square, lens, units.point(472.0, 140.0)) == :door(6)
  expect target_at(square, lens, units.point(30.0, 30.0)) == :nothing
  for id, someone in square.people {
    expect target_at(square, lens, lens.to_screen(on_stage(someone.body.at, height: 1.3)))
      == :person(id)
  }
}
