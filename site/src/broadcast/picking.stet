// What the viewer is pointing at.
import ../rules/cast { PersonId }
import ../rules/layout { DoorId }
import ../rules/person { Person }
import ../rules/plaza { Plaza }
import ../rules/units { Point, meters_between }
import ./camera { Lens, on_stage }

pub type Target = door(DoorId) | person(PersonId) | nothing

// People are small and they move, so a near miss counts, and more so on a small screen.
pub fn target_at(square: Plaza, lens: Lens, pixel: Point) -> Target {
  at = lens.to_stage(pixel)
  var best = Target.nothing, least = max(3.0, 24.0 / lens.scale())

  // A door is bigger than a person. A shut one gets the near misses too, unless the viewer seems to
  // be after a person: an attendant is waiting, or they're right on someone who's big enough to aim
  // at.
  is_after_person = square.waiting_door() is not none
    or (lens.scale() > 6.0
      and square.people.any(
        someone => miss_of(someone, at, square.now) is some(miss) and miss < 0.6
      ))
  for id, state in square.doors {
    head_start = if state is :shut(_, _) and not is_after_person { 3.0 } else { 1.2 }
    miss = meters_between(at, on_stage(layout.doorway(id), height: 2.0)) - head_start
    if miss < least { (best, least) = (:door(id), miss) }
  }

  for id, someone in square.people {
    if miss_of(someone, at, square.now) is some(miss) and miss < least {
      (best, least) = (:person(id), miss)
    }
  }

  best
}

// How far a place on the stage is from someone, unless they're away.
fn miss_of(someone: Person, at: Point, now: Int) -> F64? {
  if someone.errand.is_away(now) { return none }
  meters_between(at, on_stage(someone.body.at, height: 1.3))
}

test "a click finds the door or the person under it, and nothing in the sky" {
  var square = Plaza(1)
  square.apply(:open(0))
  lens = Lens { shot: camera.wide_shot, width: 1040.0, height: 520.0 }
  expect target_at(square, lens, units.point(472.0, 140.0)) == :door(6)
  expect target_at(square, lens, units.point(30.0, 30.0)) == :nothing
  for id, someone in square.people {
    expect target_at(square, lens, lens.to_screen(on_stage(someone.body.at, height: 1.3)))
      == :person(id)
  }
}
