// Page tests run the same crowd here first, to find people who suit them. So they don't depend on
// where anybody happens to walk.
import ./broadcast/camera { Lens, on_stage, wide_shot }
import ./broadcast/coverage { Coverage }
import ./broadcast/helpers
import ./broadcast/picking
import ./broadcast/race { Race }
import ./rules/cast { PersonId }
import ./rules/layout { DoorId }
import ./rules/opening
import ./rules/plaza { Plaza, Refusal }
import ./rules/units { Point, ticks_per_second }

// Any number should do.
pub const crowd: u32 = 1

// The page's game, when its first move has been to click this door.
pub fn with_door_open(id: DoorId) -> Coverage {
  var covered = Coverage(opening.at_first_move(crowd))
  covered.apply(:open(id))
  covered
}

// The same, once the viewer has gone on to pick the farthest stranger.
pub fn with_farthest_picked(id: DoorId) -> Coverage { helpers.page_game(crowd, id) }

pub fn find_door(suits: fn(DoorId) -> Bool) -> DoorId {
  for id in 0..layout.door_count {
    if suits(id) { return id }
  }

  panic("no door suits this test")
}

// A click on someone who's in front of a door may go to the door.
fn is_clickable(square: Plaza, id: PersonId) -> Bool {
  lens = Lens { shot: wide_shot, width: 1040.0, height: 520.0 }
  pixel = lens.to_screen(on_stage(square.people[id].body.at, height: 1.3))
  picking.target_at(square, lens, pixel) == :person(id)
}

// Where somebody stands whose eye can't be caught from this door, for this reason.
pub fn find_refused(id: DoorId, reason: Refusal) -> Point? {
  covered = with_door_open(id)
  square = covered.plaza()
  for runner, someone in square.people {
    if square.refusal(id, runner) == reason and is_clickable(square, runner) {
      return someone.body.at
    }
  }

  none
}

// A race to this door that suits the test, and that nothing interrupts, as it will end.
pub fn find_race(id: DoorId, suits: fn(Race) -> Bool) -> Race {
  waiting = with_door_open(id)
  for runner in waiting.plaza().candidates(id) {
    if not is_clickable(waiting.plaza(), runner) { continue }
    var covered = copy waiting
    covered.apply(:catch_eye(id, runner))
    while covered.plaza().doors[id] is :held(_) { covered.apply(:tick) }
    ended = covered.race(1) else panic("the race wasn't filed")
    if ended.ending == :everyone_in and suits(ended) { return ended }
  }

  panic("no race suits this test")
}

// A race of 40 m or more to the Grand Hotel. None of its first joggers is so near the door that
// their apologies would cover it.
pub fn long_race() -> Race {
  find_race(6, it => {
    first_away = it.lanes.filter(lane => lane.started <= it.hold.run.started + ticks_per_second)
    it.hold.run.centimeters > 4000 and first_away.all(lane => lane.centimeters > 1200)
  })
}

pub fn ends_in_balloons(id: DoorId) -> Bool {
  var covered = with_farthest_picked(id)
  while covered.plaza().doors[id] is :held(_) { covered.apply(:tick) }
  covered.race(1)?.ending == :broken(:balloons)
}
