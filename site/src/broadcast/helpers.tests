import ../rules/cast { PersonId }
import ../rules/door { Ending, Hold, Offer }
import ../rules/run { Run }
import ../rules/units { point }
import ./race { Origin, Race, Result }
import ../rules/layout { DoorId }
import ../rules/opening
import ../rules/plaza { Plaza, Step }
import ./coverage { Coverage }
import ./tape { Recorder }

// Coverage of a plaza in which the attendant at this door has just caught the farthest eye.
pub fn opening_heat(seed: u32, id: DoorId) -> Coverage {
  var covered = Coverage(Plaza(seed))
  start_hold(edit covered, id)
  covered
}

// A plaza together with whatever is watching it, all of which sees each step.
pub trait Game {
  square(self) -> read Plaza
  play(edit self, step: Step)
}

Coverage is Game {
  fn square(self) -> read Plaza { @plaza() }

  fn play(edit self, step: Step) { @apply(step) }
}

// The attendant at this door catches the farthest eye.
pub fn start_hold<G: Game>(edit game: G, id: DoorId) {
  game.play(:open(id))
  farthest = game.square().candidates(id).last() else panic("nobody is in sight")
  game.play(:catch_eye(id, farthest))
}

// Once the pigeons are free, starts a hold and has them cut it off before anyone can get in. So it
// leads to no others.
pub fn false_start<G: Game>(edit game: G, id: DoorId) {
  while game.square().flock.is_flying(game.square().now) { game.play(:tick) }
  start_hold(edit game, id)
  game.play(:crumbs(layout.doorway(id)))
  while game.square().doors[id] is :held(_) { game.play(:tick) }
}

// The page with this crowd, when its first moves have been to click this door and press D.
pub fn page_game(crowd: u32, id: DoorId) -> Coverage {
  var covered = Coverage(opening.at_first_move(crowd))
  start_hold(edit covered, id)
  covered
}

// At the Dentist's left door.
pub fn crowd_seven() -> Coverage { page_game(7, 0) }

// Crowd 7, with a hold just begun at each building's left door.
pub fn seven_chains() -> Coverage {
  var covered = crowd_seven()
  for id in 2..layout.door_count by 2 { start_hold(edit covered, id) }
  covered
}

// At the Spoon Museum's right door, 26 seconds on, when all 28 are in.
pub fn museum_game() -> Coverage {
  var covered = page_game(7, 9)
  play_for(edit covered, 26)
  covered
}

pub fn play_for(edit covered: Coverage, seconds: Int) {
  for _ in 0..seconds * units.ticks_per_second { covered.apply(:tick) }
}

pub fn play_out(edit covered: Coverage) {
  while not covered.plaza().is_calm() { covered.apply(:tick) }
}

// A straight run to the Grand Hotel's left door, at four meters a second.
pub fn straight_run(runner: PersonId, meters: Int, started: Int, is_intended: Bool = false) -> Run {
  due = started + meters * 5 + (if is_intended { 48 } else { 0 })
  from = point(45.2, F64(meters))
  Run {
    runner,
    door: 6,
    from,
    centimeters: meters * 100,
    started,
    due,
    is_intended,
    wants_building: false,
  }
}

// E. Chen has 60 m to go with a coffee. She waves from tick 200 to 248, and is due at 448.
// A. Abara has 30 m with a sofa and is due at 260, and B. Banerjee has 45 m with a dog, due at 345.
pub fn hotel_race(clock: Int, ending: Ending? = none) -> Race {
  lanes: List<Run> = [
    straight_run(4, 60, 100, is_intended: true),
    straight_run(0, 30, 110),
    straight_run(1, 45, 120),
  ]
  offer = Offer { holder: :attendant, round: 0, to_beat: 1000, since: 50, until: 650 }
  Race {
    number: 1,
    hold: Hold { offer, run: lanes[0] },
    origin: Origin { chain: 1 },
    lanes: lanes.filter(lane => lane.started <= clock),
    clock,
    ending,
  }
}

// A made-up race, with a tape of the right length on which nothing happens.
pub fn with_blank_tape(race: Race) -> Result {
  var square = Plaza(1)
  square.leave_alone(race.hold.run.started)
  var recorder = Recorder(square)
  recorder.start_tape(race.number)
  while recorder.plaza.now <= race.clock { recorder.apply(:tick) }
  Result { race, tape: Frozen.of(recorder.stop_tape(race.number)) }
}
