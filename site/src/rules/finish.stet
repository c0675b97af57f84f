// What a runner does after the door. They go in whether they wanted to or not, and those who
// didn't wait in the lobby for a decent interval before they sneak out. Then they owe somebody
// a door, unless the whistle has let them off.
import ./cast { PersonId }
import ./door { Door, Offer, amateur_offer_time }
import ./layout { DoorId }
import ./luck { Luck }
import ./round { Round, qualifying_distance }
import ./run { Run }
import ./units { Point, point, ticks_per_second }
import ./walking

// How long those who wanted the building stay in it, and the least and the most that others do.
const visiting_time = 40
const shortest_lurk = 110
const longest_lurk = 229

const exit_time = 6 * ticks_per_second

// Someone who hasn't found a free door this long after finishing is let off.
pub const debt_time = 30 * ticks_per_second

// In meters a second, on the way to a door that they mean to hold.
pub const dutiful_speed = 2.2

// `retreat` is where they'll go to get over it, and to pace while every door in reach is taken.
pub data Finish { run: Run, next_round: Round, lobby_spot: Point, leaves: Int, retreat: Point }

// `taken` is where the others are waiting.
pub fn Finish.new(run: Run, next_round: Round, dice: Luck, taken: [Point] = []) -> Finish {
  stay = if run.wants_building {
    visiting_time
  } else {
    shortest_lurk + dice.below(1, longest_lurk - shortest_lurk + 1)
  }

  Finish {
    run,
    next_round,
    lobby_spot: place_at_window(run, taken, dice.mixed_with(0)),
    leaves: run.due + stay,
    retreat: walking.open_spot(dice.mixed_with(2), from: 35.0),
  }
}

// Anywhere along the lobby's window that isn't behind a door, and is two meters from everyone else.
// Failing that, it's wherever there's most room.
fn place_at_window(run: Run, taken: [Point], dice: Luck) -> Point {
  // A dog or a sofa would stick out of the narrow panes at the ends.
  margin = if cast.burden(run.runner) is :dog | :sofa { 20 } else { 8 }
  doorways = [layout.doorway(run.door), layout.doorway(layout.twin_of(run.door))]
  var best = doorways[0], most = (-1, 0)
  for percent in margin..=100 - margin {
    spot = layout.building_of(run.door).along(F64(percent) / 100.0) - point(0.0, 0.9)
    if doorways.any(it => (it.x - spot.x).abs() < 1.5) { continue }
    var room = 200
    for other in taken { room = min(room, units.centimeters_between(spot, other)) }
    appeal = (room, dice.below(percent, 1000))
    if appeal > most { (best, most) = (spot, appeal) }
  }

  best
}

// Whether this is a stranger whom the viewer picked. Only the viewer starts an opening heat.
pub fn Finish.is_picked(self) -> Bool { @run.is_intended and @next_round == 1 }

pub fn Finish.out_by(self) -> Int { @leaves + exit_time }

// In meters a second. Those at the far end of the window have to hurry to be out in time.
pub fn Finish.exit_speed(self) -> F64 {
  meters = units.meters_between(@lobby_spot, layout.doorway(@run.door)) + 1.8
  max(1.7, meters * F64(ticks_per_second) / F64(exit_time))
}

// The ticks that a runner will have to get to another door, however long they stay in the lobby.
pub fn least_walking_time(wants_building: Bool) -> Int {
  debt_time - exit_time - (if wants_building { visiting_time } else { longest_lurk })
}

pub fn is_in_reach(id: DoorId, from: Point, ticks: Int) -> Bool {
  reach = dutiful_speed * F64(ticks) / F64(ticks_per_second)
  units.meters_between(from, layout.holding_spot(id)) <= reach
}

pub type Stage = visiting | lurking | leaving | sneaking | obliged

pub fn Finish.stage(self, now: Int) -> Stage {
  if now < @leaves {
    return if @run.wants_building { :visiting } else { :lurking }
  }

  if now < @out_by() {
    return if @run.wants_building { :leaving } else { :sneaking }
  }

  :obliged
}

// The next place to make for on the way in: through the door, and then along the window.
pub fn Finish.way_in(self, at: Point) -> Point {
  if layout.is_indoors(at) { @lobby_spot } else { layout.doorway(@run.door) - point(0.0, 0.9) }
}

// The next place to make for on the way out: behind the door, through it, and off to one side.
pub fn Finish.way_out(self, at: Point) -> Point {
  doorway = layout.doorway(@run.door)
  if layout.is_indoors(at) and (at.x - doorway.x).abs() > 0.01 { return doorway - point(0.0, 0.9) }
  if at.y > doorway.y + 2.0 {
    return point(@lobby_spot.x, max(doorway.y, @lobby_spot.y) + 6.0)
  }

  doorway + point(0.0, 6.0)
}

// The nearest free door but the one that they came in by. Half of all people would sooner go left
// and half right, so a pack spreads both ways. Nobody sets out for a door that they'd never reach.
pub fn Finish.door_to_hold(
  self,
  at: Point,
  doors: [Door],
  left_for: [PersonId?],
  now: Int,
) -> DoorId? {
  var best: DoorId? = none, least = 0.0
  for id, state in doors {
    if id == @run.door or state is not :shut(_, _) or left_for[id] is not none { continue }
    if not is_in_reach(id, at, @run.due + debt_time - now) { continue }
    meters = units.meters_between(at, layout.holding_spot(id))
    is_favored = (id < @run.door) == (@run.runner % 2 == 0)
    effort = meters * (if is_favored { 1.0 } else { 4.0 })
    if best is none or effort < least { (best, least) = (id, effort) }
  }

  best
}

// The offer with which they pay the debt.
pub fn Finish.repayment(self, now: Int) -> Offer {
  Offer {
    holder: :finisher(@run.runner),
    round: @next_round,
    to_beat: max(@run.centimeters, qualifying_distance(@next_round)),
    since: now,
    until: now + amateur_offer_time,
    is_strangers_turn: @is_picked(),
  }
}
