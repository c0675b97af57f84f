// Crossing the plaza in peace.
import ./layout { Building, DoorId, Obstacle }
import ./luck { Luck }
import ./units { Point, meters_between, point, ticks_per_second }

// `velocity` is how far it moved in the latest tick.
pub data Body { at: Point, velocity: Point = point(0.0, 0.0) }

pub fn Body.moved_to(self, to: Point) -> Body { Body { at: to, velocity: to - @at } }

pub fn Body.is_near(self, goal: Point, meters: F64) -> Bool { meters_between(@at, goal) < meters }

// One tick's walk toward `goal`, at `speed` meters a second.
pub fn Body.walked(self, goal: Point, speed: F64, obstacles: [Obstacle]) -> Body {
  stride = speed / F64(ticks_per_second)
  if @is_near(goal, stride) { return @moved_to(goal) }

  ahead = (goal - @at).normalize_or_zero()
  var heading = ahead
  for obstacle in obstacles { heading += swerve(@at, ahead, obstacle) }
  detour = @at + heading.normalize_or_zero() * stride

  // Nothing on the plaza is in the way of someone indoors, or worth going through a wall to avoid.
  is_walled_off = layout.is_indoors(@at) or layout.is_indoors(detour)
  @moved_to(if is_walled_off { @at + ahead * stride } else { detour })
}

// People start to give an obstacle room when they're this many meters from its edge.
const berth = 2.2

// The push is sideways as well as away, so that nobody stalls in front of the fountain.
fn swerve(at: Point, ahead: Point, obstacle: Obstacle) -> Point {
  offset = at - obstacle.at
  reach = obstacle.thing.radius + berth
  if offset.length_squared() >= reach * reach { return point(0.0, 0.0) }

  away = offset.normalize_or_zero()
  side = away.perpendicular()
  around = if side.dot(ahead) < 0.0 { -side } else { side }
  urgency = (reach - offset.length()) / berth
  (away * urgency + around * max(0.0, -away.dot(ahead)) * 1.5) * urgency * 1.6
}

// A walk to a door or a gate, often by way of somewhere pleasant. Between errands a person is away,
// in a building or down a street, from `left_at` until `back_at`.
pub data Errand { via: Point?, goal: Point, building: Building?, left_at: Int, back_at: Int }

pub fn Errand.is_away(self, now: Int) -> Bool { now < @back_at }

// An errand for someone who is already out and about.
pub fn new_errand(dice: Luck) -> Errand {
  door: DoorId = dice.below(0, layout.door_count)
  building: Building? = if dice.chance(1, 0.55) { layout.building_of(door) } else { none }
  (post, other_post) = dice.pick(2, layout.gates)
  goal = if building is none {
    post.mix(other_post, dice.between(6, 0.0, 1.0))
  } else {
    layout.doorway(door)
  }

  via: Point? = if dice.chance(5, 0.7) { open_spot(dice.mixed_with(3)) } else { none }
  Errand { via, goal, building, left_at: -100, back_at: -100 }
}

// Somewhere on the plaza that isn't in a fixture, and is at least `from` meters deep.
pub fn open_spot(dice: Luck, from: F64 = 8.0) -> Point {
  for attempt in 0..40 by 2 {
    spot = point(dice.between(attempt, 2.0, 98.0), dice.between(attempt + 1, from, 59.0))
    if layout.is_on_plaza(spot - point(0.0, 8.0)) and layout.fixture_at(spot) is none {
      return spot
    }
  }

  point(50.0, 48.0)
}

// One tick of an errand. Whoever finishes one goes away for a while, and comes back with another.
pub fn stroll(
  edit body: Body,
  edit errand: Errand,
  speed: F64,
  now: Int,
  obstacles: [Obstacle],
  dice: Luck,
) {
  if errand.is_away(now) { return }

  body = body.walked(errand.via else errand.goal, speed, obstacles)
  if errand.via is some(via) {
    if body.is_near(via, 3.0) { errand.via = none }
  } else if body.at == errand.goal {
    back_at = now + (2 + dice.below(4, 6)) * ticks_per_second
    errand = Errand { ..new_errand(dice), left_at: now, back_at }
  }
}
