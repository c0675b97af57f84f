// Who can see which door. People never hide each other: they take it personally instead.
import ./layout { DoorId, Obstacle, Thing, doorway }
import ./units { Point, centimeters_between, meters_between }

part proofs/sight

// In centimeters. No two places on the plaza are this far apart if one of them is a door.
pub const eyesight = 11_000

// How far along the line between two places it comes nearest to a third, from 0 to 1.
fn nearest_share(at: Point, from: Point, to: Point) -> F64 {
  line = to - from
  if line.length_squared() == 0.0 { return 0.0 }
  ((at - from).dot(line) / line.length_squared()).clamp(0.0, 1.0)
}

// How far a place is from the nearest part of the line between two others, in meters.
pub fn distance_from_line(at: Point, from: Point, to: Point) -> F64 {
  meters_between(at, from + (to - from) * nearest_share(at, from, to))
}

// The claims about geometry cover these places, which take in the plaza with plenty to spare.
spec fn is_nearby(at: Point) -> Bool { at.x.abs() <= 200.0 and at.y.abs() <= 200.0 }

// The square of the distance from `at` to the point that's this share of the way along a line.
spec fn squared_gap(at: Point, from: Point, to: Point, share: F64) -> F64 {
  opaque

  across = at.x - from.x - (to.x - from.x) * share
  down = at.y - from.y - (to.y - from.y) * share
  across * across + down * down
}

// What the claims allow for rounding, in square meters. It's under a millimeter at a thing's edge.
const rounding = 0.001

pub fn hides(obstacle: Obstacle, door: DoorId, at: Point) -> Bool {
  spec blocks_sight = obstacle.thing is :statue | :kiosk | :balloons | :duck | :pigeons
  spec squared_radius = obstacle.thing.radius * obstacle.thing.radius

  // One of those things hides the door if any point on the straight line to it is inside the thing.
  claim if blocks_sight and is_nearby(at) and is_nearby(obstacle.at) and not result {
    every share: F64 {
      if 0.0 <= share <= 1.0 {
        squared_gap(obstacle.at, at, doorway(door), share) > squared_radius - rounding
      }
    }
  }

  // Nothing else does. The code only suggests the point here, and the claim checks it.
  claim if result { blocks_sight }
  claim if result and is_nearby(at) and is_nearby(obstacle.at) {
    share = nearest_share(obstacle.at, at, doorway(door))
    0.0 <= share <= 1.0
      and squared_gap(obstacle.at, at, doorway(door), share) < squared_radius + rounding
  }

  proof if is_nearby(at) and is_nearby(obstacle.at) {
    doorway_is_nearby(door)
    crosses_circle(obstacle.at, obstacle.thing.radius, at, doorway(door))
  }

  obstacle.thing.is_tall
    and distance_from_line(obstacle.at, at, doorway(door)) < obstacle.thing.radius
}

pub spec fn is_to_blame(thing: Thing, at: Point, door: DoorId, obstacles: [Obstacle]) -> Bool {
  opaque

  any obstacle in obstacles { obstacle.thing == thing and hides(obstacle, door, at) }
}

// What comes between a door and someone who is looking at it, if anything does.
pub fn blocker(at: Point, door: DoorId, obstacles: [Obstacle]) -> Thing? {
  claim (result is none) == every obstacle in obstacles { not hides(obstacle, door, at) }
  claim if result is some(thing) { is_to_blame(thing, at, door, obstacles) }

  obstacles.first_where(obstacle => hides(obstacle, door, at))?.thing
}

pub fn can_see(at: Point, door: DoorId, obstacles: [Obstacle]) -> Bool {
  claim result
    == (layout.is_on_plaza(at)
      and centimeters_between(at, doorway(door)) <= 110 * 100
      and every obstacle in obstacles { not hides(obstacle, door, at) })

  layout.is_on_plaza(at)
    and centimeters_between(at, doorway(door)) <= eyesight
    and blocker(at, door, obstacles) is none
}
