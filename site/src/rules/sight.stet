// Who can see which door. People never hide each other: they take it personally instead.
import ./layout { DoorId, Obstacle, Thing, doorway }
import ./units { Point, centimeters_between, meters_between }

// In centimeters. No two places on the plaza are this far apart if one of them is a door.
pub const eyesight = 11_000

// How far a place is from the nearest part of the line between two others, in meters.
pub fn distance_from_line(at: Point, from: Point, to: Point) -> F64 {
  line = to - from
  if line.length_squared() == 0.0 { return meters_between(at, from) }
  share = ((at - from).dot(line) / line.length_squared()).clamp(0.0, 1.0)
  meters_between(at, from + line * share)
}

pub fn hides(obstacle: Obstacle, door: DoorId, at: Point) -> Bool {
  obstacle.thing.is_tall
    and distance_from_line(obstacle.at, at, doorway(door)) < obstacle.thing.radius
}

pub spec fn is_to_blame(thing: Thing, at: Point, door: DoorId, obstacles: [Obstacle]) -> Bool {
  opaque

  any obstacle in obstacles { obstacle.thing == thing and hides(obstacle, door, at) }
}

// What comes between a door and someone who is looking at it, if anything does.
pub fn blocker(at: Point, door: DoorId, obstacles: [Obstacle]) -> Thing? {
  claim (result is none) == every obstacle in obstacles { not hides(obstacle, door, at) }
  claim if result is some(thing) { is_to_blame(thing, at, door, obstacles) }

  obstacles.first_where(obstacle => hides(obstacle, door, at))?.thing
}

pub fn can_see(at: Point, door: DoorId, obstacles: [Obstacle]) -> Bool {
  layout.is_on_plaza(at)
    and centimeters_between(at, doorway(door)) <= eyesight
    and blocker(at, door, obstacles) is none
}
