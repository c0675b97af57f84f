import ./traffic { Flock }
import ./units { point }

// The Grand Hotel's left door is at (45.2, 0).
const door = 6

test "a tall thing hides a door only from those who are behind it" {
  statue = [Obstacle { thing: :statue, at: point(45.2, 20.0) }]
  expect blocker(point(45.2, 40.0), door, statue) == :statue
  expect not can_see(point(47.6, 40.0), door, statue)
  expect can_see(point(48.0, 40.0), door, statue)
  expect can_see(point(45.2, 18.0), door, statue)
}

test "people can see over the fountain, but not from indoors or from the street" {
  expect can_see(point(52.0, 50.0), door, layout.fixtures)
  expect not can_see(point(6.0, 20.0), door, [])
  expect not can_see(point(50.0, 65.0), door, [])
}

test "every door is within eyesight of the far corners" (any_door: DoorId) {
  expect can_see(point(each(-1.9, 101.9), 64.0), any_door, [])
}

test "pigeons are in the way only while they fly" {
  flock = Flock { to: point(45.2, 10.0), took_off: 100 }
  at = point(45.2, 15.0)
  expect blocker(at, door, traffic.obstacles(100.0, flock)) is none
  expect blocker(at, door, traffic.obstacles(179.0, flock)) == :pigeons
  expect blocker(at, door, traffic.obstacles(180.0, flock)) is none
}

test "sight agrees with walking the line in small steps" (any_door: DoorId, x: u8, y: u8) {
  at = point(F64(x % 100), F64(y % 60))
  for fixture in layout.fixtures {
    var nearest = 1000.0
    for step in 0..=2000 {
      nearest =
        min(nearest, meters_between(at.mix(doorway(any_door), F64(step) / 2000.0), fixture.at))
    }

    expect distance_from_line(fixture.at, at, doorway(any_door)).is_near(nearest, 0.03)
  }
}

test "each tall thing hides a door up to its very edge, on either side" {
  (thing, radius) =
    each((Thing.statue, 1.3), (:kiosk, 1.9), (:balloons, 1.2), (:duck, 1.7), (:pigeons, 3.0))
  side = each(-1.0, 1.0)
  grazing = Obstacle { thing, at: point(45.2 + side * (radius - 0.01), 20.0) }
  clear = Obstacle { thing, at: point(45.2 + side * (radius + 0.01), 20.0) }
  expect blocker(point(45.2, 40.0), door, [clear, grazing]) == thing
  expect can_see(point(45.2, 40.0), door, [clear])
}

// The balloon seller laps the fountain in 150 seconds, and the duck its own circuit in 260.
test "the statue, the kiosk, the balloon seller and the duck are all out on the plaza" {
  (thing, seconds, at) = each(
    (Thing.statue, 0.0, point(25.0, 37.0)),
    (Thing.kiosk, 0.0, point(76.0, 38.0)),
    (Thing.balloons, 0.0, point(61.0, 30.0)),
    (Thing.balloons, 75.0, point(39.0, 30.0)),
    (Thing.duck, 13.0, point(50.0, 56.0)),
    (Thing.duck, 143.0, point(50.0, 50.0)),
  )
  obstacles = traffic.obstacles(seconds * 20.0, Flock {})
  expect blocker(doorway(door).mix(at, 1.1), door, obstacles) == thing
  expect can_see(doorway(door).mix(at, 0.9), door, obstacles.filter(it => it.thing == thing))
}

// `can_see` never asks about buildings, so it relies on the plaza's shape.
test "no building stands between a door and anyone who can see it" {
  any_door: DoorId = each(0..layout.door_count)
  for x in -3..=102 {
    for y in 0..=65 {
      at = point(F64(x) + 0.5, F64(y))
      if not can_see(at, any_door, []) { continue }
      expect [0.1, 0.5, 0.9].all(share => not layout.is_indoors(at.mix(doorway(any_door), share)))
    }
  }
}

test "nobody sees a door through the corner of an end building" {
  expect not can_see(point(-1.5, 30.0), 0, []) and not can_see(point(101.5, 30.0), 13, [])
}

test "each door can be seen from its doorstep, and not from its lobby" {
  any_door: DoorId = each(0..layout.door_count)
  expect can_see(doorway(any_door) + point(0.0, 0.1), any_door, layout.fixtures)
  expect not can_see(doorway(any_door) - point(0.0, 0.1), any_door, layout.fixtures)
}

test "a distance is the nearest whole number of centimeters" (across: i16, down: i16) {
  to = point(3.0 + F64(across) / 100.0, 7.0 + F64(down) / 100.0)
  measured = centimeters_between(point(3.0, 7.0), to)
  squared = Int(across).pow(2) + Int(down).pow(2)
  expect measured * (measured - 1) <= squared <= measured * (measured + 1)
}
