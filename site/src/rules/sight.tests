import ./traffic { Flock }
import ./units { point }

// The Grand Hotel's left door is at (45.2, 0).
const door = 6

test "a tall thing hides a door only from those who are behind it" {
  statue = [Obstacle { thing: :statue, at: point(45.2, 20.0) }]
  expect blocker(point(45.2, 40.0), door, statue) == :statue
  expect not can_see(point(47.6, 40.0), door, statue)
  expect can_see(point(48.0, 40.0), door, statue)
  expect can_see(point(45.2, 18.0), door, statue)
}

test "people can see over the fountain, but not from indoors or from the street" {
  expect can_see(point(52.0, 50.0), door, layout.fixtures)
  expect not can_see(point(6.0, 20.0), door, [])
  expect not can_see(point(50.0, 65.0), door, [])
}

test "every door is within eyesight of the far corners" (any_door: DoorId) {
  expect can_see(point(each(-1.9, 101.9), 64.0), any_door, [])
}

test "pigeons are in the way only while they fly" {
  flock = Flock { to: point(45.2, 10.0), took_off: 100 }
  at = point(45.2, 15.0)
  expect blocker(at, door, traffic.obstacles(100.0, flock)) is none
  expect blocker(at, door, traffic.obstacles(179.0, flock)) == :pigeons
  expect blocker(at, door, traffic.obstacles(180.0, flock)) is none
}

test "sight agrees with walking the line in small steps" (any_door: DoorId, x: u8, y: u8) {
  at = point(F64(x % 100), F64(y % 60))
  for fixture in layout.fixtures {
    var nearest = 1000.0
    for step in 0..=2000 {
      nearest =
        min(nearest, meters_between(at.mix(doorway(any_door), F64(step) / 2000.0), fixture.at))
    }

    expect distance_from_line(fixture.at, at, doorway(any_door)).is_near(nearest, 0.03)
  }
}
