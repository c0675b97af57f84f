import ./units { point }

// Person 4 has a coffee. This is 30 m in 150 ticks, and 48 more for the wave.
const with_coffee = Run {
  runner: 4,
  door: 6,
  from: point(45.2, 30.0),
  centimeters: 3000,
  started: 100,
  due: 298,
  is_intended: true,
  wants_building: false,
}

test "the intended runner stops a third of the way there, waves, is overruled and goes on" {
  expect [150, 151, 173, 174, 197, 198].map(now => with_coffee.leg(now))
    == [:jogging, :waving, :waving, :overruled, :overruled, :jogging]
  expect [100, 150, 198, 199, 298, 400].map(now => with_coffee.centimeters_left(now))
    == [3000, 2000, 2000, 1980, 0, 0]
  expect with_coffee.position(180).y.is_near(20.0, 0.001)
}

test "embarrassment adds up the watching, the spills, the wave and the truth" {
  at_start = 14 + cast.shyness(4)
  expect with_coffee.embarrassment(100) == at_start
  expect with_coffee.spills(298) == 6
  expect with_coffee.embarrassment(each(298, 900)) == at_start + 19 + 6 + 24

  mistaken = Run { ..with_coffee, is_intended: false, due: 250 }
  expect mistaken.embarrassment(249) == at_start + 14 + 6
  expect mistaken.embarrassment(250) == at_start + 15 + 6 + 15
}

test "a run goes from its start to the door with no jumps" (
  runner: PersonId,
  door: DoorId,
  is_intended: Bool,
) {
  from = point(10.0, 55.0)
  jog = Run(runner, from, door, 7, is_intended, false)
  expect units.meters_between(jog.position(7), from) < 0.001
  expect jog.position(jog.due) == doorway(door)
  for now in 7..jog.due {
    expect units.meters_between(jog.position(now), jog.position(now + 1)) < 0.241
  }
}
