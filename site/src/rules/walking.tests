import ./traffic { Flock }

test "a walker finishes an errand at a walk, outdoors and with dry feet" (bits: u32) {
  dice = Luck { bits }
  var body = Body { at: open_spot(dice.mixed_with(9)) }, errand = new_errand(dice), now = 0
  while not errand.is_away(now) {
    now += 1
    stroll(
      edit body,
      edit errand,
      1.5,
      now,
      traffic.obstacles(F64(now), Flock {}),
      dice.mixed_with(now),
    )
    expect layout.fixture_at(body.at) is none and not layout.is_indoors(body.at)
    expect body.velocity.length() < 0.076
    expect now < 180 * ticks_per_second
  }
}

test "someone who is headed for the middle of the fountain still gets around it" {
  var body = Body { at: point(50.0, 45.0) }
  for _ in 0..600 { body = body.walked(point(50.0, 15.0), 1.5, layout.fixtures) }
  expect body.at == point(50.0, 15.0)
}
