import ./helpers { opening_heat }

test "the viewer's race is seen through to its end, and the director stands down with the plaza" {
  var covered = opening_heat(1, 2), gallery = Director {}, shown = Set<Int>()
  gallery.follow(covered)
  while not covered.plaza().is_calm() {
    if covered.races.any(running => running.number == 1) {
      expect gallery.featured == covered.race(1)
        and gallery.subject == covered.races[0].hold.run.runner
    }

    expect covered.races.is_empty() or gallery.featured is not none
    if gallery.featured is some(featured) { shown.add(featured.number) }
    covered.apply(:tick)
    gallery.follow(covered)
  }

  for _ in 0..lingering_time { covered.apply(:tick) }
  gallery.follow(covered)
  expect shown.size > 3 and gallery == Director {}
}
