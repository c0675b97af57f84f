import ./helpers { crowd_seven, opening_heat, play_for, seven_chains, start_hold }

test "the viewer's race is seen through to its end, and the director stands down with the plaza" {
  var covered = opening_heat(1, 2), gallery = Director {}, shown = Set<Int>()
  gallery.follow(covered)
  while not covered.plaza().is_calm() {
    if covered.races.any(running => running.number == 1) {
      expect gallery.featured == covered.race(1)
        and gallery.subject == covered.races[0].hold.run.runner
    }

    expect covered.races.is_empty() or gallery.featured is not none
    if gallery.featured is some(featured) { shown.add(featured.number) }
    covered.apply(:tick)
    gallery.follow(covered)
  }

  for _ in 0..lingering_time { covered.apply(:tick) }
  gallery.follow(covered)
  expect shown.size > 3 and gallery == Director {}
}

test "the director's shot has the door and the whole pack in it" {
  id: layout.DoorId = each(0, 4, 7, 13)
  var covered = opening_heat(2, id), gallery = Director {}
  while covered.race(1) is some(first) and first.ending is none {
    gallery.follow(covered)
    lens = camera.Lens { shot: gallery.shot(covered), width: 1040.0, height: 520.0 }
    expect lens.shows(camera.on_stage(layout.doorway(id)), 0.0)
    for someone in covered.plaza().people {
      expect not someone.is_jogging_to(id) or lens.shows(camera.on_stage(someone.body.at), 0.0)
    }

    covered.apply(:tick)
  }
}

test "the tally is for the featured hold's chain while that runs, or else the newest running one" {
  var covered = crowd_seven()
  start_hold(edit covered, 12)

  // Those two get far enough that the pigeons can't end them.
  helpers.play_for(edit covered, 27)
  start_hold(edit covered, 6)
  expect covered.chains.running.size == 3
  expect Director { featured: covered.race(1) }.tallied(covered) == 1
  expect Director {}.tallied(covered) == 3

  covered.apply(:crumbs(layout.doorway(6)))
  while covered.chains.is_running(3) { covered.apply(:tick) }
  expect Director { featured: covered.race(3) }.tallied(covered) == 2
  helpers.play_out(edit covered)
  expect Director { featured: covered.race(1) }.tallied(covered) is none
}

test "a stranger is tagged and in the shot just while they look for a runner, unless another is followed" {
  var covered = crowd_seven(), gallery = Director {}, ticks_tagged = 0
  haddad = covered.races[0].hold.run.runner
  for _ in 0..60 * ticks_per_second {
    covered.apply(:tick)
    gallery.follow(covered)
    square = covered.plaza()
    is_looking = square.people[haddad].role is :holding(id) and square.doors[id] is :offered(_)
    expect tagged(square, none) == if is_looking { [haddad] } else { [] }
    expect tagged(square, 5) == [5]
    if is_looking { ticks_tagged += 1 }

    for id in tagged(square, none) + [haddad, 5] {
      lens = camera.Lens { shot: gallery.shot(covered, named: [id]), width: 1040.0, height: 520.0 }
      expect lens.shows(camera.on_stage(square.people[id].body.at), 0.0)
    }
  }

  expect ticks_tagged > ticks_per_second
}

test "a chain that ends just before the whistle keeps its automatic replay, even off the list" {
  var covered = seven_chains()
  play_for(edit covered, 27)

  // The pigeons cut off an eighth chain, once its runner has tried the wave.
  covered.apply(:open(7))
  covered.apply(:catch_eye(7, covered.plaza().candidates(7)[0]))
  while not covered.races.any(race => race.origin.chain == 8 and race.has_failed_wave()) {
    covered.apply(:tick)
  }

  covered.apply(:crumbs(layout.doorway(7)))
  while covered.chains.is_running(8) { covered.apply(:tick) }
  covered.apply(:whistle)
  expect not covered.chains.listed().has(8)

  var replayed = List<Int>()
  for _ in 0..3 * ticks_per_second {
    covered.apply(:tick)
    if automatic_replay(covered) is some(filed) { replayed.push(filed.race.origin.chain) }
  }

  expect replayed == [8]
}
