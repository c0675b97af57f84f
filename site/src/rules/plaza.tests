import ./finish
import ./opening
import ./run
import ./units { meters_between, point }

// A plaza in which the attendant at this door has just caught the farthest eye.
pub fn after_eye_contact(seed: u32, id: DoorId) -> (Plaza, Hold) {
  var square = Plaza(seed)
  square.open(id)
  square.catch_eye(id, square.candidates(id).last() else panic("nobody is in sight"))
  :held(hold) = square.doors[id] else panic("the door isn't held")
  (square, hold)
}

fn Plaza.advance_to(edit self, tick: Int) {
  while @now < tick { @advance() }
}

fn Plaza.pick(edit self, id: DoorId, runner: PersonId?) -> run.Run {
  @apply(:catch_eye(id, runner else panic("nobody is in sight")))
  :held(hold) = @doors[id] else panic("the door isn't held")
  hold.run
}

// A plaza from which everyone is away, so that a test can bring on just the people that it needs.
// None of Plaza's claims is about bodies, errands or the flock, so a test may set those freely.
fn deserted() -> Plaza {
  var square = Plaza(1)
  for edit someone in square.people { someone.errand.back_at = 1_000_000 }
  square
}

fn Plaza.bring_on(edit self, id: PersonId, at: Point) {
  @people[id].body = Body { at }
  @people[id].errand.back_at = 0
}

// Gives someone a role by hand, to save playing up to it. Plaza's claims also cover the timetable
// and the doors that are left for strangers, so this brings those up to date, as a step would have.
fn Plaza.give_role(edit self, runner: PersonId, role: Role) {
  @people[runner].role = role
  @calm_by = @now + recovery_time
  @left_for = courtesy.share_out(@left_for, @people, @doors, @now)
}

// The Grand Hotel's left door, at (45.2, 0).
const hotel = 6

test "a door that's open for nobody starts no jog, and is shut after thirty seconds" {
  var square = Plaza(1)
  square.open(3)
  square.advance_to(599)
  expect square.waiting_door() == 3 and square.joggers() == 0
  square.advance()
  expect square.is_calm()
}

test "opening a second door shuts the first, unless it has a runner" {
  var (square, hold) = after_eye_contact(1, 2)
  square.open(3)
  square.open(4)
  square.open(2)
  expect square.waiting_door() == 4 and square.doors[3] is :shut(_, _)
  square.dismiss_attendant()
  square.dismiss_attendant()
  expect square.waiting_door() is none and square.doors[2] == :held(hold)
}

test "an eye can't be caught if it's too close, hidden or already spoken for" {
  var (square, hold) = after_eye_contact(1, 2)
  square.open(0)
  expect square.refusal(0, hold.run.runner) == :busy
  reason: Refusal = each(:too_close, :out_of_sight, :busy)
  runner =
    List.filled_by(crowd_size, id => square.refusal(0, id)).find(reason) else panic("none is")
  square.catch_eye(0, runner)
  expect square.waiting_door() == 0 and square.joggers() == 1
}

test "an attendant can pick anyone beyond ten meters, and they're listed nearest first" {
  var square = deserted()
  for id, meters in [25.0, 10.0, 50.0, 10.01] { square.bring_on(id, point(45.2, meters)) }
  square.open(hotel)
  expect square.candidates(hotel) == [3, 0, 2] and square.refusal(hotel, 1) == :too_close
}

test "the pigeons can be sent on only once they've landed" {
  var square = deserted()
  (first, second) = (point(30.0, 30.0), point(70.0, 30.0))
  square.apply(:crumbs(first))
  square.advance_to(79)
  square.apply(:crumbs(second))
  expect square.flock.to == first
  square.advance()
  square.apply(:crumbs(second))
  expect square.flock == Flock { from: first, to: second, took_off: 80 }
}

test "a pack forms along the line of sight, and the door is held until all of it is in" {
  var (square, hold) = after_eye_contact(1, 2)
  square.advance_to(60)
  pack = square.people.filter_map(someone => if someone.role is :jogging(run) {
    some(run)
  } else {
    none
  })

  expect pack.size > 5 and pack.count(run => run.is_intended) == 1
  for jog in pack {
    off_line = sight.distance_from_line(jog.from, doorway(2), hold.run.from)
    expect off_line
      < meters_between(jog.from, doorway(2)) * (if jog.wants_building { 0.2 } else { 0.075 })
  }

  last_in = pack.map(run => run.due).max() else 0
  square.advance_to(last_in + 1)
  expect square.doors[2] == :shut(last_in + 1, :everyone_in)
}

test "pigeons break the eye contact, which frees the holder and strands the pack" {
  var (square, hold) = after_eye_contact(1, 2)
  square.advance_to(30)
  square.scatter_crumbs(hold.run.from.mix(doorway(2), 0.5))
  square.advance_to(60)
  expect square.doors[2] is :shut(_, :broken(:pigeons)) and square.joggers() == 0
  expect square.people[hold.run.runner].role is :stranded(_)
}

test "pigeons in the doorway break a hold up to its runner's last stride, and not once they're in" {
  var square = deserted()
  square.bring_on(1, point(45.2, 15.0))
  square.open(hotel)
  square.catch_eye(hotel, 1)
  :held(hold) = copy square.doors[hotel] else panic("the door isn't held")
  straggler = run.Run(2, point(45.2, 50.0), hotel, 0, false, false)
  square.give_role(2, :jogging(straggler))

  is_in = each(false, true)
  square.advance_to(if is_in { hold.run.due } else { hold.run.due - 1 })
  square.flock = Flock { from: doorway(hotel), to: doorway(hotel), took_off: square.now }
  square.advance_to(straggler.due + 1)
  if is_in {
    expect square.doors[hotel] == :shut(straggler.due + 1, :everyone_in)
  } else {
    expect square.doors[hotel] == :shut(hold.run.due, :broken(:pigeons))
  }
}

test "a runner who never wanted the building waits inside, and then leaves by the door" {
  id: DoorId = each(0..door_count)
  jog = run.Run(0, point(50.0, 20.0), id, 0, each(false, true), false)
  dice = Luck { bits: each(1, 2, 3) }
  done = finish.Finish(jog, 1, dice)
  square = Plaza(1)
  var guest = Person {
    body: Body { at: doorway(id) },
    errand: walking.new_errand(dice),
    role: :finished(done),
  }

  var now = jog.due
  while done.stage(now) is :lurking | :sneaking {
    now += 1
    was_indoors = layout.is_indoors(guest.body.at)
    guest = guest.next(0, now, [], square.doors, square.left_for, [], dice)
    if was_indoors and not layout.is_indoors(guest.body.at) {
      expect now > jog.due + 110 and meters_between(guest.body.at, doorway(id)) < 0.2
    }

    if now == done.leaves - 1 {
      expect layout.is_indoors(guest.body.at) and guest.body.at == done.lobby_spot
    }
  }

  expect layout.is_on_plaza(guest.body.at)
}

test "those who wait in a lobby spread along its whole window, and not behind a door" {
  id: DoorId = each(0..door_count)
  var square = deserted()
  square.bring_on(0, doorway(id) + point(0.0, 11.0))
  square.people[0].errand.building = none
  square.open(id)
  lead = square.pick(id, 0)

  // Seven more get in on the ticks after, and none of the eight wanted the building.
  for runner in 1..8 {
    square.bring_on(runner, lead.from)
    jog = run.Run { ..lead, runner, due: lead.due + runner, is_intended: false }
    square.give_role(runner, :jogging(jog))
  }

  // Each is looked at just before the shortest wait would be over.
  var across = List<F64>()
  for runner in 0..8 {
    square.advance_to(lead.due + 109 + runner)
    expect layout.is_indoors(square.people[runner].body.at)
    across.push(square.people[runner].body.at.x)
  }

  // A door with its frame is 2.7 meters across the picture.
  across.sort_by(x => x.sort_key())
  (left, right) = (doorway(id / 2 * 2).x, doorway(id / 2 * 2 + 1).x)
  expect across.all(x => (x - left).abs() > 1.35 and (x - right).abs() > 1.35)
  expect across[0] < left + 2.0 and across[7] > right - 2.0
  for next in 1..8 { expect across[next] - across[next - 1] > 0.3 }

  // Even from its far end, they go out by the door that they came in by.
  while square.people[..8].any(someone => layout.is_indoors(someone.body.at)) {
    before = copy square.people
    square.advance()
    for runner, someone in square.people[..8] {
      has_left =
        layout.is_indoors(before[runner].body.at) and not layout.is_indoors(someone.body.at)
      expect not has_left or someone.body.is_near(doorway(id), 0.2)
    }
  }
}

test "pigeons outside a lobby don't send whoever is sneaking out through its window" {
  var square = deserted()
  var done = finish.Finish(run.Run(0, point(45.2, 20.0), hotel, 0, true, false), 1, square.dice)
  done.lobby_spot = point(49.0, -0.9)
  square.advance_to(done.leaves)
  square.bring_on(0, done.lobby_spot)
  square.give_role(0, :finished(done))
  square.advance_to(done.leaves + 2 * ticks_per_second)
  square.flock = Flock { from: point(44.5, 1.0), to: point(44.5, 1.0), took_off: square.now }
  while layout.is_indoors(square.people[0].body.at) { square.advance() }
  expect meters_between(square.people[0].body.at, doorway(hotel)) < 0.2
}

test "pigeons don't push a passer-by in through a wall" {
  var square = deserted()
  square.bring_on(0, point(50.0, 0.5))
  square.people[0].errand.via = none
  square.people[0].errand.goal = doorway(hotel)
  square.flock = Flock { from: point(48.0, 1.5), to: point(48.0, 1.5), took_off: 0 }
  while square.flock.is_flying(square.now) {
    square.advance()
    expect not layout.is_indoors(square.people[0].body.at)
  }
}

// Person 0 got in at the hotel's other door at the tick `due`, and now stands ready at this one.
fn Plaza.bring_on_finisher(edit self, centimeters: Int, due: Int) {
  jog = run.Run { ..run.Run(0, point(54.8, 20.0), hotel + 1, 0, false, true), centimeters, due }
  @bring_on(0, layout.holding_spot(hotel))
  @give_role(0, :finished(finish.Finish(jog, 1, @dice)))
}

// The doors take turns, and this tick is the hotel's.
const hotels_turn = 50 * door_count + hotel

// A deserted plaza, in which someone who jogged this far has just opened the hotel's door.
fn after_repayment(centimeters: Int) -> Plaza {
  var square = deserted()
  square.advance_to(hotels_turn - 1)
  square.bring_on_finisher(centimeters, hotels_turn - 300)
  square.advance()
  square
}

test "a finisher's runner has to beat both their own jog and the round's distance, and not tie" {
  (own, to_beat) = each((4000, 40.0), (1500, 30.0))
  var square = after_repayment(own)
  square.bring_on(1, point(45.2, to_beat))
  square.bring_on(2, point(45.2, to_beat + 0.01))
  expect square.refusal(hotel, 1) == :too_close and square.candidates(hotel) == [2]
}

test "a finisher holds a door for nobody for five seconds, and not a tick more" {
  var square = after_repayment(4000)
  square.advance_to(hotels_turn + 99)
  square.apply(:dismiss)
  square.apply(:open(0))
  expect square.doors[hotel] is :offered(_) and square.people[0].role == :holding(hotel)
  square.advance()
  expect square.doors[hotel] == :shut(hotels_turn + 100, :no_takers)
  expect square.people[0].role == :strolling
}

test "a finisher still catches someone who turns up for their last look around" {
  var square = after_repayment(4000)
  square.advance_to(hotels_turn + 97)
  square.bring_on(1, point(20.0, 55.0))
  square.advance()
  expect square.people[1].is_jogging_to(hotel)
}

test "a finisher takes a door on the last tick of their thirty seconds, and is let off at the next" {
  waited = each(599, 600)
  var square = deserted()
  square.advance_to(hotels_turn - 1)
  square.bring_on_finisher(4000, hotels_turn - waited)
  square.advance()
  if waited == 599 {
    expect square.doors[hotel].offer()?.holder == :finisher(0)
  } else {
    expect square.is_calm()
  }
}

test "a finisher makes for a free door, but never their own or one that's taken" {
  square = after_repayment(4000)
  done = finish.Finish(run.Run(1, point(45.2, 20.0), hotel, 0, true, true), 1, square.dice)
  var doors = List.filled(door_count, square.doors[hotel])
  doors[hotel] = :shut(0, :everyone_in)
  expect done.door_to_hold(doorway(hotel), doors, square.left_for, done.leaves) is none
  free = each(hotel - 1, hotel + 1)
  doors[free] = :shut(0, :no_takers)
  expect done.door_to_hold(doorway(hotel), doors, square.left_for, done.leaves) == free
}

// Someone who has just got in at this door, and never wanted the building.
fn Plaza.bring_on_guest(edit self, runner: PersonId, id: DoorId, dice: Luck, is_picked: Bool) {
  jog = run.Run { ..run.Run(runner, point(50.0, 20.0), id, 0, is_picked, false), due: @now }
  @bring_on(runner, doorway(id))
  @give_role(runner, :finished(finish.Finish(jog, 1, dice)))
}

fn Plaza.role_after_debt(edit self, runner: PersonId) -> Role {
  while @people[runner].role is :finished(_) { @advance() }
  @people[runner].role
}

test "the only finisher at the Dentist's far door holds another, when all thirteen are free" {
  var square = deserted()
  square.bring_on_guest(0, 0, Luck { bits: 0 }, each(false, true))
  expect square.role_after_debt(0) is :holding(_)
}

test "a lone finisher holds a door if one next to theirs is free, whichever others are taken" {
  set_time_limit(120s)
  left: DoorId = each(0..door_count - 1)
  (own, free) = each((left, left + 1), (left + 1, left))
  runner: PersonId = each(0..12)
  dice = Luck { bits: 1 }.mixed_with(own).mixed_with(runner)
  var square = deserted()
  square.open(own)

  // Nothing in Plaza's claims limits it to one attendant.
  for id in 0..door_count {
    if id != free and dice.chance(10 + id, 0.6) { square.doors[id] = square.doors[own] }
  }

  square.bring_on_guest(runner, own, dice, each(false, true))
  expect square.role_after_debt(runner) is :holding(_)
}

// The page's plaza, when its first move has been to click this door.
fn on_the_air(crowd: u32, id: DoorId) -> Plaza {
  var square = opening.at_first_move(crowd)
  square.apply(:open(id))
  square
}

test "in crowd 7, C. Haddad jogs 94.7 m to the Dentist and then holds another door" {
  var square = on_the_air(7, 0)
  jog = square.pick(0, square.candidates(0).last())
  expect cast.name(jog.runner) == "C. Haddad" and units.distance_text(jog.centimeters) == "94.7 m"
  square.advance_to(jog.due)
  expect (jog.due - jog.started) / ticks_per_second == 26
  expect square.role_after_debt(jog.runner) is :holding(other) and other != 0
}

// The pigeons go wherever the stranger is heading, as often as they can.
test "after one hold, a stranger who gets in waits in the lobby, walks to another door and opens it" {
  set_time_limit(5m)
  crowd: u32 = each(1, 2, 7)
  has_pigeons = each(false, true)
  var wishes = Set<Bool>()
  for id in 0..door_count {
    waiting = on_the_air(crowd, id)
    for runner in [waiting.candidates(id).first(), waiting.candidates(id).last()] {
      var square = copy waiting
      jog = square.pick(id, runner)
      while square.people[jog.runner].role is :jogging(_) { square.advance() }
      :finished(done) = copy square.people[jog.runner].role else continue
      square.advance_to(done.leaves - 1)
      expect layout.is_indoors(square.people[jog.runner].body.at)

      while square.people[jog.runner].role is :finished(_) {
        body = copy square.people[jog.runner].body
        if has_pigeons { square.apply(:crumbs(body.at + body.velocity * 30.0)) }
        square.advance()
        expect square.people[jog.runner].body.is_near(body.at, 2.5 / F64(ticks_per_second))
      }

      stranger = square.people[jog.runner]
      expect stranger.role is :holding(other)
        and other != id
        and stranger.body.is_near(layout.holding_spot(other), 1.0)
      expect square.now < jog.due + 30 * ticks_per_second
      wishes.add(jog.wants_building)
    }
  }

  expect wishes.size == 2
}

test "no door is left for a stranger who's cut off, and their pack may have it" {
  var square = on_the_air(7, 0)
  jog = square.pick(0, square.candidates(0).last())
  theirs = square.left_for.find(jog.runner) else panic("no door is left for them")
  while square.people.count(someone => someone.role is :finished(_)) < 10 { square.advance() }
  square.apply(:crumbs(doorway(0).mix(jog.position(square.now), 0.35)))
  while square.doors[0] is :held(_) { square.advance() }
  expect square.doors[0] is :shut(_, :broken(:pigeons))
  expect square.people[jog.runner].role is :stranded(_)
  expect square.left_for.all(stranger => stranger is none)

  while square.doors[theirs] is :shut(_, _) and not square.is_calm() { square.advance() }
  expect square.doors[theirs].offer()?.holder is some(:finisher(holder)) and holder != jog.runner
}

test "the viewer can open the doors on both sides of a stranger's, and those holds run their course" {
  set_time_limit(120s)
  first: DoorId = each(1..door_count - 1)
  var square = on_the_air(7, first)
  _ = square.pick(first, square.candidates(first).last())
  var holds = List<run.Run>()
  for id in [first - 1, first + 1] {
    square.leave_alone(ticks_per_second)
    square.apply(:open(id))
    expect square.waiting_door() == id
    holds.push(square.pick(id, square.candidates(id).last()))
  }

  while not holds.is_empty() {
    square.advance()
    for jog in holds {
      expect (square.doors[jog.door] is :held(hold) and hold.run == jog)
        or square.doors[jog.door] is :shut(_, :everyone_in | :broken(_))
    }

    holds.retain(jog => square.doors[jog.door] is :held(_))
  }
}

test "a stranger who'll be in sooner gets the one door in their reach, and the later one gets another" {
  var square = deserted()
  for id, at in [point(60.0, 8.0), point(14.0, 27.0)] {
    square.bring_on(id, at)
    square.people[id].errand.building = none
    square.open(1 - id)
    _ = square.pick(1 - id, id)
    expect square.left_for[2] == id
  }

  for id in [1, 0] {
    while square.people[id].role is :jogging(_) { square.advance() }
    expect square.role_after_debt(id) is :holding(_)
  }
}

test "in a busy game, strangers walk to their doors, and none is let off beside one that's free" {
  set_time_limit(120s)
  var square = Plaza(each(1, 2, 3, 4, 5, 6, 160)), waiting = List<run.Run>(), turns = 0
  for tick in 0..6000 {
    dice = square.dice.mixed_with(-tick)
    if dice.chance(0, 0.03) { square.apply(:open(dice.below(1, door_count))) }
    if dice.chance(2, 0.1) and square.waiting_door() is some(id) {
      found = square.candidates(id)
      if not found.is_empty() { waiting.push(square.pick(id, dice.pick(3, found))) }
    }

    square.advance()
    for jog in waiting {
      stranger = square.people[jog.runner]
      if stranger.role is :holding(id) {
        expect stranger.body.is_near(layout.holding_spot(id), 1.0)
        turns += 1
      }

      if stranger.role is not :finished(_) { continue }
      expect layout.fixture_at(stranger.body.at) is none

      // Any door that they could walk to, at two meters a second, is left for them or for another.
      seconds = F64(min(jog.due + 600 - square.now, 200)) / 20.0
      from = if layout.is_indoors(stranger.body.at) { doorway(jog.door) } else { stranger.body.at }
      for id, state in square.doors {
        is_free = id != jog.door and state is :shut(_, _) and square.left_for[id] is none
        if is_free and meters_between(from, layout.holding_spot(id)) < 2.0 * seconds {
          expect square.left_for.has(jog.runner)
        }
      }
    }

    waiting.retain(jog => square.people[jog.runner].role is :jogging(_) | :finished(_))
    for stranger in square.left_for {
      expect stranger is none or waiting.any(jog => stranger == jog.runner)
    }
  }

  expect turns > 10
}

// The distances are measured from where the bodies stood, and not read from the runs.
test "finishers hold another door for somebody farther off, while the viewer opens more" {
  set_time_limit(120s)
  seed: u32 = each(1, 2, 3)
  var square = Plaza(seed), last_jogs = Map<Int, (Int, F64)>(), passed_on = 0
  for tick in 0..3000 {
    if tick % 150 == 0 { square.apply(:open(tick / 150 * 5 % door_count)) }
    before = copy square
    if tick % 150 == 40 and square.waiting_door() is some(id) {
      found = square.candidates(id)
      if not found.is_empty() { square.apply(:catch_eye(id, found[tick % found.size])) }
    } else {
      square.apply(:tick)
    }

    for runner, someone in square.people {
      :jogging(jog) = someone.role else continue
      if before.people[runner].role is :jogging(_) { continue }
      meters = meters_between(someone.body.at, doorway(jog.door))
      last_jogs[runner] = (jog.door, meters)
      if before.doors[jog.door] is :offered(offer) and offer.holder is :finisher(holder) {
        (own_door, own_meters) = last_jogs.get(holder) else panic("the holder never jogged")
        expect jog.door != own_door and meters > own_meters
        passed_on += 1
      }
    }
  }

  expect passed_on > 5
}

// This watches the bodies, as a spectator would, and takes nothing on trust from the roles.
test "from any door, the jogging spreads outward and then dies down" {
  set_time_limit(120s)
  first: DoorId = each(0, 2, 5, 7, 10, 13)
  var (square, _) = after_eye_contact(u32(first), first)
  var last_jogs = Map<Int, run.Run>()
  while not square.is_calm() {
    before = copy square.people
    square.advance()
    expect square.now < 6 * 60 * ticks_per_second

    for id, someone in square.people {
      speed = meters_between(before[id].body.at, someone.body.at) * 20.0
      expect speed < 4.9
      if someone.role is :finished(done) { last_jogs[id] = done.run }
      if speed > 2.5 { expect before[id].role is :jogging(_) }
    }

    for id, state in square.doors {
      :held(hold) = state else continue
      :finisher(holder) = hold.offer.holder else continue
      own = last_jogs.get(holder) else panic("the holder never finished")
      expect own.door != id and hold.run.centimeters > own.centimeters
      expect square.people[holder].body.is_near(doorway(id), 5.5)
    }
  }
}

test "nobody goes in or out except by a door, wherever the pigeons fly, whistle or no whistle" {
  set_time_limit(120s)
  id: DoorId = each(0..door_count)
  whistle_at: Int? = each(none, 15 * ticks_per_second)
  var (square, _) = after_eye_contact(1, id)
  doorways = List.filled_by(door_count, it => doorway(it))
  square.advance_to(10 * ticks_per_second)
  while square.now < 40 * ticks_per_second {
    dice = square.dice.mixed_with(square.now)
    offset = point(dice.between(0, -6.0, 6.0), dice.between(1, 0.0, 4.0))
    square.apply(:crumbs(doorway(id) + offset))
    if whistle_at == square.now { square.apply(:whistle) }
    before = copy square.people
    square.advance()
    for at, someone in square.people {
      if layout.is_indoors(someone.body.at) == layout.is_indoors(before[at].body.at) { continue }
      expect doorways.any(it => someone.body.is_near(it, 0.6))
    }
  }
}

test "one long hold gets a good part of the plaza jogging" {
  var (square, _) = after_eye_contact(1, 2)
  var has_jogged = Set<Int>(), rounds = Set<Int>()
  while not square.is_calm() {
    square.advance()
    for id, someone in square.people {
      if someone.role is :jogging(_) { has_jogged.add(id) }
    }

    for state in square.doors {
      if state is :held(hold) { rounds.add(hold.offer.round) }
    }
  }

  expect has_jogged.size > 150 and rounds.size == 4
}

type Meddling = List<(DoorId, PersonId, u8)> where it.size <= 20

test "the plaza recovers from many doors held at once" (seed: u32, meddling: Meddling) {
  set_time_limit(120s)
  var square = Plaza(seed)
  for (id, runner, pause) in meddling {
    square.apply(:open(id))
    square.apply(:catch_eye(id, runner))
    if pause % 5 == 1 { square.apply(:crumbs(square.people[runner].body.at)) }
    square.leave_alone(pause)
  }

  square.leave_alone(342 * ticks_per_second)
  expect square.is_calm()
  expect square.people.all(
    someone => someone.body.at.is_finite() and not layout.is_indoors(someone.body.at)
  )
  expect square.people.count(someone => someone.is_available(square.now)) > 230
}

test "every spill that's counted is on the ground, until it's swept up" {
  var (square, _) = after_eye_contact(1, 2)
  square.advance_to(200)
  spills = square.people.sum(someone => match someone.role {
    :jogging(jog) => jog.spills(200)
    :finished(done) => done.run.spills(200)
    else => 0
  })

  expect spills > 10 and square.litter.size == spills
  square.leave_alone(8000)
  expect square.litter.is_empty()
}

test "the whistle shuts a finisher's door and lets off whoever owes one, but an attendant stays" {
  var square = on_the_air(7, 9)
  stranger = square.pick(9, square.candidates(9).last()).runner
  while not square.doors.any(state => state is :offered(_)) { square.advance() }
  id = square.doors.find_where(state => state is :offered(_)) else panic("no door is open")
  holder = square.people.find_where(it => it.role == :holding(id)) else panic("nobody has it")
  square.apply(:open(2))
  attendant = copy square.doors[2]
  expect square.left_for.has(stranger) and square.people[stranger].role is :finished(_)

  square.apply(:whistle)
  expect square.doors[id] == :shut(square.now, :no_takers) and square.doors[2] == attendant
  expect square.people[holder].role == :strolling and square.people[stranger].role is :excused(_)
  expect square.left_for.all(left => left is none)

  next = square.pick(2, square.candidates(2).first()).runner
  expect square.left_for.has(next)
  while square.people[next].role is :jogging(_) { square.advance() }
  expect square.role_after_debt(next) is :holding(_)
}

// The same game is played without the whistle, until the first finisher is out of the lobby.
test "a whistled hold runs its course, and its pack waits inside as ever, but no door follows" {
  var plain = on_the_air(7, 0)
  jog = plain.pick(0, plain.candidates(0).last())
  plain.leave_alone(each(0, 30, 100))
  var square = copy plain
  square.apply(:whistle)
  expect square.left_for.all(stranger => stranger is none)

  while not plain.people.any(it => it.role.visit()?.stage(plain.now + 1) == :obliged) {
    plain.advance()
    square.advance()
    expect square.people.map(it => it.body.at) == plain.people.map(it => it.body.at)
    expect square.litter == plain.litter
  }

  expect square.people.count(someone => someone.role is :excused(_)) > 10
  square.advance_to(jog.due)
  expect square.doors[0] is :held(_) and square.people[jog.runner].role is :excused(_)
  while not square.is_calm() {
    square.advance()
    expect square.doors[1..].all(state => state is :shut(_, _))
  }

  expect square.doors[0] is :shut(_, :everyone_in)
}

test "after the whistle, each in a lobby comes out by its door, on the tick that they would have" {
  set_time_limit(120s)
  id: DoorId = each(0..door_count)
  var (plain, _) = after_eye_contact(2, id)
  while plain.doors[id] is :held(_) { plain.advance() }
  var square = copy plain
  square.apply(:whistle)

  var inside = plain.people
    .filter(someone => layout.is_indoors(someone.body.at))
    .filter_map(someone => someone.role.visit()?.run)
  expect not inside.is_empty() or plain.doors[id] is :shut(_, :broken(_))
  while not inside.is_empty() {
    plain.advance()
    square.advance()
    for jog in inside {
      body = square.people[jog.runner].body
      expect layout.is_indoors(body.at) == layout.is_indoors(plain.people[jog.runner].body.at)
      expect layout.is_indoors(body.at) or body.is_near(doorway(jog.door), 0.6)
    }

    inside.retain(jog => layout.is_indoors(square.people[jog.runner].body.at))
  }
}
