import ../rules/cast { PersonId }
import ../rules/layout { door_count, doorway }
import ../rules/luck { Luck }
import ../rules/plaza { Step }
import ../rules/units { ticks_per_second }
import ./chain { Figures }
import ./coverage { Coverage }
import ./helpers {
  crowd_seven, false_start, museum_game, opening_heat, page_game, play_for, play_out, start_hold,
}

fn latest(covered: Coverage) -> Chain {
  covered.chains.archive.kept.values().last() else panic("no chain is over")
}

test "crowd 7's chain ends at 166 seconds, after 29 holds in four rounds" {
  var covered = crowd_seven()
  expect covered.chains.running.map(chain => chain.figures(covered.races))
    == [Figures { holds: 1, jogs: 1 }]
  started = covered.plaza().now
  while not covered.chains.running.is_empty() { covered.apply(:tick) }
  expect (covered.plaza().now - started + 10) / ticks_per_second == 166

  chain = latest(covered)
  expect chain.figures()
    == Figures { holds: 29, jogs: 649, centimeters: 2_817_998, wrong_buildings: 526 }
  most = chain.most_put_upon() else panic("nobody is put upon")
  expect cast.name(most.person) == "S. Kaur" and units.distance_text(most.centimeters) == "213.3 m"
  expect covered.chains.archive.best() == chain

  races = chain.races()
  expect List.filled_by(4, round => races.count(it => it.hold.offer.round == round))
    == [1, 6, 14, 8]
  expect [1, 7, 19].map(cause => races.filter(it => it.origin.cause == cause).map(it => it.number))
    == [[2, 3, 4, 5, 6, 7], [16, 18], []]
  expect races[6].holder_name() == "C. Haddad" and races[6].runner_name() == "O. Lovejoy"
  expect Chain { number: 1 }.figures([races[18]]) == Figures { holds: 1, jogs: 11 }
}

test "a door opened for nobody begins no chain, and one that's cut off ends as the door shuts" {
  var covered = Coverage(Plaza(1))
  for step in [Step.open(6), :tick, :dismiss, :open(3)] { covered.apply(step) }
  play_out(edit covered)
  expect covered.chains.chain_count == 0 and covered.chains.listed().is_empty()

  start_hold(edit covered, 6)
  covered.apply(:crumbs(doorway(6)))
  while covered.plaza().doors[6] is :held(_) {
    expect covered.chains.running.size == 1
    covered.apply(:tick)
  }

  expect covered.chains.running.is_empty() and not covered.plaza().is_calm()
  expect latest(covered).figures() == Figures { holds: 1, jogs: covered.results[0].race.lanes.size }
  expect latest(covered).most_put_upon() is none and covered.chains.archive.best() is none
}

test "two chains that share their runners add up to the results" {
  var covered = crowd_seven()
  play_for(edit covered, 10)
  start_hold(edit covered, 13)
  play_out(edit covered)
  chains = covered.chains.archive.kept.values()
  expect chains.size == 2 and chains.sum(it => it.figures().holds) == covered.results.size
  expect chains.sum(it => it.figures().jogs) == covered.results.sum(it => it.race.lanes.size)

  holders = chains.map(it => Set.of(it.races().flat_map(race => copy race.origin.holders)))
  runners =
    chains.map(it => Set.of(it.races().flat_map(race => race.lanes.map(lane => lane.runner))))
  expect holders[0].any(id => runners[1].has(id)) and holders[1].any(id => runners[0].has(id))
}

test "the best chain keeps its tapes when it has left both the results and the latest five" {
  set_time_limit(120s)
  var covered = opening_heat(2, 1)
  play_out(edit covered)
  best = latest(covered)
  for count in 0..101 { false_start(edit covered, count % door_count) }
  start_hold(edit covered, 6)
  expect covered.chains.listed() == [103, 102, 101, 100, 99, 98, 1]
  expect covered.chains.find(1) == best and covered.race(1) is none
  expect covered.chains.find(97) is none
}

fn card(covered: Coverage) -> Text {
  summary = covered.chains.full_time else return ""
  most = summary.most_put_upon else panic("nobody is put upon")
  state = if summary.is_whistled { "whistled" } else { "played out" }
  "{summary.chain} {state}: {summary.figures.texts().join(", ")}; {cast.name(most.person)}, {units.distance_text(most.centimeters)}"
}

test "a whistle at 146 seconds shuts crowd 7's last five doors, and ends its chain as the best" {
  var covered = crowd_seven()
  play_for(edit covered, 146)
  expect covered.plaza().joggers() == 0 and covered.chains.can_whistle()
  expect covered.plaza().people.count(someone => someone.role is :finished(_)) == 101
  expect covered.plaza().doors.count(state => state is :offered(_)) == 5

  covered.apply(:whistle)
  expect covered.plaza().doors.all(state => state is :shut(_, _))
  expect card(covered)
    == "1 whistled: 29 holds, 649 jogs, 28.17 km, 526 wrong buildings; S. Kaur, 213.3 m"
  expect covered.chains.archive.best()?.number == 1 and not covered.chains.can_whistle()
}

test "a whistled chain doesn't wait for those in the lobby, and its stranger opens no door" {
  var covered = museum_game()
  stranger = covered.results[0].race.hold.run.runner
  covered.apply(:whistle)
  expect cast.name(stranger) == "B. Novak"
  expect card(covered)
    == "1 whistled: 1 hold, 28 jogs, 1.57 km, 27 wrong buildings; H. Pickering, 83.8 m"
  expect covered.plaza().people.any(it => it.role.visit()?.stage(covered.plaza().now) == :lurking)

  ended = latest(covered)
  for _ in 0..60 * ticks_per_second {
    covered.apply(:tick)
    expect covered.plaza().doors.all(state => state is :shut(_, _))
  }

  expect covered.chains.archive.kept.values() == [ended]
    and covered.results.size == 1
    and covered.plaza().is_calm()
}

test "without the whistle, the Spoon Museum's chain goes on for 180 seconds" {
  var covered = museum_game()
  started = covered.results[0].race.hold.run.started
  while not covered.chains.running.is_empty() { covered.apply(:tick) }
  expect (covered.plaza().now - started + 10) / ticks_per_second == 180
  expect card(covered)
    .starts_with("1 played out: 39 holds, 653 jogs, 26.91 km, 524 wrong buildings")
}

test "one whistle ends two chains in order, so the second has the first's distance to beat" {
  var covered = crowd_seven()
  play_for(edit covered, 10)
  start_hold(edit covered, 12)
  play_for(edit covered, 128)
  expect covered.plaza().joggers() == 0 and covered.chains.running.size == 2

  covered.apply(:whistle)
  expect covered.chains.archive.kept.values()
      .map(it => (it.number, it.figures().holds, it.figures().texts()[2]))
    == [(1, 24, "20.12 km"), (2, 15, "9.64 km")]
  expect covered.chains.whistled == Set.of([1, 2])
  expect covered.chains.archive.best()?.number == 1 and card(covered).starts_with("2 whistled")
  expect chain.kilometers_text(covered.chains.full_time?.to_beat else 0) == "20.12 km"
}

test "a chain that's whistled mid-race ends as its door shuts, and one begun on that tick goes on" {
  var covered = crowd_seven()
  play_for(edit covered, 5)
  covered.apply(:whistle)
  expect covered.chains.is_running(1) and not covered.chains.can_whistle()
  start_hold(edit covered, 13)
  expect covered.chains.can_whistle()
  while covered.plaza().doors[0] is :held(_) {
    expect covered.chains.is_running(1)
    covered.apply(:tick)
  }

  expect card(covered).starts_with("1 whistled: 1 hold, 44 jogs")
  haddad = latest(covered).results[0].race.hold.run.runner
  expect covered.chains.diary.pages[haddad].map(jog => jog.outcome) == [:got_in]
  play_out(edit covered)
  expect card(covered).starts_with("2 played out") and latest(covered).results.size > 1
}

// A slow model of the rules in README.md. It sees only the plaza, and hands a token along from the
// attendant's door to each jogger, and from each finisher to the door that they open.
data Token { chain: Int, hold: Int }

data Model {
  at_door: Map<Int, Token> = Map(),
  carried: Map<Int, Token> = Map(),
  figures: Map<Int, Figures> = Map(),
  causes: Map<Int, Int?> = Map(),
  distances: Map<(Int, Int), Int> = Map(),
  whistled: Set<Int> = Set(),
}

// Only those who are still jogging, and the doors that they're jogging to, keep their tokens.
fn Model.whistle(edit self, before: Plaza) {
  for number, _ in @figures {
    if @is_running(number) { @whistled.add(number) }
  }

  @at_door.retain((id, _) => before.doors[id] is :held(_))
  @carried.retain((id, _) => before.people[id].role is :jogging(_))
}

fn Model.see(edit self, before: Plaza, after: Plaza) {
  for id, state in after.doors {
    if state is :shut(_, _) { _ = @at_door.swap_remove(id) }
    if state is :offered(offer) and offer.holder is :finisher(holder) and not @at_door.has(id) {
      @at_door[id] = @carried.get(holder) else panic("they owed nothing")
    }

    if state is :held(_) and before.doors[id] is not :held(_) {
      token = Token {
        chain: @at_door.get(id)?.chain else @figures.size + 1,
        hold: @causes.size + 1,
      }

      expect not @whistled.has(token.chain)
      @causes[token.hold] = @at_door.get(id)?.hold
      @at_door[id] = token
      @figures.get_or_insert(token.chain, Figures {}).holds += 1
    }
  }

  for id, someone in after.people {
    match (before.people[id].role, someone.role) {
      (:jogging(_), :jogging(_)) | (:finished(_), :finished(_)) => {}
      (_, :jogging(run)) => {
        token = @at_door.get(run.door) else panic("the door isn't held")
        @carried[id] = token
        @figures.get_or_insert(token.chain, Figures {}).jogs += 1
      }
      (:jogging(run), :finished(_) | :excused(_)) => {
        chain = @carried.get(id)?.chain else panic("they never set off")
        edit totals = @figures.get_or_insert(chain, Figures {})
        totals.centimeters += run.centimeters
        if not run.wants_building { totals.wrong_buildings += 1 }
        @distances.get_or_insert((chain, id), 0) += run.centimeters
        if @whistled.has(chain) { _ = @carried.swap_remove(id) }
      }
      else => _ = @carried.swap_remove(id)
    }
  }
}

fn Model.is_running(self, chain: Int) -> Bool {
  @at_door.any((_, token) => token.chain == chain)
    or @carried.any((_, token) => token.chain == chain)
}

// Now and then for two minutes, the viewer opens a door, picks a stranger, gives up or meddles.
fn viewers_move(square: Plaza, dice: Luck) -> Step {
  if square.now > 120 * ticks_per_second or not dice.chance(0, 0.03) { return :tick }
  if square.waiting_door() is some(id) {
    found = square.candidates(id)
    return if found.is_empty() or dice.chance(1, 0.2) {
      :dismiss
    } else {
      :catch_eye(id, dice.pick(2, found))
    }
  }

  id: layout.DoorId = dice.below(3, door_count)
  if dice.chance(4, 0.5) { :open(id) } else { :crumbs(doorway(id) + units.point(0.0, 2.0)) }
}

test "in a busy game, the chains agree with a slow model after every step" {
  set_time_limit(5m)
  seed = each(1, 2, 3, 4)
  whistle_odds = each(0.0, 0.0015)
  var covered = Coverage(Plaza(u32(seed)))
  var model = Model {}
  var ended = List<Chain>()
  var most_at_once = 0, ended_by_latest_hold = 0
  for turn in 0..7000 {
    before = copy covered.plaza()
    dice = Luck { bits: u32(seed) }.mixed_with(turn)
    step = if dice.chance(5, whistle_odds) { Step.whistle } else { viewers_move(before, dice) }
    if step is :whistle { model.whistle(before) }
    if step is :catch_eye(_, _) { ended_by_latest_hold = ended.size }
    was_running = covered.chains.running.map(it => it.number)
    covered.apply(step)
    model.see(before, covered.plaza())
    expect every id, someone in covered.plaza().people {
      (someone.role is :jogging(_) | :finished(_)) == model.carried.has(id)
    }

    running = covered.chains.running
    most_at_once = max(most_at_once, running.size)
    expect running.map(it => it.number) == model.figures.keys().filter(it => model.is_running(it))
    expect running.all(it => it.figures(covered.races) == model.figures.get(it.number))
    expect covered.chains.whistled == model.whistled
    expect covered.races.all(it => model.causes.get(it.number) == some(it.origin.cause))
    for number in was_running.filter(it => not model.is_running(it)) {
      ended.push(covered.chains.find(number) else panic("it was never seen to end"))
    }

    var listed = Set.of(running.map(it => it.number))
    if covered.chains.archive.best() is some(best) { listed.add(best.number) }
    for at, chain in ended {
      is_just_whistled = at >= ended_by_latest_hold and model.whistled.has(chain.number)
      if at >= ended.size - 5 or is_just_whistled { listed.add(chain.number) }
    }

    expect covered.chains.listed().size == listed.size
      and covered.chains.listed().all(number => listed.has(number))
  }

  expect most_at_once > 3 and covered.plaza().is_calm() and ended.size == model.figures.size
  expect model.whistled.is_empty() == (whistle_odds == 0.0)
  kept = covered.chains.archive.kept.values()
  expect kept[kept.size - 5..] == ended[ended.size - 5..]
  top = model.figures.values().map(it => it.centimeters).max()
  expect covered.chains.archive.best() == ended.first_where(it => it.figures().centimeters == top)
  for chain in ended {
    expect chain.figures() == model.figures.get(chain.number)
    most = model.distances.filter((whose, _) => whose.0 == chain.number).values().max()
    expect chain.most_put_upon()?.centimeters == most
    if chain.most_put_upon() is some(share) {
      expect model.distances.get((chain.number, share.person)) == most
    }
  }
}
