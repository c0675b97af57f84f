import ../rules/units { centimeters_between, point }
import ./helpers { false_start, opening_heat, play_out }
import ./records { Category }
import ./replay { Replay }
import ./tape { Playback }

test "every tick of every replay is the plaza as it was, whatever the viewer did meanwhile" {
  var covered = opening_heat(3, 2)
  var history: List<Plaza> = [covered.plaza()]
  for tick in 1..=1500 {
    covered.apply(:tick)
    history.push(covered.plaza())
    if tick % 170 == 0 { covered.apply(:crumbs(point(F64(tick % 60) + 20.0, 25.0))) }
    if tick % 230 == 0 { covered.apply(:open(tick % 14)) }
  }

  expect covered.results.size > 5
  for filed in covered.results {
    var playback = Playback(filed.tape.value)
    while not playback.is_over() {
      playback.play_to(playback.plaza.now + 1)
      expect playback.plaza == history[playback.plaza.now]
    }

    expect playback.plaza.now == filed.race.clock + 1
  }
}

test "each result lists who really set off, how far from the door, and who really got there" {
  var covered = opening_heat(1, 3)
  play_out(edit covered)
  expect covered.races.is_empty() and covered.results.size == covered.race_count
  expect covered.results.any(filed => filed.race.ending is some(:broken(_)))

  for filed in covered.results {
    id = filed.race.hold.run.door
    var playback = Playback(filed.tape.value)
    var starts = Map<Int, Int>(), arrivals = Map<Int, Int>()
    while not playback.is_over() {
      for runner, someone in playback.plaza.people {
        left = centimeters_between(someone.body.at, layout.doorway(id))
        if someone.is_jogging_to(id) and not starts.has(runner) { starts[runner] = left }
        if starts.has(runner) and left == 0 and not arrivals.has(runner) {
          arrivals[runner] = playback.plaza.now
        }
      }

      playback.play_to(playback.plaza.now + 1)
    }

    expect filed.race.lanes.size == starts.size
    expect Map.of(filed.race.lanes, lane => (Int(lane.runner), lane.centimeters)) == starts
    expect Map.of(filed.race.finishers(), lane => (Int(lane.runner), lane.due)) == arrivals
  }
}

test "past 100 results the oldest row goes, and a record that it set still stands and replays" {
  set_time_limit(120s)
  var covered = opening_heat(2, 1), at_the_end = Map<Int, Plaza>()
  while not covered.plaza().is_calm() {
    covered.apply(:tick)
    for filed in covered.results[at_the_end.size..] {
      at_the_end[filed.race.number] = covered.plaza()
    }
  }

  var every_race = covered.results.map(filed => copy filed.race)
  for count in 0..100 {
    false_start(edit covered, count % door_count)
    every_race.push(covered.race(covered.race_count) else panic("it wasn't filed"))
    expect covered.results.map(filed => copy filed.race)
      == every_race[max(every_race.size - 100, 0)..]
  }

  for category in Category.all {
    top = every_race.map(ended => category.mark(ended).value).max()
    expect covered.records.best.get(category)?.race
      == every_race.first_where(ended => category.mark(ended).value == top)
  }

  record = covered.records.best.get(:longest_jog) else panic("the record was lost")
  expect covered.race(record.race.number) is none
  var showing = Replay(record)
  expect showing.plaza().now == record.race.hold.run.started
  while not showing.is_over() { showing.pass(0.25) }
  expect showing.standings() == record.race
  expect at_the_end.get(record.race.number) == showing.plaza()
}

test "a replay has the whistle that was blown during its hold" {
  var covered = opening_heat(1, 2)
  for _ in 0..200 { covered.apply(:tick) }
  covered.apply(:whistle)
  while covered.results.is_empty() { covered.apply(:tick) }
  var showing = Replay(covered.results[0])
  while not showing.is_over() { showing.pass(0.25) }
  expect showing.plaza() == covered.plaza() and covered.results[0].race.ending == :everyone_in
}
