import ../rules/cast
import ./helpers { hotel_race, opening_heat, with_blank_tape }

test "a replay slows down for the wave and the finish, and shows the scoreboard as it stood" {
  var covered = opening_heat(1, 2), boards = List<Race>()
  while covered.race(1) is some(first) {
    boards.push(first)
    if first.ending is not none { break }
    covered.apply(:tick)
  }

  var showing = Replay(covered.results.last() else panic("the race wasn't filed"))
  var frames = Map<Segment, Int>()
  while not showing.is_over() {
    expect showing.standings() == boards[showing.plaza().now]
    if showing.race.hold.run.leg(showing.plaza().now) != :jogging {
      expect showing.segment() == :wave
    }

    frames.get_or_insert(showing.segment(), 0) += 1
    showing.pass(0.02)
  }

  // The wave's 2.4 seconds take more than six, at fifty frames a second.
  expect frames.keys() == [:running, :wave, :finish] and (frames.get(:wave) else 0) > 300
}

test "a replay's ending stays up for a second, however short the race or slow the screen" {
  race = each(
    hotel_race(448, ending: :everyone_in),
    hotel_race(260, ending: :broken(:duck)),
    hotel_race(100, ending: :broken(:pigeons)),
  )
  seconds = 1.0 / each(4.0, 60.0, 144.0)
  var showing = Replay(with_blank_tape(race)), on_show = 0.0
  while not showing.is_over() {
    expect showing.time <= F64(showing.plaza().now)
    if showing.standings() == race { on_show += seconds }
    showing.pass(seconds)
  }

  expect on_show.is_near(1.0, 0.02)
}

// Each different caption of a race's replay, in the order that they first go up.
fn captions(race: Race) -> List<Text> {
  var showing = Replay(with_blank_tape(race)), lines = List<Text>()
  while not showing.is_over() {
    if not lines.has(showing.caption().text) { lines.push(showing.caption().text) }
    showing.pass(0.1)
  }

  lines
}

test "Des gives the real distance at the wave, the reading after it and the time at the door" {
  // 10 to begin with, 4 for the coffee, 14 for 7.4 seconds, 4 spills and 24 for the wave.
  winces = tenths_text(56 + cast.shyness(4))
  expect captions(hotel_race(448, ending: :everyone_in)) == [
    "Let's have another look at E. Chen, on the way to the Grand Hotel.",
    "Now, slow it down. 40.0 m out, and E. Chen still has hope.",
    "And there's the counter. That takes E. Chen to {winces} winces.",
    "Through in 17.4 s. Look at the regret on that face.",
  ]
}

test "a race that's cut off a meter short is replayed as that, and never as a finish" {
  expect captions(hotel_race(443, ending: :broken(:duck)))[3..]
    == ["And here, with 1.0 m to go: the inflatable duck."]
}

test "a race that's cut off just before the wave is replayed without one" {
  expect captions(hotel_race(199, ending: :broken(:kiosk)))[1..]
    == ["And here, with 40.2 m to go: the coffee kiosk."]
}
