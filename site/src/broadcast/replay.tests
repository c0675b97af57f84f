import ./helpers { opening_heat }

test "a replay slows down for the wave and the finish, and shows the scoreboard as it stood" {
  var covered = opening_heat(1, 2), boards = List<Race>()
  while covered.race(1) is some(first) {
    boards.push(first)
    if first.ending is not none { break }
    covered.apply(:tick)
  }

  var showing = Replay(covered.results.last() else panic("the race wasn't filed"))
  var frames = Map<Segment, Int>()
  while not showing.is_over() {
    expect showing.standings() == boards[showing.plaza().now]
    if showing.race.hold.run.leg(showing.plaza().now) != :jogging {
      expect showing.segment() == :wave
    }

    frames.get_or_insert(showing.segment(), 0) += 1
    showing.pass(0.02)
  }

  // The wave's 2.4 seconds take more than six, at fifty frames a second.
  expect frames.keys() == [:running, :wave, :finish] and (frames.get(:wave) else 0) > 300
}
