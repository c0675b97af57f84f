import ./helpers { hotel_race }

fn lane_order(clock: Int, rows: Size) -> List<Int> {
  hotel_race(clock).leaderboard(rows: rows).map(row => row.0)
}

test "the leaderboard has the intended runner, then the most embarrassed, then those who are in" {
  (sofa, dog) = (hotel_race(200).lanes[1], hotel_race(200).lanes[2])
  expect sofa.embarrassment(200) > dog.embarrassment(200)
  expect lane_order(200, 5) == [1, 2, 3]
  expect lane_order(260, 5) == [1, 3, 2]
  expect lane_order(260, 2) == [1, 3]
}

expect not hotel_race(247).has_failed_wave() and hotel_race(248).has_failed_wave()
