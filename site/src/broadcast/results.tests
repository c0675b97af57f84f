import ./helpers { hotel_race }

test "a row has the race's own figures" {
  var race = hotel_race(448, ending: :everyone_in)
  race.lanes[2].wants_building = true
  expect row_for(race) == ResultRow {
    number: 1,
    runner: "E. Chen",
    round: "Opening heat",
    venue: "Grand Hotel",
    holder: "The attendant",
    centimeters: 6000,
    ticks: 348,
    pack: 3,
    outcome: "All in, 1 on purpose",
  }
}

expect outcome(hotel_race(345, ending: :broken(:balloons)))
  == "Cut off by the balloon seller, with 2 in"

expect outcome(hotel_race(260)) == "Under way, with 1 in"

test "a finisher's hold is listed under their own name, in its own round" {
  var race = hotel_race(448, ending: :everyone_in)
  race.hold.offer.holder = :finisher(2)
  race.hold.offer.round = 2
  expect row_for(race).holder == "C. Bellweather" and row_for(race).round == "Semifinal"
}
