import ./helpers { hotel_race, opening_heat, play_out, with_blank_tape }

fn sheet(race: Race) -> List<Text> {
  Category.all.map(category => "{category.figure(race)}, {category.mark(race).name}")
}

test "a finished race is measured in every category" {
  // 10 to begin with, 4 for the coffee, 34 for 17.4 seconds, 13 spills and 24 for the wave.
  winces = tenths_text(85 + cast.shyness(4))
  expect sheet(hotel_race(448, ending: :everyone_in)) == [
    "60.0 m, E. Chen", "17.4 s, The attendant", "3 runners, The attendant",
    "{winces} winces, E. Chen", "13 spills, E. Chen", "30.0 m, A. Abara",
  ]
}

test "a race that's broken off gets no credit for what would have happened" {
  broken = hotel_race(260, ending: :broken(:duck))
  expect Category.longest_jog.mark(broken) == Mark { value: 3000, name: "A. Abara" }
  expect Category.most_spills.figure(broken) == "5 spills"
  expect Category.longest_hold.figure(broken) == "8.0 s"
  expect Category.longest_sofa.mark(hotel_race(259, ending: :broken(:duck))) == Mark {}
}

test "the most embarrassed runner gets the credit, even one in the pack who was let off" {
  broken = hotel_race(190, ending: :broken(:duck))

  // 10 to begin with, 15 for the sofa, 8 for four seconds and 1 for a cushion.
  expect Category.deepest_shame.mark(broken)
    == Mark { value: 34 + cast.shyness(0), name: "A. Abara" }
}

test "a tie leaves a record where it is, and a figure of zero sets none" {
  var book = RecordBook()
  for number, clock in [150, 200, 200, 180] {
    book.submit(with_blank_tape(Race { ..hotel_race(clock, ending: :broken(:duck)), number }))
  }

  expect book.best.get(:longest_hold)?.race.number == 1
  expect book.best.get(:biggest_pack)?.race.number == 0
  expect not book.best.has(:longest_jog)
  expect [0, 1, 2].map(number => book.held_by(Race { ..hotel_race(200), number }))
    == [[:biggest_pack], [:longest_hold, :deepest_shame, :most_spills], []]
}

test "a figure counts whichever lane it's in" {
  race = hotel_race(448, ending: :everyone_in)
  expect sheet(Race { ..race, lanes: race.lanes.reversed() }) == sheet(race)
}

test "after an afternoon's sport, each record is with the first race to reach the best figure" {
  var covered = opening_heat(2, 1)
  play_out(edit covered)
  for category in Category.all {
    top = covered.results.map(filed => category.mark(filed.race).value).max()
    first = covered.results.first_where(filed => category.mark(filed.race).value == top)
    expect covered.records.best.get(category)?.race == first?.race
  }
}
