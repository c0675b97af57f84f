import ./helpers { hotel_race, straight_run, with_blank_tape }
import ./race { Origin }

test kilometers_text {
  0         => "0.00 km"
  999       => "0.00 km"
  5999      => "0.05 km"
  100_000   => "1.00 km"
  2_817_998 => "28.17 km"
}

test "a running hold counts every jog at once, and each one's distance once it's in" {
  other = Race { ..hotel_race(448), origin: Origin { chain: 2 } }
  chain = Chain { number: 1 }
  expect chain.figures([other, hotel_race(259)]).texts()
    == ["1 hold", "3 jogs", "0.00 km", "0 wrong buildings"]
  expect chain.figures([other, hotel_race(260)]).texts()
    == ["1 hold", "3 jogs", "0.03 km", "1 wrong building"]
}

test "those who were in before a hold was cut off still count, and those who wanted to be aren't wrong" {
  var race = hotel_race(345, ending: :broken(:duck))
  race.lanes[2].wants_building = true
  chain = Chain { number: 1, results: [with_blank_tape(race)] }
  expect chain.figures() == Figures { holds: 1, jogs: 3, centimeters: 7500, wrong_buildings: 1 }
  expect chain.most_put_upon() == Share { person: 1, centimeters: 4500, first_set_off: 120 }
}

fn ended(number: Int, lanes: List<Run>, clock: Int) -> Result {
  with_blank_tape(Race { ..hotel_race(clock, ending: :broken(:duck)), number, lanes })
}

test "a tie for the most put-upon goes to whoever first set off, even in a jog that was cut off" {
  first = ended(1, [straight_run(8, 20, 100), straight_run(9, 90, 104)], 200)
  second =
    ended(2, [straight_run(7, 40, 102), straight_run(9, 40, 210), straight_run(8, 19, 230)], 410)
  expect Chain { number: 1, results: [first, second] }.most_put_upon()?.person == 7

  third = ended(3, [straight_run(7, 10, 420), straight_run(8, 11, 430)], 500)
  expect Chain { number: 1, results: [third, second, first] }.most_put_upon()
    == Share { person: 8, centimeters: 5000, first_set_off: 100 }

  earlier = ended(1, [straight_run(9, 90, 100)], 200)
  expect Chain { number: 1, results: [second, earlier] }.most_put_upon()?.person == 9
}

test "with no distance, nobody is the most put-upon" {
  expect Chain { number: 1, results: [ended(1, [straight_run(8, 20, 100)], 199)] }.most_put_upon()
    is none
}
