import ./helpers { hotel_race, with_blank_tape }

// Chains of one jog each, which end in this order, and have these distances in centimeters.
fn archive_of(distances: [Int], whistled: Set<Int> = Set()) -> Archive {
  var archive = Archive(), filed = with_blank_tape(hotel_race(448, ending: :everyone_in))
  filed.race.lanes.truncate(1)
  for index, centimeters in distances {
    filed.race.lanes[0].centimeters = centimeters
    archive.submit(Chain { number: index + 1, results: [filed] }, whistled)
  }

  archive
}

fn numbers(archive: Archive) -> List<Int> { archive.kept.map((_, chain) => chain.number) }

test "the best has the most distance above zero, before rounding, and a tie stays with the earlier" {
  expect archive_of([]).best() is none and archive_of([0, 0]).best() is none
  expect archive_of([0, 1]).best()?.number == 2
  expect archive_of([5000, 5001, 4000]).best()?.number == 2
  expect archive_of([4000, 5000, 5000]).best()?.number == 2
}

test "the latest five are kept, and the best however old it is" {
  expect numbers(archive_of([0, 0, 0, 0, 0, 0])) == [2, 3, 4, 5, 6]
  expect numbers(archive_of([1, 9, 1, 1, 1, 1])) == [2, 3, 4, 5, 6]
  expect numbers(archive_of([1, 9, 1, 1, 1, 1, 1, 1])) == [2, 4, 5, 6, 7, 8]
}

test "a whistled chain is kept until the next hold, and then only as any other would be" {
  whistled = Set.of([1, 2, 8])
  var archive = archive_of([1, 9, 1, 1, 1, 1, 1, 1], whistled: whistled)
  expect numbers(archive) == [1, 2, 4, 5, 6, 7, 8]
  archive.note_new_hold(whistled)
  expect numbers(archive) == [2, 4, 5, 6, 7, 8]
}
