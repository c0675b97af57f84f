import ./coverage { Coverage }
import ./helpers { crowd_seven, false_start, opening_heat, play_for, play_out, start_hold }
import ../rules/layout
import ../rules/units

fn page_text(covered: Coverage, id: PersonId) -> List<Text> {
  covered.chains.diary.pages[id].map(jog => {
    venue = layout.building_of(jog.run.door).title
    "{units.distance_text(jog.run.centimeters)} {venue} {jog.outcome.name}"
  })
}

test "in crowd 7, C. Haddad's second jog is traced back through three holders" {
  var covered = crowd_seven()
  haddad = covered.races[0].hold.run.runner
  play_for(edit covered, 100)
  expect page_text(covered, haddad) == ["45.8 m Spoon Museum under_way", "94.7 m Dentist got_in"]
  expect covered.chains.diary.pages[haddad].map(jog => jog.origin.holders.map(cast.name).join(", "))
    == ["A. Zhang, Y. Rahman, K. Kaur", ""]
}

test "a jog that's cut off says so, and everyone else's page is still blank" {
  var covered = Coverage(Plaza(1))
  false_start(edit covered, 6)
  pack = covered.results[0].race.lanes.map(lane => lane.runner)
  for id, page in covered.chains.diary.pages {
    expect page.map(jog => jog.outcome) == if pack.has(id) { [Outcome.cut_off] } else { [] }
  }
}

test "each page has the five latest jogs that the results give, newest first" {
  set_time_limit(120s)
  var covered = opening_heat(4, 1)
  play_out(edit covered)
  start_hold(edit covered, 12)
  play_out(edit covered)
  expect covered.results.size == covered.race_count

  var most = 0
  for id, page in covered.chains.diary.pages {
    var jogs = List<Jog>()
    for filed in covered.results {
      for run in filed.race.lanes.filter(lane => lane.runner == id) {
        outcome: Outcome = if filed.race.is_in(run) { :got_in } else { :cut_off }
        jogs.push(Jog { run, hold: filed.race.number, origin: filed.race.origin, outcome })
      }
    }

    most = max(most, jogs.size)
    expect page == jogs.sorted_by(jog => -jog.run.started)[..min(jogs.size, 5)]
  }

  expect most > 5
}
