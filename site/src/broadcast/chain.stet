// A chain is a hold that the viewer started, and all that came of it. Its figures are always worked
// out from its races, so they can't drift from what happened.
import ../rules/cast { PersonId }
import ../rules/run { Run }
import ./race { Race, Result }

// `results` are its holds that have ended, in the order that they did.
pub data Chain { number: Int, results: List<Result> = [] }

// All of its holds so far, in the order that they began. `running` may have other chains' too.
pub fn Chain.races(self, running: [Race] = []) -> List<Race> {
  claim is_permutation(
    result,
    @results.map(filed => filed.race) + running.filter(race => race.origin.chain == @number),
  )

  ended = @results.map(filed => copy filed.race)
  (ended + running.filter(race => race.origin.chain == @number)).sorted_by(race => race.number)
}

pub data Figures { holds: Int = 0, jogs: Int = 0, centimeters: Int = 0, wrong_buildings: Int = 0 }

pub fn Chain.figures(self, running: [Race] = []) -> Figures {
  claim result.holds == @total(running, _ => 1)
  claim result.jogs == @total(running, race => race.lanes.size)
  claim result.centimeters == @total(running, race => distance_reached(race))
  claim result.wrong_buildings == @total(running, race => wrong_arrivals(race))

  var totals = Figures {}
  for filed in @results { totals.add(filed.race) }
  for race in running {
    if race.origin.chain == @number { totals.add(race) }
  }

  totals
}

fn Figures.add(edit self, race: Race) {
  @holds += 1
  @jogs += race.lanes.size
  @centimeters += race.lanes.sum(lane => distance_of(lane, race))
  @wrong_buildings += race.lanes.count(lane => race.is_in(lane) and not lane.wants_building)
}

fn distance_of(lane: Run, race: Race) -> Int {
  if race.is_in(lane) { lane.centimeters } else { 0 }
}

// The four figures, in words.
pub fn Figures.texts(self) -> List<Text> {
  [
    @holds.with_noun("hold", "holds"),
    @jogs.with_noun("jog", "jogs"),
    kilometers_text(@centimeters),
    @wrong_buildings.with_noun("wrong building", "wrong buildings"),
  ]
}

pub fn kilometers_text(centimeters: Int) -> Text {
  "{centimeters / 100_000}.{(centimeters / 1000 % 100).zero_pad(2)} km"
}

// One person's part in a chain: their distance, and the tick at which they first set off.
pub data Share { person: PersonId, centimeters: Int, first_set_off: Int }

pub fn Chain.most_put_upon(self) -> Share? {
  // Nobody has more distance, and nobody with as much set off sooner.
  claim every filed in @results {
    every lane in filed.race.lanes {
      distance = @exact_distance_of(lane.runner)
      match result {
        none => distance <= 0
        some(most) => distance < most.centimeters
          or (distance == most.centimeters and most.first_set_off <= lane.started)
      }
    }
  }

  claim if result is some(most) {
    most.centimeters > 0
      and most.centimeters == @exact_distance_of(most.person)
      and any filed in @results {
        filed.race.lanes.any(
          lane => lane.runner == most.person and lane.started == most.first_set_off
        )
      }
  }

  lanes = @results.flat_map(filed => copy filed.race.lanes)
  first = try lanes.max_by(lane => (@distance_of(lane.runner), -lane.started))
  centimeters = @distance_of(first.runner)
  if centimeters <= 0 { return none }
  Share { person: first.runner, centimeters, first_set_off: first.started }
}

fn Chain.distance_of(self, person: PersonId) -> Int {
  claim result == @exact_distance_of(person)

  @results.sum(filed => filed.race.lanes.sum(lane => if lane.runner == person {
    distance_of(lane, filed.race)
  } else {
    0
  }))
}

// The rest of this file spells out the claims above.

// The total of one figure, over the holds of the chain that have ended and those that are running.
spec fn Chain.total(self, running: [Race], figure: fn(Race) -> Int) -> Int {
  @results.sum(filed => figure(filed.race))
    + running.sum(race => if race.origin.chain == @number { figure(race) } else { 0 })
}

spec fn distance_reached(race: Race) -> Int {
  race.lanes.sum(lane => if lane.due <= race.clock { lane.centimeters } else { 0 })
}

spec fn wrong_arrivals(race: Race) -> Int {
  race.lanes.count(lane => lane.due <= race.clock and not lane.wants_building)
}

pub spec fn Chain.exact_distance(self) -> Int {
  @results.sum(filed => distance_reached(filed.race))
}

spec fn Chain.exact_distance_of(self, person: PersonId) -> Int {
  @results.sum(
    filed => filed.race.lanes.sum(
      lane => if lane.runner == person and lane.due <= filed.race.clock {
        lane.centimeters
      } else {
        0
      }
    )
  )
}
