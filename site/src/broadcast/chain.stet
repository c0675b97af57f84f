// A chain is a hold that the viewer started, and all that came of it. Its figures are always worked
// out from its races, so they can't drift from what happened.
import ../rules/cast { PersonId }
import ../rules/run { Run }
import ./race { Race, Result }

// `results` are its holds that have ended, in the order that they did.
pub data Chain { number: Int, results: List<Result> = [] }

// All of its holds so far, in the order that they began. `running` may have other chains' too.
pub fn Chain.races(self, running: [Race] = []) -> List<Race> {
  ended = @results.map(filed => copy filed.race)
  (ended + running.filter(race => race.origin.chain == @number)).sorted_by(race => race.number)
}

pub data Figures { holds: Int = 0, jogs: Int = 0, centimeters: Int = 0, wrong_buildings: Int = 0 }

pub fn Chain.figures(self, running: [Race] = []) -> Figures {
  var totals = Figures {}
  for filed in @results { totals.add(filed.race) }
  for race in running {
    if race.origin.chain == @number { totals.add(race) }
  }

  totals
}

fn Figures.add(edit self, race: Race) {
  @holds += 1
  @jogs += race.lanes.size
  @centimeters += race.lanes.sum(lane => distance_of(lane, race))
  @wrong_buildings += race.lanes.count(lane => race.is_in(lane) and not lane.wants_building)
}

fn distance_of(lane: Run, race: Race) -> Int {
  if race.is_in(lane) { lane.centimeters } else { 0 }
}

// The four figures, in words.
pub fn Figures.texts(self) -> List<Text> {
  [
    @holds.with_noun("hold", "holds"),
    @jogs.with_noun("jog", "jogs"),
    kilometers_text(@centimeters),
    @wrong_buildings.with_noun("wrong building", "wrong buildings"),
  ]
}

pub fn kilometers_text(centimeters: Int) -> Text {
  "{centimeters / 100_000}.{(centimeters / 1000 % 100).zero_pad(2)} km"
}

// One person's part in a chain: their distance, and the tick at which they first set off.
pub data Share { person: PersonId, centimeters: Int, first_set_off: Int }

pub fn Chain.most_put_upon(self) -> Share? {
  var shares = Map<PersonId, Share>()
  for race in @races() {
    for lane in race.lanes {
      fresh = Share { person: lane.runner, centimeters: 0, first_set_off: lane.started }
      edit share = shares.get_or_insert(lane.runner, fresh)
      share.centimeters += distance_of(lane, race)
      share.first_set_off = min(share.first_set_off, lane.started)
    }
  }

  most = try shares.values().max_by(share => (share.centimeters, -share.first_set_off))
  if most.centimeters > 0 { most } else { none }
}
