// A race, as a row of the results table or a place in a bracket.
import fields
import ../rules/round { round_name }
import ./race { Race }

pub data ResultRow {
  number: Int,
  runner: Text,
  round: Text,
  venue: Text,
  holder: Text,
  centimeters: Int,
  ticks: Int,
  pack: Int,
  outcome: Text,
}

pub ResultRow is fields.Fields

pub fn row_for(race: Race) -> ResultRow {
  ResultRow {
    number: race.number,
    runner: race.runner_name(),
    round: round_name(race.hold.offer.round),
    venue: race.venue(),
    holder: race.holder_name(),
    centimeters: race.hold.run.centimeters,
    ticks: race.ticks_held(),
    pack: race.lanes.size,
    outcome: outcome(race),
  }
}

fn outcome(race: Race) -> Text {
  finishers = race.finishers()
  if race.ending is none { return "Under way, with {finishers.size} in" }
  if race.ending is some(:broken(thing)) {
    return "Cut off by {thing.title}, with {finishers.size} in"
  }

  "All in, {finishers.count(lane => lane.wants_building)} on purpose"
}
