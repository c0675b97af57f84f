// The record book. A record is kept as the race that set it, so its figure can't drift from what
// happened, and it can always be replayed.
import ../rules/cast
import ../rules/run { Run }
import ../rules/units { distance_text, tenths_text, time_text }
import ./race { Race, Result }

pub table Category | title: Str {
  longest_jog      | "Longest completed jog"
  longest_hold     | "Longest time on the door"
  biggest_pack     | "Biggest pack"
  deepest_shame    | "Peak embarrassment"
  most_spills      | "Most spills"
  longest_sofa     | "Longest sofa delivery"
}

// A figure, and who gets the credit for it.
pub data Mark { value: Int = 0, name: Text = "" }

pub fn Category.mark(self, race: Race) -> Mark {
  match self {
    :longest_jog => best_of(race.finishers(), lane => lane.centimeters)
    :longest_hold => Mark { value: race.ticks_held(), name: race.holder_name() }
    :biggest_pack => Mark { value: race.lanes.size, name: race.holder_name() }
    :deepest_shame => best_of(race.lanes, lane => lane.embarrassment(race.clock))
    :most_spills => best_of(race.lanes, lane => lane.spills(race.clock))
    :longest_sofa => {
      sofas = race.finishers().filter(lane => cast.burden(lane.runner) == :sofa)
      best_of(sofas, lane => lane.centimeters)
    }
  }
}

fn best_of(lanes: [Run], measure: fn(Run) -> Int) -> Mark {
  best = lanes.max_by(lane => measure(lane)) else return Mark {}
  Mark { value: measure(best), name: cast.name(best.runner) }
}

pub fn Category.figure(self, race: Race) -> Text {
  value = @mark(race).value
  match self {
    :longest_jog | :longest_sofa => distance_text(value)
    :longest_hold => time_text(value)
    :biggest_pack => value.with_noun("runner", "runners")
    :deepest_shame => "{tenths_text(value)} winces"
    :most_spills => value.with_noun("spill", "spills")
  }
}

pub type RecordBook { pub readonly best: Map<Category, Result> }

pub fn RecordBook.new() -> RecordBook { RecordBook { best: Map() } }

fn RecordBook.to_beat(self, category: Category) -> Int {
  standing = @best.get(category) else return 0
  category.mark(standing.race).value
}

pub fn RecordBook.submit(edit self, entry: Result) {
  for category in Category.all { @submit_for(category, entry) }
}

fn RecordBook.submit_for(edit self, category: Category, entry: Result) {
  // A record changes hands just when it's beaten, so a tie leaves it with whoever was first.
  claim if category.mark(entry.race).value > old @to_beat(category) {
    identical(@best.get(category), some(entry))
  } else {
    identical(self, old self)
  }

  if category.mark(entry.race).value > @to_beat(category) { @best[category] = entry }
}

// The records that this race holds.
pub fn RecordBook.held_by(self, race: Race) -> List<Category> {
  Category.all.filter(category => @best.get(category)?.race.number == race.number)
}
