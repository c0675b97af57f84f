// The record book. A record is kept as the race that set it, so its figure can't drift from what
// happened, and it can always be replayed.
import ../rules/cast
import ../rules/run { Run }
import ../rules/units { distance_text, tenths_text, time_text }
import ./race { Race, Result }

pub table Category | title: Str {
  longest_jog      | "Longest completed jog"
  longest_hold     | "Longest time on the door"
  biggest_pack     | "Biggest pack"
  deepest_shame    | "Peak embarrassment"
  most_spills      | "Most spills"
  longest_sofa     | "Longest sofa delivery"
}

// A figure, and who gets the credit for it.
pub data Mark { value: Int = 0, name: Text = "" }

pub fn Category.mark(self, race: Race) -> Mark {
  // Only a jog that reached the door counts for distance, and none that did was longer.
  claim if self is :longest_jog | :longest_sofa {
    every lane in race.lanes {
      if @counts(lane, race) { lane.centimeters <= result.value }
    }
  }

  claim if self is :longest_jog | :longest_sofa and result.value != 0 {
    any lane in race.lanes {
      @counts(lane, race)
        and lane.centimeters == result.value
        and cast.name(lane.runner) == result.name
    }
  }

  match self {
    :longest_jog => best_of(race.finishers(), lane => lane.centimeters)
    :longest_hold => Mark { value: race.ticks_held(), name: race.holder_name() }
    :biggest_pack => Mark { value: race.lanes.size, name: race.holder_name() }
    :deepest_shame => best_of(race.lanes, lane => lane.embarrassment(race.clock))
    :most_spills => best_of(race.lanes, lane => lane.spills(race.clock))
    :longest_sofa => {
      sofas = race.finishers().filter(lane => cast.burden(lane.runner) == :sofa)
      best_of(sofas, lane => lane.centimeters)
    }
  }
}

spec fn Category.counts(self, lane: Run, race: Race) -> Bool {
  lane.due <= race.clock and (self != :longest_sofa or cast.burden(lane.runner) == :sofa)
}

fn best_of(lanes: [Run], measure: fn(Run) -> Int) -> Mark {
  best = lanes.max_by(lane => measure(lane)) else return Mark {}
  Mark { value: measure(best), name: cast.name(best.runner) }
}

pub fn Category.figure(self, race: Race) -> Text {
  value = @mark(race).value
  match self {
    :longest_jog | :longest_sofa => distance_text(value)
    :longest_hold => time_text(value)
    :biggest_pack => value.with_noun("runner", "runners")
    :deepest_shame => "{tenths_text(value)} winces"
    :most_spills => value.with_noun("spill", "spills")
  }
}

pub type RecordBook {
  pub readonly best: Map<Category, Result>,
  // Every result that was ever submitted. Only proofs keep this.
  pub readonly entries: ProofOnly<List<Result>>,
}
  claim every category: Category { is_record(@best.get(category), category, @entries) }

// A record is with the first entry to reach the best figure. It's unset until one gets above zero.
spec fn is_record(holder: Result?, category: Category, entries: [Result]) -> Bool {
  opaque

  standing = holder else return every entry in entries { category.score(entry) <= 0 }
  figure = category.score(standing)
  figure > 0
    and every entry in entries { category.score(entry) <= figure }
    and any at, entry in entries {
      identical(entry, standing)
        and every earlier in 0..at { category.score(entries[earlier]) < figure }
    }
}

fn Category.score(self, entry: Result) -> Int { @mark(entry.race).value }

pub fn RecordBook.new() -> RecordBook { RecordBook { best: Map(), entries: proof_only([]) } }

pub fn RecordBook.submit(edit self, entry: Result) {
  claim identical(@entries, old @entries + [entry])

  for done, category in Category.all {
    invariant every other: Category {
      is_record(
        @best.get(other),
        other,
        if Int(other) < done { @entries + [entry] } else { @entries },
      )
    }

    submit_for(edit @best, category, entry)
  }

  @entries = proof_only(@entries + [entry])
}

fn to_beat(best: Map<Category, Result>, category: Category) -> Int {
  category.score(best.get(category) else return 0)
}

fn submit_for(edit best: Map<Category, Result>, category: Category, entry: Result) {
  // A record changes hands just when it's beaten, so a tie leaves it with whoever was first.
  claim if category.score(entry) > to_beat(old best, category) {
    identical(best.get(category), some(entry))
  } else {
    identical(best, old best)
  }

  claim every other: Category {
    other == category or identical(best.get(other), (old best).get(other))
  }

  if category.score(entry) > to_beat(best, category) { best[category] = entry }
}

// The records that this race holds.
pub fn RecordBook.held_by(self, race: Race) -> List<Category> {
  Category.all.filter(category => @best.get(category)?.race.number == race.number)
}
