// The chains that are over. Each has its tapes, so only some are kept: the latest five, the best,
// and the whistled ones that have ended since the viewer last started a hold.
import ./chain { Chain }

const latest_kept = 5

// A chain's place is how many had ended before it.
pub type Archive {
  // By place, and in that order.
  pub readonly kept: Map<Int, Chain> = Map(),
  best_place: Int? = none,
  // How many have ended, and how many had when the viewer last started a hold.
  ended: Int = 0,
  pub readonly ended_by_latest_hold: Int = 0,
  // Every chain that has ever ended. Only proofs keep this.
  pub readonly entries: ProofOnly<List<Chain>> = proof_only([]),
}
  claim 0 <= @ended_by_latest_hold <= @ended and @ended == @entries.size
  claim every place, chain in @kept { 0 <= place < @ended and identical(chain, @entries[place]) }
  claim is_best(@best_place, @entries) and if @best_place is some(place) { @kept.has(place) }

pub fn Archive.new() -> Archive { Archive {} }

pub fn Archive.best(self) -> read Chain? {
  claim identical(result, if @best_place is some(place) { some(@entries[place]) } else { none })

  @kept.get(try @best_place)
}

// In centimeters.
pub fn Archive.to_beat(self) -> Int {
  claim result == if @best() is some(best) { best.exact_distance() } else { 0 }

  @best()?.figures().centimeters else 0
}

// `whistled` has the number of every chain that has had the whistle.
pub fn Archive.submit(edit self, chain: Chain, whistled: Set<Int>) {
  proved require @keeps_just_those_due(whistled)
  claim @keeps_just_those_due(whistled)
  claim identical(@entries, old @entries + [chain])
  claim @ended_by_latest_hold == old @ended_by_latest_hold

  if chain.figures().centimeters > @to_beat() { @best_place = @ended }
  @kept[@ended] = chain
  @ended += 1
  @entries = proof_only(@entries + [chain])
  @clear_out(whistled)
}

pub fn Archive.note_new_hold(edit self, whistled: Set<Int>) {
  proved require @keeps_just_those_due(whistled)
  claim @keeps_just_those_due(whistled)
  claim identical(@entries, old @entries) and @ended_by_latest_hold == @entries.size

  @ended_by_latest_hold = @ended
  @clear_out(whistled)
}

// One whistle can end more than five chains, and the viewer has to be able to see them all.
fn Archive.clear_out(edit self, whistled: Set<Int>) {
  @kept.retain(
    (place, chain) => place >= @ended - latest_kept
      or @best_place == place
      or (place >= @ended_by_latest_hold and whistled.has(chain.number))
  )
}

// The rest of this file spells out the claims above.

pub spec fn Archive.keeps_just_those_due(self, whistled: Set<Int>) -> Bool {
  opaque

  every place, chain in @entries {
    is_among_latest = @entries.size - place <= 5
    is_just_whistled = whistled.has(chain.number) and @ended_by_latest_hold <= place
    @kept.has(place) == (is_among_latest or @best_place == place or is_just_whistled)
  }
}

// The best is the first to have ended with the most distance. There's none until one has some.
spec fn is_best(best_place: Int?, entries: [Chain]) -> Bool {
  opaque

  place = best_place else return every entry in entries { entry.exact_distance() <= 0 }
  if not (0 <= place < entries.size) { return false }
  distance = entries[place].exact_distance()
  distance > 0
    and every entry in entries { entry.exact_distance() <= distance }
    and every earlier in 0..place { entries[earlier].exact_distance() < distance }
}
