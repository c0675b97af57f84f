// The chains that are over. Only the latest few and the best are kept, since each has its tapes.
import ./chain { Chain }

const chains_kept = 5

pub type Archive {
  // In the order that they ended.
  pub readonly latest: List<Chain> = [],
  pub readonly best: Chain? = none,
  // Every chain that has ever ended. Only proofs keep this.
  pub readonly entries: ProofOnly<List<Chain>> = proof_only([]),
}
  claim identical(@latest, @entries[max(@entries.size - 5, 0)..])
  claim is_best(@best, @entries)

// The best is the first to have ended with the most distance. There's none until one has some.
spec fn is_best(best: Chain?, entries: [Chain]) -> Bool {
  opaque

  standing = best else return every entry in entries { entry.exact_distance() <= 0 }
  distance = standing.exact_distance()
  distance > 0
    and every entry in entries { entry.exact_distance() <= distance }
    and any at, entry in entries {
      identical(entry, standing)
        and every earlier in 0..at { entries[earlier].exact_distance() < distance }
    }
}

pub fn Archive.new() -> Archive { Archive {} }

pub fn Archive.submit(edit self, ended: Chain) {
  claim identical(@entries, old @entries + [ended])

  if ended.figures().centimeters > @to_beat() { @best = ended }
  @latest.push(ended)
  if @latest.size > chains_kept { @latest.remove(0) }
  @entries = proof_only(@entries + [ended])
}

// In centimeters.
pub fn Archive.to_beat(self) -> Int {
  claim result == if @best is some(best) { best.exact_distance() } else { 0 }

  @best?.figures().centimeters else 0
}

// The numbers of the latest five and the best, each once.
pub fn Archive.kept(self) -> List<Int> {
  numbers = @latest.map(chain => chain.number)
  best = @best?.number else return numbers
  if numbers.has(best) { numbers } else { [best] + numbers }
}
