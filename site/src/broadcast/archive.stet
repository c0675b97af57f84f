// The chains that are over. Only the latest few and the best are kept, since each has its tapes.
import ./chain { Chain }

const chains_kept = 5

pub type Archive {
  // In the order that they ended.
  pub readonly latest: List<Chain> = [],
  pub readonly best: Chain? = none,
}

pub fn Archive.new() -> Archive { Archive {} }

pub fn Archive.submit(edit self, ended: Chain) {
  if ended.figures().centimeters > @to_beat() { @best = ended }
  @latest.push(ended)
  if @latest.size > chains_kept { @latest.remove(0) }
}

// In centimeters.
pub fn Archive.to_beat(self) -> Int { @best?.figures().centimeters else 0 }

// The numbers of the latest five and the best, each once.
pub fn Archive.kept(self) -> List<Int> {
  numbers = @latest.map(chain => chain.number)
  best = @best?.number else return numbers
  if numbers.has(best) { numbers } else { [best] + numbers }
}
