// Keeps the chains. Each hold that the viewer starts begins one, and every other joins its cause's.
import ../rules/cast { PersonId }
import ../rules/door { Hold }
import ../rules/plaza { Plaza }
import ./archive { Archive }
import ./chain { Chain, Figures, Share }
import ./diary { Diary }
import ./lineage {
  are_all_running, have_their_own, is_alive, is_current, is_nobody_forgotten, keeps_debts,
}
import ./race { Origin, Race, Result }

// How a chain ended. `to_beat` is the best distance before it, in centimeters.
pub data FullTime {
  chain: Int,
  tick: Int,
  figures: Figures,
  most_put_upon: Share?,
  to_beat: Int,
  is_whistled: Bool,
}

pub fn FullTime.is_best(self) -> Bool { @figures.centimeters > @to_beat }

pub type Ledger {
  pub readonly diary: Diary = Diary(),
  // In the order that they began.
  pub readonly running: List<Chain> = [],
  pub readonly archive: Archive = Archive(),
  pub readonly chain_count: Int = 0,
  // The number of every chain that has had the whistle, since a result can outlast its chain's
  // listing.
  pub readonly whistled: Set<Int> = Set(),
  // The latest chain to end, unless another has begun since.
  pub readonly full_time: FullTime? = none,
  pub readonly latest_stranger: PersonId? = none,
  // Every result that was ever filed. Only proofs keep this.
  pub readonly filed: ProofOnly<List<Result>> = proof_only([]),
}
  // Every chain that has begun is either running or has ended once, and no two have the same
  // number.
  claim are_numbered(@running, @archive.entries, @chain_count)
  claim are_apart(@running, @archive.entries, @chain_count)
  // Every filed hold is in just one chain, the one that its origin names.
  claim every result in @filed { 1 <= result.race.origin.chain <= @chain_count }
  claim have_their_own(@running, @filed) and have_their_own(@archive.entries, @filed)
  // No chain has had the whistle before it begins.
  claim every number in @whistled { number <= @chain_count }
  // A chain that has ended never changes, and nor does whether it had the whistle.
  claim every method { @keeps_ended_chains_of(old self) }
  // The archive keeps just the chains that it should, and is told of each of the viewer's holds.
  claim @archive.keeps_just_those_due(@whistled)
  claim every method {
    is_new_hold = @chain_count != old @chain_count
    @archive.ended_by_latest_hold
      == if is_new_hold { @archive.entries.size } else { old @archive.ended_by_latest_hold }
  }

pub fn Ledger.new() -> Ledger { Ledger {} }

pub fn Ledger.is_running(self, number: Int) -> Bool {
  @running.any(chain => chain.number == number)
}

pub fn Ledger.has_had_whistle(self, number: Int) -> Bool { @whistled.has(number) }

// The numbers of the chains that have a bracket, newest first. So none moves as it ends.
pub fn Ledger.listed(self) -> List<Int> {
  numbers = @running.map(chain => chain.number) + @archive.kept.map((_, chain) => chain.number)
  numbers.sorted_by(number => -number)
}

pub fn Ledger.find(self, number: Int) -> read Chain? {
  if @running.first_where(chain => chain.number == number) is some(found) { return found }
  for _, chain in @archive.kept {
    if chain.number == number { return chain }
  }

  none
}

// No whistled chain leaves the list, or loses a hold, before the viewer has started one after its
// end.
pub proof fn whistled_chain_stays_listed(chains: Ledger) {
  claim every chain in chains.running { chains.listed().has(chain.number) }
  claim every chain in chains.archive.entries[chains.archive.ended_by_latest_hold..] {
    if chains.has_had_whistle(chain.number) {
      chains.listed().has(chain.number)
        and chains.find(chain.number) is some(found)
        and identical(found.results, chain.results)
    }
  }
}

// Finds the chain for a hold that has just caught an eye.
pub fn Ledger.admit(edit self, hold: Hold) -> Origin {
  if hold.offer.holder is :finisher(holder) { return @diary.repayment(holder) }
  @chain_count += 1
  @full_time = none
  @archive.note_new_hold(@whistled)
  @latest_stranger = hold.run.runner
  @running.push(Chain { number: @chain_count })
  Origin { chain: @chain_count }
}

pub fn Ledger.can_whistle(self) -> Bool {
  @running.any(chain => not @has_had_whistle(chain.number))
}

pub fn Ledger.whistle(edit self) {
  claim every number: Int {
    @whistled.has(number) == ((old @whistled).has(number) or @is_running(number))
  }

  claim identical(self, Ledger { ..old self, whistled: @whistled })

  for chain in @running { @whistled.add(chain.number) }
}

pub fn Ledger.file(edit self, filed: Result) {
  proved require @is_running(filed.race.origin.chain)
  claim identical(@filed, old @filed + [filed])

  at = @running.find_where(chain => chain.number == filed.race.origin.chain)
    else panic("a hold has outlasted its chain")
  @running[at].results.push(filed)
  @filed = proof_only(@filed + [filed])
}

// Catches up with the latest step. `races` are those that are running after it.
pub fn Ledger.follow(edit self, square: Plaza, races: [Race], before: ProofOnly<Plaza>) {
  proved require keeps_debts(before, square) and is_current(@diary, before)
  proved require are_all_running(@running, races) and is_nobody_forgotten(@running, @diary, before)
  claim is_current(@diary, square)
  claim are_all_running(@running, races) and is_nobody_forgotten(@running, @diary, square)
  claim every chain in @running { is_alive(chain.number, @diary, square, races) }
  claim identical(@whistled, old @whistled) and @chain_count == old @chain_count
  claim every chain in @running { (old @running).any(was => identical(was, chain)) }
  claim every id, someone in square.people {
    diary.is_written_up((old @diary.pages)[id], @diary.pages[id], someone.role, races)
  }

  @diary.follow(square, races)
  while @running.find_where(chain => not goes_on(chain.number, @diary, square, races)) is some(at) {
    invariant are_numbered(@running, @archive.entries, @chain_count)
    invariant are_apart(@running, @archive.entries, @chain_count)
    invariant have_their_own(@running, @filed) and have_their_own(@archive.entries, @filed)
    invariant every chain in @running { (old @running).any(was => identical(was, chain)) }
    invariant @archive.keeps_just_those_due(@whistled)
    invariant @archive.ended_by_latest_hold == old @archive.ended_by_latest_hold
    invariant extends(@archive.entries, old @archive.entries)
    invariant are_all_running(@running, races) and is_nobody_forgotten(@running, @diary, square)

    ended = @running.remove(at)
    @full_time = FullTime {
      chain: ended.number,
      tick: square.now,
      figures: ended.figures(),
      most_put_upon: ended.most_put_upon(),
      to_beat: @archive.to_beat(),
      is_whistled: @whistled.has(ended.number),
    }

    @archive.submit(ended, @whistled)
  }
}

// Whether one of its holds is running, or somebody is jogging for it, owes a door for it or has one
// open for it.
fn goes_on(number: Int, diary: Diary, square: Plaza, races: [Race]) -> Bool {
  claim result == is_alive(number, diary, square, races)

  if races.any(running => running.origin.chain == number) { return true }
  for id, someone in square.people {
    if someone.role is :jogging(_) | :finished(_) | :holding(_)
        and diary.pages[id].first()?.origin.chain == number {
      return true
    }
  }

  false
}

// The rest of this file spells out the claims above.

spec fn are_numbered(running: [Chain], ended: [Chain], chain_count: Int) -> Bool {
  opaque

  chain_count >= 0 and every number: Int {
    running.count(chain => chain.number == number) + ended.count(chain => chain.number == number)
      == if 1 <= number <= chain_count { 1 } else { 0 }
  }
}

// The running ones are in order, and none of them has ended.
spec fn are_apart(running: [Chain], ended: [Chain], chain_count: Int) -> Bool {
  opaque

  ended.all(over => over.number <= chain_count) and every at, chain in running {
    1 <= chain.number <= chain_count
      and running[..at].all(earlier => earlier.number < chain.number)
      and ended.all(over => over.number != chain.number)
  }
}

pub spec fn Ledger.keeps_ended_chains_of(self, earlier: Ledger) -> Bool {
  extends(@archive.entries, earlier.archive.entries) and every chain in earlier.archive.entries {
    @whistled.has(chain.number) == earlier.whistled.has(chain.number)
  }
}

spec fn extends(ended: [Chain], earlier: [Chain]) -> Bool {
  earlier.size <= ended.size and identical(ended[..earlier.size], earlier)
}

pub spec fn Ledger.runs_the_same_as(self, earlier: Ledger) -> Bool {
  every number: Int { @is_running(number) == earlier.is_running(number) }
}
