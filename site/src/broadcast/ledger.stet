// Keeps the chains. Each hold that the viewer starts begins one, and every other joins its cause's.
import ../rules/cast { PersonId }
import ../rules/door { Hold }
import ../rules/plaza { Plaza }
import ./archive { Archive }
import ./chain { Chain, Figures, Share }
import ./diary { Diary }
import ./race { Origin, Race, Result }

// How a chain ended. `to_beat` is the best distance before it, in centimeters.
pub data FullTime { chain: Int, tick: Int, figures: Figures, most_put_upon: Share?, to_beat: Int }

pub fn FullTime.is_best(self) -> Bool { @figures.centimeters > @to_beat }

pub type Ledger {
  pub readonly diary: Diary = Diary(),
  // In the order that they began.
  pub readonly running: List<Chain> = [],
  pub readonly archive: Archive = Archive(),
  pub readonly chain_count: Int = 0,
  // The latest chain to end, unless another has begun since.
  pub readonly full_time: FullTime? = none,
  pub readonly latest_stranger: PersonId? = none,
}

pub fn Ledger.new() -> Ledger { Ledger {} }

pub fn Ledger.is_running(self, number: Int) -> Bool {
  @running.any(chain => chain.number == number)
}

// The numbers of the chains that have a bracket, newest first. So none moves as it ends.
pub fn Ledger.listed(self) -> List<Int> {
  (@running.map(chain => chain.number) + @archive.kept()).sorted_by(number => -number)
}

pub fn Ledger.find(self, number: Int) -> read Chain? {
  if @running.first_where(chain => chain.number == number) is some(found) { return found }
  if @archive.best?.number == number { return @archive.best }
  @archive.latest.first_where(chain => chain.number == number)
}

// Finds the chain for a hold that has just caught an eye.
pub fn Ledger.admit(edit self, hold: Hold) -> Origin {
  if hold.offer.holder is :finisher(holder) { return @diary.repayment(holder) }
  @chain_count += 1
  @full_time = none
  @latest_stranger = hold.run.runner
  @running.push(Chain { number: @chain_count })
  Origin { chain: @chain_count }
}

pub fn Ledger.file(edit self, filed: Result) {
  at = @running.find_where(chain => chain.number == filed.race.origin.chain)
    else panic("a hold has outlasted its chain")
  @running[at].results.push(filed)
}

// Catches up with the latest step. `races` are those that are running after it.
pub fn Ledger.follow(edit self, square: Plaza, races: [Race]) {
  @diary.follow(square, races)
  while @running.find_where(chain => not goes_on(chain.number, @diary, square, races)) is some(at) {
    ended = @running.remove(at)
    @full_time = FullTime {
      chain: ended.number,
      tick: square.now,
      figures: ended.figures(),
      most_put_upon: ended.most_put_upon(),
      to_beat: @archive.to_beat(),
    }

    @archive.submit(ended)
  }
}

// Whether one of its holds is running, or somebody owes a door for it or has one open for it.
fn goes_on(number: Int, diary: Diary, square: Plaza, races: [Race]) -> Bool {
  if races.any(running => running.origin.chain == number) { return true }
  for id, someone in square.people {
    if someone.role is :finished(_) | :holding(_)
        and diary.pages[id].first()?.origin.chain == number {
      return true
    }
  }

  false
}
