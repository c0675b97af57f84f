// Keeps the chains. Each hold that the viewer starts begins one, and every other joins its cause's.
import ../rules/door { Hold }
import ../rules/plaza { Plaza }
import ./diary { Diary }
import ./race { Origin, Race }

pub type Ledger { pub readonly diary: Diary = Diary(), pub readonly chain_count: Int = 0 }

pub fn Ledger.new() -> Ledger { Ledger {} }

// Finds the chain for a hold that has just caught an eye.
pub fn Ledger.admit(edit self, hold: Hold) -> Origin {
  if hold.offer.holder is :finisher(holder) { return @diary.repayment(holder) }
  @chain_count += 1
  Origin { chain: @chain_count }
}

// Catches up with the latest step. `races` are those that are running after it.
pub fn Ledger.follow(edit self, square: Plaza, races: [Race]) { @diary.follow(square, races) }
