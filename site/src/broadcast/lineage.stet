// What it means for the chains to be true to the plaza. Only proofs use this file.
import ../rules/person { Role }
import ../rules/plaza { Plaza }
import ./chain { Chain }
import ./diary { Diary, Jog }
import ./race { Race, Result }

// Each chain has exactly the filed holds that belong to it.
pub spec fn have_their_own(chains: [Chain], filed: [Result]) -> Bool {
  opaque

  every chain in chains {
    identical(chain.results, filed.filter(result => result.race.origin.chain == chain.number))
  }
}

// The top of each person's page is the very jog that they're making or owe a door for.
pub spec fn is_current(diary: Diary, square: Plaza) -> Bool {
  opaque

  every id, someone in square.people { is_at_top(someone.role, diary.pages[id]) }
}

spec fn is_at_top(role: Role, page: [Jog]) -> Bool {
  newest = page.first() else return not is_caught_up(role)
  match role {
    :jogging(run) => newest.outcome == :under_way and identical(newest.run, run)
    :finished(done) => newest.outcome == :got_in and identical(newest.run, done.run)
    :holding(_) => newest.outcome == :got_in
    :excused(_) => newest.outcome != :under_way
    :strolling | :stranded(_) => newest.outcome != :under_way
  }
}

// They're jogging, or owe a door, or have one open.
spec fn is_caught_up(role: Role) -> Bool { role is :jogging(_) | :finished(_) | :holding(_) }

// No hold is running in a chain that's over.
pub spec fn are_all_running(running: [Chain], races: [Race]) -> Bool {
  opaque

  every race in races { running.any(chain => chain.number == race.origin.chain) }
}

// Nor is anybody caught up in one.
pub spec fn is_nobody_forgotten(running: [Chain], diary: Diary, square: Plaza) -> Bool {
  opaque

  every id, someone in square.people {
    if is_caught_up(someone.role) and diary.pages[id].first() is some(newest) {
      running.any(chain => chain.number == newest.origin.chain)
    }
  }
}

// One of this chain's holds is running, or somebody is caught up in it.
pub spec fn is_alive(number: Int, diary: Diary, square: Plaza, races: [Race]) -> Bool {
  opaque

  races.any(race => race.origin.chain == number) or any id, someone in square.people {
    is_caught_up(someone.role) and diary.pages[id].first()?.origin.chain == number
  }
}

// A hold that was `running` before a step keeps its origin. A new one of the viewer's is in a chain
// that's new too, and any other comes from the hold of the jog at the top of its holder's page.
pub spec fn is_traced(
  race: Race,
  running: [Race],
  race_count: Int,
  diary: Diary,
  chain_count: Int,
) -> Bool {
  opaque

  origin = race.origin
  if race.number <= race_count {
    return running.any(
      was => was.number == race.number and identical((was.hold, was.origin), (race.hold, origin))
    )
  }

  match race.hold.offer.holder {
    :attendant => origin.chain > chain_count and origin.cause is none and origin.holders.is_empty()
    :finisher(holder) => diary.pages[holder].first() is some(repaid)
      and origin.chain == repaid.origin.chain
      and origin.cause == repaid.hold
      and identical(origin.holders, [holder] + repaid.origin.holders)
  }
}

// What the chains rely on from one frame to the next. `Plaza.apply` is proved to keep to it.
pub spec fn keeps_debts(before: Plaza, after: Plaza) -> Bool {
  opaque

  every id, someone in after.people {
    was = before.people[id].role
    match someone.role {
      :jogging(_) => was is not :jogging(_) or identical(was, someone.role)
      :finished(done) => identical(was, Role.jogging(done.run)) or identical(was, someone.role)
      :holding(_) => was is :finished(_) | :holding(_)
      :strolling | :stranded(_) | :excused(_) => true
    }
  }
}
