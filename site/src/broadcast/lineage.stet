// What it means for the chains to be true to the plaza. Only proofs use this file.
import ../rules/door { Door }
import ../rules/layout { DoorId, door_count }
import ../rules/person { Role }
import ../rules/plaza { Plaza }
import ./chain { Chain }
import ./diary { Diary, Jog }
import ./race { Race, Result }

// Each chain has exactly the filed holds that belong to it.
pub spec fn have_their_own(chains: [Chain], filed: [Result]) -> Bool {
  opaque

  every chain in chains {
    identical(chain.results, filed.filter(result => result.race.origin.chain == chain.number))
  }
}

// The top of each person's page is the very jog that they're making or owe a door for.
pub spec fn is_current(diary: Diary, square: Plaza) -> Bool {
  opaque

  every id, someone in square.people { is_at_top(someone.role, diary.pages[id]) }
}

spec fn is_at_top(role: Role, page: [Jog]) -> Bool {
  newest = page.first() else return not is_caught_up(role)
  match role {
    :jogging(run) => newest.outcome == :under_way and identical(newest.run, run)
    :finished(done) => newest.outcome == :got_in and identical(newest.run, done.run)
    :holding(_) => newest.outcome == :got_in
    :strolling | :stranded(_) | :excused(_) => newest.outcome != :under_way
  }
}

// They're jogging, or owe a door, or have one open.
spec fn is_caught_up(role: Role) -> Bool { role is :jogging(_) | :finished(_) | :holding(_) }

// No hold is running in a chain that's over.
pub spec fn are_all_running(running: [Chain], races: [Race]) -> Bool {
  opaque

  every race in races { running.any(chain => chain.number == race.origin.chain) }
}

// Nor is anybody caught up in one.
pub spec fn is_nobody_forgotten(running: [Chain], diary: Diary, square: Plaza) -> Bool {
  opaque

  every id, someone in square.people {
    if is_caught_up(someone.role) and diary.pages[id].first() is some(newest) {
      running.any(chain => chain.number == newest.origin.chain)
    }
  }
}

// One of this chain's holds is running, or somebody is caught up in it.
pub spec fn is_alive(number: Int, diary: Diary, square: Plaza, races: [Race]) -> Bool {
  opaque

  races.any(race => race.origin.chain == number) or any id, someone in square.people {
    is_caught_up(someone.role) and diary.pages[id].first()?.origin.chain == number
  }
}

// A hold that was `running` before a step keeps its origin. A new one of the viewer's is in a chain
// that's new too, and any other comes from the hold of the jog at the top of its holder's page.
pub spec fn is_traced(
  race: Race,
  running: [Race],
  race_count: Int,
  diary: Diary,
  chain_count: Int,
) -> Bool {
  opaque

  origin = race.origin
  if race.number <= race_count {
    return running.any(
      was => was.number == race.number and identical((was.hold, was.origin), (race.hold, origin))
    )
  }

  match race.hold.offer.holder {
    :attendant => origin.chain > chain_count and origin.cause is none and origin.holders.is_empty()
    :finisher(holder) => diary.pages[holder].first() is some(repaid)
      and origin.chain == repaid.origin.chain
      and origin.cause == repaid.hold
      and identical(origin.holders, [holder] + repaid.origin.holders)
  }
}

// What the chains rely on from one frame to the next. `Plaza.apply` is proved to keep to it.
pub spec fn keeps_debts(before: Plaza, after: Plaza) -> Bool {
  opaque

  every id, someone in after.people {
    was = before.people[id].role
    match someone.role {
      :jogging(_) => was is not :jogging(_) or identical(was, someone.role)
      :finished(done) => identical(was, Role.jogging(done.run)) or identical(was, someone.role)
      :holding(held) =>
        identical(was, someone.role) or (was is :finished(_) and after.doors[held] is :offered(_))
      :strolling | :stranded(_) | :excused(_) => true
    }
  }
}

// Whoever is jogging to a hold's door, or holding it, is caught up in that hold's chain.
pub spec fn are_with_their_holds(races: [Race], diary: Diary, square: Plaza) -> Bool {
  opaque

  every race in races {
    every id, someone in square.people {
      if door_of(someone.role) == race.hold.run.door {
        diary.pages[id].first()?.origin.chain == race.origin.chain
      }
    }
  }
}

spec fn door_of(role: Role) -> DoorId? {
  match role {
    :jogging(run) => run.door
    :holding(id) => id
    :strolling | :stranded(_) | :finished(_) | :excused(_) => none
  }
}

// The holds of the `whistled` chains have had the whistle, and no others have.
pub spec fn are_whistled_alike(whistled: Set<Int>, races: [Race], square: Plaza) -> Bool {
  opaque

  every race in races {
    square.doors[race.hold.run.door].is_whistled() == whistled.has(race.origin.chain)
  }
}

// Nobody can pass one of those chains on.
pub spec fn are_all_let_off(whistled: Set<Int>, diary: Diary, square: Plaza) -> Bool {
  opaque

  every id, someone in square.people {
    if can_pass_it_on(someone.role, square.doors) {
      diary.pages[id].first() is some(newest) and not whistled.has(newest.origin.chain)
    }
  }
}

// They'll owe a door if they get in, or owe one now, or have one open for nobody.
spec fn can_pass_it_on(role: Role, doors: [Door]) -> Bool {
  require doors.size == door_count

  match role {
    :jogging(run) => doors[run.door] is :held(hold) and not hold.is_whistled
    :finished(_) => true
    :holding(id) => doors[id] is :offered(_)
    :strolling | :stranded(_) | :excused(_) => false
  }
}

// What the whistle relies on from one frame to the next. `Plaza.apply` is proved to keep to it.
pub spec fn heeds_whistle(before: Plaza, after: Plaza, is_blown: Bool) -> Bool {
  opaque

  doors_heed = every id, state in after.doors {
    if state is :held(hold) {
      hold.is_whistled == (is_blown or before.doors[id].is_whistled())
        and (before.doors[id] is :held(_)
          or (not is_blown
            and before.doors[id].offer()?.holder == hold.offer.holder
            and if hold.offer.holder is :finisher(holder) {
              can_pass_it_on(before.people[holder].role, before.doors)
            }))
    }
  }

  doors_heed and every id, someone in after.people {
    was = before.people[id].role
    if can_pass_it_on(someone.role, after.doors) {
      not is_blown
        and (can_pass_it_on(was, before.doors)
          or (someone.role is :jogging(_) and was is not :jogging(_)))
    }
  }
}
