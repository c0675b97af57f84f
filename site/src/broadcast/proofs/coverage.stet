// What's true partway through a step, while the doors are being followed one by one.
part of coverage

// The races at the doors below `done` have seen the latest step, and the rest have yet to.
spec fn is_followed_to(done: Int, races: [Race], recorder: Recorder, before: Plaza) -> Bool {
  are_doors_covered = every id in 0..door_count {
    state = if id < done { recorder.plaza.doors[id] } else { before.doors[id] }
    (state is :held(_)) == has_race(races, id)
  }

  are_doors_covered and every running in races {
    if running.hold.run.door < done {
      is_up_to_date(running, recorder)
    } else {
      is_one_behind(running, recorder, before)
    }
  }
}

// The race was up to date with `before`, and its tape has gained one frame since.
spec fn is_one_behind(running: Race, recorder: Recorder, before: Plaza) -> Bool {
  rolling = recorder.rolling.get(running.number) else return false
  seen = rolling.frames()[..rolling.steps.size]
  is_account_so_far(running, seen) and identical(seen.last(), some(before))
}

proof fn race_goes_on(behind: Race, later: Race, recorder: Recorder, before: Plaza) {
  require can_follow(before, recorder.plaza), is_one_behind(behind, recorder, before)
  require recorder.plaza.doors[behind.hold.run.door] is :held(_)
  require evidence.is_brought_up_to_date(behind, later, recorder.plaza)
  claim is_up_to_date(later, recorder)

  if recorder.rolling.get(behind.number) is some(rolling) {
    seen = rolling.frames()[..rolling.steps.size]
    evidence.account_goes_on(behind, later, seen, recorder.plaza)
  }
}

proof fn race_ends(behind: Race, recorder: Recorder, before: Plaza) {
  require can_follow(before, recorder.plaza), is_one_behind(behind, recorder, before)
  claim if recorder.plaza.doors[behind.hold.run.door] is :shut(_, ending) {
    recorder.rolling.get(behind.number) is some(rolling)
      and is_full_account(Race { ..behind, ending }, rolling.frames())
  }

  if recorder.rolling.get(behind.number) is some(rolling) {
    seen = rolling.frames()[..rolling.steps.size]
    evidence.account_ends(behind, seen, recorder.plaza)
  }
}

// Tracing the races from `start` to `races`, and from there to `later`, traces them all the way.
proof fn stays_traced(
  start: Coverage,
  races: [Race],
  race_count: Int,
  chain_count: Int,
  later: [Race],
  entries: [Result],
  ended: Result?,
) {
  spec diary = start.chains.diary

  require start.traces_all(races, entries)
  require race_count >= start.race_count and chain_count >= start.chains.chain_count
  require later.all(running => is_traced(running, races, race_count, diary, chain_count))
  require if ended is some(filed) { is_traced(filed.race, races, race_count, diary, chain_count) }

  claim start.traces_all(later, if ended is some(filed) { entries + [filed] } else { entries })
}

// The diary has gone from `earlier` to `later` with the step, and `races` are those after it.
spec fn has_caught_up(
  races: [Race],
  earlier: Diary,
  later: Diary,
  before: Plaza,
  after: Plaza,
) -> Bool {
  keeps_debts(before, after)
    and is_current(earlier, before)
    and races.all(running => after.doors[running.hold.run.door] is :held(_))
    and every id, someone in after.people {
      diary.is_written_up(earlier.pages[id], later.pages[id], someone.role, races)
    }
}

proof fn stay_with_their_holds(
  races: [Race],
  earlier: Diary,
  later: Diary,
  before: Plaza,
  after: Plaza,
) {
  require has_caught_up(races, earlier, later, before, after), are_apart(races)
  require are_with_their_holds(races, earlier, before)
  claim are_with_their_holds(races, later, after)
}

proof fn stay_whistled(
  races: [Race],
  earlier: Ledger,
  later: Ledger,
  before: Plaza,
  after: Plaza,
  step: Step,
) {
  require has_caught_up(races, earlier.diary, later.diary, before, after)
  require heeds_whistle(before, after, step is :whistle), are_all_running(later.running, races)
  require if step is :whistle {
    later.running.all(chain => later.whistled.has(chain.number))
  } else {
    identical(later.whistled, earlier.whistled)
  }

  require are_whistled_alike(earlier.whistled, races, before)
  require are_all_let_off(earlier.whistled, earlier.diary, before)
  claim are_whistled_alike(later.whistled, races, after)
  claim are_all_let_off(later.whistled, later.diary, after)
}
