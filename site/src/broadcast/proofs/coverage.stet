// What's true partway through a step, while the doors are being followed one by one.
part of coverage

// The races at the doors below `done` have seen the latest step, and the rest have yet to.
spec fn is_followed_to(done: Int, races: [Race], recorder: Recorder, before: Plaza) -> Bool {
  are_doors_covered = every id in 0..door_count {
    state = if id < done { recorder.plaza.doors[id] } else { before.doors[id] }
    (state is :held(_)) == has_race(races, id)
  }

  are_doors_covered and every running in races {
    if running.hold.run.door < done {
      is_up_to_date(running, recorder)
    } else {
      is_one_behind(running, recorder, before)
    }
  }
}

// The race was up to date with `before`, and its tape has gained one frame since.
spec fn is_one_behind(running: Race, recorder: Recorder, before: Plaza) -> Bool {
  rolling = recorder.rolling.get(running.number) else return false
  seen = rolling.frames()[..rolling.steps.size]
  is_account_so_far(running, seen) and identical(seen.last(), some(before))
}

proof fn race_goes_on(behind: Race, later: Race, recorder: Recorder, before: Plaza) {
  require can_follow(before, recorder.plaza), is_one_behind(behind, recorder, before)
  require recorder.plaza.doors[behind.hold.run.door] is :held(_)
  require evidence.is_brought_up_to_date(behind, later, recorder.plaza)
  claim is_up_to_date(later, recorder)

  if recorder.rolling.get(behind.number) is some(rolling) {
    seen = rolling.frames()[..rolling.steps.size]
    evidence.account_goes_on(behind, later, seen, recorder.plaza)
  }
}

proof fn race_ends(behind: Race, recorder: Recorder, before: Plaza) {
  require can_follow(before, recorder.plaza), is_one_behind(behind, recorder, before)
  claim if recorder.plaza.doors[behind.hold.run.door] is :shut(_, ending) {
    recorder.rolling.get(behind.number) is some(rolling)
      and is_full_account(Race { ..behind, ending }, rolling.frames())
  }

  if recorder.rolling.get(behind.number) is some(rolling) {
    seen = rolling.frames()[..rolling.steps.size]
    evidence.account_ends(behind, seen, recorder.plaza)
  }
}

// Tracing the races from `start` to `races`, and from there to `later`, traces them all the way.
proof fn stays_traced(
  start: Coverage,
  races: [Race],
  race_count: Int,
  chain_count: Int,
  later: [Race],
  entries: [Result],
  ended: Result?,
) {
  spec diary = start.chains.diary

  require start.traces_all(races, entries)
  require race_count >= start.race_count and chain_count >= start.chains.chain_count
  require later.all(running => is_traced(running, races, race_count, diary, chain_count))
  require if ended is some(filed) { is_traced(filed.race, races, race_count, diary, chain_count) }

  claim start.traces_all(later, if ended is some(filed) { entries + [filed] } else { entries })
}
