// Watches the plaza, and keeps a race and a tape for each door that's held.
import ../rules/layout { DoorId, door_count }
import ../rules/plaza { Plaza, Step }
import ./evidence { can_follow, is_account_so_far, is_full_account }
import ./ledger { Ledger }
import ./lineage {
  are_all_let_off, are_all_running, are_whistled_alike, are_with_their_holds, heeds_whistle,
  is_alive, is_current, is_nobody_forgotten, is_traced, keeps_debts,
}
import ./race { Race, Result }
import ./records { RecordBook }
import ./tape { Recorder, stepped }
import ./diary { Diary }

part proofs/coverage

const results_kept = 100

pub type Coverage {
  recorder: Recorder,
  pub readonly races: List<Race> = [],
  // The latest ones, in the order that they ended.
  pub readonly results: List<Result> = [],
  pub readonly records: RecordBook = RecordBook(),
  pub readonly race_count: Int = 0,
  pub readonly chains: Ledger = Ledger(),
}
  // Each held door has just one race, which is a true account of its own tape.
  claim every id, state in @recorder.plaza.doors { (state is :held(_)) == has_race(@races, id) }
  claim are_apart(@races)
  claim every running in @races { is_up_to_date(running, @recorder) }
  // No other tape is left rolling.
  claim are_all_wanted(@recorder, @races)
  // Each result that was ever filed is a true account of its tape, from eye contact to shut door.
  claim every filed in @records.entries { is_full_account(filed.race, filed.tape.frames()) }
  // The table has the latest 100 of those, and the record book has weighed them all.
  claim are_latest(@results, @records.entries)
  // Every race that has begun is either running or filed, and no two have the same number.
  claim are_numbered(@races, @records.entries, @race_count)
  // The chains have been given every one of those results.
  claim identical(@chains.filed, @records.entries)
  // The diary has the very jog that each person is making, or owes a door for.
  claim is_current(@chains.diary, @recorder.plaza)
  // A chain goes on while one of its holds is running or anybody is caught up in it, and no longer.
  claim are_all_running(@chains.running, @races)
  claim is_nobody_forgotten(@chains.running, @chains.diary, @recorder.plaza)
  claim every chain in @chains.running {
    is_alive(chain.number, @chains.diary, @recorder.plaza, @races)
  }
  // Each hold's joggers and its holder are caught up in its own chain.
  claim are_with_their_holds(@races, @chains.diary, @recorder.plaza)
  // A hold has had the whistle just if its chain has, and nobody can pass such a chain on.
  claim are_whistled_alike(@chains.whistled, @races, @recorder.plaza)
  claim are_all_let_off(@chains.whistled, @chains.diary, @recorder.plaza)

// It starts on a calm plaza, since it would have missed the start of any hold that's under way.
pub fn Coverage.new(take square: Plaza) -> Coverage {
  require square.is_calm()

  Coverage { recorder: Recorder(square) }
}

pub fn Coverage.plaza(self) -> read Plaza { @recorder.plaza }

// The race with this number, whether it's running or over.
pub fn Coverage.race(self, number: Int) -> Race? {
  if @races.first_where(it => it.number == number) is some(running) { return running }
  @results.last_where(filed => filed.race.number == number)?.race
}

pub fn Coverage.apply(edit self, step: Step) {
  spec before = old @recorder.plaza
  spec earlier = old @records.entries

  claim identical(@recorder.plaza, stepped(before, step))

  // Each hold is filed once, at the step that ends it, with a tape that ends in the live plaza.
  claim are_filed_once(door_count, earlier, @records.entries, before, @recorder.plaza)

  // Each hold begins in the chain that caused it, and stays there, even once it's filed.
  claim (old self).traces_all(@races, @records.entries)

  // Each jog is written down as it starts, under the hold that's running at its door.
  claim every id, someone in @recorder.plaza.people {
    diary.is_written_up(
      (old @chains.diary.pages)[id],
      @chains.diary.pages[id],
      someone.role,
      @races,
    )
  }

  // A chain that has ended never changes.
  claim @chains.keeps_ended_chains_of(old @chains)

  // No new hold ever begins in a chain that has had the whistle.
  claim every running in @races {
    if before.doors[running.hold.run.door] is not :held(_) {
      not @chains.has_had_whistle(running.origin.chain)
    }
  }

  // The whistle is for every chain that's running, and for good. No other step gives it to any.
  claim every number: Int {
    @chains.has_had_whistle(number)
      == ((old @chains).has_had_whistle(number)
        or (step is :whistle and (old @chains).is_running(number)))
  }

  @recorder.apply(step)
  spec after = @recorder.plaza
  for id in 0..door_count {
    invariant identical(@recorder.plaza, after)
    invariant can_follow(before, after) and keeps_debts(before, after)
    invariant are_apart(@races) and are_all_wanted(@recorder, @races)
    invariant is_followed_to(id, @races, @recorder, before)
    invariant every filed in @records.entries { is_full_account(filed.race, filed.tape.frames()) }
    invariant are_latest(@results, @records.entries)
    invariant are_numbered(@races, @records.entries, @race_count)
    invariant are_filed_once(id, earlier, @records.entries, before, after)
    invariant identical(@chains.filed, @records.entries)
    invariant identical(@chains.diary, old @chains.diary)
    invariant identical(@chains.archive.entries, old @chains.archive.entries)
    invariant are_all_running(@chains.running, @races)
    invariant is_nobody_forgotten(@chains.running, @chains.diary, before)
    invariant @race_count >= old @race_count and @chains.chain_count >= old @chains.chain_count
    invariant (old self).traces_all(@races, @records.entries)
    invariant identical(@chains.whistled, old @chains.whistled)
    invariant step is not :whistle or @chains.runs_the_same_as(old @chains)
    invariant are_with_their_holds(@races, @chains.diary, before)
    invariant are_whistled_alike(@chains.whistled, @races, before)

    spec (races, race_count, chain_count) = (@races, @race_count, @chains.chain_count)
    ended = follow(
      id,
      edit @races,
      edit @race_count,
      edit @recorder,
      edit @chains,
      proof_only(before),
      @records.entries,
      proof_only(step),
    )
    proof stays_traced(old self, races, race_count, chain_count, @races, @records.entries, ended)
    filed = ended else continue
    @records.submit(filed)
    @chains.file(filed)
    @results.push(filed)
    if @results.size > results_kept { @results.remove(0) }
  }

  if step is :whistle { @chains.whistle() }
  @chains.follow(@recorder.plaza, @races, proof_only(before))
  proof stay_with_their_holds(@races, old @chains.diary, @chains.diary, before, after)
  proof stay_whistled(@races, old @chains, @chains, before, after, step)
}

// No chain is left running on a calm plaza, and a plaza that's left alone always gets calm.
pub proof fn calm_ends_every_chain(covered: Coverage) {
  require covered.plaza().is_calm()
  claim covered.chains.running.is_empty()

  if covered.races.first() is some(running) { prove has_race(covered.races, running.hold.run.door) }
}

// A chain that has had the whistle lasts only as long as its holds do.
pub proof fn whistled_chain_waits_only_for_holds(covered: Coverage) {
  claim every chain in covered.chains.running {
    if covered.chains.has_had_whistle(chain.number) {
      covered.races.any(running => running.origin.chain == chain.number)
    }
  }
}

// Catches up with what the latest step did at one door. Returns the result, if it ended a race.
fn follow(
  id: DoorId,
  edit races: List<Race>,
  edit race_count: Int,
  edit recorder: Recorder,
  edit chains: Ledger,
  before: ProofOnly<Plaza>,
  entries: ProofOnly<List<Result>>,
  step: ProofOnly<Step>,
) -> Result? {
  proved require can_follow(before, recorder.plaza) and is_followed_to(id, races, recorder, before)
  proved require are_apart(races) and are_numbered(races, entries, race_count)
  proved require keeps_debts(before, recorder.plaza) and are_all_running(chains.running, races)
  proved require is_nobody_forgotten(chains.running, chains.diary, before)
  proved require heeds_whistle(before, recorder.plaza, step is :whistle)
  proved require are_with_their_holds(races, chains.diary, before)
  proved require are_whistled_alike(chains.whistled, races, before)
  proved require are_all_let_off(chains.whistled, chains.diary, before)
  claim identical(recorder.plaza, old recorder.plaza)
  claim are_apart(races) and race_count >= old race_count
  claim if are_all_wanted(old recorder, old races) { are_all_wanted(recorder, races) }
  claim are_numbered(
    races,
    if result is some(filed) { entries + [filed] } else { entries },
    race_count,
  )
  claim is_followed_to(id + 1, races, recorder, before)
  claim (result is not none)
    == (before.doors[id] is :held(_) and recorder.plaza.doors[id] is not :held(_))
  claim if result is some(filed) {
    filed.race.hold.run.door == id
      and is_result_of(filed, before, recorder.plaza)
      and is_full_account(filed.race, filed.tape.frames())
  }

  claim identical(chains.diary, old chains.diary)
  claim identical(chains.archive.entries, old chains.archive.entries)
  claim identical(chains.filed, old chains.filed) and chains.chain_count >= old chains.chain_count
  claim are_all_running(chains.running, races)
  claim is_nobody_forgotten(chains.running, chains.diary, before)
  claim every running in races {
    is_traced(running, old races, old race_count, chains.diary, old chains.chain_count)
  }

  claim if result is some(filed) {
    chains.is_running(filed.race.origin.chain)
      and is_traced(filed.race, old races, old race_count, chains.diary, old chains.chain_count)
  }

  claim identical(chains.whistled, old chains.whistled)
  claim step is not :whistle or identical(chains, old chains)
  claim are_whistled_alike(chains.whistled, races, before)
  claim are_with_their_holds(races, chains.diary, before)

  prove every running in races { running.number <= race_count }

  index = races.find_where(running => running.hold.run.door == id)
  match (recorder.plaza.doors[id], index) {
    (:held(hold), none) => {
      race_count += 1
      origin = chains.admit(hold)
      begun = Race { number: race_count, hold, origin, lanes: [hold.run], clock: hold.run.started }
      proof evidence.account_begins(begun, before, recorder.plaza)
      races.push(begun)
      recorder.start_tape(race_count)
    }
    (:held(_), some(at)) => {
      spec behind = races[at]
      bring_up_to_date(edit races[at], recorder.plaza)
      proof race_goes_on(behind, races[at], recorder, before)
    }
    (:shut(_, ending), some(at)) => {
      proof race_ends(races[at], recorder, before)
      ended = Race { ..races.remove(at), ending }

      prove every running in races {
        running.number != ended.number
          and running.hold.run.door != id
          and (old races).any(was => identical(was, running))
      }

      return Result { race: ended, tape: Frozen.of(recorder.stop_tape(ended.number)) }
    }
    else => {}
  }

  none
}

fn bring_up_to_date(edit running: Race, square: Plaza) {
  claim evidence.is_brought_up_to_date(old running, running, square)

  running.clock = square.now
  for someone in square.people {
    :jogging(jog) = someone.role else continue
    is_new = jog.started == square.now
      and not running.lanes.any(lane => lane.runner == jog.runner and lane.started == jog.started)
    if is_new and jog.door == running.hold.run.door { running.lanes.push(jog) }
  }
}

// The rest of this file spells out the claims above.

// `races` and `entries` are from later in the same step.
spec fn Coverage.traces_all(self, races: [Race], entries: [Result]) -> Bool {
  opaque

  races.all(running => @traces(running))
    and every at, filed in entries { at < @records.entries.size or @traces(filed.race) }
}

spec fn Coverage.traces(self, later: Race) -> Bool {
  is_traced(later, @races, @race_count, @chains.diary, @chains.chain_count)
}

spec fn has_race(races: [Race], id: Int) -> Bool {
  races.any(running => running.hold.run.door == id)
}

spec fn are_apart(races: [Race]) -> Bool {
  opaque

  every i, one in races {
    every j, other in races {
      i == j or (one.hold.run.door != other.hold.run.door and one.number != other.number)
    }
  }
}

spec fn is_up_to_date(running: Race, recorder: Recorder) -> Bool {
  recorder.rolling.get(running.number) is some(rolling)
    and is_account_so_far(running, rolling.frames())
}

spec fn are_all_wanted(recorder: Recorder, races: [Race]) -> Bool {
  every label, _ in recorder.rolling { races.any(running => running.number == label) }
}

spec fn are_latest(results: [Result], entries: [Result]) -> Bool {
  identical(results, entries[max(entries.size - 100, 0)..])
}

spec fn are_numbered(races: [Race], entries: [Result], race_count: Int) -> Bool {
  opaque

  race_count >= 0 and every number: Int {
    races.count(running => running.number == number)
        + entries.count(filed => filed.race.number == number)
      == if 1 <= number <= race_count { 1 } else { 0 }
  }
}

spec fn filed_at(entries: [Result], id: Int) -> Int {
  entries.count(filed => filed.race.hold.run.door == id)
}

spec fn is_result_of(filed: Result, before: Plaza, after: Plaza) -> Bool {
  before.doors[filed.race.hold.run.door].has(filed.race.hold)
    and identical(filed.tape.frames().last(), some(after))
}

// `entries` is `earlier`, plus one result for each hold that just ended at a door below `doors`.
spec fn are_filed_once(
  doors: Int,
  earlier: [Result],
  entries: [Result],
  before: Plaza,
  after: Plaza,
) -> Bool {
  are_counted = every id, state in after.doors {
    has_ended = id < doors and before.doors[id] is :held(_) and state is not :held(_)
    filed_at(entries, id) == filed_at(earlier, id) + (if has_ended { 1 } else { 0 })
  }

  are_counted
    and earlier.size <= entries.size
    and identical(entries[..earlier.size], earlier)
    and every at in earlier.size..entries.size { is_result_of(entries[at], before, after) }
}
