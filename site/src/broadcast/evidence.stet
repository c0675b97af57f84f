// What it means for a race to be a true account of the frames of a tape. Only proofs use this file.
import ../rules/door { Door }
import ../rules/layout { DoorId, doorway }
import ../rules/person { Role }
import ../rules/plaza { Plaza }
import ../rules/run { Run }
import ./race { Race }

part proofs/evidence

// The frames run from the tick of the eye contact to the race's clock, and show its hold
// throughout.
pub spec fn is_account_so_far(race: Race, frames: [Plaza]) -> Bool {
  opaque

  id = race.hold.run.door
  frames.size > 0
    and frames[0].now == race.hold.run.started
    and frames[frames.size - 1].now == race.clock
    and frames.all(frame => frame.doors[id].has(race.hold))
    and race.ending is none
    and identical(race.lanes.first(), some(race.hold.run))
    and race.lanes.all(lane => lane.door == id and is_true_lane(lane, frames))
    and frames.all(frame => has_every_jogger(race.lanes, id, frame))
    and has_no_repeats(race.lanes)
}

// There's one more frame, in which the door has just been shut, for the reason that the race gives.
pub spec fn is_full_account(race: Race, frames: [Plaza]) -> Bool {
  opaque

  last = frames.last() else return false
  ending = race.ending else return false
  is_account_so_far(Race { ..race, ending: none }, frames[..frames.size - 1])
    and last.now == race.clock + 1
    and identical(last.doors[race.hold.run.door], Door.shut(last.now, ending))
    and match ending {
      :everyone_in => race.lanes.all(lane => lane.due <= race.clock)
      :broken(_) => race.clock < race.hold.run.due
      :no_takers => false
    }
}

// The runner is seen setting off on time, and then in the doorway on time or still on the way.
spec fn is_true_lane(lane: Run, frames: [Plaza]) -> Bool {
  opaque

  last = frames.last() else return false
  lane.started < lane.due
    and frames.any(frame => frame.now == lane.started and is_under_way(lane, frame))
    and if last.now < lane.due {
      is_under_way(lane, last)
    } else {
      frames.any(frame => is_arriving(lane, frame))
    }
}

pub spec fn is_under_way(lane: Run, frame: Plaza) -> Bool {
  identical(frame.people[lane.runner].role, Role.jogging(lane))
}

spec fn is_arriving(lane: Run, frame: Plaza) -> Bool {
  frame.now == lane.due and identical(frame.people[lane.runner].body.at, doorway(lane.door))
}

spec fn has_every_jogger(lanes: [Run], id: DoorId, frame: Plaza) -> Bool {
  every someone in frame.people {
    if someone.role is :jogging(jog) and jog.door == id { has_lane(lanes, jog) }
  }
}

spec fn has_lane(lanes: [Run], jog: Run) -> Bool { lanes.any(lane => identical(lane, jog)) }

pub spec fn has_no_repeats(lanes: [Run]) -> Bool {
  every later, lane in lanes {
    every earlier in 0..later {
      lanes[earlier].runner != lane.runner or lanes[earlier].started != lane.started
    }
  }
}

// What the broadcast relies on from one frame to the next. `Plaza.apply` is proved to keep to it.
pub spec fn can_follow(before: Plaza, after: Plaza) -> Bool {
  opaque

  doors_follow = every id, state in after.doors {
    match (before.doors[id], state) {
      (:held(hold), :shut(since, ending)) => since == after.now
        and after.now == before.now + 1
        and match ending {
          :everyone_in => not before.people.any(someone => someone.is_jogging_to(id))
          :broken(_) => before.now < hold.run.due
          :no_takers => false
        }
      (:held(hold), _) => state.has(hold)
      (_, :held(hold)) => is_under_way(hold.run, after)
      else => true
    }
  }

  jogs_start = every id, someone in after.people {
    if someone.role is :jogging(jog) and not identical(someone.role, before.people[id].role) {
      jog.started == after.now
        and (before.doors[jog.door] is :held(_)
          or (after.doors[jog.door] is :held(hold) and identical(hold.run, jog)))
    }
  }

  jogs_end = every id, someone in before.people {
    if someone.role is :jogging(jog) and not identical(someone.role, after.people[id].role) {
      after.doors[jog.door] is :shut(_, _) or is_arriving(jog, after)
    }
  }

  before.now <= after.now and doors_follow and jogs_start and jogs_end
}

// `later` is `race` at the time of this frame, with a lane for each who has just set off.
pub spec fn is_brought_up_to_date(race: Race, later: Race, frame: Plaza) -> Bool {
  id = race.hold.run.door
  is_nobody_missed = every someone in frame.people {
    if someone.role is :jogging(jog) and jog.door == id and jog.started == frame.now {
      later.lanes.any(lane => lane.runner == jog.runner and lane.started == jog.started)
    }
  }

  is_nobody_invented = every at, lane in later.lanes {
    if at < race.lanes.size {
      identical(lane, race.lanes[at])
    } else {
      lane.door == id and lane.started == frame.now and is_under_way(lane, frame)
    }
  }

  identical(later, Race { ..race, clock: frame.now, lanes: later.lanes })
    and later.lanes.size >= race.lanes.size
    and is_nobody_missed
    and is_nobody_invented
    and (has_no_repeats(later.lanes) or not has_no_repeats(race.lanes))
}
