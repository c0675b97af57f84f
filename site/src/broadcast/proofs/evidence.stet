// Why following a race frame by frame gives a true account of it.
part of evidence

// An account is true when it begins at the eye contact, with one lane.
pub proof fn account_begins(race: Race, before: Plaza, after: Plaza) {
  spec id = race.hold.run.door

  require can_follow(before, after)
  require before.doors[id] is not :held(_), identical(after.doors[id], Door.held(race.hold))
  require identical(race.lanes, [race.hold.run]),
    race.clock == race.hold.run.started,
    race.ending is none

  claim is_account_so_far(race, [after])
}

// It stays true while the door is held.
pub proof fn account_goes_on(race: Race, later: Race, frames: [Plaza], after: Plaza) {
  spec id = race.hold.run.door

  require is_account_so_far(race, frames),
    frames.size > 0,
    can_follow(frames[frames.size - 1], after)
  require after.doors[id] is :held(_), is_brought_up_to_date(race, later, after)

  claim is_account_so_far(later, frames + [after])

  prove every lane in later.lanes { is_true_lane(lane, frames + [after]) } by {
    lane_goes_on(lane, frames, after)
  }

  prove every jog: Run {
    if has_lane(race.lanes, jog) { has_lane(later.lanes, jog) }
  }

  prove every lane in later.lanes {
    if lane.started == after.now { is_under_way(lane, after) }
  }
}

proof fn lane_goes_on(lane: Run, frames: [Plaza], after: Plaza) {
  require frames.size > 0,
    can_follow(frames[frames.size - 1], after),
    after.doors[lane.door] is :held(_)
  require is_true_lane(lane, frames) or (lane.started == after.now and is_under_way(lane, after))
  claim is_true_lane(lane, frames + [after])
}

// And it's complete once it has the ending from the shut door.
pub proof fn account_ends(race: Race, frames: [Plaza], after: Plaza) {
  require is_account_so_far(race, frames),
    frames.size > 0,
    can_follow(frames[frames.size - 1], after)
  claim if after.doors[race.hold.run.door] is :shut(_, ending) {
    is_full_account(Race { ..race, ending }, frames + [after])
  }

  // Whoever isn't in is still jogging, so if nobody is jogging, everyone is in.
  prove every lane in race.lanes {
    lane.due <= race.clock or is_under_way(lane, frames[frames.size - 1])
  }
}
