// The other finishers leave a door for each stranger whom the viewer picked. They do so from the
// eye contact on, since most of a pack is in first and would have taken every door in reach.
import ./cast { PersonId, crowd_size }
import ./door { Door }
import ./finish { debt_time }
import ./layout { DoorId, door_count, doorway, holding_spot }
import ./person { Person, Role }
import ./run { Run }
import ./units { Point, centimeters_between }

part proofs/courtesy

// The jog of someone whom the viewer picked, until they're cut off, let off or have their turn.
pub fn picked_run(role: Role, doors: [Door]) -> Run? {
  require doors.size == door_count

  match role {
    :jogging(jog) if doors[jog.door].is_whistled() => none
    :jogging(jog) if jog.is_intended and doors[jog.door].offer()?.round == 0 => jog
    :finished(done) if done.is_picked() => done.run
    else => none
  }
}

// A door is left only for a stranger who's waiting for one. It's shut, it isn't the one that they
// jog to, and no second one is left for them.
pub spec fn is_tidy(left_for: [PersonId?], people: [Person], doors: [Door]) -> Bool {
  require left_for.size == door_count and doors.size == door_count and people.size == crowd_size

  has_one_each(left_for) and every id, left in left_for {
    if left is some(stranger) { could_use(people[stranger], id, doors) }
  }
}

spec fn has_one_each(left_for: [PersonId?]) -> Bool {
  every id, left in left_for {
    every other in 0..id { left is none or left_for[other] != left }
  }
}

spec fn could_use(someone: Person, id: Int, doors: [Door]) -> Bool {
  require doors.size == door_count and 0 <= id < door_count

  picked_run(someone.role, doors) is some(jog) and jog.door != id and doors[id] is :shut(_, _)
}

// A door is left for each stranger, unless every shut one in their reach is left for a stranger
// who's in no later.
pub spec fn is_fair(left_for: [PersonId?], people: [Person], doors: [Door], now: Int) -> Bool {
  require left_for.size == door_count and doors.size == door_count and people.size == crowd_size

  every someone in people {
    if picked_run(someone.role, doors) is some(jog) { is_served(jog, left_for, people, doors, now) }
  }
}

spec fn is_served(
  jog: Run,
  left_for: [PersonId?],
  people: [Person],
  doors: [Door],
  now: Int,
) -> Bool {
  require left_for.size == door_count and doors.size == door_count and people.size == crowd_size

  left_for.has(jog.runner) or every id, state in doors {
    if id != jog.door and state is :shut(_, _) and can_reach(people[jog.runner], jog, id, now) {
      left_for[id] is some(other)
        and picked_run(people[other].role, doors) is some(first)
        and first.due <= jog.due
    }
  }
}

// Whom each door is left for, given whom it was left for `before`.
pub fn share_out(
  before: [PersonId?],
  people: [Person],
  doors: [Door],
  now: Int,
) -> List<PersonId?> {
  require before.size == door_count and doors.size == door_count and people.size == crowd_size
  proved require are_runs_their_own(people, doors) and has_one_each(before)
  claim result.size == door_count and is_tidy(result, people, doors)
  claim is_fair(result, people, doors, now)

  // A door doesn't go back to the other finishers while the stranger who had it could use it.
  claim every id, left in before {
    if left is some(stranger) and could_use(people[stranger], id, doors) { result[id] is not none }
  }

  strangers = queue(people, doors)
  var left_for: List<PersonId?> = List.filled(door_count, none)
  for done, jog in strangers {
    invariant left_for.size == door_count and is_tidy(left_for, people, doors)
    invariant every left in left_for {
      left is none or any at in 0..done { left == strangers[at].runner }
    }

    invariant every at in 0..done { is_served(strangers[at], left_for, people, doors, now) }
    invariant every at in 0..done { is_kept(strangers[at], before, left_for, doors) }

    spec earlier = left_for
    id = choice(people[jog.runner], jog, before, left_for, doors, now) else continue
    left_for[id] = jog.runner
    prove left_for.has(jog.runner)
    prove every at in 0..done { is_served(strangers[at], left_for, people, doors, now) } by {
      stays_served(strangers[at], earlier, left_for, people, doors, now)
    }
  }

  left_for
}

// The strangers' jogs, in the order that they get in.
fn queue(people: [Person], doors: [Door]) -> List<Run> {
  require doors.size == door_count and people.size == crowd_size
  proved require are_runs_their_own(people, doors)
  claim every jog in result {
    identical(picked_run(people[jog.runner].role, doors), some(jog))
  }

  claim every id, someone in people {
    if picked_run(someone.role, doors) is not none { result.any(jog => jog.runner == id) }
  }

  claim every later, jog in result {
    every at in 0..later {
      result[at].due <= jog.due and result[at].runner != jog.runner
    }
  }

  var jogs = List<Run>()
  for id, someone in people {
    invariant every later, jog in jogs {
      jog.runner < id and every at in 0..later { jogs[at].runner != jog.runner }
    }

    jogs.push(picked_run(someone.role, doors) else continue)
  }

  jogs.sorted_by(jog => jog.due)
}

// They keep the door that they had. Otherwise it's the nearest in reach, and they take a later
// stranger's only if there's no other.
fn choice(
  someone: Person,
  jog: Run,
  before: [PersonId?],
  taken: [PersonId?],
  doors: [Door],
  now: Int,
) -> DoorId? {
  require before.size == door_count and taken.size == door_count and doors.size == door_count
  proved require has_one_each(before)
  claim if result is some(id) { is_free_for(jog, id, taken, doors) }
  claim every id: DoorId {
    if is_free_for(jog, id, taken, doors) {
      (result == id or before[id] != jog.runner)
        and (result is not none or not can_reach(someone, jog, id, now))
    }
  }

  (from, _) = setting_off(someone, jog, now)
  var best: DoorId? = none, least = (false, 0)
  for id in 0..door_count {
    if not is_free_for(jog, id, taken, doors) { continue }
    if before[id] == jog.runner { return id }
    if not can_reach(someone, jog, id, now) { continue }
    cost = (before[id] is not none, centimeters_between(from, holding_spot(id)))
    if best is none or cost < least { (best, least) = (id, cost) }
  }

  best
}

fn is_free_for(jog: Run, id: DoorId, taken: [PersonId?], doors: [Door]) -> Bool {
  require taken.size == door_count and doors.size == door_count

  id != jog.door and doors[id] is :shut(_, _) and taken[id] is none
}

fn can_reach(someone: Person, jog: Run, id: DoorId, now: Int) -> Bool {
  (from, ticks) = setting_off(someone, jog, now)
  finish.is_in_reach(id, from, ticks)
}

// Where their walk to a door would start, and how many ticks they can count on for it.
fn setting_off(someone: Person, jog: Run, now: Int) -> (Point, Int) {
  :finished(done) =
    someone.role else return (doorway(jog.door), finish.least_walking_time(jog.wants_building))
  is_out = now >= done.leaves and not layout.is_indoors(someone.body.at)
  from = if is_out { someone.body.at } else { doorway(jog.door) }
  (from, jog.due + debt_time - max(now, done.out_by()))
}
