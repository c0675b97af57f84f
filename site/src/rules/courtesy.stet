// The other finishers leave a door for each stranger whom the viewer picked. They do so from the
// eye contact on, since most of a pack is in first and would have taken every door in reach.
import ./cast { PersonId, crowd_size }
import ./door { Door }
import ./finish { debt_time }
import ./layout { DoorId, door_count, doorway, holding_spot }
import ./person { Person, Role }
import ./run { Run }
import ./units { Point, centimeters_between }

// The jog of someone whom the viewer picked, until they're cut off, let off or have their turn.
pub fn picked_run(role: Role, doors: [Door]) -> Run? {
  require doors.size == door_count

  match role {
    :jogging(jog) if jog.is_intended and doors[jog.door].offer()?.round == 0 => jog
    :finished(done) if done.is_picked() => done.run
    else => none
  }
}

// Where their walk to a door would start, and how many ticks they can count on for it.
fn setting_off(someone: Person, jog: Run, now: Int) -> (Point, Int) {
  :finished(done) = someone.role else return (doorway(jog.door), finish.least_walking_time(jog))
  is_out = now >= done.leaves and not layout.is_indoors(someone.body.at)
  from = if is_out { someone.body.at } else { doorway(jog.door) }
  (from, jog.due + debt_time - max(now, done.out_by()))
}

// A door is left only for a stranger who's waiting for one. It's shut, it isn't the one that they
// jog to, and no second one is left for them.
pub spec fn is_tidy(left_for: [PersonId?], people: [Person], doors: [Door]) -> Bool {
  left_for.size == door_count
    and doors.size == door_count
    and people.size == crowd_size
    and every id, state in doors {
      if left_for[id] is some(stranger) {
        state is :shut(_, _)
          and picked_run(people[stranger].role, doors) is some(jog)
          and jog.door != id
          and every other in 0..door_count { other == id or left_for[other] != stranger }
      }
    }
}

// A door is left for this stranger, unless all in their reach are left for those who are in first.
spec fn is_served(
  jog: Run,
  left_for: [PersonId?],
  people: [Person],
  doors: [Door],
  now: Int,
) -> Bool {
  require left_for.size == door_count and doors.size == door_count and people.size == crowd_size

  left_for.has(jog.runner) or every id, state in doors {
    if id != jog.door and state is :shut(_, _) and can_reach(people[jog.runner], jog, id, now) {
      left_for[id] is some(other)
        and picked_run(people[other].role, doors) is some(first)
        and first.due <= jog.due
    }
  }
}

pub spec fn is_fair(left_for: [PersonId?], people: [Person], doors: [Door], now: Int) -> Bool {
  left_for.size == door_count
    and doors.size == door_count
    and people.size == crowd_size
    and every someone in people {
      if picked_run(someone.role, doors) is some(jog) {
        is_served(jog, left_for, people, doors, now)
      }
    }
}

fn can_reach(someone: Person, jog: Run, id: DoorId, now: Int) -> Bool {
  (from, ticks) = setting_off(someone, jog, now)
  finish.is_in_reach(id, from, ticks)
}

// Whom each door is left for, given whom it was left for `before`. Whoever is in first chooses
// first.
pub fn share_out(
  before: [PersonId?],
  people: [Person],
  doors: [Door],
  now: Int,
) -> List<PersonId?> {
  require before.size == door_count and doors.size == door_count and people.size == crowd_size

  var left_for: List<PersonId?> = List.filled(door_count, none)
  for jog in people.filter_map(someone => picked_run(someone.role, doors)).sorted_by(it => it.due) {
    id = choice(people[jog.runner], jog, before, left_for, doors, now) else continue
    left_for[id] = jog.runner
  }

  left_for
}

// They keep the door that they had. Otherwise it's the nearest in reach, and they take a later
// stranger's only if there's no other.
fn choice(
  someone: Person,
  jog: Run,
  before: [PersonId?],
  taken: [PersonId?],
  doors: [Door],
  now: Int,
) -> DoorId? {
  require before.size == door_count and taken.size == door_count and doors.size == door_count

  (from, _) = setting_off(someone, jog, now)
  var best: DoorId? = none, least = (false, 0)
  for id, state in doors {
    if id == jog.door or state is not :shut(_, _) or taken[id] is not none { continue }
    if before[id] == jog.runner { return id }
    if not can_reach(someone, jog, id, now) { continue }
    cost = (before[id] is not none, centimeters_between(from, holding_spot(id)))
    if best is none or cost < least { (best, least) = (id, cost) }
  }

  best
}
