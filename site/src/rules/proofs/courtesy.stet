// What the proofs of the sharing out need to know.
part of courtesy

spec fn are_runs_their_own(people: [Person], doors: [Door]) -> Bool {
  require doors.size == door_count

  every id, someone in people {
    if picked_run(someone.role, doors) is some(jog) { jog.runner == id }
  }
}

// Any door that this stranger had, and could still use, is left for somebody.
spec fn is_kept(jog: Run, before: [PersonId?], left_for: [PersonId?], doors: [Door]) -> Bool {
  require before.size == door_count and left_for.size == door_count and doors.size == door_count

  every id: DoorId {
    before[id] != jog.runner or not is_free_for(jog, id, left_for, doors)
  }
}

proof fn stays_served(
  jog: Run,
  earlier: [PersonId?],
  later: [PersonId?],
  people: [Person],
  doors: [Door],
  now: Int,
) {
  require earlier.size == door_count and later.size == door_count
  require doors.size == door_count and people.size == crowd_size
  require every id, left in earlier { left is none or later[id] == left }
  require is_served(jog, earlier, people, doors, now)
  claim is_served(jog, later, people, doors, now)
}

// However long a stranger stays in the lobby, they can get to their building's other door.
pub proof fn twin_is_in_reach(jog: Run) {
  claim is_twin_in_reach(jog.door, jog.wants_building)

  prove twins_are_in_reach
}

fn is_twin_in_reach(own: DoorId, wants_building: Bool) -> Bool {
  finish.is_in_reach(layout.twin_of(own), doorway(own), finish.least_walking_time(wants_building))
}

// The build measures each building, so the proof needs no geometry.
const twins_are_in_reach: Bool = measure_twins()

fn measure_twins() -> Bool {
  claim if result {
    every own: DoorId { is_twin_in_reach(own, false) and is_twin_in_reach(own, true) }
  }

  for own in 0..door_count {
    if not is_twin_in_reach(own, false) or not is_twin_in_reach(own, true) { return false }
  }

  true
}
