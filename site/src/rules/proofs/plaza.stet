// Why the stranger of a lone hold gets a turn: there's nobody to take the door that's left for
// them.
part of plaza

// A door is left for them, and there's no other stranger, nor an attendant who could pick one.
spec fn is_only_stranger(square: Plaza, stranger: PersonId) -> Bool {
  square.left_for.has(stranger)
    and square.doors.all(state => not (state is :offered(offer) and offer.holder == :attendant))
    and every id, someone in square.people {
      id == stranger or courtesy.picked_run(someone.role, square.doors) is none
    }
}

proof fn first_stranger_is_left_a_door(square: Plaza, id: DoorId, stranger: PersonId) {
  require square.people[stranger].is_jogging_to(id)
  require every other, state in square.doors { other == id or state is :shut(_, _) }
  require every other, someone in square.people {
    (courtesy.picked_run(someone.role, square.doors) is not none) == (other == stranger)
  }

  claim square.left_for.has(stranger)

  if square.people[stranger].role is :jogging(jog) { courtesy.twin_is_in_reach(jog) }
}

proof fn stays_only_stranger(square: Plaza, stranger: PersonId, step: Step) {
  require is_only_stranger(square, stranger), step is not :open(_) | :whistle
  claim if square.after(step) returns later {
    later.people[stranger].role is :stranded(_) | :holding(_) or is_only_stranger(later, stranger)
  }
}

proof fn only_stranger_is_never_let_off(square: Plaza, stranger: PersonId, steps: [Step]) {
  require is_only_stranger(square, stranger), steps.all(step => step is not :open(_) | :whistle)
  claim is_never_let_off(square, stranger, steps)

  if steps.size > 0 and square.after(steps[0]) returns later {
    stays_only_stranger(square, stranger, steps[0])
    if later.people[stranger].role is not :stranded(_) | :holding(_) {
      only_stranger_is_never_let_off(later, stranger, steps[1..])
    }
  }
}
