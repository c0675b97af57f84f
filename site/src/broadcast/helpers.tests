import ../rules/layout { DoorId }
import ../rules/plaza { Plaza }
import ./coverage { Coverage }

// Coverage of a plaza in which the attendant at this door has just caught the farthest eye.
pub fn opening_heat(seed: u32, id: DoorId) -> Coverage {
  var covered = Coverage(Plaza(seed))
  covered.apply(:open(id))
  farthest = covered.plaza().candidates(id).last() else panic("nobody is in sight")
  covered.apply(:catch_eye(id, farthest))
  covered
}

pub fn play_out(edit covered: Coverage) {
  while not covered.plaza().is_calm() { covered.apply(:tick) }
}
