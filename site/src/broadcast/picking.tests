import ../rules/layout { doorway }
import ../rules/units { point }
import ./camera { wide_shot }
import ./helpers { crowd_seven, play_for }

test "with no attendant waiting, anyone who isn't in a doorway can be clicked, and so can each door" {
  var covered = crowd_seven()
  play_for(edit covered, each(20, 45, 100))
  square = covered.plaza()
  lens = Lens { shot: wide_shot, width: 1040.0, height: 520.0 }
  middles = List.filled_by(layout.door_count, id => on_stage(doorway(id), height: 2.0))
  for id, middle in middles {
    for offset in [point(0.0, 0.0), point(0.8, 0.8), point(-0.8, -0.8)] {
      expect target_at(square, lens, lens.to_screen(middle + offset)) == :door(id)
    }
  }

  for someone in square.people {
    at = on_stage(someone.body.at, height: 1.3)
    if someone.errand.is_away(square.now) or middles.any(it => meters_between(it, at) < 1.3) {
      continue
    }

    expect target_at(square, lens, lens.to_screen(at)) is :person(id)
      and square.people[id].body.at == someone.body.at
  }
}

test "on a phone, a tap that's near a shut door opens it, whoever is in front" {
  var covered = crowd_seven()
  play_for(edit covered, 45)
  lens = Lens { shot: wide_shot, width: 390.0, height: 256.0 }
  for id, state in covered.plaza().doors {
    for across in -2..=2 {
      pixel = lens.to_screen(on_stage(doorway(id)) + point(F64(across), 0.0))
      expect state is not :shut(_, _) or target_at(covered.plaza(), lens, pixel) == :door(id)
    }
  }
}
