// What a runner does after the door. They go in whether they wanted to or not, and those who
// didn't wait in the lobby for a decent interval before they sneak out.
import ./layout
import ./luck { Luck }
import ./run { Run }
import ./units { Point, point, ticks_per_second }

const exit_time = 8 * ticks_per_second

pub data Finish { run: Run, lobby_spot: Point, leaves: Int }

pub fn Finish.new(run: Run, dice: Luck) -> Finish {
  inward = dice.between(0, 0.1, 0.36)
  share = layout.door_share(run.door) + (if run.door % 2 == 0 { inward } else { -inward })
  stay = if run.wants_building { 40 } else { 110 + dice.below(1, 120) }
  lobby_spot = layout.building_of(run.door).along(share) - point(0.0, 0.9)
  Finish { run, lobby_spot, leaves: run.due + stay }
}

pub type Stage = visiting | lurking | leaving | sneaking | out

pub fn Finish.stage(self, now: Int) -> Stage {
  if now < @leaves {
    return if @run.wants_building { :visiting } else { :lurking }
  }

  if now < @leaves + exit_time {
    return if @run.wants_building { :leaving } else { :sneaking }
  }

  :out
}

// The next place to make for on the way out: behind the door, through it, and off to one side.
pub fn Finish.way_out(self, at: Point) -> Point {
  doorway = layout.doorway(@run.door)
  if layout.is_indoors(at) and (at.x - doorway.x).abs() > 0.01 { return doorway - point(0.0, 0.9) }
  if at.y > doorway.y + 2.0 {
    return point(@lobby_spot.x, max(doorway.y, @lobby_spot.y) + 6.0)
  }

  doorway + point(0.0, 6.0)
}
