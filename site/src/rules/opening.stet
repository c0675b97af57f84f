// The plaza that the page opens with.
import ./plaza { Plaza }
import ./units { ticks_per_second }

// The crowd starts out scattered at random, so it gets a while to find its feet.
pub const warm_up_time = 40 * ticks_per_second

pub fn plaza_for(crowd: u32) -> Plaza {
  var square = Plaza(crowd)
  square.leave_alone(warm_up_time)
  square
}
