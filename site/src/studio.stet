// The state of the broadcast, and the clock that drives it.
import ./broadcast/coverage { Coverage }
import ./rules/plaza { Plaza }
import ./rules/units { ticks_per_second }

pub var covered = Coverage(opening_plaza())

// How far the picture has got from the tick before the plaza's latest, from 0 to 1.
var fraction = 0.0

// The crowd starts out scattered at random, so it gets a while to find its feet.
fn opening_plaza() -> Plaza {
  var square = Plaza(u32(Random.below(1_000_000)))
  square.leave_alone(40 * ticks_per_second)
  square
}

// The moment that the live picture shows, in ticks.
pub fn time() -> F64 { F64(@covered.plaza().now - 1) + @fraction }

pub fn pass(seconds: F64) {
  @fraction += seconds * F64(ticks_per_second)
  while @fraction >= 1.0 {
    @fraction -= 1.0
    @covered.apply(:tick)
  }
}
