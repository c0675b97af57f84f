// The obstacles that move. Each one's place follows from the time, which may fall between ticks.
import math { tau }
import ./layout { Obstacle }
import ./units { Point, point, ticks_per_second }

const flight_time = 4 * ticks_per_second

// The pigeons' latest flight. Once it's over, they peck about where it ended.
pub data Flock {
  from: Point = point(14.0, 50.0),
  to: Point = point(14.0, 50.0),
  took_off: Int = -flight_time,
}

pub fn Flock.is_flying(self, now: Int) -> Bool { now < @took_off + flight_time }

// They get there in the first third of the flight, and spend the rest of it milling about.
pub fn Flock.at(self, time: F64) -> Point {
  @from.mix(@to, ((time - F64(@took_off)) * 3.0 / F64(flight_time)).clamp(0.0, 1.0))
}

fn wanderers(time: F64) -> List<Obstacle> {
  seconds = time / F64(ticks_per_second)
  [
    Obstacle { thing: :balloons, at: point(50.0, 30.0) + oval(11.0, 9.0, seconds / 150.0) },
    Obstacle { thing: :duck, at: point(50.0, 53.0) + oval(34.0, 3.0, seconds / 260.0 + 0.2) },
  ]
}

fn oval(across: F64, down: F64, laps: F64) -> Point {
  point(across * (laps * tau).cos(), down * (laps * tau).sin())
}

// Everything that's in the way at this time. Pigeons only count while they're in the air.
pub fn obstacles(time: F64, flock: Flock) -> List<Obstacle> {
  var all = layout.fixtures + wanderers(time)
  if time < F64(flock.took_off + flight_time) {
    all.push(Obstacle { thing: :pigeons, at: flock.at(time) })
  }

  all
}
