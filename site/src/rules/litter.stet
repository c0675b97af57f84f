// What the runners shed, which lies where it fell until it's swept up.
import ./cast { Burden }
import ./person { Person }
import ./units { Point, ticks_per_second }

pub const litter_time = 20 * ticks_per_second

pub data Litter { burden: Burden, at: Point, dropped: Int }

pub fn update(edit pieces: List<Litter>, people: [Person], now: Int) {
  pieces.retain(piece => now < piece.dropped + litter_time)
  for someone in people {
    jog = match someone.role {
      :jogging(run) => run
      :finished(done) | :excused(done) => done.run
      :strolling | :stranded(_) | :holding(_) => continue
    }

    if jog.spills(now) > jog.spills(now - 1) {
      pieces.push(Litter { burden: cast.burden(jog.runner), at: someone.body.at, dropped: now })
    }
  }
}
