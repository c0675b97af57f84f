// Each finisher holds a door for somebody farther off, and those holds make up the next round.
// Every round also has a qualifying distance. The last one's is beyond anybody's eyesight, which is
// why the plaza always recovers.
import ./sight { eyesight }

pub const last_round = 4

pub type Round = Int where 0 <= it <= last_round

// In centimeters. Any nearer than the first of these, and it's just manners.
pub table qualifying_distance(round: Round) -> Int {
  0    => 1000
  1    => 3000
  2    => 5500
  3    => 8000
  else => eyesight
}

expect List.filled_by(last_round + 1, round => qualifying_distance(round))
  == [1000, 3000, 5500, 8000, 11_000]

pub table round_name(round: Round) -> Str {
  0    => "Opening heat"
  1    => "Quarterfinal"
  2    => "Semifinal"
  3    => "Final"
  else => "Lap of honor"
}
