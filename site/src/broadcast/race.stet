// One hold, treated as a sporting event.
import ../rules/cast { PersonId }
import ../rules/door { Ending, Hold }
import ../rules/layout
import ../rules/run { Run, wave_time }
import ./tape { Tape }

// Where a hold comes from. `cause` is the number of the hold that its holder is repaying, and
// `holders` has that holder, then the cause's, and so on. The viewer's own holds have neither.
pub data Origin { chain: Int, cause: Int? = none, holders: List<PersonId> = [] }

pub data Race {
  number: Int,
  // As it was at the eye contact.
  hold: Hold,
  origin: Origin,
  // Everyone who has started, in that order. So lane 1 is the intended runner's.
  lanes: List<Run>,
  // The latest tick at which the door was still held. Every reading is taken at this time.
  clock: Int,
  ending: Ending? = none,
}

// A race that's over, with the evidence.
pub data Result { race: Race, tape: Frozen<Tape> }

pub fn Race.venue(self) -> Text { layout.building_of(@hold.run.door).title }

pub fn Race.is_viewers(self) -> Bool { @hold.offer.holder == :attendant }

pub fn Race.runner_name(self) -> Text { cast.name(@hold.run.runner) }

pub fn Race.holder_name(self) -> Text {
  match @hold.offer.holder {
    :attendant => "The attendant"
    :finisher(id) => cast.name(id)
  }
}

pub fn Race.ticks_held(self) -> Int { @clock - @hold.run.started }

pub fn Race.is_in(self, lane: Run) -> Bool { lane.due <= @clock }

pub fn Race.finishers(self) -> List<Run> { @lanes.filter(lane => @is_in(lane)) }

// Whether the wave was tried and refused before anything broke the eye contact.
pub fn Race.has_failed_wave(self) -> Bool { @hold.run.waved(@clock) == wave_time }

// The lanes that are worth a row on the screen: the intended runner, and then whoever is still out
// there and most embarrassed. Each comes with its number.
pub fn Race.leaderboard(self, rows: Size = 5) -> List<(Int, Run)> {
  var board = List<(Int, Run)>()
  for index, lane in @lanes { board.push((index + 1, lane)) }
  board.sort_by(((_, lane)) => (not lane.is_intended, @is_in(lane), -lane.embarrassment(@clock)))
  board.truncate(rows)
  board
}
