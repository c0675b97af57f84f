// What's on the air, and whether it's moving. The plaza and a replay each have their own pause, and
// the viewer works the one that's on the air.
import ./race { Result }
import ./replay { Replay }

pub type Transport {
  pub readonly showing: Replay? = none,
  pub readonly is_plaza_paused: Bool = false,
  is_replay_paused: Bool = false,
}

pub fn Transport.new() -> Transport { Transport {} }

pub fn Transport.is_paused(self) -> Bool {
  if @showing is none { @is_plaza_paused } else { @is_replay_paused }
}

pub fn Transport.toggle_pause(edit self) {
  // Pausing during a replay pauses only that replay.
  claim @is_paused() != (old self).is_paused()
  claim (@is_plaza_paused == old @is_plaza_paused) == (old @showing is not none)

  if @showing is none {
    @is_plaza_paused = not @is_plaza_paused
  } else {
    @is_replay_paused = not @is_replay_paused
  }
}

pub fn Transport.show(edit self, filed: Result) {
  // A replay plays at once, whatever was paused.
  claim @showing is not none and not @is_paused()
  claim @is_plaza_paused == old @is_plaza_paused

  @showing = Replay(filed)
  @is_replay_paused = false
}

pub fn Transport.go_live(edit self) {
  claim @is_plaza_paused == old @is_plaza_paused

  @showing = none
}

// Gives the time to any replay that's playing. Returns true if it's the plaza's instead, which
// waits during a replay so that the viewer misses nothing.
pub fn Transport.pass(edit self, seconds: F64) -> Bool {
  claim result == (old @showing is none and not old @is_plaza_paused)
  claim @is_plaza_paused == old @is_plaza_paused

  if @is_paused() { return false }
  if edit @showing is some(showing) {
    showing.pass(seconds)
    if showing.is_over() { @go_live() }
    return false
  }

  true
}
