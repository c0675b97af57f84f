// A race played back from its tape. The running is hurried, and the wave and the end are slowed.
import ../rules/plaza { Plaza }
import ../rules/run { wave_time }
import ../rules/units { distance_text, tenths_text, ticks_per_second, time_text }
import ./race { Race, Result }
import ./script { Line }
import ./tape { Playback }

// How many seconds a replay stays on its last frame.
const freeze_time = 1.0

pub type Replay {
  pub readonly race: Race,
  playback: Playback,
  // The moment that's on show, in ticks.
  pub readonly time: F64,
  seconds_frozen: F64 = 0.0,
}
  claim @seconds_frozen == 0.0 or @playback.is_over()
  claim every method {
    identical(@race, old @race) and identical(@playback.tape, old @playback.tape)
  }

pub table Segment | speed: F64 {
  running         | 4.0
  wave            | 0.35
  finish          | 0.4
  breach          | 0.4
}

pub fn Replay.new(filed: Result) -> Replay {
  // A result is shown with its own tape, from the first frame.
  claim identical(result.race, filed.race) and identical(result.playback.tape, filed.tape.value)
  claim identical(filed.tape.frames().first(), some(result.playback.plaza))

  Replay { race: filed.race, playback: Playback(filed.tape.value), time: F64(filed.tape.start.now) }
}

pub fn Replay.plaza(self) -> read Plaza { @playback.plaza }

pub fn Replay.is_over(self) -> Bool {
  // A replay isn't cut short.
  claim if result {
    identical(@playback.tape.frames().last(), some(@playback.plaza))
  }

  @seconds_frozen >= freeze_time
}

pub fn Replay.segment(self) -> Segment {
  now = @plaza().now
  lead = @race.hold.run
  if @race.ending is some(:broken(_)) and now > @race.clock - 25 { return :breach }
  if lead.wave_at() - 6 < now <= lead.wave_at() + wave_time { return :wave }
  if lead.due - 20 < now <= lead.due + 2 { :finish } else { :running }
}

// Time passes in slivers, so that a long frame can't hurry past the start of a slow segment.
pub fn Replay.pass(edit self, seconds: F64) {
  // The call that reaches the last frame never ends the replay, so that frame can be drawn.
  claim if @is_over() {
    identical(@playback.tape.frames().last(), some(old @playback.plaza))
  }

  if @playback.is_over() {
    @seconds_frozen += seconds
    return
  }

  slivers = (seconds * 100.0).ceil().to_int_clamped(1, 100)
  for _ in 0..slivers {
    @time += seconds / F64(slivers) * F64(ticks_per_second) * @segment().speed
    @playback.play_to(@time.ceil().to_int_clamped())
  }

  // The tape may have run out.
  @time = min(@time, F64(@plaza().now))
}

// The race as the scoreboard had it at this point.
pub fn Replay.standings(self) -> Race {
  now = @plaza().now
  if now > @race.clock { return @race }
  Race { ..@race, clock: now, lanes: @race.lanes.filter(lane => lane.started <= now), ending: none }
}

pub fn Replay.caption(self) -> Line { Line { speaker: :des, text: @analysis() } }

fn Replay.analysis(self) -> Text {
  lead = @race.hold.run
  who = @race.runner_name()
  match (@segment(), @race.ending) {
    (:wave, _) if lead.waved(@plaza().now) < wave_time / 2 => {
      to_go = distance_text(lead.centimeters_left(lead.wave_at()))
      "Now, slow it down. {to_go} out, and {who} still has hope."
    }
    (:wave, _) => {
      tenths = lead.embarrassment(min(@race.clock, lead.wave_at() + wave_time))
      "And there's the counter. That takes {who} to {tenths_text(tenths)} winces."
    }
    (:finish, _) =>
      "Through in {time_text(lead.due - lead.started)}. Look at the regret on that face."
    (:breach, some(:broken(thing))) => {
      to_go = distance_text(lead.centimeters_left(@race.clock))
      "And here, with {to_go} to go: {thing.title}."
    }
    else => "Let's have another look at {who}, on the way to the {@race.venue()}."
  }
}
