// The little jog. It goes straight down the line of sight, since a detour would look like a
// refusal, so all of it is settled at the moment that it starts.
import ./cast { PersonId }
import ./layout { DoorId, doorway }
import ./sight { eyesight }
import ./units { Point, centimeters_between, ticks_per_second }

pub const longest_run = 40 * ticks_per_second

// The "no, you go ahead" wave takes the first half of this, and the holder's insisting the rest.
pub const wave_time = 48

const ticks_between_spills = 22

pub data Run {
  runner: PersonId,
  door: DoorId,
  from: Point,
  centimeters: Int,
  started: Int,
  // The tick at which they reach the door, if it's still held.
  due: Int,
  // Whether the door is really being held for them.
  is_intended: Bool,
  wants_building: Bool,
}

pub fn Run.new(
  runner: PersonId,
  from: Point,
  door: DoorId,
  now: Int,
  is_intended: Bool,
  wants_building: Bool,
) -> Run {
  require centimeters_between(from, doorway(door)) <= eyesight
  claim now < result.due <= now + longest_run
  claim result.started == now and result.door == door and identical(result.from, from)
  claim result.centimeters == centimeters_between(from, doorway(door))

  centimeters = centimeters_between(from, doorway(door))
  due = now
    + centimeters / cast.jogging_pace(runner)
    + 1
    + (if is_intended { wave_time } else { 0 })
  Run { runner, door, from, centimeters, started: now, due, is_intended, wants_building }
}

fn Run.ticks_on_the_move(self) -> Int {
  @due - @started - (if @is_intended { wave_time } else { 0 })
}

// When the intended runner stops to try the wave: a third of the way there.
pub fn Run.wave_at(self) -> Int { @started + @ticks_on_the_move() / 3 }

// How many ticks they've spent on the wave so far.
pub fn Run.waved(self, now: Int) -> Int {
  if @is_intended { (now - @wave_at()).clamp(0, wave_time) } else { 0 }
}

pub type Leg = jogging | waving | overruled

pub fn Run.leg(self, now: Int) -> Leg {
  waved = @waved(now)
  if waved == 0 or waved == wave_time {
    :jogging
  } else if waved < wave_time / 2 {
    :waving
  } else {
    :overruled
  }
}

fn Run.ticks_jogged(self, now: Int) -> Int { now.clamp(@started, @due) - @started - @waved(now) }

pub fn Run.centimeters_left(self, now: Int) -> Int {
  @centimeters - @centimeters * @ticks_jogged(now) / @ticks_on_the_move()
}

pub fn Run.position(self, now: Int) -> Point {
  if now >= @due { return doorway(@door) }
  @from.mix(doorway(@door), F64(@ticks_jogged(now)) / F64(@ticks_on_the_move()))
}

// How many times they've dropped or slopped something so far.
pub fn Run.spills(self, now: Int) -> Int {
  burden = cast.burden(@runner)
  if not burden.spills { return 0 }
  count = @ticks_jogged(now) / ticks_between_spills

  // A sofa has only three cushions.
  if burden == :sofa { min(count / 3, 3) } else { count }
}

// In tenths of a wince. It rises with each second of being watched, each spill and the wave.
// Those in the pack get a last jolt at the door, where they learn who it was being held for.
pub fn Run.embarrassment(self, now: Int) -> Int {
  watched = now.clamp(@started, @due) - @started
  10
    + cast.shyness(@runner)
    + cast.burden(@runner).shame
    + 2 * watched / ticks_per_second
    + @spills(now)
    + @waved(now) / 2
    + (if now >= @due and not @is_intended { 15 } else { 0 })
}
