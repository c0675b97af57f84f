// The state of the broadcast, and the clock that drives it.
import ./broadcast/booth { Booth }
import ./broadcast/coverage { Coverage }
import ./broadcast/director { Director }
import ./broadcast/picking { Target }
import ./broadcast/race { Result }
import ./broadcast/replay { Replay }
import ./rules/cast { PersonId }
import ./rules/layout { DoorId }
import ./rules/plaza { Plaza, Step }
import ./rules/units { ticks_per_second }

// The crowd starts out scattered at random, so it gets a while to find its feet.
const warm_up_time = 40 * ticks_per_second

pub var covered = Coverage(opening_plaza())
pub var gallery = Director {}
var commentary = Booth(warm_up_time)

// How far the picture has got from the tick before the plaza's latest, from 0 to 1.
var fraction = 0.0

pub var is_paused = false

// The plaza waits while there's a replay on, so that the viewer misses nothing.
pub var showing: Replay? = none
pub var replays_by_itself = true

// Why the viewer's last click did nothing.
var objection: Text? = none

pub live is_choosing = @covered.plaza().waiting_door() is not none
pub live is_calm = @covered.plaza().is_calm()

pub live census = if @showing is some(showing) {
  head_count(showing.plaza())
} else {
  head_count(@covered.plaza())
}

pub live is_replaying = @showing is not none
pub live caption = @showing?.caption() else @commentary.caption

pub live race_on_air = if @showing is some(showing) {
  some(showing.standings())
} else {
  @gallery.featured
}

pub live prompt = @objection else advice()

fn head_count(square: Plaza) -> Text {
  doors = square.doors.count(state => state is not :shut(_, _))
  "{square.joggers()} jogging · {doors.with_noun("door", "doors")} held"
}

fn advice() -> Text {
  if @is_replaying { return "" }
  if @is_choosing { return "Now click someone absurdly far away." }
  if @is_paused { return "Paused." }
  if @is_calm { "Click a door, and an attendant will hold it open." } else { "" }
}

fn opening_plaza() -> Plaza {
  var square = Plaza(u32(Random.below(1_000_000)))
  square.leave_alone(warm_up_time)
  square
}

// The moment that the live picture shows, in ticks.
pub fn time() -> F64 { F64(@covered.plaza().now - 1) + @fraction }

pub fn pass(seconds: F64) {
  if @is_paused { return }
  if edit @showing is some(showing) {
    showing.pass(seconds)
    if showing.is_over() { go_live() }
    return
  }

  @fraction += seconds * F64(ticks_per_second)
  while @fraction >= 1.0 {
    @fraction -= 1.0
    apply(:tick)
    consider_replay()
  }
}

fn apply(step: Step) {
  @covered.apply(step)
  @gallery.follow(@covered)
  @commentary.follow(@covered, @gallery)
}

// Two seconds after one of the viewer's own races, unless they're busy with another.
fn consider_replay() {
  if not @replays_by_itself or @is_choosing or @covered.races.any(running => running.is_viewers()) {
    return
  }

  ended = @covered.plaza().now - 2 * ticks_per_second
  for filed in @covered.results {
    if filed.race.clock == ended and filed.race.is_viewers() and filed.race.has_failed_wave() {
      show(filed)
    }
  }
}

pub fn show(filed: Result) {
  @showing = Replay(filed)
  @is_paused = false
  @objection = none
}

pub fn show_latest() {
  if @covered.results.last() is some(filed) { show(filed) }
}

pub fn go_live() { @showing = none }

pub fn set_replays_by_itself(is_on: Bool) { @replays_by_itself = is_on }

pub fn toggle_pause() { @is_paused = not @is_paused }

action object(text: Text) {
  restart if running

  @objection = text
  await sleep(4s)
  @objection = none
}

fn intervene(step: Step) {
  go_live()
  @objection = none
  apply(step)
}

pub fn click(target: Target) {
  if @is_replaying { return go_live() }
  match target {
    :door(id) => open(id)
    :person(runner) => pick(runner)
    :nothing => if @is_choosing { object("There's nobody there. Click a person.") }
  }
}

fn open(id: DoorId) {
  if @covered.plaza().waiting_door() == id { return }
  match @covered.plaza().doors[id] {
    :shut(_, _) => intervene(:open(id))
    :offered(_) | :held(_) => object("That door is already being held. Try another.")
  }
}

fn pick(runner: PersonId) {
  id = @covered.plaza().waiting_door()
    else return object("Nobody jogs for a shut door. Click a door first.")
  reason = @covered.plaza().refusal(id, runner) else return intervene(:catch_eye(id, runner))
  name = cast.name(runner)
  object(match reason {
    :too_close => "{name} is too close. That would just be manners."
    :out_of_sight => "{name} can't see the door from there."
    :busy | :not_offered => "{name} is otherwise engaged."
  })
}

pub fn open_any_door() {
  first = Random.below(layout.door_count)
  for offset in 0..layout.door_count {
    id = (first + offset) % layout.door_count
    if @covered.plaza().doors[id] is :shut(_, _) { return open(id) }
  }

  object("Every door is being held.")
}

pub fn pick_farthest() {
  id = @covered.plaza().waiting_door() else return
  farthest =
    @covered.plaza().candidates(id).last() else return object("Nobody can see that door just now.")
  pick(farthest)
}

pub fn dismiss() { intervene(:dismiss) }
