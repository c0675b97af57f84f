// The state of the broadcast, and the clock that drives it.
import ./broadcast/booth { Booth }
import ./broadcast/coverage { Coverage }
import ./broadcast/director { Director }
import ./broadcast/picking { Target }
import ./rules/cast { PersonId }
import ./rules/layout { DoorId }
import ./rules/plaza { Plaza, Step }
import ./rules/units { ticks_per_second }

// The crowd starts out scattered at random, so it gets a while to find its feet.
const warm_up_time = 40 * ticks_per_second

pub var covered = Coverage(opening_plaza())
pub var gallery = Director {}
pub var commentary = Booth(warm_up_time)

// How far the picture has got from the tick before the plaza's latest, from 0 to 1.
var fraction = 0.0

pub var is_paused = false

// Why the viewer's last click did nothing.
var objection: Text? = none

pub live is_choosing = @covered.plaza().waiting_door() is not none
pub live is_calm = @covered.plaza().is_calm()
pub live joggers = @covered.plaza().joggers()
pub live open_doors = @covered.plaza().doors.count(state => state is not :shut(_, _))
pub live prompt = @objection else advice()

fn advice() -> Text {
  if @is_choosing { return "Now click someone absurdly far away." }
  if @is_paused { return "Paused." }
  if @is_calm { "Click a door, and an attendant will hold it open." } else { "" }
}

fn opening_plaza() -> Plaza {
  var square = Plaza(u32(Random.below(1_000_000)))
  square.leave_alone(warm_up_time)
  square
}

// The moment that the live picture shows, in ticks.
pub fn time() -> F64 { F64(@covered.plaza().now - 1) + @fraction }

pub fn pass(seconds: F64) {
  if @is_paused { return }
  @fraction += seconds * F64(ticks_per_second)
  while @fraction >= 1.0 {
    @fraction -= 1.0
    apply(:tick)
  }
}

fn apply(step: Step) {
  @covered.apply(step)
  @gallery.follow(@covered)
  @commentary.follow(@covered, @gallery)
}

pub fn toggle_pause() { @is_paused = not @is_paused }

action object(text: Text) {
  restart if running

  @objection = text
  await sleep(4s)
  @objection = none
}

fn intervene(step: Step) {
  @objection = none
  apply(step)
}

pub fn click(target: Target) {
  match target {
    :door(id) => open(id)
    :person(runner) => pick(runner)
    :nothing => {}
  }
}

fn open(id: DoorId) {
  if @covered.plaza().waiting_door() == id { return }
  match @covered.plaza().doors[id] {
    :shut(_, _) => intervene(:open(id))
    :offered(_) | :held(_) => object("That door is already being held. Try another.")
  }
}

fn pick(runner: PersonId) {
  id = @covered.plaza().waiting_door()
    else return object("Nobody jogs for a shut door. Click a door first.")
  reason = @covered.plaza().refusal(id, runner) else return intervene(:catch_eye(id, runner))
  name = cast.name(runner)
  object(match reason {
    :too_close => "{name} is too close. That would just be manners."
    :out_of_sight => "{name} can't see the door from there."
    :busy | :not_offered => "{name} is otherwise engaged."
  })
}

pub fn open_any_door() {
  first = Random.below(layout.door_count)
  for offset in 0..layout.door_count {
    id = (first + offset) % layout.door_count
    if @covered.plaza().doors[id] is :shut(_, _) { return open(id) }
  }

  object("Every door is being held.")
}

pub fn pick_farthest() {
  id = @covered.plaza().waiting_door() else return
  farthest =
    @covered.plaza().candidates(id).last() else return object("Nobody can see that door just now.")
  pick(farthest)
}

pub fn dismiss() { intervene(:dismiss) }
