// What the viewer can do to the plaza, and what they're told about it.
import ./broadcast/picking { Target }
import ./rules/cast { PersonId }
import ./rules/layout { DoorId }
import ./rules/plaza { Step }
import ./rules/units { Point }
import ./studio

// Why the viewer's last click did nothing.
var objection: Text? = none

pub live prompt = if studio.is_replaying { "" } else { @objection else advice() }

pub live can_send_pigeons = not studio.is_replaying and pigeon_target() is not none
pub live can_whistle = not studio.is_replaying and studio.covered.chains.can_whistle()

fn advice() -> Text {
  if studio.is_choosing { return "Now click someone absurdly far away." }
  if studio.is_paused { return "Paused." }
  if studio.covered.plaza().is_calm() {
    "Click a door, and an attendant will hold it open."
  } else {
    ""
  }
}

action object(text: Text) {
  restart if running

  studio.go_live()
  @objection = text
  await sleep(4s)
  @objection = none
}

pub fn drop_objection() { @objection = none }

fn intervene(step: Step) {
  studio.go_live()
  drop_objection()
  studio.apply(step)
}

pub fn click(target: Target) {
  if studio.is_replaying { return studio.go_live() }
  match target {
    :door(id) => open(id)
    :person(runner) => pick(runner)
    :nothing => if studio.is_choosing { object("There's nobody there. Click a person.") }
  }
}

fn open(id: DoorId) {
  if studio.covered.plaza().waiting_door() == id { return }
  match studio.covered.plaza().doors[id] {
    :shut(_, _) => intervene(:open(id))
    :offered(_) | :held(_) => object("That door is already being held. Try another.")
  }
}

fn pick(runner: PersonId) {
  id = studio.covered.plaza().waiting_door() else return studio.follow(runner)
  reason = studio.covered.plaza().refusal(id, runner) else return intervene(:catch_eye(id, runner))
  name = cast.name(runner)
  object(match reason {
    :too_close => "{name} is too close. That would just be manners."
    :out_of_sight => "{name} can't see the door from there."
    :busy | :not_offered => "{name} is otherwise engaged."
  })
}

pub fn open_any_door() {
  first = Random.below(layout.door_count)
  for offset in 0..layout.door_count {
    id = (first + offset) % layout.door_count
    if studio.covered.plaza().doors[id] is :shut(_, _) { return open(id) }
  }

  object("Every door is being held.")
}

pub fn pick_farthest() {
  id = studio.covered.plaza().waiting_door() else return
  farthest = studio.covered.plaza().candidates(id).last()
    else return object("Nobody can see that door just now.")
  pick(farthest)
}

pub fn dismiss() { intervene(:dismiss) }

// A place on the featured runner's line of sight, far enough ahead for the flock to get there.
fn pigeon_target() -> Point? {
  race = try studio.gallery.featured
  lead = race.hold.run
  is_flock_busy = studio.covered.plaza().flock.is_flying(race.clock)
  if is_flock_busy or race.ending is not none or race.is_in(lead) { return none }
  layout.doorway(lead.door).mix(lead.position(race.clock), 0.35)
}

pub fn send_pigeons() {
  if not @can_send_pigeons { return }
  intervene(:crumbs(pigeon_target() else return))
}

pub fn blow_whistle() {
  if @can_whistle { intervene(:whistle) }
}
