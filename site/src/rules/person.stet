// One person, and what they do with one tick.
import ./cast { PersonId }
import ./door { Door, Hold, joining_time }
import ./finish { Finish, debt_time, dutiful_speed }
import ./layout { DoorId, Obstacle, door_count, doorway }
import ./luck { Luck }
import ./run { Run }
import ./sight
import ./units { Point, meters_between, ticks_per_second }
import ./walking { Body, Errand }

// How long it takes to pass a jog off as a stretch.
const stranded_time = 3 * ticks_per_second

// Someone who's `excused` got in, and has been let off by the whistle, but has yet to come out.
pub type Role =
  | strolling
  | jogging(Run)
  | stranded(until: Int)
  | finished(Finish)
  | excused(Finish)
  | holding(DoorId)

// What they're doing after the door, whether or not they owe one.
pub fn Role.visit(self) -> Finish? {
  if self is :finished(done) | :excused(done) { done } else { none }
}

// `doors` have already had the whistle.
pub fn Role.after_whistle(self, now: Int, doors: [Door]) -> Role {
  require doors.size == door_count

  match self {
    :finished(done) => excuse(done, now)
    :holding(held) if doors[held] is :shut(_, _) => :strolling
    else => self
  }
}

fn excuse(done: Finish, now: Int) -> Role {
  if done.stage(now) == :obliged { :strolling } else { :excused(done) }
}

pub data Person { body: Body, errand: Errand, role: Role = :strolling }

// Whether they're out on the plaza, with nothing on their conscience.
pub fn Person.is_available(self, now: Int) -> Bool {
  @role is :strolling and not @errand.is_away(now) and layout.is_on_plaza(@body.at)
}

pub fn Person.is_jogging_to(self, target: DoorId) -> Bool {
  @role is :jogging(jog) and jog.door == target
}

pub fn Person.is_ready_to_hold(self, id: DoorId, now: Int) -> Bool {
  @role is :finished(done)
    and done.stage(now) == :obliged
    and done.run.door != id
    and @body.is_near(layout.holding_spot(id), 1.0)
}

fn Person.lurking_spot(self, now: Int) -> Point? {
  if @role.visit() is some(done) and done.stage(now) == :lurking { done.lobby_spot } else { none }
}

// Everyone starts jogging here, so every caller has to prove that they can see the door.
pub fn Person.run_to(
  self,
  id: PersonId,
  target: DoorId,
  now: Int,
  obstacles: [Obstacle],
  is_intended: Bool,
) -> Run {
  proved require sight.can_see(@body.at, target, obstacles)

  Run(id, @body.at, target, now, is_intended, @errand.building == layout.building_of(target))
}

// Whether they're close enough to the line of sight to think that it ends at them. The farther off
// they are, the harder it is to tell. Someone who was going to that building anyway needs much less
// encouragement, and everyone gets jumpier with each round.
fn Person.is_in_line(self, hold: Hold) -> Bool {
  target = hold.run.door
  meters = meters_between(@body.at, doorway(target))
  readiness = if @errand.building == layout.building_of(target) { 0.2 } else { 0.075 }
  reach = meters * (readiness + 0.04 * F64(hold.offer.round))
  meters > 8.0 and sight.distance_from_line(@body.at, doorway(target), hold.run.from) < reach
}

// The held door that they've just decided was meant for them, if there is one.
fn Person.misread_door(
  self,
  now: Int,
  doors: [Door],
  obstacles: [Obstacle],
  dice: Luck,
) -> DoorId? {
  require doors.size == door_count
  claim if result is some(target) {
    doors[target] is :held(hold)
      and now <= hold.run.started + joining_time
      and sight.can_see(@body.at, target, obstacles)
  }

  if not dice.chance(10, 0.04) or not @is_available(now) { return none }
  for target, state in doors {
    :held(hold) = state else continue
    if now > hold.run.started + joining_time { continue }
    if @is_in_line(hold) and sight.can_see(@body.at, target, obstacles) { return target }
  }

  none
}

// The person one tick later. `doors` have already had that tick.
pub fn Person.next(
  self,
  id: PersonId,
  now: Int,
  crowd: [Person],
  doors: [Door],
  left_for: [PersonId?],
  obstacles: [Obstacle],
  dice: Luck,
) -> Person {
  require doors.size == door_count
  claim if result.role is :jogging(jog) and not identical(result.role, @role) { jog.started == now }

  role = @next_role(id, now, crowd, doors, left_for, obstacles, dice)
  var body = Body { at: @body.at }, errand = @errand
  match role {
    :strolling => walking.stroll(edit body, edit errand, strolling_speed(id), now, obstacles, dice)
    :jogging(jog) => body = body.moved_to(jog.position(now))
    :finished(done) | :excused(done) => {
      body = after_finishing(body, done, now, doors, left_for, obstacles)
      errand.via = done.retreat
    }
    :holding(held) => body = body.walked(layout.holding_spot(held), 1.5, [])
    :stranded(_) => {}
  }

  Person { body, errand, role }
}

fn Person.next_role(
  self,
  id: PersonId,
  now: Int,
  crowd: [Person],
  doors: [Door],
  left_for: [PersonId?],
  obstacles: [Obstacle],
  dice: Luck,
) -> Role {
  require doors.size == door_count

  match @role {
    :strolling => {
      target = @misread_door(now, doors, obstacles, dice) else return :strolling
      :jogging(@run_to(id, target, now, obstacles, false))
    }
    :jogging(jog) => {
      :held(hold) = doors[jog.door] else return :stranded(now + stranded_time)
      if now < jog.due { return @role }
      taken = crowd.filter_map(other => other.lurking_spot(now))
      done = Finish(jog, hold.offer.round + 1, dice, taken)
      if hold.is_whistled { :excused(done) } else { :finished(done) }
    }
    :excused(done) => excuse(done, now)
    :stranded(until) => if now < until { @role } else { :strolling }
    :finished(done) => {
      if left_for.find(id) is some(theirs) and doors[theirs] is :offered(_) {
        return :holding(theirs)
      }

      if now < done.run.due + debt_time { @role } else { :strolling }
    }
    :holding(held) => if doors[held] is :shut(_, _) { :strolling } else { @role }
  }
}

fn strolling_speed(id: PersonId) -> F64 { 1.2 + F64(id % 7) * 0.08 }

fn after_finishing(
  body: Body,
  done: Finish,
  now: Int,
  doors: [Door],
  left_for: [PersonId?],
  obstacles: [Obstacle],
) -> Body {
  if now == done.run.due { return body.moved_to(doorway(done.run.door)) }
  stage = done.stage(now)
  if stage is :visiting | :lurking { return body.walked(done.way_in(body.at), 2.4, []) }

  // The viewer's stranger stays close by until a door is left for them, and then not even pigeons
  // can make them late for it.
  if done.is_picked()
      and not layout.is_indoors(body.at)
      and left_for.find(done.run.runner) is some(theirs) {
    speed = if stage == :obliged { dutiful_speed } else { done.exit_speed() }
    return body.walked(layout.holding_spot(theirs), speed, [])
  }

  if stage != :obliged or done.is_picked() {
    return body.walked(done.way_out(body.at), done.exit_speed(), obstacles)
  }

  free = done.door_to_hold(body.at, doors, left_for, now)
    else return body.walked(done.retreat, 1.8, obstacles)
  body.walked(layout.holding_spot(free), dutiful_speed, obstacles)
}
