// Chooses what the broadcast is about: one race for the graphics, and one face for the close-up.
import ../rules/cast { PersonId }
import ../rules/layout
import ../rules/plaza { Plaza }
import ../rules/units { ticks_per_second }
import ./camera { Shot, close_shot, group_shot, wide_shot }
import ./coverage { Coverage }
import ./race { Race, Result }

// How long a race's graphics stay up after it ends.
const lingering_time = 3 * ticks_per_second

pub data Director { featured: Race? = none, subject: PersonId? = none }

pub fn Director.follow(edit self, covered: Coverage) {
  @featured = @next_feature(covered)
  @subject = @next_subject(covered.plaza())
}

// The viewer's latest hold comes first. Otherwise a race is seen through to its end, and then
// comes the longest one whose wave is still to come.
fn Director.next_feature(self, covered: Coverage) -> Race? {
  now = covered.plaza().now
  viewers: read Race? = covered.races.last_where(running => running.is_viewers())
  if viewers?.hold.run.started == now { return viewers }

  if @featured is some(shown) and covered.race(shown.number) is some(latest) {
    if now < latest.clock + lingering_time { return latest }
  }

  if viewers is not none { return viewers }
  covered.races.max_by(running => (now < running.hold.run.wave_at(), running.hold.run.centimeters))
}

// The close-up stays with a runner who's hiding in a lobby, since that's the real story.
fn Director.next_subject(self, square: Plaza) -> PersonId? {
  if @featured is some(shown) and shown.is_viewers() { return shown.hold.run.runner }
  if @subject is some(id) and is_hiding(square, id) { return id }
  if @featured is some(shown) { return shown.hold.run.runner }
  for id in 0..cast.crowd_size {
    if is_hiding(square, id) { return id }
  }

  none
}

// Who has a name tag: whoever is being followed, or else each of the viewer's strangers who's
// looking for a runner, in the order that they opened their doors.
pub fn tagged(square: Plaza, followed: PersonId?) -> List<PersonId> {
  if followed is some(id) { return [id] }
  var turns = List<(Int, PersonId)>()
  for state in square.doors {
    if state is :offered(offer) and offer.is_strangers_turn and offer.holder is :finisher(id) {
      turns.push((offer.since, id))
    }
  }

  turns.sorted().map(turn => turn.1)
}

// The chain for the tally. A race's graphics may linger after its chain is over, but this doesn't.
pub fn Director.tallied(self, covered: Coverage) -> Int? {
  if @featured?.origin.chain is some(number) and covered.chains.is_running(number) { return number }
  covered.chains.running.last()?.number
}

// Two seconds after one of the viewer's own races, unless they're busy with another.
pub fn automatic_replay(covered: Coverage) -> Result? {
  // It's never of a hold whose chain has had the whistle, even one that's no longer listed.
  claim if result is some(filed) { not covered.chains.whistled.has(filed.race.origin.chain) }

  square = covered.plaza()
  if square.waiting_door() is not none or covered.races.any(running => running.is_viewers()) {
    return none
  }

  covered.results.last_where(
    filed => filed.race.clock == square.now - 2 * ticks_per_second
      and filed.race.is_viewers()
      and filed.race.has_failed_wave()
      and not covered.chains.has_had_whistle(filed.race.origin.chain)
  )
}

// The camera closes in on a race as its pack does, unless there's too much else going on, or
// that could leave out someone who has a name tag.
pub fn Director.shot(self, covered: Coverage, named: [PersonId] = []) -> Shot {
  square = covered.plaza()
  if square.waiting_door() is not none { return wide_shot }
  door = @featured?.hold.run.door
  if named.any(id => not (door is some(it) and square.people[id].is_jogging_to(it))) {
    return wide_shot
  }

  if @featured is some(shown) {
    if covered.races.size > 2 and not shown.is_viewers() { return wide_shot }
    pack = shown.lanes.map(lane => lane.position(shown.clock))
    return group_shot(layout.doorway(shown.hold.run.door), pack)
  }

  id = @subject else return wide_shot
  close_shot(square.people[id].body.at, 40.0).confined()
}

pub fn is_hiding(square: Plaza, id: PersonId) -> Bool {
  square.people[id].role.visit() is some(done) and done.stage(square.now) is :lurking | :sneaking
}
