// The whole plaza. Only this file can change one, and its claims are the rules of the sport.
import ./cast { PersonId, crowd_size }
import ./courtesy
import ./door { Door, Hold, Offer, offer_time }
import ./finish { debt_time }
import ./layout { DoorId, Obstacle, door_count, doorway }
import ./litter { Litter }
import ./luck { Luck }
import ./person { Person, Role }
import ./round { last_round, qualifying_distance }
import ./sight
import ./soundness { is_sound_door, is_sound_role, longest_round }
import ./traffic { Flock }
import ./units { Point, centimeters_between, ticks_per_second }
import ./walking { Body }

part proofs/plaza

const recovery_time = offer_time + last_round * longest_round

pub type Plaza {
  pub readonly now: Size,
  pub readonly people: List<Person>,
  pub readonly doors: List<Door>,
  // For each door, the viewer's stranger for whom the other finishers are leaving it.
  pub readonly left_for: List<PersonId?> = List.filled(door_count, none),
  pub readonly flock: Flock,
  pub readonly litter: List<Litter> = [],
  dice: Luck,
  // The tick by which all will be calm, unless another door is opened.
  calm_by: Int,
} where people.size == crowd_size and doors.size == door_count and left_for.size == door_count
  claim every id, state in @doors { is_sound_door(state, id, @now, @calm_by, @people) }
  claim every id, someone in @people { is_sound_role(someone.role, id, @now, @calm_by, @doors) }
  claim @calm_by <= @now + recovery_time
  claim courtesy.is_tidy(@left_for, @people, @doors)
  claim courtesy.is_fair(@left_for, @people, @doors, @now)

// All that can happen to a plaza: time passes, or the viewer does something.
pub type Step =
  | tick
  | open(DoorId)
  | dismiss
  | catch_eye(DoorId, PersonId)
  | crumbs(Point)
  | whistle

pub fn Plaza.new(seed: u32) -> Plaza {
  dice = Luck { bits: seed }
  people = List.filled_by(crowd_size, id => Person {
    body: Body { at: walking.open_spot(dice.mixed_with(-1).mixed_with(id)) },
    errand: walking.new_errand(dice.mixed_with(-2).mixed_with(id)),
  })

  doors = List.filled(door_count, Door.shut(-100, :no_takers))
  Plaza { now: 0, people, doors, flock: Flock {}, dice, calm_by: 0 }
}

pub fn Plaza.obstacles(self) -> List<Obstacle> { traffic.obstacles(F64(@now), @flock) }

pub fn Plaza.joggers(self) -> Int { @people.count(someone => someone.role is :jogging(_)) }

pub fn Plaza.is_calm(self) -> Bool {
  @people.all(someone => someone.role is :strolling) and @doors.all(state => state is :shut(_, _))
}

// This is the only way for another file to change a plaza.
pub fn Plaza.apply(edit self, step: Step) {
  // Nobody starts jogging without seeing a held door from where they stand.
  claim every id, someone in @people {
    if someone.role is :jogging(jog) and not identical(someone.role, (old @people)[id].role) {
      @doors[jog.door] is :held(_)
        and sight.can_see(jog.from, jog.door, @obstacles())
        and (identical(jog.from, (old @people)[id].body.at) or identical(jog.from, someone.body.at))
    }
  }

  // A jog is timed from the tick at which it starts, and measured from the place.
  claim every id, someone in @people {
    if someone.role is :jogging(jog) and not identical(someone.role, (old @people)[id].role) {
      jog.started == @now and jog.centimeters == centimeters_between(jog.from, doorway(jog.door))
    }
  }

  // The intended runner sets off alone, and any pack comes later.
  claim every someone in @people {
    if someone.role is :jogging(jog) and (old @doors)[jog.door] is not :held(_) {
      @doors[jog.door] is :held(hold) and identical(hold.run, jog)
    }
  }

  // No holder lets go until their runner arrives or something breaks the eye contact.
  claim every id, state in old @doors {
    if state is :held(hold) and not @doors[id].has(hold) {
      (old @now >= hold.run.due and @doors[id] is :shut(_, :everyone_in))
        or @obstacles()
          .any(it => sight.hides(it, hold.run.door, (old @people)[hold.run.runner].body.at))
    }
  }

  // While the runner is on the way, a hold ends at just the tick when something hides the door from
  // them, and the blame goes to a thing that does.
  claim every id, state in old @doors {
    if state is :held(hold) and step is :tick and old @now < hold.run.due {
      at = (old @people)[hold.run.runner].body.at
      if any obstacle in @obstacles() { sight.hides(obstacle, id, at) } {
        @doors[id] is :shut(_, :broken(thing)) and sight.is_to_blame(thing, at, id, @obstacles())
      } else {
        identical(@doors[id], state)
      }
    }
  }

  // Once the runner is in, nothing breaks the hold. It ends when the last of the pack is in too.
  claim every id, state in old @doors {
    if state is :held(hold) and step is :tick and old @now >= hold.run.due {
      if any someone in old @people { someone.is_jogging_to(id) } {
        identical(@doors[id], state)
      } else {
        @doors[id] is :shut(_, :everyone_in)
      }
    }
  }

  // No move of the viewer's ends a hold by itself, and a door is shut before it's held again.
  claim every id, state in old @doors {
    if state is :held(hold) and not @doors[id].has(hold) {
      step is :tick and @doors[id] is :shut(since, _) and since == @now
    }
  }

  // A door is never shut in anyone's face. A jogger carries on until they're in the doorway, on
  // time, unless the eye contact is broken.
  claim every id, someone in old @people {
    if someone.role is :jogging(jog) and not identical(@people[id].role, someone.role) {
      @doors[jog.door] is :shut(_, :broken(_))
        or (@now == jog.due
          and @doors[jog.door] is :held(_)
          and identical(@people[id].body.at, doorway(jog.door)))
    }
  }

  // Whoever gets to the door owes one for that very jog, unless it has had the whistle. Whoever is
  // cut off owes nothing.
  claim every id, someone in old @people {
    if someone.role is :jogging(jog) and not identical(@people[id].role, someone.role) {
      if @doors[jog.door] is :held(hold) {
        @people[id].role.visit() is some(done)
          and (@people[id].role is :excused(_)) == hold.is_whistled
          and identical(done.run, jog)
          and done.next_round == hold.offer.round + 1
      } else {
        @people[id].role is :stranded(_)
      }
    }
  }

  // Nobody else ever owes one.
  claim every id, someone in @people {
    if someone.role is :finished(_) { (old @people)[id].role is :jogging(_) | :finished(_) }
  }

  // A finisher owes a door until they open another one, with their own jog as the distance to beat,
  // or until they're let off, after exactly 30 seconds or by the whistle.
  claim every id, someone in old @people {
    if someone.role is :finished(done) {
      let_off_at = done.run.due + 30 * ticks_per_second
      match @people[id].role {
        :finished(still) => identical(still, done) and @now < let_off_at
        :strolling | :jogging(_) => @now == let_off_at or step is :whistle
        :excused(still) => identical(still, done) and step is :whistle
        :holding(other) => other != done.run.door
          and @doors[other] is :offered(offer)
          and offer.holder == :finisher(id)
          and offer.to_beat >= done.run.centimeters
          and offer.round == done.next_round
        :stranded(_) => false
      }
    }
  }

  // The viewer's strangers are just those whose eye an attendant caught, until they're cut off, let
  // off or have their turn.
  claim every id, someone in @people {
    was_picked = courtesy.picked_run((old @people)[id].role, old @doors) is not none
    is_picked_now = step is :catch_eye(at, runner)
      and runner == id
      and (old @doors)[at].offer()?.holder == :attendant
      and (old self).refusal(at, runner) is none
    carries_on = someone.role is :finished(_) or identical(someone.role, (old @people)[id].role)
    (courtesy.picked_run(someone.role, @doors) is not none)
      == (is_picked_now or (was_picked and carries_on and step is not :whistle))
  }

  // A door that's left for a stranger is theirs until they hold it or are cut off. Only the viewer
  // or another of their strangers can take it, and the whistle frees it.
  claim every id, left in old @left_for {
    if left is some(stranger) and @left_for[id] is none {
      (@people[stranger].role is :holding(held) and held == id)
        or @people[stranger].role is :stranded(_)
        or step == :open(id)
        or step is :whistle
    }
  }

  // Only the whistle lets anybody off while a door is left for them.
  claim every left in old @left_for {
    if left is some(stranger) and step is not :whistle {
      @people[stranger].role is :holding(_) | :stranded(_)
        or courtesy.picked_run(@people[stranger].role, @doors) is not none
    }
  }

  // A door is opened by an attendant whom the viewer asked, for 30 seconds, or by a finisher,
  // for 5.
  claim every id, state in old @doors {
    if state is :shut(_, _) and not identical(@doors[id], state) {
      @doors[id] is :offered(offer) and match offer.holder {
        :attendant => step == :open(id) and offer.until == @now + 30 * ticks_per_second
        :finisher(holder) =>
          (old @people)[holder].role is :finished(_) and offer.until == @now + 5 * ticks_per_second
      }
    }
  }

  // An offer stands until it catches the eye of someone beyond its distance, or its time is up.
  // Only an attendant can be sent away sooner, and only a finisher is stopped by the whistle.
  claim every id, state in old @doors {
    if state is :offered(offer) {
      match @doors[id] {
        :offered(still) => still == offer and @now < offer.until
        :held(hold) => hold.offer == offer
          and hold.run.started == @now
          and identical(@people[hold.run.runner].role, Role.jogging(hold.run))
          and hold.run.centimeters == @distance(id, hold.run.runner)
          and hold.run.centimeters > max(offer.to_beat, qualifying_distance(offer.round))
        :shut(_, ending) => ending == :no_takers
          and (@now == offer.until
            or if offer.holder == :attendant {
              step is :dismiss | :open(_)
            } else {
              step is :whistle
            })
      }
    }
  }

  // The viewer can open any shut door, even one that's left for a stranger.
  claim if step is :open(id) and (old @doors)[id] is :shut(_, _) {
    @doors[id] is :offered(offer) and offer.holder == :attendant
  }

  // Whoever can be asked does set off.
  claim if step is :catch_eye(id, runner) and (old self).refusal(id, runner) is none {
    @people[runner].is_jogging_to(id)
  }

  // Catching an eye changes nothing at any other door.
  claim if step is :catch_eye(id, _) {
    every other, state in @doors { other == id or identical(state, (old @doors)[other]) }
  }

  // After the whistle nobody owes a door, no finisher has one open for nobody, and none is left for
  // a stranger.
  claim if step is :whistle {
    @people.all(someone => someone.role is not :finished(_))
      and @doors.all(state => not (state is :offered(offer) and offer.holder != :attendant))
      and @left_for.all(stranger => stranger is none)
  }

  // It moves nobody, and stops no jog and no attendant.
  claim if step is :whistle {
    @waiting_door() == (old self).waiting_door() and every id, someone in old @people {
      identical(@people[id].body, someone.body)
        and (someone.role is not :jogging(_) or identical(@people[id].role, someone.role))
    }
  }

  // A hold has had the whistle just if it was running when that was blown.
  claim every id, state in old @doors {
    @doors[id].is_whistled()
      == (@doors[id] is :held(_) and (step is :whistle or state.is_whistled()))
  }

  // Being let off by it cuts nobody's visit short.
  claim every id, someone in old @people {
    if someone.role.visit() is some(done)
        and (someone.role is :excused(_) or step is :whistle)
        and @now < done.out_by() {
      identical(@people[id].role, Role.excused(done))
    }
  }

  // Only opening a door puts off the recovery.
  claim @now == old @now + (if step is :tick { 1 } else { 0 })
  claim step is :open(_) or @calm_by == old @calm_by

  match step {
    :tick => @advance()
    :open(id) => @open(id)
    :dismiss => @dismiss_attendant()
    :catch_eye(id, runner) => @catch_eye(id, runner)
    :crumbs(at) => @scatter_crumbs(at)
    :whistle => @blow_whistle()
  }
}

pub fn Plaza.leave_alone(edit self, ticks: Size) {
  // Whatever state it's in, the plaza is calm within five minutes and 42 seconds, and stays calm.
  claim if ticks >= 342 * ticks_per_second { @is_calm() }

  for done in 0..ticks {
    invariant @now == old @now + done and @calm_by == old @calm_by

    @apply(:tick)
  }
}

// If the viewer starts one hold on a calm plaza and neither opens another door nor blows the
// whistle, then whatever else they do, their stranger is either cut off or goes on to hold a door.
pub proof fn lone_stranger_gets_a_turn(
  square: Plaza,
  id: DoorId,
  stranger: PersonId,
  steps: [Step],
) {
  require square.people.all(someone => someone.role is :strolling)
  require every other, state in square.doors { other == id or state is :shut(_, _) }
  require square.waiting_door() == id and square.refusal(id, stranger) is none
  require steps.all(step => step is not :open(_) | :whistle)
  claim if square.after(:catch_eye(id, stranger)) returns picked {
    is_never_let_off(picked, stranger, steps)
  }

  if square.after(:catch_eye(id, stranger)) returns picked {
    first_stranger_is_left_a_door(picked, id, stranger)
    only_stranger_is_never_let_off(picked, stranger, steps)
  }
}

fn Plaza.after(take self, step: Step) -> Plaza {
  @apply(step)
  self
}

// Through these steps, they wait until they're cut off or have a door.
spec fn is_never_let_off(square: Plaza, stranger: PersonId, steps: [Step]) -> Bool {
  match square.people[stranger].role {
    :stranded(_) | :holding(_) => true
    else => courtesy.picked_run(square.people[stranger].role, square.doors) is not none
      and if steps.size > 0 and square.after(steps[0]) returns later {
        is_never_let_off(later, stranger, steps[1..])
      }
  }
}

// One tick. The doors take turns to change hands, so two never want the same person at once.
fn Plaza.advance(edit self) {
  @move_everyone()
  litter.update(edit @litter, @people, @now)
  id: DoorId = @now % door_count
  @let_finisher_open(id)
  @let_finisher_choose(id)
}

fn Plaza.let_finisher_open(edit self, id: DoorId) {
  if not @doors[id].has_settled(@now) or @left_for[id] is not none { return }
  holder = @people.find_where(
    someone => someone.is_ready_to_hold(id, @now)
      and courtesy.picked_run(someone.role, @doors) is none
  ) else return
  :finished(done) = @people[holder].role else return
  @doors[id] = :offered(done.repayment(@now))
  @people[holder].role = :holding(id)
}

// After a second's look around, they settle for someone in the nearer half of those who would do.
fn Plaza.let_finisher_choose(edit self, id: DoorId) {
  :offered(offer) = @doors[id] else return
  if offer.holder == :attendant or @now < offer.since + ticks_per_second { return }
  found = @candidates(id)
  if found.is_empty() { return }
  @catch_eye(id, found[@dice.below(@now, (found.size + 1) / 2)])
}

fn Plaza.move_everyone(edit self) {
  now = @now + 1
  obstacles = traffic.obstacles(F64(now), @flock)
  dice = @dice.mixed_with(now)
  doors = List.filled_by(
    door_count,
    id => next_door(@doors[id], id, @left_for[id], now, @people, obstacles),
  )
  @people = List.filled_by(
    crowd_size,
    id => @people[id].next(id, now, @people, doors, @left_for, obstacles, dice.mixed_with(id)),
  )
  @doors = doors
  @now = now
  prove every id, left in @left_for { left is none or @left_for.find(left) == id }
  prove every id, left in @left_for {
    if left is some(stranger) and @doors[id] is :offered(_) {
      @people[stranger].role is :holding(held) and held == id
    }
  }

  prove every id, state in @doors { is_sound_door(state, id, @now, @calm_by, @people) }
  @left_for = courtesy.share_out(@left_for, @people, @doors, @now)
}

fn next_door(
  state: Door,
  id: DoorId,
  left_for: PersonId?,
  now: Int,
  people: [Person],
  obstacles: [Obstacle],
) -> Door {
  match state {
    :shut(_, _) => {
      stranger = people[left_for else return state]
      :finished(done) = stranger.role else return state
      is_ready = stranger.is_ready_to_hold(id, now) and state.has_settled(now)

      // Once their time is up, they don't wait any longer for the door that was left for them.
      if is_ready or now >= done.run.due + debt_time {
        :offered(done.repayment(now))
      } else {
        state
      }
    }
    :offered(offer) => if now < offer.until { state } else { :shut(now, :no_takers) }
    :held(hold) => {
      is_anyone_coming = people.any(someone => someone.is_jogging_to(id))
      runner_at = people[hold.run.runner].body.at
      :shut(now, hold.ending(now, runner_at, is_anyone_coming, obstacles) else return state)
    }
  }
}

// The door at which an attendant is waiting to be told whose eye to catch.
pub fn Plaza.waiting_door(self) -> DoorId? {
  try @doors.find_where(state => state is :offered(offer) and offer.holder == :attendant)
}

// Has an attendant open a door, if it's shut. One who was waiting at another door gives that up.
fn Plaza.open(edit self, id: DoorId) {
  if @doors[id] is not :shut(_, _) { return }
  @dismiss_attendant()
  @calm_by = @now + recovery_time
  @doors[id] = :offered(Offer {
    holder: :attendant,
    round: 0,
    to_beat: qualifying_distance(0),
    since: @now,
    until: @now + offer_time,
  })

  @left_for = courtesy.share_out(@left_for, @people, @doors, @now)
}

fn Plaza.dismiss_attendant(edit self) {
  id = @waiting_door() else return
  @doors[id] = :shut(@now, :no_takers)
  @left_for = courtesy.share_out(@left_for, @people, @doors, @now)
}

pub type Refusal = not_offered | busy | too_close | out_of_sight

// Why the holder of a door can't catch this person's eye, if they can't.
pub fn Plaza.refusal(self, id: DoorId, runner: PersonId) -> Refusal? {
  :offered(offer) = @doors[id] else return :not_offered
  if not @people[runner].is_available(@now) { return :busy }
  if @distance(id, runner) <= offer.to_beat { return :too_close }
  if not sight.can_see(@people[runner].body.at, id, @obstacles()) { return :out_of_sight }
  none
}

pub fn Plaza.distance(self, id: DoorId, runner: PersonId) -> Int {
  centimeters_between(@people[runner].body.at, doorway(id))
}

// Everyone whose eye the holder could catch, nearest first.
pub fn Plaza.candidates(self, id: DoorId) -> List<PersonId> {
  claim every runner: PersonId { result.has(runner) == (@refusal(id, runner) is none) }

  var found = List<PersonId>()
  for runner in 0..crowd_size {
    invariant every other: PersonId {
      found.has(other) == (other < runner and @refusal(id, other) is none)
    }

    if @refusal(id, runner) is none { found.push(runner) }
  }

  found.sorted_by(runner => @distance(id, runner))
}

fn Plaza.catch_eye(edit self, id: DoorId, runner: PersonId) {
  :offered(offer) = @doors[id] else return
  if @refusal(id, runner) is not none { return }
  run = @people[runner].run_to(runner, id, @now, @obstacles(), true)
  @people[runner].role = :jogging(run)
  @doors[id] = :held(Hold { offer, run })
  if offer.holder == :attendant {
    @left_for = courtesy.share_out(@left_for, @people, @doors, @now)
  }
}

// The pigeons can't be sent anywhere else until they've landed.
fn Plaza.scatter_crumbs(edit self, at: Point) {
  if @flock.is_flying(@now) { return }
  @flock = Flock { from: @flock.to, to: at, took_off: @now }
}

// Everyone who owes a door is let off, and so is everyone who's jogging, though they still have to
// get there. That leaves no stranger for a door to be left for.
fn Plaza.blow_whistle(edit self) {
  for edit state in @doors { state = state.after_whistle(@now) }
  for edit someone in @people { someone.role = someone.role.after_whistle(@now, @doors) }
  @left_for = List.filled(door_count, none)
}
