// What's true of every door and every person at every tick. Only proofs use this file.
//
// Much of it is a timetable. Whatever is going on has to end early enough that all the rounds that
// could follow it would still be over at the tick `calm_by`.
import ./cast { crowd_size }
import ./door { Door, Hold, Offer, amateur_offer_time, longest_race }
import ./finish { debt_time }
import ./layout { door_count }
import ./person { Person, Role }
import ./round { last_round, qualifying_distance }
import ./run { longest_run }

// From one eye contact to the last that can follow from it in the next round.
pub const longest_round = longest_race + debt_time + amateur_offer_time

// How long this round and those after it can last.
spec fn time_from(round: Int) -> Int { (last_round - round) * longest_round }

pub spec fn is_sound_door(state: Door, id: Int, now: Int, calm_by: Int, people: [Person]) -> Bool {
  people.size == crowd_size and match state {
    :shut(_, _) => true
    :offered(offer) => is_sound_offer(offer, id, people)
      and now < offer.until
      and offer.until + time_from(offer.round) <= calm_by
    :held(hold) => is_sound_offer(hold.offer, id, people)
      and is_sound_hold(hold, id, now, people)
      and hold.run.started + time_from(hold.offer.round) <= calm_by
  }
}

spec fn is_sound_offer(offer: Offer, id: Int, people: [Person]) -> Bool {
  require people.size == crowd_size

  offer.to_beat >= qualifying_distance(offer.round) and match offer.holder {
    :attendant => offer.round == 0
    :finisher(holder) => offer.round > 0 and people[holder].role is :holding(held) and held == id
  }
}

spec fn is_sound_hold(hold: Hold, id: Int, now: Int, people: [Person]) -> Bool {
  require people.size == crowd_size

  hold.run.door == id
    and hold.offer.round < last_round
    and hold.run.centimeters > hold.offer.to_beat
    and hold.run.due <= hold.run.started + longest_run
    and now <= hold.run.started + longest_race
    and (now >= hold.run.due or identical(people[hold.run.runner].role, Role.jogging(hold.run)))
}

pub spec fn is_sound_role(role: Role, id: Int, now: Int, calm_by: Int, doors: [Door]) -> Bool {
  doors.size == door_count and match role {
    :strolling => true
    :jogging(jog) => jog.runner == id
      and doors[jog.door] is :held(hold)
      and now < jog.due <= hold.run.started + longest_race
    :stranded(until) => now < until <= calm_by
    :finished(done) => done.run.runner == id
      and done.next_round > 0
      and done.out_by() <= done.run.due + debt_time
      and now < done.run.due + debt_time
      and done.run.due + debt_time + amateur_offer_time + time_from(done.next_round) <= calm_by
    :excused(done) => now < done.out_by() <= calm_by
    :holding(held) =>
      doors[held].offer() is some(offer) and offer.holder is :finisher(holder) and holder == id
  }
}
