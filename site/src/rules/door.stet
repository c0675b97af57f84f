// What a door can be doing, and when its holder may let go.
import ./cast { PersonId }
import ./layout { Obstacle, Thing }
import ./round { Round }
import ./run { Run, longest_run }
import ./sight
import ./units { Point, ticks_per_second }

// How long an attendant keeps a door open for nobody, and how long a finisher does.
pub const offer_time = 30 * ticks_per_second
pub const amateur_offer_time = 5 * ticks_per_second

// How long after the eye contact a bystander can still take it personally.
pub const joining_time = 3 * ticks_per_second

pub const longest_race = joining_time + longest_run

pub type Holder = attendant | finisher(PersonId)

// A door that's open while its holder looks for someone more than `to_beat` centimeters away.
pub data Offer {
  holder: Holder,
  round: Round,
  to_beat: Int,
  since: Int,
  until: Int,
  // Whether the holder is a stranger whom the viewer picked.
  is_strangers_turn: Bool = false,
}

// An offer that has caught someone's eye. `run` is theirs. A hold that has had the whistle runs its
// course, but nobody owes a door for it.
pub data Hold { offer: Offer, run: Run, is_whistled: Bool = false }

pub type Ending = everyone_in | broken(Thing) | no_takers

pub type Door = shut(since: Int, ending: Ending) | offered(Offer) | held(Hold)

pub fn Door.offer(self) -> Offer? {
  match self {
    :shut(_, _) => none
    :offered(offer) => offer
    :held(hold) => hold.offer
  }
}

pub fn Door.is_whistled(self) -> Bool { self is :held(hold) and hold.is_whistled }

// It has this very hold, which may have had the whistle since.
pub spec fn Door.has(self, hold: Hold) -> Bool {
  self is :held(held)
    and identical((held.offer, held.run), (hold.offer, hold.run))
    and (held.is_whistled or not hold.is_whistled)
}

// A finisher with no runner shuts their door, and an attendant goes on waiting.
pub fn Door.after_whistle(self, now: Int) -> Door {
  match self {
    :held(hold) => :held(Hold { ..hold, is_whistled: true })
    :offered(offer) if offer.holder != :attendant => :shut(now, :no_takers)
    :offered(_) | :shut(_, _) => self
  }
}

// Finishers wait until a door has been shut for a second.
pub fn Door.has_settled(self, now: Int) -> Bool {
  self is :shut(since, _) and now >= since + ticks_per_second
}

// Why the holder lets go at this tick, if they do. Once their own runner is in, they wait for the
// rest of the pack.
pub fn Hold.ending(
  self,
  now: Int,
  runner_at: Point,
  is_anyone_coming: Bool,
  obstacles: [Obstacle],
) -> Ending? {
  if now <= @run.due {
    return :broken(try sight.blocker(runner_at, @run.door, obstacles))
  }

  if is_anyone_coming { none } else { :everyone_in }
}
