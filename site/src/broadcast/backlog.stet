// The news that has to be given once. Each kind is noted by the step on which it breaks, and is
// crossed off as it's given. All of it goes before any other remark, in this order:
//
// 1. Strangers' turns. One caption names them all, so that none has to wait.
// 2. A chain's summing up. It goes with the card, and so waits while the viewer is choosing a
//    stranger. It also gives that chain's whistle, and whatever cut off its last hold.
// 3. Strangers who found nobody. They open the caption for 1 or 2 if there is one. Otherwise they
//    let a summing up be read first, while there's time.
// 4. The whistle. On a paused plaza it waits for nothing.
import ../rules/cast { PersonId }
import ../rules/door { Offer }
import ../rules/layout { Thing }
import ../rules/units { ticks_per_second }
import ./coverage { Coverage }
import ./director { Director }
import ./ledger { FullTime }

// Even urgent news leaves a caption up for this long.
pub const shortest_caption = 30

// News of one of the viewer's strangers is given within this long.
const longest_wait = 5 * ticks_per_second

// One caption's worth. `gave_up` are the strangers who found nobody.
pub type Bulletin =
  | their_turn(gave_up: List<PersonId>, holders: List<PersonId>)
  | full_time(gave_up: List<PersonId>, summary: FullTime, culprit: Thing?, has_whistle: Bool)
  | found_nobody(gave_up: List<PersonId>)
  | whistle

// A summing up goes when its card does, unless it has been held up by those who found nobody.
data SummingUp { summary: FullTime, is_held_up: Bool = false }

// How things stand after a step. `looking` are the offers of the viewer's strangers who have no
// runner yet, and `ended` is the chain that has the card.
data Glance { looking: List<Offer> = [], ended: Int? = none, whistled_count: Int = 0 }

pub type Backlog {
  turns: List<Offer> = [],
  summings_up: List<SummingUp> = [],
  gave_up: List<Offer> = [],
  has_whistle: Bool = false,
  // News is whatever has changed since this.
  seen: Glance = Glance {},
  // From a caption that's just for those who found nobody, until the next lull.
  is_behind: Bool = false,
  // The tick at which the latest summing up was given.
  pub readonly summed_up_at: Int? = none,
}

pub fn Backlog.new() -> Backlog { Backlog {} }

// This has to see every step.
pub fn Backlog.take_notes(edit self, covered: Coverage) {
  latest = glance_at(covered)
  @turns.append(latest.looking.filter(offer => not @seen.looking.has(offer)))
  if not @turns.is_empty() {
    @turns = offers_on_record(covered).filter(offer => @turns.has(offer))
  }

  if latest.ended != @seen.ended {
    @summings_up.retain(waiting => waiting.is_held_up)
    if covered.chains.full_time is some(summary) { @summings_up.push(SummingUp { summary }) }
  }

  if @is_behind and not is_choosing(covered) {
    for edit waiting in @summings_up { waiting.is_held_up = true }
  }

  // An offer that a runner or the whistle has ended is out of sight before its time is up.
  @gave_up.append(@seen.looking.filter(offer => offer.until == covered.plaza().now))
  if latest.whistled_count > @seen.whistled_count { @has_whistle = true }
  @seen = latest
}

// The booth was free to speak, and had nothing new to raise.
pub fn Backlog.note_lull(edit self) { @is_behind = false }

// How many ticks there are left in which to give the oldest news of a stranger.
pub fn Backlog.time_left(self, now: Int) -> Int {
  ticks = @turns.map(offer => offer.since) + @gave_up.map(offer => offer.until)
  (ticks.min() else now) + longest_wait - now
}

// `is_summing_up` says that a summing up is on the air, and hasn't had time to be read.
pub fn Backlog.take_next(
  edit self,
  covered: Coverage,
  gallery: Director,
  is_summing_up: Bool,
) -> Bulletin? {
  if not @turns.is_empty() {
    return :their_turn(cross_off(edit @gave_up), cross_off(edit @turns))
  }

  if @summary_due(covered) is not none { return @take_summing_up(covered, gallery) }
  can_wait = is_summing_up and @time_left(covered.plaza().now) > shortest_caption
  if not @gave_up.is_empty() and not can_wait {
    @is_behind = true
    return :found_nobody(cross_off(edit @gave_up))
  }

  @take_whistle(covered, gallery)
}

// The bulletin that announces the whistle, if that's news.
pub fn Backlog.take_whistle(edit self, covered: Coverage, gallery: Director) -> Bulletin? {
  if not @has_whistle { return none }
  if @summary_due(covered)?.is_whistled == true { return @take_summing_up(covered, gallery) }
  @has_whistle = false
  :whistle
}

fn Backlog.summary_due(self, covered: Coverage) -> FullTime? {
  if is_choosing(covered) { none } else { @summings_up.first()?.summary }
}

fn Backlog.take_summing_up(edit self, covered: Coverage, gallery: Director) -> Bulletin {
  summary = @summings_up.remove(0).summary
  has_whistle = @has_whistle and summary.is_whistled
  if has_whistle { @has_whistle = false }
  @summed_up_at = covered.plaza().now
  :full_time(cross_off(edit @gave_up), summary, culprit(summary, gallery), has_whistle)
}

// Empties the list, and gives the strangers who made those offers.
fn cross_off(edit offers: List<Offer>) -> List<PersonId> {
  replace(edit offers, [])
    .filter_map(offer => if offer.holder is :finisher(id) { some(id) } else { none })
}

// What cut off the featured race, if that's what ended this chain.
fn culprit(summary: FullTime, gallery: Director) -> Thing? {
  race = try gallery.featured
  :broken(thing) = try race.ending else return none
  if race.origin.chain == summary.chain and race.clock + 1 == summary.tick { thing } else { none }
}

fn glance_at(covered: Coverage) -> Glance {
  Glance {
    looking: covered.plaza().doors
      .filter_map(state => if state is :offered(offer) and offer.is_strangers_turn {
        some(offer)
      } else {
        none
      }),
    ended: covered.chains.full_time?.chain,
    whistled_count: covered.chains.whistled.size,
  }
}

// Those that led to a result, and then those at the doors, which is the order that turns are named
// in. So a turn is still news if its hold is cut off, but not if the whistle shuts its door first.
fn offers_on_record(covered: Coverage) -> List<Offer> {
  covered.results.map(filed => filed.race.hold.offer)
    + covered.plaza().doors.filter_map(state => state.offer())
}

fn is_choosing(covered: Coverage) -> Bool { covered.plaza().waiting_door() is not none }
