// What there is to talk about, when the backlog has no news. Cues are read from the plaza at the
// moment of speaking, so the commentators' facts are right even where their theories aren't.
import ../rules/cast
import ../rules/layout { Thing }
import ../rules/plaza { Plaza }
import ../rules/round { last_round }
import ../rules/units { distance_text, tenths_text, ticks_per_second, time_text }
import ./coverage { Coverage }
import ./director { Director }
import ./race { Race }

// Each case has just what the script says of it. Names, places and figures are already in words.
pub type Cue =
  | broken(who: Text, holder: Text, culprit: Thing)
  | start(who: Text, distance: Text)
  | passed_on(who: Text, holder: Text, venue: Text, distance: Text)
  | wave(who: Text)
  | arrival(who: Text, time: Text)
  | door_open(venue: Text)
  | refusal(who: Text, holder: Text)
  | record(who: Text, category: Text, mark: Text)
  | pack(others: Int)
  | wading(who: Text)
  | sofa(who: Text)
  | dog(who: Text)
  | coffee(who: Text, spills: Int)
  | reading(who: Text, winces: Text)
  | gait(who: Text, gait: Text)
  | lurking(who: Text, venue: Text)
  | sneaking(who: Text, venue: Text)
  | stampede(joggers: Int)
  | nobody_left
  | recovered
  | theory

// The viewer's own move interrupts any caption, and a race's news any but a summing up, which is
// given only once. Chat waits for a gap.
pub type Urgency = viewers_move | race_news | chat

// A topic isn't raised again for `rest` seconds.
pub data Pacing { urgency: Urgency, rest: Int }

pub table pacing(cue: Cue) -> Pacing {
  :broken(_, _, _)       => Pacing { urgency: :race_news, rest: 4 }
  :start(_, _)           => Pacing { urgency: :viewers_move, rest: 3 }
  :passed_on(_, _, _, _) => Pacing { urgency: :race_news, rest: 3 }
  :wave(_)               => Pacing { urgency: :race_news, rest: 3 }
  :arrival(_, _)         => Pacing { urgency: :race_news, rest: 7 }
  :door_open(_)          => Pacing { urgency: :viewers_move, rest: 30 }
  :refusal(_, _)         => Pacing { urgency: :chat, rest: 6 }
  :record(_, _, _)       => Pacing { urgency: :chat, rest: 30 }
  :pack(_)               => Pacing { urgency: :chat, rest: 25 }
  :wading(_)             => Pacing { urgency: :chat, rest: 35 }
  :sofa(_)               => Pacing { urgency: :chat, rest: 50 }
  :dog(_)                => Pacing { urgency: :chat, rest: 55 }
  :coffee(_, _)          => Pacing { urgency: :chat, rest: 60 }
  :reading(_, _)         => Pacing { urgency: :chat, rest: 45 }
  :gait(_, _)            => Pacing { urgency: :chat, rest: 50 }
  :lurking(_, _)         => Pacing { urgency: :chat, rest: 35 }
  :sneaking(_, _)        => Pacing { urgency: :chat, rest: 35 }
  :stampede(_)           => Pacing { urgency: :chat, rest: 60 }
  :nobody_left           => Pacing { urgency: :chat, rest: 90 }
  :recovered             => Pacing { urgency: :chat, rest: 10 }
  :theory                => Pacing { urgency: :chat, rest: 16 }
}

// News is stale after this long.
const moment = 3 * ticks_per_second

// Everything that could be said now, most pressing first.
pub fn all(covered: Coverage, gallery: Director) -> List<Cue> {
  // No remark that calls it over is started while anyone is jogging.
  claim if calls_it_over(result) {
    covered.plaza().people.all(someone => someone.role is not :jogging(_))
  }

  square = covered.plaza()
  var cues = List<Cue>()

  if gallery.featured is some(race) {
    cues.append(news(race))
    if covered.records.held_by(race).first() is some(category) {
      cues.push(
        :record(category.mark(race).name, category.title.lower_ascii(), category.figure(race))
      )
    }
  }

  cues.append(around_the_plaza(square, gallery))
  if gallery.featured is some(race) and race.ending is none { cues.append(analysis(race)) }
  if square.is_calm() and covered.race_count > 0 { cues.push(:recovered) }
  cues.push(:theory)
  cues
}

spec fn calls_it_over(cues: [Cue]) -> Bool { cues.any(cue => cue is :nobody_left | :recovered) }

// Whether the wave or the finish is so close that it would cut a remark short.
pub fn is_news_due(race: Race) -> Bool {
  lead = race.hold.run
  race.ending is none and [lead.wave_at(), lead.due].any(tick => tick - moment < race.clock <= tick)
}

fn news(race: Race) -> List<Cue> {
  lead = race.hold.run
  (who, holder) = (race.runner_name(), race.holder_name())
  if race.ending is some(:broken(thing)) { return [:broken(who, holder, thing)] }
  if lead.leg(race.clock) != :jogging { return [:wave(who)] }
  if race.ticks_held() < moment {
    distance = distance_text(lead.centimeters)
    if race.is_viewers() { return [:start(who, distance)] }
    return [:passed_on(who, holder, race.venue(), distance)]
  }

  if race.is_in(lead) {
    if race.clock >= lead.due + moment { return [] }
    return [:arrival(who, time_text(lead.due - lead.started))]
  }

  if race.has_failed_wave() and race.clock < lead.wave_at() + 2 * moment {
    return [:refusal(who, holder)]
  }

  is_pack_news = race.lanes.size > 2 and race.finishers().size * 3 < race.lanes.size
  if is_pack_news { [:pack(race.lanes.size - 1)] } else { [] }
}

// Of those who are still running, one topic after another.
fn analysis(race: Race) -> List<Cue> {
  claim not calls_it_over(result)

  var wading = List<Cue>(), sofas = List<Cue>(), dogs = List<Cue>(), coffees = List<Cue>()
  for lane in race.lanes {
    if race.is_in(lane) { continue }
    if layout.fixture_at(lane.position(race.clock))?.thing == :fountain {
      wading.push(:wading(cast.name(lane.runner)))
    }

    match cast.burden(lane.runner) {
      :sofa => sofas.push(:sofa(cast.name(lane.runner)))
      :dog => dogs.push(:dog(cast.name(lane.runner)))
      :coffee if lane.spills(race.clock) > 1 =>
        coffees.push(:coffee(cast.name(lane.runner), lane.spills(race.clock)))
      else => {}
    }
  }

  var cues = wading + sofas + dogs + coffees
  lead = race.hold.run
  if not race.is_in(lead) {
    cues.push(:reading(race.runner_name(), tenths_text(lead.embarrassment(race.clock))))
    cues.push(:gait(race.runner_name(), cast.gait(lead.runner).title))
  }

  cues
}

fn around_the_plaza(square: Plaza, gallery: Director) -> List<Cue> {
  var cues = List<Cue>()
  if square.waiting_door() is some(id) { cues.push(:door_open(layout.building_of(id).title)) }

  if gallery.subject is some(id) and square.people[id].role.visit() is some(done) {
    (who, venue) = (cast.name(id), layout.building_of(done.run.door).title)
    if done.stage(square.now) == :lurking { cues.push(:lurking(who, venue)) }
    if done.stage(square.now) == :sneaking { cues.push(:sneaking(who, venue)) }
  }

  if square.joggers() >= 50 { cues.push(:stampede(square.joggers())) }
  if square.joggers() == 0 and square.doors.any(state => state.offer()?.round == last_round) {
    cues.push(:nobody_left)
  }

  cues
}
