// What there is to talk about, when the backlog has no news. Cues are read from the plaza at the
// moment of speaking, so the commentators' facts are right even where their theories aren't.
import ../rules/cast
import ../rules/layout
import ../rules/plaza { Plaza }
import ../rules/round { last_round }
import ../rules/run { Run }
import ../rules/units { distance_text, tenths_text, ticks_per_second, time_text }
import ./coverage { Coverage }
import ./director { Director }
import ./race { Race }

// A topic isn't raised again for `rest` seconds. An urgent one interrupts.
pub table Topic | rest: Int | is_urgent: Bool {
  broken        | 4         | true
  start         | 3         | true
  passed_on     | 3         | true
  wave          | 3         | true
  arrival       | 7         | true
  door_open     | 30        | true
  refusal       | 6         | false
  record        | 30        | false
  pack          | 25        | false
  wading        | 35        | false
  sofa          | 50        | false
  dog           | 55        | false
  coffee        | 60        | false
  reading       | 45        | false
  gait          | 50        | false
  lurking       | 35        | false
  sneaking      | 35        | false
  stampede      | 60        | false
  nobody_left   | 90        | false
  recovered     | 10        | false
  theory        | 16        | false
}

// `figure` is whatever else the topic needs, such as a distance, a count or an obstacle.
pub data Cue {
  topic: Topic,
  who: Text = "",
  holder: Text = "",
  venue: Text = "",
  figure: Text = "",
}

// News is stale after this long.
const moment = 3 * ticks_per_second

// Everything that could be said now, most pressing first.
pub fn all(covered: Coverage, gallery: Director) -> List<Cue> {
  // No remark that calls it over is started while anyone is jogging.
  claim if calls_it_over(result) {
    covered.plaza().people.all(someone => someone.role is not :jogging(_))
  }

  square = covered.plaza()
  var cues = List<Cue>()

  if gallery.featured is some(race) {
    cues.append(news(race))
    if covered.records.held_by(race).first() is some(category) {
      figure = "{category.title.lower_ascii()}, {category.figure(race)}"
      cues.push(Cue { topic: :record, who: category.mark(race).name, figure })
    }
  }

  cues.append(around_the_plaza(square, gallery))
  if gallery.featured is some(race) and race.ending is none { cues.append(analysis(race)) }
  if square.is_calm() and covered.race_count > 0 { cues.push(Cue { topic: :recovered }) }
  cues.push(Cue { topic: :theory })
  cues
}

spec fn calls_it_over(cues: [Cue]) -> Bool {
  cues.any(cue => cue.topic is :nobody_left | :recovered)
}

// Whether the wave or the finish is so close that it would cut a remark short.
pub fn is_news_due(race: Race) -> Bool {
  lead = race.hold.run
  race.ending is none and [lead.wave_at(), lead.due].any(tick => tick - moment < race.clock <= tick)
}

fn about(race: Race, lane: Run, topic: Topic, figure: Str = "") -> Cue {
  Cue {
    topic,
    who: cast.name(lane.runner),
    holder: race.holder_name(),
    venue: race.venue(),
    figure,
  }
}

fn news(race: Race) -> List<Cue> {
  lead = race.hold.run
  if race.ending is some(:broken(thing)) { return [about(race, lead, :broken, thing.title)] }
  if lead.leg(race.clock) != :jogging { return [about(race, lead, :wave)] }
  if race.ticks_held() < moment {
    topic: Topic = if race.is_viewers() { :start } else { :passed_on }
    return [about(race, lead, topic, distance_text(lead.centimeters))]
  }

  if race.is_in(lead) {
    return if race.clock < lead.due + moment {
      [about(race, lead, :arrival, time_text(lead.due - lead.started))]
    } else {
      []
    }
  }

  if race.has_failed_wave() and race.clock < lead.wave_at() + 2 * moment {
    return [about(race, lead, :refusal)]
  }

  is_pack_news = race.lanes.size > 2 and race.finishers().size * 3 < race.lanes.size
  if is_pack_news { [about(race, lead, :pack, "{race.lanes.size - 1}")] } else { [] }
}

fn analysis(race: Race) -> List<Cue> {
  claim not calls_it_over(result)

  var cues = List<Cue>()
  for lane in race.lanes {
    if race.is_in(lane) { continue }
    if layout.fixture_at(lane.position(race.clock))?.thing == :fountain {
      cues.push(about(race, lane, :wading))
    }

    match cast.burden(lane.runner) {
      :sofa => cues.push(about(race, lane, :sofa))
      :dog => cues.push(about(race, lane, :dog))
      :coffee if lane.spills(race.clock) > 1 =>
        cues.push(about(race, lane, :coffee, "{lane.spills(race.clock)}"))
      else => {}
    }

    if lane.is_intended {
      cues.push(about(race, lane, :reading, tenths_text(lane.embarrassment(race.clock))))
      cues.push(about(race, lane, :gait, cast.gait(lane.runner).title))
    }
  }

  cues.sorted_by(cue => Int(cue.topic))
}

fn around_the_plaza(square: Plaza, gallery: Director) -> List<Cue> {
  var cues = List<Cue>()
  if square.waiting_door() is some(id) {
    cues.push(Cue { topic: :door_open, venue: layout.building_of(id).title })
  }

  if gallery.subject is some(id) and square.people[id].role.visit() is some(done) {
    (who, venue) = (cast.name(id), layout.building_of(done.run.door).title)
    if done.stage(square.now) == :lurking { cues.push(Cue { topic: :lurking, who, venue }) }
    if done.stage(square.now) == :sneaking { cues.push(Cue { topic: :sneaking, who, venue }) }
  }

  if square.joggers() >= 50 {
    cues.push(Cue { topic: :stampede, figure: "{square.joggers()}" })
  }

  if square.joggers() == 0 and square.doors.any(state => state.offer()?.round == last_round) {
    cues.push(Cue { topic: :nobody_left })
  }

  cues
}
