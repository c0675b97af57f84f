// Works out how everyone in a plaza looks at one moment. `time` is in ticks, and lies between the
// plaza's latest tick and the one before it, so that slow motion is smooth.
import ../broadcast/camera { Lens, on_stage }
import ../rules/cast { Burden, PersonId }
import ../rules/door { Door }
import ../rules/finish { Finish }
import ../rules/layout { DoorId, doorway }
import ../rules/plaza { Plaza }
import ../rules/run { Run }
import ../rules/units { Point, meters_between }
import ../rules/walking { Errand }
import ./pose { Pose }

pub data Figure {
  // This is none for an attendant.
  id: PersonId?,
  at: Point,
  // 1 is to the right, and -1 is to the left.
  facing: F64,
  pose: Pose,
  phase: F64 = 0.0,
  burden: Burden = :nothing,
  spills: Int = 0,
  // These three run from 0 to 1.
  blush: F64 = 0.0,
  paleness: F64 = 0.0,
  opacity: F64 = 1.0,
  is_running: Bool = false,
  is_wading: Bool = false,
  has_newspaper: Bool = false,
}

pub fn position(square: Plaza, id: PersonId, time: F64) -> Point {
  body = square.people[id].body
  body.at - body.velocity * (F64(square.now) - time)
}

// Everyone who's in the picture, from the back to the front.
pub fn all(square: Plaza, time: F64, lens: Lens) -> List<Figure> {
  paleness = excitement(square, time)
  var figures = List<Figure>()
  for id, someone in square.people {
    if lens.shows(on_stage(someone.body.at), 5.0) {
      figures.push(figure_of(square, id, time, paleness))
    }
  }

  figures.retain(figure => figure.opacity > 0.0)
  for id, state in square.doors {
    offer = state.offer() else continue
    if offer.holder != :attendant { continue }
    at = doorway(id)
      .mix(layout.holding_spot(id), ((time - F64(offer.since) + 3.0) / 8.0).clamp(0.0, 1.0))
    figures.push(Figure {
      id: none,
      at,
      facing: holder_facing(id),
      pose: holder_pose(state, square.now, time),
    })
  }

  if lens.shot.subject is some(subject) {
    for edit figure in figures {
      figure.opacity *= clearance(figure.at - subject)
      if figure.at == subject { figure.paleness = 0.0 }
    }
  }

  figures.sort_by(figure => (figure.at.y * 100.0).to_int_clamped(-10_000, 10_000))
  figures
}

// Whoever is at this offset from a close-up's subject turns see-through if they're in the way.
fn clearance(offset: Point) -> F64 {
  if offset.y < 0.01 { return 1.0 }
  max(offset.x.abs() - 0.9, offset.y - 4.0).clamp(0.1, 1.0)
}

// This is 1 while there's a race on, so that those who aren't in it can fade into the background.
// They come back while the viewer is choosing among them.
fn excitement(square: Plaza, time: F64) -> F64 {
  if square.waiting_door() is not none { return 0.0 }
  var most = 0.0
  for state in square.doors {
    most = max(most, match state {
      :held(hold) => (time - F64(hold.run.started)) / 30.0
      :shut(since, :everyone_in | :broken(_)) => 2.0 - (time - F64(since)) / 30.0
      :shut(_, :no_takers) | :offered(_) => 0.0
    })
  }

  min(most, 1.0)
}

fn figure_of(square: Plaza, id: PersonId, time: F64, paleness: F64) -> Figure {
  someone = square.people[id]
  velocity = someone.body.velocity
  phase = time * (if velocity.length() > 0.1 { 0.48 } else { 0.3 }) + F64(id)
  var figure = Figure {
    id,
    at: position(square, id, time),
    facing: if velocity.x < 0.0 { -1.0 } else { 1.0 },
    pose: if velocity.length() > 0.01 { pose.walking(phase) } else { Pose {} },
    phase,
    burden: cast.burden(id),
  }

  match someone.role {
    :strolling => (figure.opacity, figure.paleness) = (presence(someone.errand, time), paleness)
    :jogging(jog) => figure.show_run(jog, square.now, time)
    :stranded(_) => (figure.pose, figure.blush) = (pose.stretching(phase), 0.7)
    :finished(done) | :excused(done) => figure.show_finish(done, square.now, paleness)
    :holding(held) => {
      figure.facing = holder_facing(held)
      figure.pose = holder_pose(square.doors[held], square.now, time)
    }
  }

  figure
}

// People fade out at the end of an errand, and back in at the start of the next.
fn presence(errand: Errand, time: F64) -> F64 {
  max(1.0 - (time - F64(errand.left_at)) / 8.0, (time - F64(errand.back_at)) / 8.0).clamp(0.0, 1.0)
}

fn Figure.show_run(edit self, jog: Run, now: Int, time: F64) {
  @phase = time * 0.75 + F64(jog.runner)
  @facing = if doorway(jog.door).x < jog.from.x { -1.0 } else { 1.0 }
  @blush = min(1.0, F64(jog.embarrassment(now)) / 90.0)
  @spills = jog.spills(now)
  @is_running = jog.leg(now) == :jogging
  @pose = match jog.leg(now) {
    :jogging => pose.jogging(cast.gait(jog.runner), @phase)
    :waving => pose.waving(@phase)
    :overruled => Pose { lean: 0.3, mouth: :grimace }
  }

  underfoot = layout.fixture_at(@at) else return
  @is_wading = underfoot.thing == :fountain
  if underfoot.thing == :flower_bed and @is_running {
    off_center = meters_between(@at, underfoot.at) / underfoot.thing.radius
    @pose = Pose { ..pose.hurdling, bounce: 1.2 * (1.0 - off_center * off_center) }
  }
}

fn Figure.show_finish(edit self, done: Finish, now: Int, paleness: F64) {
  @spills = done.run.spills(now)
  stage = done.stage(now)
  if stage == :obliged { @paleness = paleness * 0.7 } else { @blush = 0.6 }
  if stage == :sneaking { @pose = pose.sneaking(@phase) }
  @has_newspaper = stage == :lurking and @at == done.lobby_spot
}

fn holder_facing(id: DoorId) -> F64 {
  if id % 2 == 0 { 1.0 } else { -1.0 }
}

fn holder_pose(state: Door, now: Int, time: F64) -> Pose {
  :held(hold) = state else return pose.scanning
  if hold.run.leg(now) == :overruled { pose.insisting(time * 0.4) } else { pose.holding }
}
