// The replay's cameras, and what Des draws on the screen.
import browser
import ../broadcast/camera { Lens, Shot, close_shot, group_shot, on_stage }
import ../broadcast/instant { Instant }
import ../broadcast/replay { Replay }
import ../rules/layout
import ../rules/run { wave_time }
import ../rules/traffic
import ../rules/units { Point, point }
import ./brush { Brush, gold, ink, red, white }
import ./figures
import ./labels
import ./lanes
import ./scene

pub fn draw(brush: Brush, showing: Replay, width: F64, height: F64) {
  race = showing.race
  doorway = layout.doorway(race.hold.run.door)
  shot = match showing.segment() {
    :wave => return draw_wave(brush, showing, width, height)
    :running => group_shot(doorway, race.lanes.map(lane => lane.position(showing.plaza().now)))
    :finish => Shot { focus: on_stage(doorway, height: 1.0), span: 22.0 }
    :breach => group_shot(doorway, [race.hold.run.position(race.clock)])
  }

  lens = Lens { shot, width, height }
  film(brush, lens, showing, () => {
    labels.draw(brush, lens, showing.plaza(), showing.time, showing.standings())
    if showing.segment() == :breach { ring_culprit(brush, showing) }
  })
}

fn film(brush: Brush, lens: Lens, showing: Replay, annotate: fn()) {
  square = showing.plaza()
  scene.through(brush, lens, () => {
    scene.draw(brush, lens, square, Instant { time: showing.time }, () => {
      lanes.draw_below(brush, square, showing.time, showing.race.hold.run.door)
    })

    annotate()
  })
}

fn ring_culprit(brush: Brush, showing: Replay) {
  for obstacle in traffic.obstacles(showing.time, showing.plaza().flock) {
    if showing.race.ending == :broken(obstacle.thing) {
      brush.ring(red, 0.35, on_stage(obstacle.at, height: 2.5), 4.2, 4.2)
    }
  }
}

// A split screen, with the runner and the holder on the sides from which they face each other.
fn draw_wave(brush: Brush, showing: Replay, width: F64, height: F64) {
  lead = showing.race.hold.run
  waved = lead.waved(showing.plaza().now)
  runner = figures.position(showing.plaza(), lead.runner, showing.time)
  holder = layout.holding_spot(lead.door)
  half = width / 2.0
  (facing, left) = if lead.from.x <= layout.doorway(lead.door).x {
    (1.0, 0.0)
  } else {
    (-1.0, half)
  }

  film(brush, Lens { shot: close_shot(runner, 7.5), left, width: half, height }, showing, () => {
    if 0 < waved < wave_time / 2 {
      brush.ring(gold, 0.07, on_stage(runner + point(facing * 0.75, 0.0), height: 1.85), 0.5, 0.55)
      draw_quote(brush, runner, "No, you go ahead!")
    }
  })

  film(
    brush,
    Lens { shot: close_shot(holder, 7.5), left: half - left, width: half, height },
    showing,
    () => {
      if waved >= wave_time / 2 { draw_quote(brush, holder, "I insist.") }
    },
  )

  brush.box(ink, half - 3.0, 0.0, 6.0, height)
  if waved >= wave_time * 3 / 4 {
    draw_verdict(brush, point(half, height * 0.16), min(width / 22.0, 44.0))
  }
}

fn draw_quote(brush: Brush, speaker: Point, text: Str) {
  half = brush.width_of(text, 0.36) / 2.0 + 0.25
  brush.placed(on_stage(speaker, height: -1.1), () => {
    brush.rounded(ink, -half, -0.35, half * 2.0, 0.7, 0.2)
    brush.shape(ink, [point(-0.15, -0.3), point(0.15, -0.3), point(0.0, -0.6)])
    brush.words(white, text, point(0.0, 0.0), 0.36)
  })
}

fn draw_verdict(brush: Brush, at: Point, size: F64) {
  brush.placed(at, () => {
    brush.pen.rotate(-0.05)
    brush.box(red, size * -4.2, size * -0.75, size * 8.4, size * 1.5)
    brush.words(white, "WAVE DENIED", point(0.0, 0.0), size)
  })
}
