// One picture of a plaza, from back to front.
import browser
import ../broadcast/camera { Lens, on_stage }
import ../broadcast/instant { Instant }
import ../rules/door { Door }
import ../rules/layout { Building, DoorId, Obstacle }
import ../rules/plaza { Plaza }
import ../rules/traffic
import ../rules/units { point }
import ./brush { Brush }
import ./buildings
import ./figures { Figure }
import ./ground
import ./people
import ./props
import ./things

// Draws in the stage's own coordinates, within the lens's rectangle.
pub fn through(brush: Brush, lens: Lens, draw: fn()) {
  brush.placed(point(0.0, 0.0), () => {
    brush.pen.begin_path()
    brush.pen.rect(lens.left, 0, lens.width, lens.height)
    brush.pen.clip()
    origin = lens.to_screen(point(0.0, 0.0))
    brush.pen.transform(lens.scale(), 0, 0, lens.scale(), origin.x, origin.y)
    brush.pen.line_cap = :round
    brush.pen.line_join = :round
    draw()
  })
}

// `paint_ground` adds whatever belongs under people's feet.
pub fn draw(brush: Brush, lens: Lens, square: Plaza, instant: Instant, paint_ground: fn()) {
  time = instant.time
  var everyone = figures.all(square, time, lens)
  in_view = Building.all.filter(building => lens.shows(on_stage(building.along(0.5)), 17.0))
  is_close = lens.scale() > 20.0

  ground.draw(brush)
  paint_ground()
  for piece in square.litter {
    if lens.shows(on_stage(piece.at), 4.0) { props.draw_litter(brush, piece, time) }
  }

  for building in in_view { buildings.draw_walls(brush, building) }
  for figure in everyone {
    if layout.is_indoors(figure.at) { people.draw(brush, figure, is_close) }
  }

  for building in in_view { buildings.draw_glass(brush, building) }
  for id, state in square.doors {
    buildings.draw_door(brush, id, openness(state, id, everyone, instant))
  }

  everyone.retain(figure => not layout.is_indoors(figure.at))
  draw_outdoors(brush, everyone, square, time, is_close)
  ground.draw_hedge(brush)
}

// A door that nobody is holding is still pushed ajar by whoever goes through it.
fn openness(state: Door, id: DoorId, everyone: [Figure], instant: Instant) -> F64 {
  var widest = instant.swing(state)
  if state is not :shut(_, _) { return widest }
  doorway = layout.doorway(id)
  for figure in everyone {
    widest = max(widest, (0.7 - units.meters_between(figure.at, doorway) * 0.6) * figure.opacity)
  }

  widest.clamp(0.0, 1.0)
}

fn draw_outdoors(brush: Brush, everyone: [Figure], square: Plaza, time: F64, is_close: Bool) {
  seconds = time / F64(units.ticks_per_second)
  var waiting = traffic.obstacles(time, square.flock)
  if not waiting.any(obstacle => obstacle.thing == :pigeons) {
    things.draw_resting_pigeons(brush, square.flock.to, seconds)
  }

  waiting.sort_by(obstacle => (-depth_of(obstacle)).sort_key())
  for figure in everyone {
    while waiting.last() is some(obstacle) and depth_of(obstacle) < figure.at.y {
      things.draw(brush, obstacle, seconds)
      _ = waiting.pop()
    }

    people.draw(brush, figure, is_close)
  }

  for obstacle in reverse waiting { things.draw(brush, obstacle, seconds) }
}

// Low things go under everyone, since runners cross them.
fn depth_of(obstacle: Obstacle) -> F64 {
  if obstacle.thing.is_tall { obstacle.at.y } else { -1.0 }
}
