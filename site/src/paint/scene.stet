// One picture of a plaza, from back to front.
import browser
import ../broadcast/camera { Lens }
import ../rules/layout { Building }
import ../rules/plaza { Plaza }
import ../rules/units { point }
import ./brush { Brush }
import ./buildings
import ./ground
import ./things

// Draws in the stage's own coordinates, within the lens's rectangle.
pub fn through(brush: Brush, lens: Lens, draw: fn()) {
  brush.placed(point(0.0, 0.0), () => {
    brush.pen.begin_path()
    brush.pen.rect(lens.left, 0, lens.width, lens.height)
    brush.pen.clip()
    origin = lens.to_screen(point(0.0, 0.0))
    brush.pen.transform(lens.scale(), 0, 0, lens.scale(), origin.x, origin.y)
    brush.pen.line_cap = :round
    brush.pen.line_join = :round
    draw()
  })
}

pub fn draw(brush: Brush, square: Plaza) {
  ground.draw(brush)
  for building in Building.all {
    buildings.draw_walls(brush, building)
    buildings.draw_glass(brush, building)
  }
  for id in 0..layout.door_count { buildings.draw_door(brush, id, 0.0) }
  things.draw_resting_pigeons(brush, square.flock.to, 0.0)
  for obstacle in square.obstacles() { things.draw(brush, obstacle, 0.0) }
  ground.draw_hedge(brush)
}
