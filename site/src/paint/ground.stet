// The sky, the paving and the greenery, none of which ever moves.
import browser
import ../broadcast/camera { on_stage, tilt }
import ../rules/layout { Building }
import ../rules/luck { Luck }
import ../rules/units { Point, point }
import ./brush { Brush, paving, shade }

const dice = Luck { bits: 5 }

pub fn draw(brush: Brush) {
  draw_sky(brush)
  brush.box("#8db873", -200.0, 30.0 * tilt, 500.0, 200.0)
  draw_paving(brush)
  for tree in 0..10 {
    draw_tree(brush, point(-3.5 - F64(tree) * 5.0, 32.0 + F64(tree % 2) * 2.0))
    draw_tree(brush, point(103.5 + F64(tree) * 5.0, 32.0 + F64(tree % 2) * 2.0))
  }
}

fn draw_sky(brush: Brush) {
  sky = brush.pen.create_linear_gradient(0, -30, 0, 10)
  sky.add_color_stop(0, "#7db7e3")
  sky.add_color_stop(1, "#fbe6cb")
  brush.pen.fill_style = sky
  brush.pen.fill_rect(-200, -200, 500, 217)

  for block in 0..34 {
    x = F64(block) * 6.0 - 52.0
    top = dice.between(block, -11.0, 0.0)
    brush.box("#b9c3d8", x, top, 5.2, 17.0 - top)
    brush.box("#a3adc8", x - 3.0, top * 0.5 + 6.0, 6.1, 11.0 - top * 0.5)
  }
}

fn draw_paving(brush: Brush) {
  brush.box(paving, -200.0, 39.0 * tilt, 500.0, 12.0 * tilt)
  for x in [14.0, 70.0] { brush.box(paving, x, 59.0 * tilt, 16.0, 200.0) }

  var edge = Building.all.map(building => on_stage(building.along(0.0)))
  for corner in [point(101.0, 30.0), point(101.0, 62.0), point(-1.0, 62.0), point(-1.0, 30.0)] {
    edge.push(on_stage(corner))
  }

  brush.shape(paving, edge)

  brush.placed(point(0.0, 0.0), () => {
    brush.pen.clip()
    for band in 1..=7 {
      radius = F64(band) * 8.0
      brush.ring("#e5d2b2", 1.3, on_stage(point(50.0, 30.0)), radius, radius * tilt)
      brush.ring("#dfcaa8", 0.08, on_stage(point(50.0, 30.0)), radius + 4.0, (radius + 4.0) * tilt)
    }
  })
}

fn draw_tree(brush: Brush, at: Point) {
  brush.placed(on_stage(at), () => {
    brush.oval(shade, 0.4, 0.0, 2.6, 0.9)
    brush.box("#6b4a36", -0.3, -3.0, 0.6, 3.0)
    brush.dot("#4d8a56", 0.0, -5.0, 3.0)
    brush.dot("#63a263", -0.6, -5.7, 2.0)
  })
}

// The hedge along the front, which people pass behind.
pub fn draw_hedge(brush: Brush) {
  for (left, width) in [(-1.5, 15.5), (30.0, 40.0), (86.0, 15.5)] {
    brush.rounded("#44794c", left, 62.0 * tilt - 0.5, width, 1.7, 0.7)
    brush.rounded("#5c9a5d", left, 62.0 * tilt - 0.6, width, 0.9, 0.45)
  }
}
