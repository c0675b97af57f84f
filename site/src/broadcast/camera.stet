// The plaza is drawn as if from a high stand: depth is foreshortened, and height goes straight up.
// That flat picture is the stage, which is measured in meters, and a camera shows part of it.
import ../rules/units { Point, point }

pub const tilt = 0.56

pub fn on_stage(ground: Point, height: F64 = 0.0) -> Point {
  point(ground.x, ground.y * tilt - height)
}

// A shot shows at least `span` meters across, and half as many down.
pub data Shot { focus: Point, span: F64 }

pub const wide_shot = Shot { focus: point(50.0, 10.0), span: 104.0 }

// A shot of someone who's standing at this place.
pub fn close_shot(ground: Point, span: F64) -> Shot {
  Shot { focus: on_stage(ground, height: 1.4), span }
}

// A shot, fitted to a rectangle of the canvas, in CSS pixels.
pub data Lens { shot: Shot, left: F64 = 0.0, width: F64, height: F64 }

// In pixels a meter.
pub fn Lens.scale(self) -> F64 { min(@width, @height * 2.0) / @shot.span }

fn Lens.middle(self) -> Point { point(@left + @width / 2.0, @height / 2.0) }

pub fn Lens.to_screen(self, stage: Point) -> Point { @middle() + (stage - @shot.focus) * @scale() }

pub fn Lens.to_stage(self, pixel: Point) -> Point { @shot.focus + (pixel - @middle()) / @scale() }

// Whether anything within `margin` meters of this place on the stage could be in the picture.
pub fn Lens.shows(self, stage: Point, margin: F64) -> Bool {
  offset = (stage - @shot.focus).abs() - margin
  offset.x * @scale() < @width / 2.0 and offset.y * @scale() < @height / 2.0
}

test "the wide shot fits the plaza to a window of any shape" {
  (width, height) = each((1040.0, 520.0), (1040.0, 900.0), (2000.0, 520.0))
  lens = Lens { shot: wide_shot, width, height }
  expect lens.to_screen(point(0.0, 10.0)) == point(width / 2.0 - 500.0, height / 2.0)
  expect lens.to_stage(lens.to_screen(point(7.0, 3.0))) == point(7.0, 3.0)
  expect lens.shows(on_stage(point(100.0, 60.0)), 0.0) and not lens.shows(point(50.0, 60.0), 2.0)
}
