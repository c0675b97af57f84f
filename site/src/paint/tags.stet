// Labels that point at something on the stage, and stay the same size however the camera zooms.
import browser
import ../broadcast/camera { Lens }
import ../rules/units { Point, point }
import ./brush { Brush, ink }

pub data Label { at: Point, text: Text, color: Text, background: Text = ink }

const font_size = 12.0

// From the tip of a label's pointer to its top.
const height = 26.0

// Labels are smaller in a small picture.
fn zoom(lens: Lens) -> F64 {
  if lens.width < 600.0 { 0.8 } else { 1.0 }
}

// Draws in pixels, from a place on the stage.
pub fn pinned(brush: Brush, lens: Lens, at: Point, draw: fn()) {
  brush.placed(at, () => {
    size = zoom(lens) / lens.scale()
    brush.pen.scale(size, size)
    draw()
  })
}

pub fn text_width(brush: Brush, text: Str) -> F64 { brush.width_of(text, font_size) }

// How far a label's two ends are from its pointer. It slides sideways to stay in the picture.
fn ends(lens: Lens, at: Point, width: F64) -> (F64, F64) {
  half = width / 2.0 + 7.0
  x = lens.to_screen(at).x - lens.left
  shift = x.clamp(half, lens.width - half) - x
  (shift - half, shift + half)
}

// The pixels that a label covers, from its top left corner to its bottom right.
pub data Area { low: Point, high: Point }

pub fn Area.overlaps(self, other: Area) -> Bool {
  @low.x < other.high.x
    and other.low.x < @high.x
    and @low.y < other.high.y
    and other.low.y < @high.y
}

pub fn area(lens: Lens, at: Point, width: F64) -> Area {
  (left, right) = ends(lens, at, width)
  tip = lens.to_screen(at)
  Area { low: tip + point(left, -height) * zoom(lens), high: tip + point(right, 0.0) * zoom(lens) }
}

pub fn draw(brush: Brush, lens: Lens, label: Label) {
  if not lens.shows(label.at, 0.0) { return }
  (left, right) = ends(lens, label.at, text_width(brush, label.text))
  pinned(brush, lens, label.at, () => {
    brush.rounded(label.background, left, -height, right - left, 20.0, 3.0)
    brush.shape(label.background, [point(-5.0, -7.0), point(5.0, -7.0), point(0.0, 0.0)])
    brush.words(label.color, label.text, point((left + right) / 2.0, -16.0), font_size)
  })
}
