// The few shapes that everything is made of.
import browser
import math { tau }
import ../rules/units { Point }

pub const ink = "#141b34"
pub const gold = "#ffd23f"
pub const white = "#fffdf7"
pub const red = "#d81e3f"
pub const paving = "#ecdcc0"
pub const shade = "rgb(60 40 60 / 0.17)"

pub data Brush { pen: CanvasRenderingContext2D }

pub fn Brush.box(self, color: Str, x: F64, y: F64, width: F64, height: F64) {
  @pen.fill_style = color
  @pen.fill_rect(x, y, width, height)
}

pub fn Brush.rounded(self, color: Str, x: F64, y: F64, width: F64, height: F64, radius: F64) {
  @pen.fill_style = color
  @pen.begin_path()
  @pen.round_rect(x, y, width, height, radius)
  @pen.fill()
}

pub fn Brush.oval(self, color: Str, x: F64, y: F64, across: F64, down: F64) {
  @pen.fill_style = color
  @pen.begin_path()
  @pen.ellipse(x, y, across, down, 0, 0, tau)
  @pen.fill()
}

pub fn Brush.dot(self, color: Str, x: F64, y: F64, radius: F64) {
  @oval(color, x, y, radius, radius)
}

pub fn Brush.ring(self, color: Str, thickness: F64, at: Point, across: F64, down: F64) {
  @pen.stroke_style = color
  @pen.line_width = thickness
  @pen.begin_path()
  @pen.ellipse(at.x, at.y, across, down, 0, 0, tau)
  @pen.stroke()
}

fn Brush.outline(self, points: [Point]) {
  @pen.begin_path()
  for corner in points { @pen.line_to(corner.x, corner.y) }
}

pub fn Brush.line(self, color: Str, thickness: F64, points: [Point]) {
  @pen.stroke_style = color
  @pen.line_width = thickness
  @outline(points)
  @pen.stroke()
}

pub fn Brush.shape(self, color: Str, points: [Point]) {
  @pen.fill_style = color
  @outline(points)
  @pen.fill()
}

// Text that's centered on a place. It's set large and scaled down, since browsers round the
// spacing of tiny fonts.
pub fn Brush.words(self, color: Str, text: Str, at: Point, size: F64) {
  @placed(at, () => {
    @pen.scale(size / 40.0, size / 40.0)
    @use_font()
    @pen.fill_style = color
    @pen.fill_text(text, 0, 2)
  })
}

pub fn Brush.width_of(self, text: Str, size: F64) -> F64 {
  @use_font()
  @pen.measure_text(text).width * size / 40.0
}

fn Brush.use_font(self) {
  @pen.font = "bold 40px Helvetica, Arial, sans-serif"
  @pen.text_align = :center
  @pen.text_baseline = :middle
}

// Draws with the origin moved to `at`, and then puts the pen back as it was.
pub fn Brush.placed(self, at: Point, draw: fn()) {
  @pen.save()
  @pen.translate(at.x, at.y)
  draw()
  @pen.restore()
}
