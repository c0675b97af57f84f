// Labels that point at something on the stage, and stay the same size however the camera zooms.
import browser
import ../broadcast/camera { Lens }
import ../rules/units { Point, point }
import ./brush { Brush, ink, white }

// Draws in pixels, from a place on the stage.
pub fn pinned(brush: Brush, lens: Lens, at: Point, draw: fn()) {
  brush.placed(at, () => {
    size = (if lens.width < 600.0 { 0.8 } else { 1.0 }) / lens.scale()
    brush.pen.scale(size, size)
    draw()
  })
}

pub fn draw(brush: Brush, lens: Lens, at: Point, text: Str, color: Str, background: Str = ink) {
  if not lens.shows(at, 0.0) { return }
  half = brush.width_of(text, 12.0) / 2.0 + 7.0

  // The label slides sideways to stay in the picture.
  x = lens.to_screen(at).x - lens.left
  shift = x.clamp(half, lens.width - half) - x
  pinned(brush, lens, at, () => {
    brush.rounded(background, shift - half, -26.0, half * 2.0, 20.0, 3.0)
    brush.shape(background, [point(-5.0, -7.0), point(5.0, -7.0), point(0.0, 0.0)])
    brush.words(color, text, point(shift, -16.0), 12.0)
  })
}

pub fn draw_speech(brush: Brush, lens: Lens, at: Point, text: Str) {
  draw(brush, lens, at, text, ink, background: white)
}
