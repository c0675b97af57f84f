// The canvas, and the loop that keeps it moving.
import browser
import ./broadcast/camera { Lens, wide_shot }
import ./paint/brush { Brush }
import ./paint/scene
import ./studio

pub view Picture() {
  <canvas role="img" aria-label="The plaza" on.mount={await animate(element)}></canvas>
}

fn animate(canvas: HTMLCanvasElement) {
  brush = Brush { pen: canvas.get_context("2d") else return }
  var last_frame = await Window.next_frame()
  loop {
    now = await Window.next_frame()

    // A hidden tab gets no frames, so a long gap counts as a short one.
    studio.pass(min(now - last_frame, 250.0) / 1000.0)
    last_frame = now
    fit(canvas, brush)
    draw(brush, F64(canvas.client_width), F64(canvas.client_height))
  }
}

// Gives the canvas as many pixels as the screen has there, and has the brush work in CSS pixels.
fn fit(canvas: HTMLCanvasElement, brush: Brush) {
  density = min(window.device_pixel_ratio, 2.0)
  width = (F64(canvas.client_width) * density).to_int_clamped(1, 8192)
  height = (F64(canvas.client_height) * density).to_int_clamped(1, 8192)
  if canvas.width != width { canvas.width = width }
  if canvas.height != height { canvas.height = height }
  brush.pen.set_transform(density, 0, 0, density, 0, 0)
}

fn draw(brush: Brush, width: F64, height: F64) {
  lens = Lens { shot: wide_shot, width, height }
  scene.through(brush, lens, () => scene.draw(brush, lens, studio.covered.plaza(), studio.time()))
}
