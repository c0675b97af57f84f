// The canvas, and the loop that keeps it moving.
import browser
import extra/gestures
import ./broadcast/camera { Lens, close_shot }
import ./broadcast/picking { Target }
import ./framing
import ./paint/aiming
import ./paint/brush { Brush }
import ./paint/figures
import ./paint/labels
import ./paint/lanes
import ./paint/replays
import ./paint/scene
import ./rules/units { Point, point }
import ./moves
import ./studio

var pointers = gestures.Pointers.new()

// Where a mouse is hovering, in pixels.
var pointer: Point? = none

fn target_at(pixel: Point) -> Target {
  picking.target_at(studio.covered.plaza(), framing.lens, pixel)
}

pub view Picture() {
  <canvas
    role="img"
    aria-label="The plaza"
    on.mount={await animate(element)}
    on.pointerdown={if event.button == 0 { @pointers.press(event) }}
    on.pointermove={move_pointer(event)}
    on.pointerup={if @pointers.lift(event) { moves.click(target_at(point(event.x, event.y))) }}
    on.pointercancel={@pointers.cancel(event)}
    on.wheel={turn_wheel(event)}
    on.pointerleave={@pointer = none}
  ></canvas>
}

fn move_pointer(event: PointerEvent) {
  if not event.touch { @pointer = point(event.x, event.y) }
  if @pointers.move(event) is some(motion) { framing.steer(motion) }
}

// A plain turn of the wheel is left to scroll the page. A trackpad's pinch comes with Ctrl.
fn turn_wheel(event: PointerEvent) {
  if not (event.ctrl or event.meta) { return }
  event.prevent_default()
  framing.steer(gestures.wheel(event))
}

fn animate(canvas: HTMLCanvasElement) {
  brush = Brush { pen: canvas.get_context("2d") else return }
  var last_frame = await Window.next_frame()
  loop {
    now = await Window.next_frame()

    // A hidden tab gets no frames, so a long gap counts as a short one.
    seconds = min(now - last_frame, 250.0) / 1000.0
    last_frame = now
    studio.pass(seconds)
    fit(canvas, brush)
    framing.update(seconds, F64(canvas.client_width), F64(canvas.client_height))
    keep_doors_in_view(canvas)
    if studio.on_air.showing is some(showing) {
      replays.draw(brush, showing, framing.lens.width, framing.lens.height)
    } else {
      draw_live(brush)
    }
  }
}

// The card's size depends on the window and on its words, so it's measured.
fn keep_doors_in_view(canvas: HTMLCanvasElement) {
  if studio.card is none { return }
  card = canvas.parent_element?.query_selector(".full-time")?.get_bounding_client_rect() else return
  framing.keep_clear_of_card(card.width, card.y - canvas.get_bounding_client_rect().y)
}

// Gives the canvas as many pixels as the screen has there, and has the brush work in CSS pixels.
fn fit(canvas: HTMLCanvasElement, brush: Brush) {
  density = min(window.device_pixel_ratio, 2.0)
  width = (F64(canvas.client_width) * density).to_int_clamped(1, 8192)
  height = (F64(canvas.client_height) * density).to_int_clamped(1, 8192)
  if canvas.width != width { canvas.width = width }
  if canvas.height != height { canvas.height = height }
  brush.pen.set_transform(density, 0, 0, density, 0, 0)
}

fn draw_live(brush: Brush) {
  square = studio.covered.plaza()
  instant = studio.live_instant()
  time = instant.time
  target = @pointer.map(pixel => target_at(pixel)) else Target.nothing
  scene.through(brush, framing.lens, () => {
    scene.draw(brush, framing.lens, square, instant, () => {
      lanes.draw_below(brush, square, time, studio.gallery.featured?.hold.run.door)
      aiming.draw_below(brush, square, time, target)
    })

    labels.draw(
      brush,
      framing.lens,
      square,
      time,
      studio.gallery.featured,
      named: studio.tagged,
      target: target,
    )
  })
}

// A second camera, which stays on one person.
pub view CloseUp() {
  <canvas role="img" aria-label="A close-up" on.mount={await follow_subject(element)}></canvas>
}

fn follow_subject(canvas: HTMLCanvasElement) {
  brush = Brush { pen: canvas.get_context("2d") else return }
  loop {
    fit(canvas, brush)
    draw_subject(brush, F64(canvas.client_width), F64(canvas.client_height))
    _ = await Window.next_frame()
  }
}

fn draw_subject(brush: Brush, width: F64, height: F64) {
  id = studio.close_up else return
  square = studio.covered.plaza()
  instant = studio.live_instant()
  close = Lens { shot: close_shot(figures.position(square, id, instant.time), 8.0), width, height }
  scene.through(brush, close, () => scene.draw(brush, close, square, instant, () => {}))
}
