import browser
import ./broadcast/camera { Lens, wide_shot }
import ./paint/brush { Brush }
import ./paint/scene
import ./rules/plaza { Plaza }

fn paint(canvas: HTMLCanvasElement) {
  brush = Brush { pen: canvas.get_context("2d") else return }
  lens = Lens { shot: wide_shot, width: 1248.0, height: 624.0 }
  scene.through(brush, lens, () => scene.draw(brush, Plaza(1)))
}

view Page() {
  <canvas
    width="1248"
    height="624"
    role="img"
    aria-label="The plaza"
    on.mount={paint(element)}
  ></canvas>
}
