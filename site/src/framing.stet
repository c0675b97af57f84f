// Where the main camera points, and who is pointing it.
import extra/gestures { Motion }
import ./broadcast/camera { Lens, wide_shot }
import ./rules/units { point }
import ./studio

pub type Operator = director | wide | viewer

pub var operator: Operator = if Window.matches_media("(prefers-reduced-motion: reduce)") {
  :wide
} else {
  :director
}

pub var lens = Lens { shot: wide_shot, width: 1.0, height: 1.0 }

pub fn hand_to(chosen: Operator) { @operator = chosen }

pub fn update(seconds: F64, width: F64, height: F64) {
  wanted = match @operator {
    :director => studio.gallery.shot(studio.covered, named: studio.tagged)
    :wide => wide_shot
    :viewer => @lens.shot
  }

  // The camera hurries when the viewer is waiting to click on something, or to find someone.
  haste = if studio.is_choosing or not studio.tagged.is_empty() { 7.0 } else { 1.6 }
  @lens = Lens { shot: @lens.shot.toward(wanted, 1.0 - (-haste * seconds).exp()), width, height }
}

pub fn keep_clear_of_card(width: F64, top: F64) { @lens.shot = @lens.clear_of_card(width, top) }

pub fn steer(motion: Motion) {
  if studio.is_replaying { return }
  shot = @lens.dragged(point(motion.x, motion.y), point(motion.dx, motion.dy), motion.scale)

  // A drag that has nowhere to go is most likely a sloppy click, so it doesn't take the camera.
  if shot.span > wide_shot.span - 1.0 and motion.scale == 1.0 { return }
  @operator = :viewer
  @lens.shot = shot
}
