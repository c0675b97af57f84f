// Draws one figure, facing right, with its feet at the origin.
import browser
import math { pi }
import ../broadcast/camera { on_stage }
import ../rules/units { Point, point }
import ./brush { Brush, gold, ink, shade, white }
import ./figures { Figure }
import ./outfits { Outfit }
import ./pose { Limb, limb }
import ./props

// Faces and hands are left out unless `is_close`, since they'd be smaller than a pixel.
pub fn draw(brush: Brush, figure: Figure, is_close: Bool) {
  outfit = outfits.worn_by(figure.id, figure.paleness)
  brush.placed(on_stage(figure.at), () => {
    brush.pen.global_alpha = figure.opacity
    brush.pen.scale(figure.facing * outfit.size, outfit.size)
    if figure.paleness < 0.5 { brush.oval(shade, 0.0, 0.05, 0.55, 0.2) }
    if figure.burden == :sofa { draw_other_bearer(brush, figure, outfit, is_close) }
    draw_body(brush, figure, outfit, is_close)
    if figure.is_wading { draw_splash(brush, figure.phase) }
  })
}

// The friend who only agreed to help with a sofa, and has to go wherever its front end does.
fn draw_other_bearer(brush: Brush, figure: Figure, outfit: Outfit, is_close: Bool) {
  var friend = Figure { ..figure, burden: :nothing }
  friend.pose.near_arm = limb(0.6, 0.8)
  friend.pose.far_arm = limb(0.8, 1.0)
  brush.placed(point(-props.sofa_length - 0.4, 0.0), () => {
    draw_body(brush, friend, Outfit { ..outfit, headgear: :short }, is_close)
  })
}

fn draw_body(brush: Brush, figure: Figure, outfit: Outfit, is_close: Bool) {
  stance = figure.pose
  hip = point(0.0, -1.05 - stance.bounce)
  spine = direction(pi - stance.lean)
  shoulder = hip + spine * 0.62

  far_hand = draw_limb(brush, outfit.sleeve, shoulder, stance.far_arm, 0.4)
  _ = draw_limb(brush, outfit.trousers, hip, stance.far_leg, 0.5)
  _ = draw_limb(brush, outfit.trousers, hip, stance.near_leg, 0.5)
  brush.line(outfit.coat, 0.6, [hip + spine * 0.1, hip + spine * 0.52])
  brush.placed(hip + spine * 1.13, () => draw_head(brush, figure, outfit, is_close))

  hand =
    draw_limb(brush, outfit.sleeve, shoulder, props.carrying_arm(figure) else stance.near_arm, 0.4)
  brush.pen.global_alpha = detail_opacity(figure)
  props.draw(brush, figure, hand)
  brush.pen.global_alpha = figure.opacity
  if is_close {
    for at in [far_hand, hand] { brush.dot(outfit.skin, at.x, at.y, 0.12) }
  }

  if figure.has_newspaper { draw_newspaper(brush, figure.phase) }
}

// Props and faces have no washed-out colors, so they're made faint instead.
fn detail_opacity(figure: Figure) -> F64 { figure.opacity * (1.0 - figure.paleness * 0.55) }

fn direction(angle: F64) -> Point { point(angle.sin(), angle.cos()) }

// Returns where the hand or the foot is.
fn draw_limb(brush: Brush, color: Str, from: Point, limb: Limb, length: F64) -> Point {
  joint = from + direction(limb.upper) * length
  end = joint + direction(limb.lower) * length
  brush.line(color, length * 0.5, [from, joint, end])
  end
}

fn draw_head(brush: Brush, figure: Figure, outfit: Outfit, is_close: Bool) {
  if outfit.headgear == :long { brush.oval(outfit.hair, -0.2, 0.15, 0.27, 0.42) }
  if outfit.headgear == :bun { brush.dot(outfit.hair, -0.33, -0.38, 0.18) }
  if outfit.headgear is :short | :long | :bun { brush.dot(outfit.hair, -0.06, -0.1, 0.38) }
  brush.dot(outfit.skin, 0.03, 0.02, 0.34)
  if figure.blush > 0.0 {
    brush.dot("rgb(250 45 70 / {(figure.blush * 0.65).round_to(2)})", 0.03, 0.02, 0.34)
  }

  if outfit.headgear is :bowler | :peaked_cap {
    brush.rounded(outfit.hair, -0.29, -0.56, 0.62, 0.38, 0.14)
    brush.box(if figure.id is none { gold } else { outfit.trousers }, -0.38, -0.26, 0.88, 0.09)
  }

  if is_close { draw_face(brush, figure) }
}

fn draw_face(brush: Brush, figure: Figure) {
  brush.pen.global_alpha = detail_opacity(figure)
  is_alarmed = figure.pose.mouth == :grimace
  for x in [0.05, 0.24] {
    if is_alarmed { brush.dot(white, x - 0.01, -0.05, 0.08) }
    brush.dot(ink, x, -0.05, 0.04)
  }

  match figure.pose.mouth {
    :shut => brush.line(ink, 0.03, [point(0.1, 0.18), point(0.21, 0.18)])
    :smile => brush.line(ink, 0.035, [point(0.0, 0.13), point(0.14, 0.21), point(0.27, 0.13)])
    :grimace => {
      brush.rounded(white, -0.01, 0.11, 0.29, 0.13, 0.05)
      brush.box(ink, 0.0, 0.17, 0.27, 0.012)
      sweat = (figure.phase * 0.12).floor_mod(1.0)
      brush.dot("#7fd0f5", -0.4 - sweat * 0.5, sweat * sweat * 0.6 - 0.4, 0.07)
    }
  }
}

// Every so often it's lowered, to see whether the coast is clear.
fn draw_newspaper(brush: Brush, phase: F64) {
  top = -2.6 + ((phase * 0.35).sin() * 2.0).clamp(0.0, 1.0) * 0.5
  brush.box(white, -0.6, top, 1.3, 0.95)
  brush.box(ink, -0.5, top + 0.1, 1.1, 0.16)
  for row in 0..3 {
    brush.box("#9aa2b3", -0.5, top + 0.38 + F64(row) * 0.17, 1.1, 0.06)
  }
}

fn draw_splash(brush: Brush, phase: F64) {
  brush.oval("#d8f3fc", 0.0, -0.1, 0.9, 0.35)
  for drop in -3..=3 {
    age = (phase * 0.15 + F64(drop) * 0.37).floor_mod(1.0)
    brush.dot(white, F64(drop) * age * 0.45, age * (age - 1.0) * 5.0, 0.12)
  }
}
