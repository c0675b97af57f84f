// The plaza is drawn as if from a high stand: depth is foreshortened, and height goes straight up.
// That flat picture is the stage, which is measured in meters, and a camera shows part of it.
import ../rules/layout
import ../rules/units { Point, point }

pub const tilt = 0.56

pub fn on_stage(ground: Point, height: F64 = 0.0) -> Point {
  point(ground.x, ground.y * tilt - height)
}

// A shot shows at least `span` meters across, and half as many down. A close-up also has the place
// where its subject stands.
pub data Shot { focus: Point, span: F64, subject: Point? = none }

pub const wide_shot = Shot { focus: point(50.0, 10.0), span: 104.0 }

// A shot of someone who's standing at this place.
pub fn close_shot(ground: Point, span: F64) -> Shot {
  Shot { focus: on_stage(ground, height: 1.4), span, subject: ground }
}

// A shot that has all of these places in it, with headroom for the graphics.
pub fn group_shot(first: Point, others: [Point]) -> Shot {
  var low = on_stage(first), high = on_stage(first)
  for other in others {
    (low, high) = (low.min(on_stage(other)), high.max(on_stage(other)))
  }

  size = high - low
  Shot {
    focus: low.mix(high, 0.5) - point(0.0, 2.5),
    span: max(size.x + 26.0, size.y * 2.4 + 34.0),
  }.confined()
}

// The nearest shot that lies within the wide one.
pub fn Shot.confined(self) -> Shot {
  span = @span.clamp(12.0, wide_shot.span)
  slack = point(0.5, 0.25) * (wide_shot.span - span)
  Shot { focus: @focus.max(wide_shot.focus - slack).min(wide_shot.focus + slack), span }
}

pub fn Shot.toward(self, other: Shot, share: F64) -> Shot {
  Shot { focus: @focus.mix(other.focus, share), span: @span + (other.span - @span) * share }
}

// A shot, fitted to a rectangle of the canvas, in CSS pixels.
pub data Lens { shot: Shot, left: F64 = 0.0, width: F64, height: F64 }

// In pixels a meter.
pub fn Lens.scale(self) -> F64 { min(@width, @height * 2.0) / @shot.span }

fn Lens.middle(self) -> Point { point(@left + @width / 2.0, @height / 2.0) }

pub fn Lens.to_screen(self, stage: Point) -> Point { @middle() + (stage - @shot.focus) * @scale() }

pub fn Lens.to_stage(self, pixel: Point) -> Point { @shot.focus + (pixel - @middle()) / @scale() }

// The shot after a gesture that has moved by `shift` to `pixel`. What was under it stays under it.
pub fn Lens.dragged(self, pixel: Point, shift: Point, zoom: F64) -> Shot {
  var zoomed = self
  zoomed.shot = Shot { ..@shot, span: @shot.span / zoom }.confined()
  zoomed.shot.focus += @to_stage(pixel - shift) - zoomed.to_stage(pixel)
  zoomed.shot.confined()
}

// The shot, tilted down just enough that no door is behind a card in the middle of the picture,
// which is this wide and starts this far down. It gives way gradually as a door nears the card's
// side, so that the picture doesn't jump.
pub fn Lens.clear_of_card(self, card_width: F64, card_top: F64) -> Shot {
  // A door reaches no farther than this to either side of its doorway, or below it.
  margin = 1.5 * @scale()
  var overlap = 0.0
  for id in 0..layout.door_count {
    foot = @to_screen(on_stage(layout.doorway(id)))
    aside = max(0.0, (foot.x - @middle().x).abs() - margin - card_width / 2.0)
    overlap = max(overlap, foot.y + margin - card_top - aside * 2.0)
  }

  Shot { ..@shot, focus: @shot.focus + point(0.0, overlap / @scale()) }
}

// Whether anything within `margin` meters of this place on the stage could be in the picture.
pub fn Lens.shows(self, stage: Point, margin: F64) -> Bool {
  offset = (stage - @shot.focus).abs() - margin
  offset.x * @scale() < @width / 2.0 and offset.y * @scale() < @height / 2.0
}

test "the wide shot fits the plaza to a window of any shape" {
  (width, height) = each((1040.0, 520.0), (1040.0, 900.0), (2000.0, 520.0))
  lens = Lens { shot: wide_shot, width, height }
  expect lens.to_screen(point(0.0, 10.0)) == point(width / 2.0 - 500.0, height / 2.0)
  expect lens.to_stage(lens.to_screen(point(7.0, 3.0))) == point(7.0, 3.0)
  expect lens.shows(on_stage(point(100.0, 60.0)), 0.0) and not lens.shows(point(50.0, 60.0), 2.0)
}

test "zooming keeps what's under the pointer there, and dragging stops at the plaza's edge" {
  lens = Lens { shot: wide_shot, width: 1040.0, height: 520.0 }
  expect lens.dragged(point(320.0, 260.0), point(0.0, 0.0), 2.0)
    == Shot { focus: point(40.0, 10.0), span: 52.0 }
  expect lens.dragged(point(320.0, 260.0), point(90.0, 40.0), 0.5) == wide_shot
}

test "wherever the camera points, a card hides no door, and a clear shot is left as it is" {
  (width, height, card) = each((320.0, 256.0, 312.0), (740.0, 256.0, 464.0), (1040.0, 520.0, 464.0))
  top = height - 130.0
  for spot in 0..55 * 4 {
    focus = point(F64(spot % 11) * 10.0, F64(spot / 11 % 5) * 12.0 - 14.0)
    shot = Shot { focus, span: [12.0, 34.0, 60.0, 104.0][spot / 55] }.confined()
    lens = Lens { shot: Lens { shot, width, height }.clear_of_card(card, top), width, height }
    for id in 0..layout.door_count {
      for across in [-1.4, 0.0, 1.4] {
        corner = lens.to_screen(on_stage(layout.doorway(id)) + point(across, 1.4))
        expect corner.y < top or (corner.x - width / 2.0).abs() > card / 2.0
      }
    }
  }

  wide = Lens { shot: wide_shot, width: 1040.0, height: 520.0 }
  expect wide.clear_of_card(464.0, 390.0) == wide_shot
}
