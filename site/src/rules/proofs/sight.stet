// Why projecting a place onto a line finds the line's nearest point, in spite of rounding.
part of sight

proof fn doorway_is_nearby(door: DoorId) {
  claim is_nearby(doorway(door)) by { cases door }
}

proof fn crosses_circle(center: Point, radius: F64, from: Point, to: Point) {
  require is_nearby(center), is_nearby(from), is_nearby(to), 0.0 <= radius <= 100.0

  spec nearest = nearest_share(center, from, to)
  claim 0.0 <= nearest <= 1.0
  claim if distance_from_line(center, from, to) < radius {
    squared_gap(center, from, to, nearest) < radius * radius + rounding
  } else {
    every share: F64 {
      if 0.0 <= share <= 1.0 {
        squared_gap(center, from, to, share) > radius * radius - rounding
      }
    }
  }

  meters = distance_from_line(center, from, to)
  least = squared_gap(center, from, to, nearest)
  nearest_is_least(center, from, to, 0.0)
  gap_is_distance(center, from, to, nearest)
  compare_squares(meters, radius, least, least)
  prove every share: F64 {
    if 0.0 <= share <= 1.0 and meters >= radius {
      squared_gap(center, from, to, share) > radius * radius - rounding
    }
  } by {
    nearest_is_least(center, from, to, share)
    compare_squares(meters, radius, least, squared_gap(center, from, to, share))
  }
}

proof fn compare_squares(meters: F64, radius: F64, least: F64, other: F64) {
  require 0.0 <= meters <= 2000.0, 0.0 <= radius <= 100.0, 0.0 <= least <= 1e7
  require (meters * meters - least).abs() <= 1e-5, other >= least - 1e-4
  claim if meters < radius {
    least < radius * radius + rounding
  } else {
    other > radius * radius - rounding
  }
}

proof fn gap_is_distance(at: Point, from: Point, to: Point, share: F64) {
  require is_nearby(at), is_nearby(from), is_nearby(to), 0.0 <= share <= 1.0

  spec meters = meters_between(at, from + (to - from) * share)
  claim 0.0 <= meters <= 2000.0 and 0.0 <= squared_gap(at, from, to, share) <= 1e7
  claim (meters * meters - squared_gap(at, from, to, share)).abs() <= 1e-5
}

proof fn nearest_is_least(at: Point, from: Point, to: Point, other: F64) {
  require is_nearby(at), is_nearby(from), is_nearby(to), 0.0 <= other <= 1.0

  spec nearest = nearest_share(at, from, to)
  claim 0.0 <= nearest <= 1.0
  claim squared_gap(at, from, to, other) >= squared_gap(at, from, to, nearest) - 1e-4

  unfold squared_gap(at, from, to, other)
  unfold squared_gap(at, from, to, nearest)
  prove 0.0 <= nearest <= 1.0
  slope_leads_away((at - from).dot(to - from), (to - from).length_squared(), nearest, other)
  gap_grows(at.x - from.x, at.y - from.y, to.x - from.x, to.y - from.y, nearest, other)
}

// The squared gap is a parabola in the share. From the nearest point, it slopes up to any other.
proof fn slope_leads_away(dot: F64, squared_length: F64, nearest: F64, other: F64) {
  require dot.abs() <= 1e6, 0.0 <= squared_length <= 1e6, 0.0 <= other <= 1.0
  require if squared_length <= 1e-20 {
    dot.abs() <= 1e-7 and 0.0 <= nearest <= 1.0
  } else {
    nearest == (dot / squared_length).clamp(0.0, 1.0)
  }

  claim (other - nearest) * (nearest * squared_length - dot) >= -1e-6
}

// Here the line runs from the origin to (dx, dy), and the place is (x, y).
proof fn gap_grows(x: F64, y: F64, dx: F64, dy: F64, nearest: F64, other: F64) {
  require x.abs() <= 401.0, y.abs() <= 401.0, dx.abs() <= 401.0, dy.abs() <= 401.0
  require 0.0 <= other <= 1.0, 0.0 <= nearest <= 1.0
  require (other - nearest) * (nearest * (dx * dx + dy * dy) - (x * dx + y * dy)) >= -1e-6
  claim (x - dx * other) * (x - dx * other) + (y - dy * other) * (y - dy * other)
    >= (x - dx * nearest) * (x - dx * nearest) + (y - dy * nearest) * (y - dy * nearest) - 1e-4

  prove (other - nearest) * (other - nearest) * (dx * dx + dy * dy) >= 0.0
}
