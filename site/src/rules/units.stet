// Places are in meters. Whatever the rules count or compare is whole: ticks and centimeters.
import vectors { Vec2 }

pub const ticks_per_second = 20

// x runs from left to right, and y from the buildings toward the viewer.
pub type Point = Vec2<F64>

pub fn point(x: F64, y: F64) -> Point { Vec2 { x, y } }

pub fn meters_between(a: Point, b: Point) -> F64 { (a - b).length() }

pub fn centimeters_between(a: Point, b: Point) -> Int {
  (meters_between(a, b) * 100.0).round().to_int_clamped(0, 1_000_000)
}

pub fn distance_text(centimeters: Int) -> Text { "{tenths_text(centimeters / 10)} m" }

pub fn time_text(ticks: Int) -> Text { "{tenths_text(ticks * 10 / ticks_per_second)} s" }

pub fn tenths_text(tenths: Int) -> Text { "{tenths / 10}.{tenths % 10}" }

expect centimeters_between(point(1.0, 1.0), point(4.0, 5.0)) == 500
expect distance_text(6349) == "63.4 m"
expect time_text(251) == "12.5 s"
