// The map: a crescent of seven buildings with two doors each, and what stands in front of them.
// The plaza is convex, so a building never hides a door from anyone who is on it.
import ./units { Point, meters_between, point }

pub const door_count = 14

pub type DoorId = Int where 0 <= it < door_count

pub table Building | title: Str {
  dentist          | "Dentist"
  tax_office       | "Tax Office"
  library          | "Library"
  hotel            | "Grand Hotel"
  museum           | "Spoon Museum"
  tuba_school      | "Tuba School"
  chapel           | "Wedding Chapel"
}

const corners = [
  point(0.0, 30.0), point(12.0, 15.0), point(26.0, 5.0), point(42.0, 0.0),
  point(58.0, 0.0), point(74.0, 5.0), point(88.0, 15.0), point(100.0, 30.0),
]

// A place on the front wall, from 0 at its left end to 1 at its right.
pub fn Building.along(self, share: F64) -> Point {
  corners[Int(self)].mix(corners[Int(self) + 1], share)
}

pub fn building_of(door: DoorId) -> Building { Building.all[door / 2] }

// Its building's other door.
pub fn twin_of(door: DoorId) -> DoorId {
  if door % 2 == 0 { door + 1 } else { door - 1 }
}

// How far along its building's front a door is.
pub fn door_share(door: DoorId) -> F64 {
  if door % 2 == 0 { 0.2 } else { 0.8 }
}

pub fn doorway(door: DoorId) -> Point { building_of(door).along(door_share(door)) }

// Where the holder stands, which is out of the runners' way.
pub fn holding_spot(door: DoorId) -> Point {
  building_of(door).along(if door % 2 == 0 { 0.08 } else { 0.92 }) + point(0.0, 2.0)
}

// The y of the crescent's front wall. The two end walls carry straight on, which keeps the plaza
// convex as far as its gates.
fn wall_at(x: F64) -> F64 {
  var next = 1
  while next < corners.size - 1 and x > corners[next].x { next += 1 }
  (left, right) = (corners[next - 1], corners[next])
  left.mix(right, (x - left.x) / (right.x - left.x)).y
}

pub fn is_indoors(at: Point) -> Bool { at.y < wall_at(at.x) - 0.05 }

// The plaza reaches to the far side of its gates.
pub fn is_on_plaza(at: Point) -> Bool {
  -2.0 < at.x < 102.0 and at.y <= 64.0 and not is_indoors(at)
}

// The two sides of each path that leads out of the plaza.
pub const gates = [
  (point(-1.5, 40.0), point(-1.5, 50.0)),
  (point(15.0, 64.0), point(29.0, 64.0)),
  (point(71.0, 64.0), point(85.0, 64.0)),
  (point(101.5, 40.0), point(101.5, 50.0)),
]

// Walkers go around all of these. Runners go straight over whatever they can see over.
pub table Thing | title: Str            | radius: F64 | is_tall: Bool {
  fountain      | "the fountain"        | 5.5         | false
  flower_bed    | "the begonias"        | 1.7         | false
  statue        | "the statue"          | 1.3         | true
  kiosk         | "the coffee kiosk"    | 1.9         | true
  balloons      | "the balloon seller"  | 1.2         | true
  duck          | "the inflatable duck" | 1.7         | true
  pigeons       | "the pigeons"         | 3.0         | true
}

pub data Obstacle { thing: Thing, at: Point }

pub const fixtures: List<Obstacle> = [
  Obstacle { thing: :fountain, at: point(50.0, 30.0) },
  Obstacle { thing: :statue, at: point(25.0, 37.0) },
  Obstacle { thing: :kiosk, at: point(76.0, 38.0) },
  Obstacle { thing: :flower_bed, at: point(34.0, 19.0) },
  Obstacle { thing: :flower_bed, at: point(66.0, 19.0) },
  Obstacle { thing: :flower_bed, at: point(37.0, 45.0) },
  Obstacle { thing: :flower_bed, at: point(63.0, 45.0) },
]

pub fn fixture_at(at: Point) -> Obstacle? {
  fixtures.first_where(fixture => meters_between(fixture.at, at) < fixture.thing.radius)
}

expect building_of(7) == :hotel and building_of(8) == :museum
expect meters_between(doorway(6), point(45.2, 0.0)) < 0.001
expect is_indoors(point(6.0, 22.0)) and is_on_plaza(point(6.0, 23.0))
expect gates.all(gate => is_on_plaza(gate.0) and is_on_plaza(gate.1))
expect fixture_at(point(55.0, 30.0))?.thing == :fountain and fixture_at(point(56.0, 30.0)) is none
