// The obstacles. Each is drawn about the middle of its base, and `seconds` animates it.
import browser
import math { tau }
import ../broadcast/camera { on_stage, tilt }
import ../rules/layout { Obstacle }
import ../rules/units { Point, point }
import ./brush { Brush, gold, ink, shade, white }

const stone = "#c4bcb0"
const party_colors = ["#ef476f", "#ffd23f", "#3a9bdc", "#06c08f", "#a86be0"]

pub fn draw(brush: Brush, obstacle: Obstacle, seconds: F64) {
  radius = obstacle.thing.radius
  brush.placed(on_stage(obstacle.at), () => {
    brush.oval(shade, 0.2, 0.1, radius, radius * tilt)
    match obstacle.thing {
      :fountain => draw_basin(brush, radius, seconds)
      :flower_bed => draw_begonias(brush, radius)
      :statue => draw_statue(brush)
      :kiosk => draw_kiosk(brush)
      :balloons => draw_balloon_seller(brush, seconds)
      :duck => draw_duck(brush, seconds)
      :pigeons => draw_flying_pigeons(brush, radius, seconds)
    }
  })
}

// The place of one of `count` things that are spread evenly over a disk with a radius of 1.
fn scattered(index: Int, count: Int) -> Point {
  angle = F64(index) * 2.4
  point(angle.cos(), angle.sin()) * ((F64(index) + 0.5) / F64(count)).sqrt()
}

fn draw_basin(brush: Brush, radius: F64, seconds: F64) {
  brush.oval("#a79e92", 0.0, 0.0, radius, radius * tilt)
  brush.oval("#ddd6ca", 0.0, -0.35, radius, radius * tilt)
  brush.oval("#62bcd8", 0.0, -0.35, radius - 0.6, (radius - 0.6) * tilt)
  for ripple in 0..3 {
    age = (seconds * 0.25 + F64(ripple) / 3.0).floor_mod(1.0)
    brush.ring(
      "rgb(255 255 255 / {0.6 - age * 0.6})",
      0.1,
      point(0.0, -0.35),
      age * 4.6,
      age * 4.6 * tilt,
    )
  }

  brush.oval(stone, 0.0, -0.4, 0.8, 0.45)
  for drop in 0..48 {
    age = (seconds * 0.7 + F64(drop) / 48.0).floor_mod(1.0)
    angle = F64(drop % 8) / 8.0 * tau + 0.2
    at = on_stage(
      point(angle.cos(), angle.sin()) * age * 2.8,
      height: 0.5 + age * (1.0 - age) * 7.0,
    )
    brush.dot("#effaff", at.x, at.y, 0.13)
  }
}

fn draw_begonias(brush: Brush, radius: F64) {
  brush.oval(stone, 0.0, -0.1, radius, radius * tilt)
  brush.oval("#4d8a56", 0.0, -0.35, radius - 0.2, radius * tilt - 0.1)
  for flower in 0..16 {
    at = on_stage(scattered(flower, 16) * (radius - 0.4), height: 0.45)
    brush.dot(if flower % 3 == 0 { white } else { "#f2668b" }, at.x, at.y, 0.18)
  }
}

// The city's founder, who is still holding a door for someone.
fn draw_statue(brush: Brush) {
  bronze = "#5b9a8a"
  brush.box("#a79e92", -1.3, -0.4, 2.6, 0.7)
  brush.box(stone, -1.1, -2.2, 2.2, 1.8)
  brush.words("#6f675c", "AFTER YOU", point(0.0, -1.3), 0.33)
  brush.box("#467d70", -1.05, -5.6, 0.8, 3.4)
  brush.line(bronze, 0.3, [point(0.1, -2.3), point(0.25, -3.4), point(0.5, -2.3)])
  brush.line(bronze, 0.7, [point(0.25, -3.5), point(0.35, -4.2)])
  brush.line(bronze, 0.22, [point(-0.5, -3.8), point(0.35, -4.3), point(1.3, -3.9)])
  brush.dot(bronze, 0.5, -4.9, 0.38)
}

fn draw_kiosk(brush: Brush) {
  brush.box("#2f6b5a", -1.8, -3.6, 3.6, 4.0)
  brush.box("#3b2a26", -1.4, -3.0, 2.8, 1.7)
  brush.box(white, -0.3, -1.8, 0.7, 0.5)
  brush.dot("#d9a078", 0.05, -2.1, 0.35)
  brush.box("#e9d3a8", -1.9, -1.3, 3.8, 0.2)
  brush.words(white, "NO LIDS", point(0.0, -0.45), 0.62)
  for stripe in 0..7 {
    brush.rounded(
      if stripe % 2 == 0 { "#d9473f" } else { white },
      F64(stripe) * 0.6 - 2.1,
      -3.8,
      0.6,
      1.1,
      0.2,
    )
  }

  brush.rounded("#2f6b5a", -1.7, -4.7, 3.4, 1.0, 0.2)
  brush.words(gold, "COFFEE", point(0.0, -4.2), 0.7)
}

fn draw_plodding_legs(brush: Brush, seconds: F64) {
  stride = (seconds * 4.0).sin() * 0.3
  brush.line(ink, 0.24, [point(stride, 0.0), point(0.0, -1.1), point(-stride, 0.0)])
}

fn draw_balloon_seller(brush: Brush, seconds: F64) {
  draw_plodding_legs(brush, seconds)
  brush.line("#d9473f", 0.65, [point(0.0, -1.2), point(0.0, -1.8)])
  for balloon in reverse 0..20 {
    spot = scattered(balloon, 20)
    at = point(spot.x * 1.1 + (seconds + F64(balloon)).sin() * 0.07, spot.y * 1.6 - 3.7)
    brush.line(white, 0.03, [point(0.2, -1.4), at])
    brush.oval(party_colors[balloon % 5], at.x, at.y, 0.45, 0.55)
    brush.dot("rgb(255 255 255 / 0.5)", at.x - 0.15, at.y - 0.2, 0.1)
  }
}

// Somebody is delivering it. It has been like this for years.
fn draw_duck(brush: Brush, seconds: F64) {
  draw_plodding_legs(brush, seconds)
  brush.pen.rotate((seconds * 2.0).sin() * 0.04)
  brush.shape(gold, [point(0.8, -2.8), point(2.2, -3.5), point(1.6, -1.7)])
  brush.oval(gold, 0.0, -2.1, 1.75, 1.25)
  brush.oval("#f0b722", 0.3, -2.1, 0.9, 0.55)
  brush.oval("#f47b2a", -1.75, -3.55, 0.55, 0.25)
  brush.dot(gold, -0.75, -3.8, 0.95)
  brush.dot(ink, -1.1, -4.0, 0.13)
}

const pigeon_count = 22
const feathers = ["#7d8598", "#9aa2b3", "#646b80"]

fn draw_flying_pigeons(brush: Brush, radius: F64, seconds: F64) {
  turn = point((seconds * 2.0).cos(), (seconds * 2.0).sin())
  for bird in 0..pigeon_count {
    at = on_stage(
      scattered(bird, pigeon_count).rotate(turn) * radius,
      height: 1.6 + F64(bird % 5) * 0.5,
    )
    flap = (seconds * 22.0 + F64(bird)).sin() * 0.4
    brush.line(feathers[bird % 3], 0.2, [at + point(-0.55, flap), at, at + point(0.55, flap)])
    brush.dot("#4f566b", at.x, at.y, 0.19)
  }
}

pub fn draw_resting_pigeons(brush: Brush, middle: Point, seconds: F64) {
  for bird in 0..pigeon_count {
    at = on_stage(middle + scattered(bird, pigeon_count) * 3.0, height: 0.2)
    peck = max(0.0, (seconds * 3.0 + F64(bird * bird)).sin()) * 0.3
    brush.oval(feathers[bird % 3], at.x, at.y, 0.28, 0.17)
    brush.dot("#4f566b", at.x + (if bird % 2 == 0 { 0.25 } else { -0.25 }), at.y - 0.2 + peck, 0.11)
  }
}
