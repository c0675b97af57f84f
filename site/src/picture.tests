// Where the camera points, and what's painted on the plaza.
import test_tabs { BrowserTab, TestColor, wait }
import ./rehearsal { long_race }
import ./rules/layout
import ./rules/run { Run }
import ./rules/units { point }
import ./viewing {
  color_of, picture, start_hold_at, start_race, start_short_race, text_of, tune_in, tune_in_at,
}

with test_tabs

// Whether the Grand Hotel's roof is where the wide shot has it.
fn is_wide(tab: BrowserTab) -> Bool {
  color_of(tab, point(50.0, 0.0), height: 13.2) == TestColor { r: 76, g: 84, b: 112, a: 255 }
}

test "the director closes in on a race, a drag takes the camera over, and Wide gives it back" {
  set_time_limit(120s)
  tab = tune_in()
  expect is_wide(tab)
  start_short_race(tab)
  wait(2s)
  expect not is_wide(tab) and text_of(tab, "[aria-pressed=true]") == "Director"

  tab.point_at(picture, 500.0, 400.0)
  tab.pointer_down()
  tab.point_at(picture, 400.0, 380.0)
  tab.pointer_up()
  expect text_of(tab, "[aria-pressed=true]") == "" and text_of(tab, ".prompt") == ""
  tab.click("Wide")
  wait(3s)
  expect is_wide(tab)
}

test "a viewer who prefers reduced motion starts with the wide shot, and keeps it during a race" {
  set_time_limit(120s)
  tab = tune_in_at("/?crowd=7", prefers_less_motion: true)
  expect text_of(tab, "[aria-pressed=true]") == "Wide"
  start_hold_at(tab, 0)
  wait(10s)
  expect text_of(tab, "[aria-pressed=true]") == "Wide" and is_wide(tab)
}

test "anyone else starts with the director, and the wheel without Ctrl only scrolls the page" {
  set_time_limit(120s)
  tab = tune_in_at("/?crowd=7")
  expect text_of(tab, "[aria-pressed=true]") == "Director"
  top = tab.bounding_box(picture).y
  tab.scroll_by(picture, 0.0, 100.0)
  wait(1s)
  expect tab.bounding_box(picture).y == top - 100.0
  expect text_of(tab, "[aria-pressed=true]") == "Director"
}

// How many of forty places, this many meters to one side of a jog, are the blue of the track.
fn track_pixels(tab: BrowserTab, jog: Run, aside: F64) -> Int {
  blue = TestColor { r: 109, g: 187, b: 236, a: 255 }
  outward = (jog.from - layout.doorway(jog.door)).normalize_or_zero()
  first = layout.doorway(jog.door) + outward * 4.5 + outward.perpendicular() * aside
  List
    .filled_by(40, step => first + outward * (F64(step) * 0.8))
    .count(at => color_of(tab, at) == blue)
}

test "the track is painted from the door toward the runner, and not beside them" {
  set_time_limit(120s)
  rehearsed = long_race()
  jog = rehearsed.hold.run
  tab = tune_in()
  tab.click("Wide")
  expect track_pixels(tab, jog, 1.3) == 0
  start_race(tab, rehearsed)
  wait(250ms)
  expect track_pixels(tab, jog, 1.3) > 10
  expect track_pixels(tab, jog, -5.2) == 0 and track_pixels(tab, jog, 5.2) == 0
}
