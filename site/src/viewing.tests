// What the page tests do in front of the picture.
import test_tabs { BrowserTab, TestColor, becomes_true, css, open_blank_tab, wait }
import ./broadcast/race { Race }
import ./rehearsal { ends_in_balloons, find_door, find_race }
import ./rules/layout { DoorId }
import ./rules/opening
import ./rules/units { Point, point, ticks_per_second }

pub const picture = css(".stage > canvas")

// In this window the picture is 1040 by 520, so the wide shot has ten pixels to the meter.
pub fn use_full_window(tab: BrowserTab) { tab.resize(1040, 692) }

// A small picture is quicker to draw, so this is for a test that has a lot of time to get through.
pub fn use_quick_window(tab: BrowserTab) { tab.resize(320, 400) }

// This leaves the tab in the quick window.
pub fn fast_forward(tab: BrowserTab, time: Duration) {
  use_quick_window(tab)
  wait(time)
}

pub fn tune_in_at(address: Str, prefers_less_motion: Bool = false) -> BrowserTab {
  tab = open_blank_tab()
  if prefers_less_motion { tab.set_reduced_motion(true) }
  tab.visit(address)
  use_full_window(tab)
  tab.set_frame_rate(4)
  wait(1s * opening.seconds_to_first_move)
  tab
}

pub fn tune_in() -> BrowserTab { tune_in_at("/?crowd={rehearsal.crowd}") }

// Just as the attendant at this door has caught the farthest eye. With no replays, the test's time
// is the plaza's.
pub fn tune_in_to_game(crowd: Int, id: DoorId, has_replays: Bool = false) -> BrowserTab {
  tab = tune_in_at("/?crowd={crowd}")
  start_hold_at(tab, id)
  if not has_replays { tab.click("Auto replay") }
  tab
}

// That's C. Haddad's eye, from the Dentist's left door.
pub fn tune_in_to_crowd_seven() -> BrowserTab { tune_in_to_game(7, 0) }

// Crowd 7, paused, with no replays and a hold just begun at each of these doors in turn.
pub fn tune_in_to_paused_holds(doors: [DoorId]) -> BrowserTab {
  tab = tune_in_at("/?crowd=7")
  for label in ["Auto replay", "Pause"] { tab.click(label) }
  for id in doors { start_hold_at(tab, id) }
  tab
}

pub const left_doors: List<DoorId> = [0, 2, 4, 6, 8, 10, 12]

// Where the wide shot, in the full window, shows a place on the plaza or `height` meters above it.
// This is worked out by hand, so that a slip in the camera can't move the tests' aim along with it.
pub fn pixel_of(at: Point, height: F64 = 0.0) -> Point {
  point(20.0 + at.x * 10.0, 160.0 + at.y * 5.6 - height * 10.0)
}

pub fn door_pixel(id: DoorId) -> Point { pixel_of(layout.doorway(id), height: 2.0) }

pub fn color_of(tab: BrowserTab, at: Point, height: F64 = 0.0) -> TestColor {
  pixel = pixel_of(at, height: height)
  tab.color_at(picture, pixel.x, pixel.y)
}

// The middle of a doorway is lit when its door is more than just ajar.
pub fn is_drawn_open(tab: BrowserTab, id: DoorId) -> Bool {
  color_of(tab, layout.doorway(id), height: 3.0) == TestColor { r: 255, g: 201, b: 77, a: 255 }
}

pub fn click_pixel(tab: BrowserTab, pixel: Point) {
  tab.point_at(picture, pixel.x, pixel.y)
  tab.pointer_down()
  tab.pointer_up()
}

pub fn click_door(tab: BrowserTab, id: DoorId) { click_pixel(tab, door_pixel(id)) }

pub fn click_person(tab: BrowserTab, at: Point) { click_pixel(tab, pixel_of(at, height: 1.3)) }

// The attendant at this door catches the farthest eye.
pub fn start_hold_at(tab: BrowserTab, id: DoorId) {
  click_door(tab, id)
  tab.press("d")
}

pub fn text_of(tab: BrowserTab, selector: Str) -> Text { tab.texts(css(selector)).join("|") }

// The lines of the card at full time. There are none unless it's up.
pub fn card(tab: BrowserTab) -> List<Text> { tab.texts(css(".full-time :is(h2, p)")) }

pub const widths: List<Int> = [320, 390, 800, 1040, 1400]

// Everything that matches is inside the window, and none of it is cut off.
pub fn expect_to_fit(tab: BrowserTab, selector: Str, width: Int) {
  boxes = tab.bounding_boxes(css(selector))
  expect not boxes.is_empty() and boxes.all(box => box.x >= 0.0 and box.x + box.width <= F64(width))
  expect not tab.overflows_horizontally(css("html, {selector}"))
}

// The table of results, each of its cells and every Watch button on the page.
pub fn expect_results_to_fit(tab: BrowserTab, width: Int) {
  tab.resize(width, 740)
  expect_to_fit(tab, "[aria-label^=Watch], #results :has(> table), #results td", width)
}

// This has to come straight after tune_in, before anyone has moved.
pub fn start_race(tab: BrowserTab, rehearsed: Race) {
  click_door(tab, rehearsed.hold.run.door)
  click_person(tab, rehearsed.hold.run.from)
  expect text_of(tab, ".intended .name") == rehearsed.runner_name()
}

// A race of 20 m or so to the Tax Office, which is over within twelve seconds.
pub fn start_short_race(tab: BrowserTab) {
  start_race(
    tab,
    find_race(2, it => it.hold.run.centimeters > 2000 and it.ticks_held() < 12 * ticks_per_second),
  )
}

// The number in a text such as "Library · 63.4 m".
pub fn number_in(text: Str) -> F64 {
  text.split(' ').list().filter_map(word => word.to_float()).first() else panic("there's no number")
}

// Paused, once the balloon seller has cut off the first hold.
pub fn after_balloon_seller() -> BrowserTab {
  tab = tune_in()
  start_hold_at(tab, find_door(ends_in_balloons))
  expect becomes_true(
    40s,
    () => text_of(tab, "#results td").contains("Cut off by the balloon seller"),
  )
  tab.press("k")
  tab
}
