// What the page tests do in front of the picture.
import test_tabs { BrowserTab, css, open_tab, wait }
import ./rehearsal
import ./rules/layout { DoorId }
import ./rules/opening
import ./rules/units { Point }

// In this window the canvas is 1040 by 520, so the wide shot has ten pixels to the meter.
pub fn tune_in_at(address: Str) -> BrowserTab {
  tab = open_tab(address)
  tab.resize(1040, 692)
  tab.set_frame_rate(4)
  wait(1s * opening.seconds_to_first_move)
  tab
}

pub fn tune_in() -> BrowserTab { tune_in_at("/?crowd={rehearsal.crowd}") }

// Clicks the picture at a place on the plaza, and `height` meters above it.
pub fn click_at(tab: BrowserTab, x: F64, y: F64, height: F64) {
  tab.point_at(css(".stage > canvas"), 20.0 + x * 10.0, 160.0 + y * 5.6 - height * 10.0)
  tab.pointer_down()
  tab.pointer_up()
}

pub fn click_door(tab: BrowserTab, id: DoorId) {
  click_at(tab, layout.doorway(id).x, layout.doorway(id).y, 2.0)
}

pub fn click_person(tab: BrowserTab, at: Point) { click_at(tab, at.x, at.y, 1.3) }

pub fn text_of(tab: BrowserTab, selector: Str) -> Text { tab.texts(css(selector)).join("|") }

// Just as the attendant at this door has caught the farthest eye. With no replays, the test's time
// is the plaza's.
pub fn tune_in_to_game(crowd: Int, id: DoorId) -> BrowserTab {
  tab = tune_in_at("/?crowd={crowd}")
  click_door(tab, id)
  tab.press("d")
  tab.click("Auto replay")
  tab
}

// That's C. Haddad's eye, from the Dentist's left door.
pub fn tune_in_to_crowd_seven() -> BrowserTab { tune_in_to_game(7, 0) }

pub const widths: List<Int> = [320, 390, 800, 1040, 1400]

// Everything that matches is inside the window, and none of it is cut off.
pub fn expect_to_fit(tab: BrowserTab, selector: Str, width: Int) {
  boxes = tab.bounding_boxes(css(selector))
  expect not boxes.is_empty() and boxes.all(box => box.x >= 0.0 and box.x + box.width <= F64(width))
  expect not tab.overflows_horizontally(css("html, {selector}"))
}
