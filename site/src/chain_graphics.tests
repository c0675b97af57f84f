import test_tabs { BrowserTab, TestColor, becomes_true, css, wait }
import ./rules/layout
import ./viewing {
  card, click_door, fast_forward, picture, pixel_of, text_of, tune_in, tune_in_to_crowd_seven,
}

with test_tabs

fn tally(tab: BrowserTab) -> Text { text_of(tab, ".chain-tally > *") }

// Starts a hold, and has the pigeons cut it off before anyone is in.
fn false_start(tab: BrowserTab) {
  for name in ["d", "d", "p"] { tab.press(name) }
  expect becomes_true(2s, () => text_of(tab, ".intended .to-go") == "Let off")
}

test "crowd 7's tally starts from nothing, and its card is the best, until there's one to beat" {
  set_time_limit(10m)
  tab = tune_in_to_crowd_seven()
  expect tally(tab) == "Chain 1|1 hold · 1 jog · 0.00 km · 0 wrong buildings"
  fast_forward(tab, 165s)
  expect card(tab).is_empty() and tally(tab).starts_with("Chain 1|29 holds")
  wait(2s)
  expect tally(tab) == ""
  expect card(tab) == [
    "Full time: chain 1",
    "29 holds · 649 jogs · 28.17 km · 526 wrong buildings",
    "Most put-upon: S. Kaur, 213.3 m",
    "A new best chain!",
  ]
  expect becomes_true(
    1s,
    () => text_of(tab, ".caption p").starts_with("That's full time for chain 1"),
  )

  tab.click("See the bracket")
  expect tab.count(css(".heat")) == 29 and 0.0 <= tab.bounding_box(css("#chain-1")).y < 100.0
  false_start(tab)
  expect card(tab)[0] == "Full time: chain 2"
    and card(tab)[2..] == ["Most put-upon: nobody", "The distance to beat is 28.17 km."]
}

test "a door opened for nobody begins no chain, and one that's cut off at once sets no best" {
  set_time_limit(120s)
  tab = tune_in()
  click_door(tab, 6)
  tab.press("escape")
  wait(2s)
  expect tally(tab) == "" and card(tab).is_empty() and tab.count(css(".chain")) == 0

  false_start(tab)
  pack = tab.texts(css("#results tbody tr > *"))[7].to_int() else panic("there's no pack")
  figures = "1 hold · {pack.with_noun("jog", "jogs")} · 0.00 km · 0 wrong buildings"
  expect card(tab) == ["Full time: chain 1", figures, "Most put-upon: nobody"]
  expect tally(tab) == "" and tab.count(css(".chain .best")) == 0
}

test "a second chain's card appears beside the first's tally, and a replay hides them both" {
  set_time_limit(120s)
  tab = tune_in_to_crowd_seven()

  // Until C. Haddad is in, the pigeons could cut off the first chain too.
  wait(27s)
  false_start(tab)
  expect card(tab)[0] == "Full time: chain 2" and tally(tab).starts_with("Chain 1|")
  before = tally(tab)
  wait(10s)
  shown = (card(tab), tally(tab))
  expect shown.1 != before

  tab.press("r")
  expect card(tab).is_empty() and tally(tab) == ""
  tab.press("escape")
  expect (card(tab), tally(tab)) == shown
  tab.press("escape")
  expect card(tab).is_empty() and tally(tab) == shown.1
}

test "the card waits while a stranger is chosen, and goes for good when it's closed or a hold starts" {
  set_time_limit(120s)
  tab = tune_in()
  false_start(tab)
  wait(10s)
  shown = card(tab)
  tab.press("d")
  expect not shown.is_empty() and card(tab).is_empty()
  tab.press("escape")
  expect card(tab) == shown and tab.is_visible("Open a door")

  for name in ["d", "d"] { tab.press(name) }
  expect card(tab).is_empty() and tally(tab).starts_with("Chain 2|")
  tab.press("p")
  wait(2s)
  expect card(tab)[0] == "Full time: chain 2"
  tab.click("Close the card")
  for name in ["r", "escape", "d", "escape"] { tab.press(name) }
  expect card(tab).is_empty()
}

// How far down the middle of the picture a shut door's window can be seen, if it can.
fn door_window(tab: BrowserTab) -> F64? {
  glass = TestColor { r: 207, g: 230, b: 240, a: 255 }
  List
    .filled_by(52, row => F64(row) * 10.0)
    .last_where(y => tab.color_at(picture, 520.0, y) == glass)
}

test "a door that the viewer's own camera has put where the card goes is moved clear of it" {
  set_time_limit(120s)
  tab = tune_in()

  // A pinch around the Grand Hotel's left door, which drags it to the foot of the picture.
  foot = pixel_of(layout.doorway(6), height: 1.0)
  tab.finger_down(picture, foot.x - 20.0, foot.y, finger: 1)
  tab.finger_down(picture, foot.x + 20.0, foot.y, finger: 2)
  tab.finger_move(picture, 440.0, 510.0, finger: 1)
  tab.finger_move(picture, 600.0, 510.0, finger: 2)
  for finger in [1, 2] { tab.finger_up(finger: finger) }
  wait(250ms)
  before = door_window(tab) else panic("there's no door")

  false_start(tab)
  wait(1s)
  card_top = tab.bounding_box(css(".full-time")).y - tab.bounding_box(picture).y
  after = door_window(tab) else panic("the door is hidden")

  // The window is 1.9 m above the ground, at 40 pixels to the meter.
  expect before + 76.0 > card_top and after + 86.0 < card_top
}
