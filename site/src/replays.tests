// When a replay comes on, and what it shows.
import test_tabs { becomes_true, css, wait }
import ./viewing { click_door, number_in, start_short_race, text_of, tune_in }

with test_tabs

test "the viewer's race is replayed by itself while the plaza waits, and then it's back to live" {
  set_time_limit(120s)
  tab = tune_in()
  expect tab.is_disabled("Replay")
  start_short_race(tab)
  (course, name) = (text_of(tab, ".course"), text_of(tab, ".intended .name"))
  expect becomes_true(20s, () => text_of(tab, ".on-air") == "Replay")
  expect text_of(tab, ".course") == course
  expect becomes_true(5s, () => text_of(tab, ".caption p").ends_with("{name} still has hope."))

  before = number_in(text_of(tab, ".clock"))
  wait(2s)
  expect (number_in(text_of(tab, ".clock")) - before).is_near(0.7, 0.11)
  expect becomes_true(20s, () => text_of(tab, ".on-air") == "Live")
  expect text_of(tab, ".course") == course and text_of(tab, ".intended .to-go") == "In"
}

test "a replay shows the last runner getting in, and the door let go" {
  set_time_limit(120s)
  tab = tune_in()
  start_short_race(tab)
  expect becomes_true(20s, () => tab.count(css("#results tbody tr")) == 1)
  ending = text_of(tab, ".census, .tally")
  tab.click("Replay")
  var last_shown = ""
  while text_of(tab, ".on-air") == "Replay" {
    last_shown = text_of(tab, ".census, .tally")
    wait(250ms)
  }

  expect last_shown == ending
}

test "with auto replay off there's a replay only on request, and a click on it opens no door" {
  set_time_limit(120s)
  tab = tune_in()
  tab.click("Auto replay")
  start_short_race(tab)
  expect not becomes_true(15s, () => text_of(tab, ".on-air") != "Live")
  tab.press("r")
  expect text_of(tab, ".on-air") == "Replay"
  click_door(tab, 6)
  expect text_of(tab, ".on-air") == "Live" and tab.is_visible("Open a door")
}
