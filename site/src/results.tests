// The records and the table of results.
import test_tabs { becomes_true, css, wait }
import ./rehearsal { find_race }
import ./rules/units { ticks_per_second }
import ./viewing {
  after_balloon_seller, expect_results_to_fit, fast_forward, number_in, start_race,
  start_short_race, text_of, tune_in, use_full_window, widths,
}

with test_tabs

test "the results and the records give what the scoreboard showed, and each can be watched" {
  set_time_limit(120s)
  tab = tune_in()
  expect tab.count(css(".records span", text: "Still to be set")) == 6
  expect text_of(tab, "#results p").starts_with("Nobody has been inconvenienced yet.")
  start_short_race(tab)
  name = text_of(tab, ".intended .name")
  distance = text_of(tab, ".intended .to-go")
  expect becomes_true(20s, () => tab.count(css("#results tbody tr")) == 1)
  tab.click("Pause")

  time = text_of(tab, ".clock")
  pack = number_in(text_of(tab, ".tally")).to_int_clamped()
  expect text_of(tab, ".tally") == "{pack} of {pack} in"
  expect text_of(tab, "#results td")
    .contains("{name}|Opening heat|Tax Office|The attendant|{distance}|{time}|{pack}|All in")
  expect tab.texts(css(".records strong"))[1..3] == [time, pack.with_noun("runner", "runners")]
  expect tab.texts(css(".records span"))[1] == "The attendant, hold 1"

  for button in ["Watch hold 1", "Watch: Biggest pack"] {
    tab.click(button)
    expect text_of(tab, ".on-air") == "Replay"
      and text_of(tab, ".course") == "Tax Office · {distance}"
    tab.click("Back to live")
    expect text_of(tab, ".on-air") == "Paused"
  }
}

test "the page says that a reload clears the records and results, and it does" {
  set_time_limit(120s)
  tab = after_balloon_seller()
  for width in widths {
    tab.resize(width, 740)
    expect tab.is_visible(css("#records p", text: "A reload clears the records and results."))
  }

  tab.reload()
  expect tab.count(css(".records strong, #results td")) == 0
}

test "a record can still be watched once a hundred later holds have pushed its row out" {
  set_time_limit(10m)
  tab = tune_in()

  // The first hold lasts longest. The pigeons cut off every one before anybody can get in.
  start_race(
    tab,
    find_race(6, it => it.lanes.all(lane => lane.due > it.hold.run.started + 3 * ticks_per_second)),
  )
  (course, name) = (text_of(tab, ".course"), text_of(tab, ".intended .name"))
  fast_forward(tab, 1500ms)
  for _ in 0..100 {
    tab.press("p")
    wait(4s)
    tab.press("d")
    tab.press("d")
  }

  use_full_window(tab)
  tab.click(css("#results thead th:first-child button"))
  expect tab.texts(css("#results tbody tr:first-child > *"))[0] == "1"
  tab.press("p")
  wait(4s)
  expect tab.texts(css("#results tbody tr:first-child > *"))[0] == "2"
  expect tab.texts(css(".records li > span"))[1] == "The attendant, hold 1"
  tab.click("Watch: Longest time on the door")
  expect text_of(tab, ".on-air") == "Replay"
  expect text_of(tab, ".course") == course and text_of(tab, ".intended .name") == name

  // The table is now as full as it gets, with the most buttons for its pages.
  for width in [320, 769, 1040] { expect_results_to_fit(tab, width) }
}
