// That the page and its desk fit a window of any width.
import test_tabs { css, wait }
import ./rehearsal { find_door, with_farthest_picked }
import ./rules/layout { DoorId }
import ./viewing {
  after_balloon_seller, expect_results_to_fit, text_of, tune_in, tune_in_to_game, use_quick_window,
  widths,
}

with test_tabs

test "the page fits a phone, with a race on" {
  set_time_limit(120s)
  tab = tune_in()
  tab.resize(360, 740)
  tab.click("Open a door")
  tab.click("Pick the farthest stranger")
  wait(2s)
  expect tab.is_visible(css(".leaderboard")) and not tab.overflows_horizontally(css("html"))
}

test "the balloon seller's whole outcome and its Watch button are inside the window" {
  set_time_limit(120s)
  tab = after_balloon_seller()
  for width in widths { expect_results_to_fit(tab, width) }
}

// Whether this door's first page of results has the longest words that the columns can hold.
fn has_longest_words(id: DoorId) -> Bool {
  var covered = with_farthest_picked(id)
  while covered.results.size < 25 and not covered.plaza().is_calm() { covered.apply(:tick) }
  races = covered.results.map(filed => filed.race)
  races.any(it => it.runner_name().ends_with("Bellweather"))
    and races.any(it => it.holder_name().ends_with("Bellweather"))
    and races.any(it => it.venue() == "Wedding Chapel")
    and races.any(it => it.ending is some(:broken(:balloons | :duck)))
}

test "the longest results fit at every width from 320 pixels up, and are short on a phone" {
  set_time_limit(10m)
  tab = tune_in_to_game(rehearsal.crowd, find_door(has_longest_words))
  use_quick_window(tab)
  while tab.count(css("#results tbody tr")) < 25 and text_of(tab, ".prompt") == "" { wait(1s) }
  tab.press("k")

  // Layouts change at whole rems, and are tightest just there or a pixel later.
  for width in 320..1440 by 16 {
    expect_results_to_fit(tab, width)
    expect_results_to_fit(tab, width + 1)
  }

  // On a phone, each was once at least 273 pixels tall.
  for width in [320, 390, 768] {
    tab.resize(width, 740)
    expect tab.bounding_boxes(css("#results tbody tr")).all(box => box.height <= 273.0 / 2.0)
  }
}

test "every row of records has as many as the first, at any width" {
  set_time_limit(120s)
  tab = after_balloon_seller()
  for width in [390, 800, 1040, 1400] + List.filled_by(36, step => 320 + step * 32) {
    tab.resize(width, 740)
    boxes = tab.bounding_boxes(css(".records li"))
    in_first_row = boxes.count(box => box.y == boxes[0].y)
    expect boxes.size == 6
    expect boxes.all(box => boxes.count(other => other.y == box.y) == in_first_row)
    expect not tab.overflows_horizontally(css(".records, .records li"))
  }
}
