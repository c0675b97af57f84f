import test_tabs { BrowserTab, css, wait }
import ./viewing {
  expect_results_to_fit, expect_to_fit, fast_forward, text_of, tune_in_to_crowd_seven,
  use_quick_window,
}

with test_tabs

const headings = ".scorebug h2, .clock, .leaderboard h2, .tally"

// Each is whole, on one line, inside its panel and clear of the others.
fn expect_headings_to_fit(tab: BrowserTab, width: Int) {
  tab.resize(width, 740)
  expect_to_fit(tab, "{headings}, .scorebug, .leaderboard header", width)
  boxes = tab.bounding_boxes(css(headings))
  for at, box in boxes {
    expect box.height < 30.0 and not boxes[..at].any(other => other.overlaps(box))
  }
}

test "crowd 7's scoreboard and Watch buttons are whole at 320 pixels, and at 305" {
  set_time_limit(5m)
  tab = tune_in_to_crowd_seven()
  fast_forward(tab, 20s)
  expect text_of(tab, headings) == "Opening heat|20.0 s|Embarrassment|28 of 44 in"
  for width in [305, 320] { expect_headings_to_fit(tab, width) }
  wait(30s)
  expect text_of(tab, headings) == "Quarterfinal|10.9 s|Embarrassment|12 of 23 in"
  for width in [305, 320] {
    expect_headings_to_fit(tab, width)
    expect_results_to_fit(tab, width)
  }
}

// A scroll bar leaves as little as 303 pixels of the narrowest window. Layouts change at whole
// rems.
const usable_widths = List.filled_by(24, step => 303 + step * 5) + [480, 768, 769, 896, 897, 1400]

test "every round's scoreboard is whole at any width, live and in a replay, as is every Watch" {
  set_time_limit(15m)
  tab = tune_in_to_crowd_seven()
  tab.click(css("#chain-1 > button"))
  var rounds = List<Text>()
  while rounds.size < 4 {
    fast_forward(tab, 1s)

    // By now the clock has its most digits.
    round = text_of(tab, ".scorebug h2")
    if text_of(tab, ".clock").size < "10.0 s".size or rounds.has(round) { continue }
    rounds.push(round)
    for width in usable_widths { expect_headings_to_fit(tab, width) }
  }

  for width in usable_widths { expect_results_to_fit(tab, width) }
  tab.click("Watch: Biggest pack")
  use_quick_window(tab)
  while text_of(tab, ".tally").starts_with("0 of") { wait(1s) }
  wait(1s)
  expect text_of(tab, ".on-air") == "Replay"
  for width in usable_widths { expect_headings_to_fit(tab, width) }
}
