import test_tabs { BrowserTab, css, wait }
import ./viewing { expect_to_fit, text_of, tune_in_to_crowd_seven }

with test_tabs

const headings = ".scorebug h2, .clock, .leaderboard h2, .tally"

// Each is whole, on one line, inside its panel and clear of the others.
fn expect_headings_to_fit(tab: BrowserTab, width: Int) {
  tab.resize(width, 740)
  expect_to_fit(tab, "{headings}, .scorebug, .leaderboard header", width)
  boxes = tab.bounding_boxes(css(headings))
  for at, box in boxes {
    expect box.height < 30.0 and not boxes[..at].any(other => other.overlaps(box))
  }
}

fn expect_watch_buttons_to_fit(tab: BrowserTab, width: Int) {
  tab.resize(width, 740)
  expect_to_fit(tab, "[aria-label^=Watch], #results :has(> table), #results td", width)
}

test "crowd 7's scoreboard and Watch buttons are whole at 320 pixels, and at 305" {
  set_time_limit(5m)
  tab = tune_in_to_crowd_seven()
  tab.resize(320, 400)
  wait(20s)
  expect text_of(tab, headings) == "Opening heat|20.0 s|Embarrassment|28 of 44 in"
  for width in [305, 320] { expect_headings_to_fit(tab, width) }
  wait(30s)
  expect text_of(tab, headings) == "Quarterfinal|10.9 s|Embarrassment|12 of 23 in"
  for width in [305, 320] {
    expect_headings_to_fit(tab, width)
    expect_watch_buttons_to_fit(tab, width)
  }
}
