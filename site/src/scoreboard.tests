import test_tabs { BrowserTab, css, wait }
import ./rehearsal { find_race }
import ./rules/cast
import ./rules/layout
import ./rules/units { meters_between }
import ./viewing {
  expect_results_to_fit, expect_to_fit, fast_forward, number_in, start_race, text_of, tune_in,
  tune_in_to_crowd_seven, use_quick_window,
}

with test_tabs

fn opening_winces(name: Str) -> F64 {
  id = List.filled_by(cast.crowd_size, at => cast.name(at)).find(name)
    else panic("there's no such person")
  F64(10 + cast.shyness(id) + cast.burden(id).shame) / 10.0
}

test "the graphics give the distance that was clicked, the time that has passed and the pack" {
  set_time_limit(120s)
  tab = tune_in()
  expect text_of(tab, ".census") == "0 jogging · 0 doors held"
  rehearsed = find_race(6, it => {
    lead = it.hold.run
    has_early_pack = it.lanes.count(lane => lane.started < lead.started + 30) > 1
    lead.centimeters > 4000 and 16 <= cast.jogging_pace(lead.runner) <= 23 and has_early_pack
  })

  start_race(tab, rehearsed)
  course = number_in(text_of(tab, ".course"))
  clicked = meters_between(rehearsed.hold.run.from, layout.doorway(6))
  expect text_of(tab, ".course").starts_with("Grand Hotel") and course.is_near(clicked, 0.1)
  expect number_in(text_of(tab, ".intended .to-go")) == course
  at_start = number_in(text_of(tab, ".intended .winces"))

  wait(1500ms)
  expect text_of(tab, ".clock") == "1.5 s"
  name = text_of(tab, ".intended .name")
  expect text_of(tab, ".caption p").starts_with("Eye contact! {name}, from {course.to_fixed(1)} m")
  expect 4.5 <= course - number_in(text_of(tab, ".intended .to-go")) <= 7.3
  expect number_in(text_of(tab, ".intended .winces")) > at_start
  expect at_start == opening_winces(name)
    and text_of(tab, ".scorebug h2").lower_ascii() == "opening heat"

  // By now nobody has had more than three tenths for being watched, and one for a spill.
  readings = tab.texts(css(".winces"))
  for row, runner in tab.texts(css(".leaderboard .name")) {
    expect 0.0 <= number_in(readings[row]) - opening_winces(runner) < 0.41
  }

  pack = number_in(text_of(tab, ".census")).to_fixed(0)
  expect pack != "1" and text_of(tab, ".tally") == "0 of {pack} in"
  expect text_of(tab, ".census") == "{pack} jogging · 1 door held"
}

const headings = ".scorebug h2, .clock, .leaderboard h2, .tally"

// Each is whole, on one line, inside its panel and clear of the others.
fn expect_headings_to_fit(tab: BrowserTab, width: Int) {
  tab.resize(width, 740)
  expect_to_fit(tab, "{headings}, .scorebug, .leaderboard header", width)
  boxes = tab.bounding_boxes(css(headings))
  for at, box in boxes {
    expect box.height < 30.0 and not boxes[..at].any(other => other.overlaps(box))
  }
}

test "crowd 7's scoreboard and Watch buttons are whole at 320 pixels, and at 305" {
  set_time_limit(5m)
  tab = tune_in_to_crowd_seven()
  fast_forward(tab, 20s)
  expect text_of(tab, headings) == "Opening heat|20.0 s|Embarrassment|28 of 44 in"
  for width in [305, 320] { expect_headings_to_fit(tab, width) }
  wait(30s)
  expect text_of(tab, headings) == "Quarterfinal|10.9 s|Embarrassment|12 of 23 in"
  for width in [305, 320] {
    expect_headings_to_fit(tab, width)
    expect_results_to_fit(tab, width)
  }
}

// A scroll bar leaves as little as 303 pixels of the narrowest window. Layouts change at whole
// rems.
const usable_widths = List.filled_by(24, step => 303 + step * 5) + [480, 768, 769, 896, 897, 1400]

test "every round's scoreboard is whole at any width, live and in a replay, as is every Watch" {
  set_time_limit(15m)
  tab = tune_in_to_crowd_seven()
  tab.click(css("#chain-1 > button"))
  var rounds = List<Text>()
  while rounds.size < 4 {
    fast_forward(tab, 1s)

    // By now the clock has its most digits.
    round = text_of(tab, ".scorebug h2")
    if text_of(tab, ".clock").size < "10.0 s".size or rounds.has(round) { continue }
    rounds.push(round)
    for width in usable_widths { expect_headings_to_fit(tab, width) }
  }

  for width in usable_widths { expect_results_to_fit(tab, width) }
  tab.click("Watch: Biggest pack")
  use_quick_window(tab)
  while text_of(tab, ".tally").starts_with("0 of") { wait(1s) }
  wait(1s)
  expect text_of(tab, ".on-air") == "Replay"
  for width in usable_widths { expect_headings_to_fit(tab, width) }
}

test "the longest surname doesn't push its reading off a small phone" {
  set_time_limit(120s)
  tab = tune_in()
  start_race(tab, find_race(6, it => it.runner_name().ends_with("Bellweather")))
  for width in [320, 360, 390] {
    tab.resize(width, 740)
    (board, reading) = (tab.bounding_box(css(".leaderboard")), tab.bounding_box(css(".winces")))
    expect reading.x + reading.width <= board.x + board.width
    expect not tab.overflows_horizontally(css("html"))
  }
}
