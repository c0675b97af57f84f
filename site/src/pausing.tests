// The plaza and a replay each have a pause of their own.
import test_tabs { BrowserTab, becomes_true, css, wait }
import ./rehearsal { long_race }
import ./rules/luck { Luck }
import ./viewing { picture, start_race, start_short_race, text_of, tune_in }

with test_tabs

test "Pause stops the clock" {
  set_time_limit(120s)
  tab = tune_in()
  start_short_race(tab)
  wait(1s)
  tab.click("Pause")
  wait(2s)
  expect text_of(tab, ".clock") == "1.0 s" and text_of(tab, ".on-air") == "Paused"
  tab.press("k")
  wait(1s)
  expect text_of(tab, ".clock") == "2.0 s"
}

// One race has been cut off, so there's a result to watch, and a long one is a second old.
fn tune_in_mid_game() -> BrowserTab {
  tab = tune_in()
  start_race(tab, long_race())
  wait(2s)
  tab.press("p")
  wait(2s)
  tab.press("d")
  tab.press("d")
  wait(1s)
  expect text_of(tab, ".clock") == "1.0 s" and tab.count(css("#results tbody tr")) == 1
  tab
}

test "a paused plaza is still paused after a replay, however that ends" {
  set_time_limit(120s)
  tab = tune_in_mid_game()
  tab.press("k")
  paused = text_of(tab, ".census, .clock, .to-go")
  for way_out in ["its end", "escape", "another replay"] {
    tab.press("r")
    wait(250ms)
    expect text_of(tab, ".on-air") == "Replay" and text_of(tab, ".clock") != "0.0 s"
    if way_out == "escape" { tab.press("escape") }
    if way_out == "another replay" { tab.click("Watch hold 1") }
    expect becomes_true(10s, () => text_of(tab, ".on-air") != "Replay")
    expect text_of(tab, ".on-air") == "Paused"
    wait(10s)
    expect text_of(tab, ".census, .clock, .to-go") == paused
  }
}

test "pausing a replay doesn't pause the plaza" {
  set_time_limit(120s)
  tab = tune_in_mid_game()
  tab.press("r")
  tab.press("k")
  wait(2s)
  expect text_of(tab, ".on-air, .clock") == "Paused|0.0 s"
  tab.press("escape")
  wait(1s)
  expect text_of(tab, ".on-air, .clock") == "Live|2.0 s"
}

test "whatever else the viewer does, only pausing or resuming the live plaza stops or starts it" {
  set_time_limit(5m)
  tab = tune_in_mid_game()
  tab.click("Auto replay")
  var is_plaza_paused = false, is_replay_paused = false, seen = Set<(Bool, Bool, Bool)>()
  for move in 0..150 {
    was_replaying = tab.is_visible("Back to live")
    choice = Luck { bits: 1 }.pick(move, [
      "k", "k", "r", "r", "escape", "d", "p", "watch", "click", "wait",
    ])
    match choice {
      "watch" => tab.click("Watch: Longest time on the door")
      "click" => tab.click(picture)
      "wait" => wait(2s)
      else => tab.press(choice)
    }

    is_replaying = tab.is_visible("Back to live")
    if choice == "k" and was_replaying { is_replay_paused = not is_replay_paused }
    if choice == "k" and not was_replaying { is_plaza_paused = not is_plaza_paused }
    if choice == "watch" or not is_replaying { is_replay_paused = false }
    expect (text_of(tab, ".on-air") == "Paused")
      == (if is_replaying { is_replay_paused } else { is_plaza_paused })
    seen.add((is_plaza_paused, is_replaying, is_replay_paused))
  }

  expect seen.size == 6
}
