import test_tabs { BrowserTab, becomes_true, css, wait }
import ./rules/layout
import ./viewing {
  card, click_door, expect_to_fit, fast_forward, is_drawn_open, left_doors, start_hold_at, text_of,
  tune_in, tune_in_to_crowd_seven, tune_in_to_game, tune_in_to_paused_holds, use_full_window,
  use_quick_window, widths,
}

with test_tabs

const button = "Blow the whistle"

fn listing(tab: BrowserTab, number: Int) -> Text { text_of(tab, "#chain-{number} > button > span") }

// Crowd 7 at the Spoon Museum's right door, just after all 28 are in.
fn tune_in_to_museum() -> BrowserTab {
  tab = tune_in_to_game(7, 9)
  fast_forward(tab, 26s)
  expect text_of(tab, ".census") == "0 jogging · 0 doors held"
  tab
}

test "W at 146 seconds shuts crowd 7's last five doors, and its card is up at once" {
  set_time_limit(10m)
  tab = tune_in_to_crowd_seven()
  fast_forward(tab, 146s)
  expect text_of(tab, ".census") == "0 jogging · 5 doors held" and card(tab).is_empty()
  tab.press("w")
  expect text_of(tab, ".census") == "0 jogging · 0 doors held"
  expect card(tab) == [
    "Full time: chain 1",
    "29 holds · 649 jogs · 28.17 km · 526 wrong buildings",
    "Whistled",
    "Most put-upon: S. Kaur, 213.3 m",
    "A new best chain!",
  ]
  expect listing(tab, 1).starts_with("Full time|Whistled|Best|29 holds")

  for width in widths + [896, 897] {
    tab.resize(width, 740)
    expect_to_fit(tab, ".controls > *, .full-time, .full-time > *, .chain > button", width)
  }
}

test "the card doesn't wait for the lobby, and the stranger never has a turn" {
  set_time_limit(5m)
  tab = tune_in_to_museum()
  tab.press("w")
  shown = card(tab)
  expect shown[1..4] == [
    "1 hold · 28 jogs · 1.57 km · 27 wrong buildings",
    "Whistled",
    "Most put-upon: H. Pickering, 83.8 m",
  ]
  expect text_of(tab, ".monitor figcaption > *") == "B. Novak|Wrong building"
  expect becomes_true(1500ms, () => text_of(tab, ".caption p").starts_with("There's the whistle!"))
  expect not becomes_true(
    60s,
    () => text_of(tab, ".caption p").contains("their turn")
      or text_of(tab, ".census") != "0 jogging · 0 doors held",
  )
  expect tab.count(css("#results tbody tr")) == 1 and card(tab) == shown
}

test "a game that's left to play out says nothing of a whistle" {
  set_time_limit(10m)
  tab = tune_in_to_museum()
  wait(153s)
  expect card(tab).is_empty() and not tab.is_disabled(button)
  wait(2s)
  expect card(tab)[1] == "39 holds · 653 jogs · 26.91 km · 524 wrong buildings"
  expect not tab.screen().contains("Whistled") and tab.is_disabled(button)
}

test "the button works while the plaza is paused, and leaves it paused" {
  set_time_limit(120s)
  tab = tune_in_to_game(1, 13)
  fast_forward(tab, 18s)
  expect text_of(tab, "#results td").contains("Cut off by the balloon seller, with 12 in")
  tab.click("Pause")
  tab.click(button)
  expect card(tab)[1..3] == ["1 hold · 35 jogs · 0.40 km · 10 wrong buildings", "Whistled"]
  paused = tab.screen()
  wait(5s)
  expect tab.screen() == paused and text_of(tab, ".on-air") == "Paused" and tab.is_disabled(button)
}

test "an attendant waits through the whistle, and his hold begins an ordinary chain" {
  set_time_limit(5m)
  tab = tune_in_to_museum()
  tab.click("Wide")
  use_full_window(tab)
  tab.press("k")
  wait(5s)
  click_door(tab, 6)
  tab.press("w")
  expect text_of(tab, ".prompt") == "Now click someone absurdly far away." and card(tab).is_empty()
  expect listing(tab, 1).starts_with("Full time|Whistled|") and tab.is_disabled(button)

  for name in ["d", "k"] { tab.press(name) }
  expect listing(tab, 2).starts_with("Running|1 hold") and not tab.is_disabled(button)
  turn = "Back to {text_of(tab, ".intended .name")}, and it's now their turn to hold a door!"
  use_quick_window(tab)
  expect becomes_true(70s, () => text_of(tab, ".caption p") == turn)
}

test "there's no whistle during a replay" {
  set_time_limit(120s)
  tab = tune_in_to_museum()
  tab.press("r")
  expect tab.is_disabled(button)
  tab.press("w")
  expect text_of(tab, ".on-air") == "Replay"
  tab.press("escape")
  expect not tab.is_disabled(button) and listing(tab, 1).starts_with("Running|1 hold")
}

test "on a fresh page W does nothing, even with an attendant waiting" {
  set_time_limit(120s)
  tab = tune_in()
  expect text_of(tab, ".handbook section:last-child dl").contains(button)
  for name in ["k", "d"] {
    tab.press(name)
    before = tab.screen()
    tab.press("w")
    expect tab.screen() == before and tab.is_disabled(button)
  }
}

test "one W ends two chains, and the card is the second's, with the first's distance to beat" {
  set_time_limit(10m)
  tab = tune_in_to_crowd_seven()
  tab.click("Wide")
  wait(10s)
  start_hold_at(tab, 12)
  fast_forward(tab, 128s)
  expect text_of(tab, ".census").starts_with("0 jogging")
    and text_of(tab, ".chain .state") == "Running|Running"
  tab.press("w")
  expect listing(tab, 1).starts_with("Full time|Whistled|Best|24 holds")
    and listing(tab, 1).contains("20.12 km")
  expect listing(tab, 2).starts_with("Full time|Whistled|15 holds")
    and listing(tab, 2).contains("9.64 km")
  expect card(tab)[0] == "Full time: chain 2"
    and card(tab).last() == "The distance to beat is 20.12 km."
}

test "a whistle during a race is listed at once, and the card comes as the door shuts" {
  set_time_limit(120s)
  tab = tune_in_to_crowd_seven()
  fast_forward(tab, 5s)
  tab.press("w")
  expect listing(tab, 1).starts_with("Running|Whistled|1 hold · 44 jogs")
    and tab.is_disabled(button)
  expect text_of(tab, ".census").ends_with("1 door held") and card(tab).is_empty()
  expect becomes_true(40s, () => text_of(tab, ".census").ends_with("0 doors held"))
  expect text_of(tab, ".tally") == "44 of 44 in" and card(tab).has("Whistled")
}

fn is_replaying(tab: BrowserTab) -> Bool { text_of(tab, ".on-air") == "Replay" }

test "a whistle just after a hold calls off its automatic replay, and R still plays it" {
  set_time_limit(5m)
  tab = tune_in_to_game(7, 9, has_replays: true)
  fast_forward(tab, 26s)
  tab.press("w")
  shown = card(tab)
  expect shown[1] == "1 hold · 28 jogs · 1.57 km · 27 wrong buildings"
  expect not becomes_true(60s, () => is_replaying(tab) or card(tab) != shown)
  tab.press("r")
  expect text_of(tab, ".on-air, .course, .intended .name").starts_with("Replay|Spoon Museum")
}

test "without the whistle, the Spoon Museum's hold is being replayed by 27 seconds" {
  set_time_limit(120s)
  tab = tune_in_to_game(7, 9, has_replays: true)
  fast_forward(tab, 27s)
  expect is_replaying(tab)
}

test "a hold that's whistled mid-race gets no automatic replay, and the next one does" {
  set_time_limit(5m)
  tab = tune_in_to_game(7, 0, has_replays: true)
  fast_forward(tab, 1s)
  tab.press("w")
  wait(26s)
  shown = card(tab)
  expect shown[1] == "1 hold · 44 jogs · 2.68 km · 37 wrong buildings"
  expect not becomes_true(20s, () => is_replaying(tab) or card(tab) != shown)

  for name in ["d", "d"] { tab.press(name) }
  course = text_of(tab, ".course")
  expect becomes_true(45s, () => is_replaying(tab))
  expect text_of(tab, ".course") == course
}

test "a chain that's begun after one whistle needs its own, and neither chain is then replayed" {
  set_time_limit(5m)
  tab = tune_in_to_game(7, 0, has_replays: true)
  tab.click("Wide")
  wait(5s)
  tab.press("w")
  start_hold_at(tab, 9)
  expect listing(tab, 1).starts_with("Running|Whistled|")
    and listing(tab, 2).starts_with("Running|1 hold")
  fast_forward(tab, 5s)
  tab.press("w")

  expect not becomes_true(17s, () => is_replaying(tab))
  expect card(tab)[..3]
    == ["Full time: chain 1", "1 hold · 44 jogs · 2.68 km · 37 wrong buildings", "Whistled"]
  expect not becomes_true(2s, () => is_replaying(tab))
  expect card(tab)[..3]
    == ["Full time: chain 2", "1 hold · 31 jogs · 1.79 km · 28 wrong buildings", "Whistled"]
  expect card(tab).last() == "The distance to beat is 2.68 km."
  expect not becomes_true(15s, () => is_replaying(tab))
}

// Gives the wide shot its ten pixels to the meter, with the plaza paused.
fn pause_and_look(tab: BrowserTab) {
  tab.press("k")
  tab.click("Wide")
  use_full_window(tab)
  wait(5s)
}

fn doors_drawn_open(tab: BrowserTab) -> List<Int> {
  List.filled_by(layout.door_count, id => id).filter(id => is_drawn_open(tab, id))
}

test "on a plaza that's paused at 146 seconds, the five doors that W shuts are drawn shut" {
  set_time_limit(10m)
  tab = tune_in_to_crowd_seven()
  fast_forward(tab, 146s)
  pause_and_look(tab)
  expect doors_drawn_open(tab) == [1, 3, 9, 12, 13]
  tab.press("w")
  wait(1s)
  expect doors_drawn_open(tab).is_empty() and text_of(tab, ".on-air") == "Paused"
  expect card(tab)[1].starts_with("29 holds · 649 jogs · 28.17 km")
  expect text_of(tab, ".caption p").starts_with("There's the whistle! That's full time")
}

test "on a paused plaza, the whistle's caption replaces a new one, and doesn't come again" {
  set_time_limit(5m)
  tab = tune_in_to_crowd_seven()
  fast_forward(tab, 45s)
  tab.press("k")
  expect text_of(tab, ".caption p").starts_with("Back to C. Haddad")
  tab.press("w")
  wait(1s)
  expect text_of(tab, ".caption p").starts_with("There's the whistle!")
  expect text_of(tab, ".census, .on-air") == "56 jogging · 4 doors held|Paused"
  tab.press("k")
  expect becomes_true(5s, () => not text_of(tab, ".caption p").contains("whistle"))
  expect not becomes_true(30s, () => text_of(tab, ".caption p").contains("whistle"))
}

// B. Novak's turn is the newest caption, and an attendant may be waiting too.
test "in whatever order the keys come, a paused plaza shows no door or turn that they've ended" {
  set_time_limit(10m)
  keys = each("k w", "w k", "w k k k", "d k w escape", "w r k escape k", "k r escape w")
  tab = tune_in_to_museum()
  tab.click("Wide")
  expect becomes_true(15s, () => text_of(tab, ".caption p").starts_with("Back to B. Novak"))
  use_full_window(tab)
  wait(500ms)
  before = doors_drawn_open(tab)
  for name in keys.split(' ') { tab.press(name) }
  wait(1s)
  expect text_of(tab, ".on-air") == "Paused"
  expect text_of(tab, ".caption p").starts_with("There's the whistle!")
  drawn_open = doors_drawn_open(tab)
  expect drawn_open.size < before.size
    and text_of(tab, ".census").ends_with(" {drawn_open.size.with_noun("door", "doors")} held")

  // Nor does a door open again to finish its swing.
  tab.set_frame_rate(20)
  tab.press("k")
  expect not becomes_true(1s, () => doors_drawn_open(tab).size > drawn_open.size)
}

test "all seven chains that one W ends stay listed, until another hold is started" {
  set_time_limit(5m)
  tab = tune_in_to_paused_holds(left_doors)
  tab.press("k")
  fast_forward(tab, 27s)
  tab.press("w")
  expect tab.count(css(".chain")) == 7 and tab.count(css(".chain .whistled")) == 7
  expect listing(tab, 2) == "Full time|Whistled|1 hold · 16 jogs · 0.91 km · 12 wrong buildings"
  expect listing(tab, 1).starts_with("Full time|Whistled|Best|")
    and listing(tab, 1).contains("2.59 km")
  expect card(tab)[0] == "Full time: chain 7"

  tab.click(css("#chain-2 > button"))
  tab.click("Watch hold 2 of chain 2")
  expect text_of(tab, ".on-air, .course").starts_with("Replay|Tax Office")
  tab.press("escape")

  listed = text_of(tab, ".chain")
  for name in ["d", "escape", "d"] {
    tab.press(name)
    expect text_of(tab, ".chain") == listed
  }

  tab.press("d")
  expect text_of(tab, ".chain > button b")
    == "Chain 8|Chain 7|Chain 6|Chain 5|Chain 4|Chain 3|Chain 1"
}
