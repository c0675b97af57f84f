import test_tabs { BrowserTab, TestColor, becomes_true, css, wait }
import ./broadcast/helpers { play_out }
import ./broadcast/race { Race }
import ./broadcast/records { Category }
import ./rehearsal { find_door, find_race, find_refused, with_farthest_picked }
import ./rules/cast
import ./rules/layout { DoorId }
import ./rules/luck { Luck }
import ./rules/run { Run }
import ./rules/units { meters_between, point, ticks_per_second }
import ./viewing {
  click_door, click_person, color_of, door_pixel, expect_results_to_fit, fast_forward,
  is_drawn_open, picture, start_hold_at, text_of, tune_in, tune_in_at, tune_in_to_crowd_seven,
  tune_in_to_game, use_full_window, use_quick_window, widths,
}

with test_tabs

// This has to come straight after tune_in, before anyone has moved.
fn start(tab: BrowserTab, rehearsed: Race) {
  click_door(tab, rehearsed.hold.run.door)
  click_person(tab, rehearsed.hold.run.from)
  expect text_of(tab, ".intended .name") == rehearsed.runner_name()
}

// A race of 20 m or so to the Tax Office, which is over within twelve seconds.
fn start_short_race(tab: BrowserTab) {
  start(
    tab,
    find_race(2, it => it.hold.run.centimeters > 2000 and it.ticks_held() < 12 * ticks_per_second),
  )
}

// A race of 40 m or more to the Grand Hotel. None of its first joggers is so near the door that
// their apologies would cover it.
fn long_race() -> Race {
  find_race(6, it => {
    first_away = it.lanes.filter(lane => lane.started <= it.hold.run.started + ticks_per_second)
    it.hold.run.centimeters > 4000 and first_away.all(lane => lane.centimeters > 1200)
  })
}

test "a click on a door opens it, a second click changes nothing, and Escape shuts it" {
  set_time_limit(120s)
  tab = tune_in()
  expect text_of(tab, ".prompt") == "Click a door, and an attendant will hold it open."
  expect not is_drawn_open(tab, 6)
  click_door(tab, 6)
  click_door(tab, 6)
  wait(1s)
  expect text_of(tab, ".prompt") == "Now click someone absurdly far away."
  expect is_drawn_open(tab, 6)
  tab.press("escape")
  wait(1s)
  expect tab.is_visible("Open a door") and not is_drawn_open(tab, 6)
}

test "a stranger who's clicked before a door is only followed" {
  set_time_limit(120s)
  tab = tune_in()
  rehearsed = long_race()
  click_person(tab, rehearsed.hold.run.from)
  expect text_of(tab, ".monitor b") == rehearsed.runner_name()
  wait(5s)
  expect text_of(tab, ".census") == "0 jogging · 0 doors held"
  expect text_of(tab, ".prompt") == "Click a door, and an attendant will hold it open."
}

test "someone who's too close or out of sight is refused, and the attendant goes on waiting" {
  set_time_limit(120s)
  id = find_door(
    it => find_refused(it, :too_close) is not none and find_refused(it, :out_of_sight) is not none
  )
  tab = tune_in()
  click_door(tab, id)
  click_person(tab, find_refused(id, :too_close) else panic("nobody is close"))
  expect text_of(tab, ".prompt").ends_with(" is too close. That would just be manners.")
  click_person(tab, find_refused(id, :out_of_sight) else panic("nobody is hidden"))
  expect text_of(tab, ".prompt").ends_with(" can't see the door from there.")
  expect text_of(tab, ".census") == "0 jogging · 1 door held"
  tab.click("Never mind")
  expect text_of(tab, ".census") == "0 jogging · 0 doors held"
}

test "once the attendant has a runner, the viewer can't make him let go" {
  set_time_limit(120s)
  tab = tune_in()
  start(tab, long_race())
  tab.press("escape")
  click_door(tab, 6)
  expect text_of(tab, ".prompt") == "That door is already being held. Try another."
  click_door(tab, 0)
  wait(1s)
  expect is_drawn_open(tab, 6)
}

// The number in a text such as "Library · 63.4 m".
fn number_in(text: Str) -> F64 {
  text.split(' ').list().filter_map(word => word.to_float()).first() else panic("there's no number")
}

fn opening_winces(name: Str) -> F64 {
  id = List.filled_by(cast.crowd_size, at => cast.name(at)).find(name)
    else panic("there's no such person")
  F64(10 + cast.shyness(id) + cast.burden(id).shame) / 10.0
}

test "the graphics give the distance that was clicked, the time that has passed and the pack" {
  set_time_limit(120s)
  tab = tune_in()
  expect text_of(tab, ".census") == "0 jogging · 0 doors held"
  rehearsed = find_race(6, it => {
    lead = it.hold.run
    has_early_pack = it.lanes.count(lane => lane.started < lead.started + 30) > 1
    lead.centimeters > 4000 and 16 <= cast.jogging_pace(lead.runner) <= 23 and has_early_pack
  })

  start(tab, rehearsed)
  course = number_in(text_of(tab, ".course"))
  clicked = meters_between(rehearsed.hold.run.from, layout.doorway(6))
  expect text_of(tab, ".course").starts_with("Grand Hotel") and course.is_near(clicked, 0.1)
  expect number_in(text_of(tab, ".intended .to-go")) == course
  at_start = number_in(text_of(tab, ".intended .winces"))

  wait(1500ms)
  expect text_of(tab, ".clock") == "1.5 s"
  name = text_of(tab, ".intended .name")
  expect text_of(tab, ".caption p").starts_with("Eye contact! {name}, from {course.to_fixed(1)} m")
  expect 4.5 <= course - number_in(text_of(tab, ".intended .to-go")) <= 7.3
  expect number_in(text_of(tab, ".intended .winces")) > at_start
  expect at_start == opening_winces(name)
    and text_of(tab, ".scorebug h2").lower_ascii() == "opening heat"

  // By now nobody has had more than three tenths for being watched, and one for a spill.
  readings = tab.texts(css(".winces"))
  for row, runner in tab.texts(css(".leaderboard .name")) {
    expect 0.0 <= number_in(readings[row]) - opening_winces(runner) < 0.41
  }

  pack = number_in(text_of(tab, ".census")).to_fixed(0)
  expect pack != "1" and text_of(tab, ".tally") == "0 of {pack} in"
  expect text_of(tab, ".census") == "{pack} jogging · 1 door held"
}

// Whether the Grand Hotel's roof is where the wide shot has it.
fn is_wide(tab: BrowserTab) -> Bool {
  color_of(tab, point(50.0, 0.0), height: 13.2) == TestColor { r: 76, g: 84, b: 112, a: 255 }
}

test "the director closes in on a race, a drag takes the camera over, and Wide gives it back" {
  set_time_limit(120s)
  tab = tune_in()
  expect is_wide(tab)
  start_short_race(tab)
  wait(2s)
  expect not is_wide(tab) and text_of(tab, "[aria-pressed=true]") == "Director"

  tab.point_at(picture, 500.0, 400.0)
  tab.pointer_down()
  tab.point_at(picture, 400.0, 380.0)
  tab.pointer_up()
  expect text_of(tab, "[aria-pressed=true]") == "" and text_of(tab, ".prompt") == ""
  tab.click("Wide")
  wait(3s)
  expect is_wide(tab)
}

test "a touch that's interrupted opens no door, and the next tap does" {
  set_time_limit(120s)
  tab = tune_in()
  tab.finger_down(picture, door_pixel(6).x, door_pixel(6).y)
  tab.cancel_touch()
  expect tab.is_visible("Open a door")
  tab.finger_down(picture, door_pixel(6).x, door_pixel(6).y)
  tab.finger_up()
  expect tab.is_visible("Pick the farthest stranger")
}

test "a right click opens no door, and the next left click does" {
  set_time_limit(120s)
  tab = tune_in()
  tab.point_at(picture, door_pixel(6).x, door_pixel(6).y)
  tab.right_click(picture)
  expect text_of(tab, ".census") == "0 jogging · 0 doors held"
  click_door(tab, 6)
  expect text_of(tab, ".census") == "0 jogging · 1 door held"
}

test "the viewer's race is replayed by itself while the plaza waits, and then it's back to live" {
  set_time_limit(120s)
  tab = tune_in()
  expect tab.is_disabled("Replay")
  start_short_race(tab)
  (course, name) = (text_of(tab, ".course"), text_of(tab, ".intended .name"))
  expect becomes_true(20s, () => text_of(tab, ".on-air") == "Replay")
  expect text_of(tab, ".course") == course
  expect becomes_true(5s, () => text_of(tab, ".caption p").ends_with("{name} still has hope."))

  before = number_in(text_of(tab, ".clock"))
  wait(2s)
  expect (number_in(text_of(tab, ".clock")) - before).is_near(0.7, 0.11)
  expect becomes_true(20s, () => text_of(tab, ".on-air") == "Live")
  expect text_of(tab, ".course") == course and text_of(tab, ".intended .to-go") == "In"
}

test "a replay shows the last runner getting in, and the door let go" {
  set_time_limit(120s)
  tab = tune_in()
  start_short_race(tab)
  expect becomes_true(20s, () => tab.count(css("#results tbody tr")) == 1)
  ending = text_of(tab, ".census, .tally")
  tab.click("Replay")
  var last_shown = ""
  while text_of(tab, ".on-air") == "Replay" {
    last_shown = text_of(tab, ".census, .tally")
    wait(250ms)
  }

  expect last_shown == ending
}

test "with auto replay off there's a replay only on request, and a click on it opens no door" {
  set_time_limit(120s)
  tab = tune_in()
  tab.click("Auto replay")
  start_short_race(tab)
  expect not becomes_true(15s, () => text_of(tab, ".on-air") != "Live")
  tab.press("r")
  expect text_of(tab, ".on-air") == "Replay"
  click_door(tab, 6)
  expect text_of(tab, ".on-air") == "Live" and tab.is_visible("Open a door")
}

test "D opens a door, and D again picks the farthest stranger from it" {
  set_time_limit(120s)
  tab = tune_in()
  tab.press("d")
  expect text_of(tab, ".census") == "0 jogging · 1 door held"
  tab.press("d")
  (course, name) = (text_of(tab, ".course"), text_of(tab, ".intended .name"))
  openings = List.filled_by(layout.door_count, id => with_farthest_picked(id).races[0])
  expect openings.any(
    it => it.runner_name() == name
      and course == "{it.venue()} · {units.distance_text(it.hold.run.centimeters)}"
  )
}

test "holding D down opens one door, and picks nobody" {
  set_time_limit(120s)
  tab = tune_in()
  tab.key_down("d")
  for _ in 0..30 { tab.key_repeat("d") }
  tab.key_up("d")
  expect text_of(tab, ".census") == "0 jogging · 1 door held"
}

test "no key does more for being held down" {
  set_time_limit(120s)
  tab = tune_in()
  start(tab, long_race())
  tab.press("p")
  wait(2s)

  // By Escape's turn there's both a replay to leave and an attendant to dismiss.
  keys = ["p", "w", "k", "f", "d", "r", "escape"]
  expect tab.count(css(".handbook section:last-child dt")) == keys.size
  for name in keys {
    tab.key_down(name)
    pressed = tab.screen()
    tab.key_repeat(name)
    expect tab.screen() == pressed
    tab.key_up(name)
  }
}

test "Pause stops the clock" {
  set_time_limit(120s)
  tab = tune_in()
  start_short_race(tab)
  wait(1s)
  tab.click("Pause")
  wait(2s)
  expect text_of(tab, ".clock") == "1.0 s" and text_of(tab, ".on-air") == "Paused"
  tab.press("k")
  wait(1s)
  expect text_of(tab, ".clock") == "2.0 s"
}

// One race has been cut off, so there's a result to watch, and a long one is a second old.
fn tune_in_mid_game() -> BrowserTab {
  tab = tune_in()
  start(tab, long_race())
  wait(2s)
  tab.press("p")
  wait(2s)
  tab.press("d")
  tab.press("d")
  wait(1s)
  expect text_of(tab, ".clock") == "1.0 s" and tab.count(css("#results tbody tr")) == 1
  tab
}

test "a paused plaza is still paused after a replay, however that ends" {
  set_time_limit(120s)
  tab = tune_in_mid_game()
  tab.press("k")
  paused = text_of(tab, ".census, .clock, .to-go")
  for way_out in ["its end", "escape", "another replay"] {
    tab.press("r")
    wait(250ms)
    expect text_of(tab, ".on-air") == "Replay" and text_of(tab, ".clock") != "0.0 s"
    if way_out == "escape" { tab.press("escape") }
    if way_out == "another replay" { tab.click("Watch hold 1") }
    expect becomes_true(10s, () => text_of(tab, ".on-air") != "Replay")
    expect text_of(tab, ".on-air") == "Paused"
    wait(10s)
    expect text_of(tab, ".census, .clock, .to-go") == paused
  }
}

test "pausing a replay doesn't pause the plaza" {
  set_time_limit(120s)
  tab = tune_in_mid_game()
  tab.press("r")
  tab.press("k")
  wait(2s)
  expect text_of(tab, ".on-air, .clock") == "Paused|0.0 s"
  tab.press("escape")
  wait(1s)
  expect text_of(tab, ".on-air, .clock") == "Live|2.0 s"
}

test "whatever else the viewer does, only pausing or resuming the live plaza stops or starts it" {
  set_time_limit(5m)
  tab = tune_in_mid_game()
  tab.click("Auto replay")
  var is_plaza_paused = false, is_replay_paused = false, seen = Set<(Bool, Bool, Bool)>()
  for move in 0..150 {
    was_replaying = tab.is_visible("Back to live")
    choice = Luck { bits: 1 }.pick(move, [
      "k", "k", "r", "r", "escape", "d", "p", "watch", "click", "wait",
    ])
    match choice {
      "watch" => tab.click("Watch: Longest time on the door")
      "click" => tab.click(picture)
      "wait" => wait(2s)
      else => tab.press(choice)
    }

    is_replaying = tab.is_visible("Back to live")
    if choice == "k" and was_replaying { is_replay_paused = not is_replay_paused }
    if choice == "k" and not was_replaying { is_plaza_paused = not is_plaza_paused }
    if choice == "watch" or not is_replaying { is_replay_paused = false }
    expect (text_of(tab, ".on-air") == "Paused")
      == (if is_replaying { is_replay_paused } else { is_plaza_paused })
    seen.add((is_plaza_paused, is_replaying, is_replay_paused))
  }

  expect seen.size == 6
}

test "the pigeons break the eye contact, and the replay says where" {
  set_time_limit(120s)
  tab = tune_in()
  expect tab.is_disabled("Send in the pigeons")
  tab.press("p")
  start(tab, long_race())
  tab.click("Send in the pigeons")
  expect tab.is_disabled("Send in the pigeons")
  wait(2s)
  expect text_of(tab, ".census") == "0 jogging · 0 doors held"
  expect text_of(tab, ".intended .to-go") == "Let off"
  expect text_of(tab, ".caption p").starts_with("Oh, it's the pigeons!")

  // There was no wave, so there's no replay unless it's asked for.
  expect not becomes_true(3s, () => text_of(tab, ".on-air") != "Live")
  tab.click("Replay")
  wait(250ms)
  expect text_of(tab, ".caption p").ends_with("to go: the pigeons.")
}

test "the results and the records give what the scoreboard showed, and each can be watched" {
  set_time_limit(120s)
  tab = tune_in()
  expect tab.count(css(".records span", text: "Still to be set")) == 6
  expect text_of(tab, "#results p").starts_with("Nobody has been inconvenienced yet.")
  start_short_race(tab)
  name = text_of(tab, ".intended .name")
  distance = text_of(tab, ".intended .to-go")
  expect becomes_true(20s, () => tab.count(css("#results tbody tr")) == 1)
  tab.click("Pause")

  time = text_of(tab, ".clock")
  pack = number_in(text_of(tab, ".tally")).to_int_clamped()
  expect text_of(tab, ".tally") == "{pack} of {pack} in"
  expect text_of(tab, "#results td")
    .contains("{name}|Opening heat|Tax Office|The attendant|{distance}|{time}|{pack}|All in")
  expect tab.texts(css(".records strong"))[1..3] == [time, pack.with_noun("runner", "runners")]
  expect tab.texts(css(".records span"))[1] == "The attendant, hold 1"

  for button in ["Watch hold 1", "Watch: Biggest pack"] {
    tab.click(button)
    expect text_of(tab, ".on-air") == "Replay"
      and text_of(tab, ".course") == "Tax Office · {distance}"
    tab.click("Back to live")
    expect text_of(tab, ".on-air") == "Paused"
  }
}

test "in crowd 7, a caption says that it's C. Haddad's turn within 30 seconds of their getting in" {
  set_time_limit(120s)
  tab = tune_in_to_crowd_seven()
  expect text_of(tab, ".course, .intended .name") == "Dentist · 94.7 m|C. Haddad"
  fast_forward(tab, 26500ms)
  expect text_of(tab, ".intended .to-go") == "In"
  expect becomes_true(
    30s,
    () => text_of(tab, ".caption p")
      == "Back to C. Haddad, and it's now their turn to hold a door!",
  )
}

test "in crowd 7, a caption says by 50 seconds that M. Patel's turn found nobody" {
  set_time_limit(5m)
  tab = tune_in_to_game(7, 1)
  fast_forward(tab, 38s)
  expect becomes_true(4s, () => text_of(tab, ".caption p").starts_with("Back to M. Patel"))
  expect becomes_true(8s, () => text_of(tab, ".caption p").starts_with("M. Patel found nobody"))
}

test "an address still gets its crowd once the link to the records has added to it" {
  set_time_limit(120s)
  start(tune_in_at("/?crowd={rehearsal.crowd}#records"), long_race())
}

test "a long number gets the same crowd each time too" {
  set_time_limit(120s)
  openings = List.filled_by(2, _ => {
    tab = tune_in_at("/?crowd=202701080930")
    start_hold_at(tab, 6)
    text_of(tab, ".course, .intended .name")
  })

  expect openings[0].starts_with("Grand Hotel") and openings[0] == openings[1]
}

test "the page fits a phone, with a race on" {
  set_time_limit(120s)
  tab = tune_in()
  tab.resize(360, 740)
  tab.click("Open a door")
  tab.click("Pick the farthest stranger")
  wait(2s)
  expect tab.is_visible(css(".leaderboard")) and not tab.overflows_horizontally(css("html"))
}

test "the longest surname doesn't push its reading off a small phone" {
  set_time_limit(120s)
  tab = tune_in()
  start(tab, find_race(6, it => it.runner_name().ends_with("Bellweather")))
  for width in [320, 360, 390] {
    tab.resize(width, 740)
    (board, reading) = (tab.bounding_box(css(".leaderboard")), tab.bounding_box(css(".winces")))
    expect reading.x + reading.width <= board.x + board.width
    expect not tab.overflows_horizontally(css("html"))
  }
}

fn ends_in_balloons(id: DoorId) -> Bool {
  var covered = with_farthest_picked(id)
  while covered.plaza().doors[id] is :held(_) { covered.apply(:tick) }
  covered.race(1)?.ending == :broken(:balloons)
}

fn after_balloon_seller() -> BrowserTab {
  tab = tune_in()
  start_hold_at(tab, find_door(ends_in_balloons))
  expect becomes_true(
    40s,
    () => text_of(tab, "#results td").contains("Cut off by the balloon seller"),
  )
  tab.press("k")
  tab
}

test "the balloon seller's whole outcome and its Watch button are inside the window" {
  set_time_limit(120s)
  tab = after_balloon_seller()
  for width in widths { expect_results_to_fit(tab, width) }
}

// Whether this door's first page of results has the longest words that the columns can hold.
fn has_longest_words(id: DoorId) -> Bool {
  var covered = with_farthest_picked(id)
  while covered.results.size < 25 and not covered.plaza().is_calm() { covered.apply(:tick) }
  races = covered.results.map(filed => filed.race)
  races.any(it => it.runner_name().ends_with("Bellweather"))
    and races.any(it => it.holder_name().ends_with("Bellweather"))
    and races.any(it => it.venue() == "Wedding Chapel")
    and races.any(it => it.ending is some(:broken(:balloons | :duck)))
}

test "the longest results fit at every width from 320 pixels up, and are short on a phone" {
  set_time_limit(10m)
  tab = tune_in_to_game(rehearsal.crowd, find_door(has_longest_words))
  use_quick_window(tab)
  while tab.count(css("#results tbody tr")) < 25 and text_of(tab, ".prompt") == "" { wait(1s) }
  tab.press("k")

  // Layouts change at whole rems, and are tightest just there or a pixel later.
  for width in 320..1440 by 16 {
    expect_results_to_fit(tab, width)
    expect_results_to_fit(tab, width + 1)
  }

  // On a phone, each was once at least 273 pixels tall.
  for width in [320, 390, 768] {
    tab.resize(width, 740)
    expect tab.bounding_boxes(css("#results tbody tr")).all(box => box.height <= 273.0 / 2.0)
  }
}

test "every row of records has as many as the first, at any width" {
  set_time_limit(120s)
  tab = after_balloon_seller()
  for width in [390, 800, 1040, 1400] + List.filled_by(36, step => 320 + step * 32) {
    tab.resize(width, 740)
    boxes = tab.bounding_boxes(css(".records li"))
    in_first_row = boxes.count(box => box.y == boxes[0].y)
    expect boxes.size == 6
    expect boxes.all(box => boxes.count(other => other.y == box.y) == in_first_row)
    expect not tab.overflows_horizontally(css(".records, .records li"))
  }
}

test "the page says that a reload clears the records and results, and it does" {
  set_time_limit(120s)
  tab = after_balloon_seller()
  for width in widths {
    tab.resize(width, 740)
    expect tab.is_visible(css("#records p", text: "A reload clears the records and results."))
  }

  tab.reload()
  expect tab.count(css(".records strong, #results td")) == 0
}

test "nothing that's pressed at random breaks the broadcast" {
  set_time_limit(120s)
  tab = tune_in()
  tab.run_random_steps(30)
  expect tab.is_visible(picture)
}

// How many of forty places, this many meters to one side of a jog, are the blue of the track.
fn track_pixels(tab: BrowserTab, jog: Run, aside: F64) -> Int {
  blue = TestColor { r: 109, g: 187, b: 236, a: 255 }
  outward = (jog.from - layout.doorway(jog.door)).normalize_or_zero()
  first = layout.doorway(jog.door) + outward * 4.5 + outward.perpendicular() * aside
  List
    .filled_by(40, step => first + outward * (F64(step) * 0.8))
    .count(at => color_of(tab, at) == blue)
}

test "the track is painted from the door toward the runner, and not beside them" {
  set_time_limit(120s)
  rehearsed = long_race()
  jog = rehearsed.hold.run
  tab = tune_in()
  tab.click("Wide")
  expect track_pixels(tab, jog, 1.3) == 0
  start(tab, rehearsed)
  wait(250ms)
  expect track_pixels(tab, jog, 1.3) > 10
  expect track_pixels(tab, jog, -5.2) == 0 and track_pixels(tab, jog, 5.2) == 0
}

// Whether the farthest stranger from this door gets a crowd jogging, and every record set.
fn is_lively(id: DoorId) -> Bool {
  var covered = with_farthest_picked(id)
  for _ in 0..60 * ticks_per_second { covered.apply(:tick) }
  if covered.plaza().joggers() <= 20 { return false }
  play_out(edit covered)
  covered.records.best.size == 6
}

test "left alone, a whole afternoon's sport plays out and the page invites another" {
  set_time_limit(5m)
  id = find_door(is_lively)
  tab = tune_in_to_game(rehearsal.crowd, id)
  fast_forward(tab, 60s)
  expect number_in(text_of(tab, ".census")) > 20.0
  for _ in 0..29 {
    if text_of(tab, ".prompt") == "" { wait(10s) }
  }

  expect text_of(tab, ".prompt") == "Click a door, and an attendant will hold it open."
  expect text_of(tab, ".census") == "0 jogging · 0 doors held"
  expect tab.count(css(".records strong")) == 6

  var rehearsed = with_farthest_picked(id)
  play_out(edit rehearsed)
  for row, category in Category.all {
    best = rehearsed.records.best.get(category)?.race else panic("it wasn't set")
    expect tab.texts(css(".records strong"))[row] == category.figure(best)
    expect tab.texts(css(".records li > span"))[row]
      == "{category.mark(best).name}, hold {best.number}"
  }

  // The newest row's button plays that row's race.
  cells = tab.texts(css("#results tbody tr:first-child > *"))
  tab.click("Watch hold {cells[0]}")
  expect text_of(tab, ".intended .name") == cells[1]
    and text_of(tab, ".course") == "{cells[3]} · {cells[5]}"
}

test "a record can still be watched once a hundred later holds have pushed its row out" {
  set_time_limit(10m)
  tab = tune_in()

  // The first hold lasts longest. The pigeons cut off every one before anybody can get in.
  start(
    tab,
    find_race(6, it => it.lanes.all(lane => lane.due > it.hold.run.started + 3 * ticks_per_second)),
  )
  (course, name) = (text_of(tab, ".course"), text_of(tab, ".intended .name"))
  fast_forward(tab, 1500ms)
  for _ in 0..100 {
    tab.press("p")
    wait(4s)
    tab.press("d")
    tab.press("d")
  }

  use_full_window(tab)
  tab.click(css("#results thead th:first-child button"))
  expect tab.texts(css("#results tbody tr:first-child > *"))[0] == "1"
  tab.press("p")
  wait(4s)
  expect tab.texts(css("#results tbody tr:first-child > *"))[0] == "2"
  expect tab.texts(css(".records li > span"))[1] == "The attendant, hold 1"
  tab.click("Watch: Longest time on the door")
  expect text_of(tab, ".on-air") == "Replay"
  expect text_of(tab, ".course") == course and text_of(tab, ".intended .name") == name

  // The table is now as full as it gets, with the most buttons for its pages.
  for width in [320, 769, 1040] { expect_results_to_fit(tab, width) }
}
