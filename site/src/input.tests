// What each click, touch and key does.
import test_tabs { becomes_true, css, wait }
import ./rehearsal { find_door, find_refused, long_race, with_farthest_picked }
import ./rules/layout
import ./rules/units { point }
import ./viewing {
  after_balloon_seller, click_door, click_person, click_pixel, door_pixel, is_drawn_open, picture,
  start_race, text_of, tune_in, tune_in_to_paused_holds, use_quick_window,
}

with test_tabs

test "a click on a door opens it, a second click changes nothing, and Escape shuts it" {
  set_time_limit(120s)
  tab = tune_in()
  expect text_of(tab, ".prompt") == "Click a door, and an attendant will hold it open."
  expect not is_drawn_open(tab, 6)
  click_door(tab, 6)
  click_door(tab, 6)
  wait(1s)
  expect text_of(tab, ".prompt") == "Now click someone absurdly far away."
  expect is_drawn_open(tab, 6)
  tab.press("escape")
  wait(1s)
  expect tab.is_visible("Open a door") and not is_drawn_open(tab, 6)
}

test "a stranger who's clicked before a door is only followed" {
  set_time_limit(120s)
  tab = tune_in()
  rehearsed = long_race()
  click_person(tab, rehearsed.hold.run.from)
  expect text_of(tab, ".monitor b") == rehearsed.runner_name()
  wait(5s)
  expect text_of(tab, ".census") == "0 jogging · 0 doors held"
  expect text_of(tab, ".prompt") == "Click a door, and an attendant will hold it open."
}

test "someone who's too close or out of sight is refused, and the attendant goes on waiting" {
  set_time_limit(120s)
  id = find_door(
    it => find_refused(it, :too_close) is not none and find_refused(it, :out_of_sight) is not none
  )
  tab = tune_in()
  click_door(tab, id)
  click_person(tab, find_refused(id, :too_close) else panic("nobody is close"))
  expect text_of(tab, ".prompt").ends_with(" is too close. That would just be manners.")
  click_person(tab, find_refused(id, :out_of_sight) else panic("nobody is hidden"))
  expect text_of(tab, ".prompt").ends_with(" can't see the door from there.")
  expect text_of(tab, ".census") == "0 jogging · 1 door held"
  tab.click("Never mind")
  expect text_of(tab, ".census") == "0 jogging · 0 doors held"
}

test "once the attendant has a runner, the viewer can't make him let go" {
  set_time_limit(120s)
  tab = tune_in()
  start_race(tab, long_race())
  tab.press("escape")
  click_door(tab, 6)
  expect text_of(tab, ".prompt") == "That door is already being held. Try another."
  click_door(tab, 0)
  wait(1s)
  expect is_drawn_open(tab, 6)
}

test "a click on the sky is refused for a few seconds, even on a paused plaza" {
  set_time_limit(120s)
  tab = tune_in_to_paused_holds([])
  expect text_of(tab, ".prompt") == "Paused."
  click_door(tab, 0)
  click_pixel(tab, point(10.0, 10.0))
  expect text_of(tab, ".prompt") == "There's nobody there. Click a person."
  wait(5s)
  expect text_of(tab, ".prompt") == "Now click someone absurdly far away."
}

test "Escape takes down the reason for a refusal, once it has nothing else to do" {
  set_time_limit(120s)
  tab = tune_in_to_paused_holds([0])
  tab.press("f")
  click_door(tab, 0)
  tab.press("escape")
  expect tab.count(css(".blame")) == 0
  expect text_of(tab, ".prompt") == "That door is already being held. Try another."
  tab.press("escape")
  expect text_of(tab, ".prompt") == "Paused."
}

test "a touch that's interrupted opens no door, and the next tap does" {
  set_time_limit(120s)
  tab = tune_in()
  tab.finger_down(picture, door_pixel(6).x, door_pixel(6).y)
  tab.cancel_touch()
  expect tab.is_visible("Open a door")
  tab.finger_down(picture, door_pixel(6).x, door_pixel(6).y)
  tab.finger_up()
  expect tab.is_visible("Pick the farthest stranger")
}

test "a right click opens no door, and the next left click does" {
  set_time_limit(120s)
  tab = tune_in()
  tab.point_at(picture, door_pixel(6).x, door_pixel(6).y)
  tab.right_click(picture)
  expect text_of(tab, ".census") == "0 jogging · 0 doors held"
  click_door(tab, 6)
  expect text_of(tab, ".census") == "0 jogging · 1 door held"
}

test "D opens a door, and D again picks the farthest stranger from it" {
  set_time_limit(120s)
  tab = tune_in()
  tab.press("d")
  expect text_of(tab, ".census") == "0 jogging · 1 door held"
  tab.press("d")
  (course, name) = (text_of(tab, ".course"), text_of(tab, ".intended .name"))
  openings = List.filled_by(layout.door_count, id => with_farthest_picked(id).races[0])
  expect openings.any(
    it => it.runner_name() == name
      and course == "{it.venue()} · {units.distance_text(it.hold.run.centimeters)}"
  )
}

test "D opens nothing when all fourteen doors are held, and the prompt says why" {
  set_time_limit(120s)
  tab = tune_in_to_paused_holds(List.filled_by(layout.door_count, id => id))
  expect text_of(tab, ".census") == "14 jogging · 14 doors held"
  tab.press("d")
  expect text_of(tab, ".census, .prompt") == "14 jogging · 14 doors held|Every door is being held."
  expect tab.is_visible("Open a door")
}

test "holding D down opens one door, and picks nobody" {
  set_time_limit(120s)
  tab = tune_in()
  tab.key_down("d")
  for _ in 0..30 { tab.key_repeat("d") }
  tab.key_up("d")
  expect text_of(tab, ".census") == "0 jogging · 1 door held"
}

test "no key does more for being held down" {
  set_time_limit(120s)
  tab = tune_in()
  start_race(tab, long_race())
  tab.press("p")
  wait(2s)

  // By Escape's turn there's both a replay to leave and an attendant to dismiss.
  keys = ["p", "w", "k", "f", "d", "r", "escape"]
  expect tab.count(css(".handbook section:last-child dt")) == keys.size
  for name in keys {
    tab.key_down(name)
    pressed = tab.screen()
    tab.key_repeat(name)
    expect tab.screen() == pressed
    tab.key_up(name)
  }
}

test "a menu that has the focus keeps the keys, until the focus moves on" {
  set_time_limit(120s)
  tab = after_balloon_seller()
  use_quick_window(tab)
  tab.focus("Sort by")
  tab.press("k")
  expect text_of(tab, ".on-air") == "Paused"
  tab.focus("Resume")
  tab.press("k")
  expect text_of(tab, ".on-air") == "Live"
}

test "the pigeons break the eye contact, and the replay says where" {
  set_time_limit(120s)
  tab = tune_in()
  expect tab.is_disabled("Send in the pigeons")
  tab.press("p")
  start_race(tab, long_race())
  tab.click("Send in the pigeons")
  expect tab.is_disabled("Send in the pigeons")
  wait(2s)
  expect text_of(tab, ".census") == "0 jogging · 0 doors held"
  expect text_of(tab, ".intended .to-go") == "Let off"
  expect text_of(tab, ".caption p").starts_with("Oh, it's the pigeons!")

  // There was no wave, so there's no replay unless it's asked for.
  expect not becomes_true(3s, () => text_of(tab, ".on-air") != "Live")
  tab.click("Replay")
  wait(250ms)
  expect text_of(tab, ".caption p").ends_with("to go: the pigeons.")
}
