// The page as a whole: its address, and a game from start to finish. The other page tests are
// filed by subject, and share the helpers in viewing.tests and rehearsal.tests.
import test_tabs { becomes_true, css, wait }
import ./broadcast/helpers { play_out }
import ./broadcast/records { Category }
import ./rehearsal { find_door, long_race, with_farthest_picked }
import ./rules/layout { DoorId }
import ./rules/units { ticks_per_second }
import ./viewing {
  card, fast_forward, number_in, picture, start_hold_at, start_race, text_of, tune_in, tune_in_at,
  tune_in_to_game, use_quick_window,
}

with test_tabs

// A reader can't be as punctual as a test, and README.md says which lines depend on that.
test "the first game in README.md goes as it says, even for a reader who takes their time" {
  set_time_limit(5m)
  delay = each(0s, 9s)
  tab = tune_in_at("/?crowd=7")
  wait(delay)
  start_hold_at(tab, 6)
  tab.press("w")
  use_quick_window(tab)
  expect becomes_true(45s, () => not card(tab).is_empty())
  shown = card(tab)
  expect shown[1].starts_with("1 hold · ")
  expect [shown[0], shown[2], shown[4]] == ["Full time: chain 1", "Whistled", "A new best chain!"]
  if delay == 0s {
    expect shown[1] == "1 hold · 29 jogs · 1.35 km · 25 wrong buildings"
    expect shown[3] == "Most put-upon: I. Chen, 71.8 m"
  }
}

test "an address still gets its crowd once the link to the records has added to it" {
  set_time_limit(120s)
  start_race(tune_in_at("/?crowd={rehearsal.crowd}#records"), long_race())
}

test "a long number gets the same crowd each time too" {
  set_time_limit(120s)
  openings = List.filled_by(2, _ => {
    tab = tune_in_at("/?crowd=202701080930")
    start_hold_at(tab, 6)
    text_of(tab, ".course, .intended .name")
  })

  expect openings[0].starts_with("Grand Hotel") and openings[0] == openings[1]
}

test "an address whose crowd isn't a number still gets one" {
  set_time_limit(120s)
  tab = tune_in_at("/?crowd=abc")
  for name in ["d", "d"] { tab.press(name) }
  expect text_of(tab, "#chain-1 > button > :is(b, .state)") == "Chain 1|Running"
}

test "nothing that's pressed at random breaks the broadcast" {
  set_time_limit(120s)
  tab = tune_in()
  tab.run_random_steps(30)
  expect tab.is_visible(picture)
}

// Whether the farthest stranger from this door gets a crowd jogging, and every record set.
fn is_lively(id: DoorId) -> Bool {
  var covered = with_farthest_picked(id)
  for _ in 0..60 * ticks_per_second { covered.apply(:tick) }
  if covered.plaza().joggers() <= 20 { return false }
  play_out(edit covered)
  covered.records.best.size == 6
}

test "left alone, a whole afternoon's sport plays out and the page invites another" {
  set_time_limit(5m)
  id = find_door(is_lively)
  tab = tune_in_to_game(rehearsal.crowd, id)
  fast_forward(tab, 60s)
  expect number_in(text_of(tab, ".census")) > 20.0
  for _ in 0..29 {
    if text_of(tab, ".prompt") == "" { wait(10s) }
  }

  expect text_of(tab, ".prompt") == "Click a door, and an attendant will hold it open."
  expect text_of(tab, ".census") == "0 jogging · 0 doors held"
  expect tab.count(css(".records strong")) == 6

  var rehearsed = with_farthest_picked(id)
  play_out(edit rehearsed)
  for row, category in Category.all {
    best = rehearsed.records.best.get(category)?.race else panic("it wasn't set")
    expect tab.texts(css(".records strong"))[row] == category.figure(best)
    expect tab.texts(css(".records li > span"))[row]
      == "{category.mark(best).name}, hold {best.number}"
  }

  // The newest row's button plays that row's race.
  cells = tab.texts(css("#results tbody tr:first-child > *"))
  tab.click("Watch hold {cells[0]}")
  expect text_of(tab, ".intended .name") == cells[1]
    and text_of(tab, ".course") == "{cells[3]} · {cells[5]}"
}
