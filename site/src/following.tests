import test_tabs { BrowserTab, TestColor, becomes_true, css, wait }
import ./broadcast/helpers { crowd_seven, play_for }
import ./rules/cast
import ./rules/units { Point, ticks_per_second }
import ./viewing { click_door, click_person, text_of, tune_in, tune_in_to_crowd_seven }
import ./rehearsal

with test_tabs

// Whether a name tag points at someone who's standing here, in the wide shot. Its lower edge is
// clear of its letters.
fn has_name_tag(tab: BrowserTab, at: Point) -> Bool {
  red = TestColor { r: 216, g: 30, b: 63, a: 255 }
  tab.color_at(css(".stage > canvas"), 20.0 + at.x * 10.0, 160.0 + at.y * 5.6 - 38.0) == red
}

test "in crowd 7, C. Haddad has the close-up and a tag at 45 seconds, until they find a runner" {
  set_time_limit(5m)
  var rehearsed = crowd_seven()
  haddad = rehearsed.races[0].hold.run.runner
  play_for(edit rehearsed, 45)
  at = rehearsed.plaza().people[haddad].body.at

  tab = tune_in_to_crowd_seven()
  wait(45s)
  expect text_of(tab, ".monitor b") == "C. Haddad" and has_name_tag(tab, at)
  wait(5s)
  expect text_of(tab, ".monitor b") != "C. Haddad" and not has_name_tag(tab, at)
}

// Somebody in the open, on the calm plaza that a page test starts with, and where they'll be later.
data Walker { name: Text, from: Point, later: Point }

fn find_walker(seconds: Int, is_away_then: Bool) -> Walker {
  before = copy rehearsal.with_door_open(6).plaza()
  var after = copy before
  after.apply(:dismiss)
  after.leave_alone(seconds * ticks_per_second)
  for id, someone in before.people {
    is_in_the_open = someone.is_available(before.now) and 30.0 < someone.body.at.y < 45.0
    later = after.people[id]
    if is_in_the_open and later.errand.is_away(after.now) == is_away_then {
      return Walker { name: cast.name(id), from: someone.body.at, later: later.body.at }
    }
  }

  panic("nobody suits this test")
}

test "whoever is clicked keeps the close-up and a tag through someone else's race, until Escape" {
  set_time_limit(120s)
  walker = find_walker(1, false)
  tab = tune_in()
  expect tab.is_disabled("Follow my stranger")
  tab.press("f")
  expect tab.count(css(".monitor")) == 0
  click_door(tab, 6)
  tab.press("escape")
  click_person(tab, walker.from)
  tab.point_at(css(".stage > canvas"), 520.0, 5.0)
  wait(1s)
  expect text_of(tab, ".monitor b") == walker.name and has_name_tag(tab, walker.later)

  for name in ["d", "d"] { tab.press(name) }
  stranger = text_of(tab, ".intended .name")
  expect stranger != walker.name and text_of(tab, ".monitor b") == walker.name
  tab.press("escape")
  expect text_of(tab, ".monitor b") == stranger
}

test "the close-up says so while they're out of sight, and is still theirs when they're back" {
  set_time_limit(120s)
  walker = find_walker(10, true)
  tab = tune_in()
  click_person(tab, walker.from)
  expect text_of(tab, ".monitor span") != "Out of sight"
  wait(10s)
  expect text_of(tab, ".monitor :is(b, span)") == "{walker.name}|Out of sight"
  expect becomes_true(8s, () => text_of(tab, ".monitor span") != "Out of sight")
  expect text_of(tab, ".monitor b") == walker.name
}
