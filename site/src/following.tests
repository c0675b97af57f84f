import test_tabs { BoundingBox, BrowserTab, TestColor, becomes_true, css, wait }
import ./broadcast/helpers { crowd_seven, play_for }
import ./rules/cast
import ./rules/units { Point, point, ticks_per_second }
import ./viewing {
  click_door, click_person, color_of, expect_to_fit, fast_forward, picture, pixel_of, text_of,
  tune_in, tune_in_to_crowd_seven, widths,
}
import ./rehearsal

with test_tabs

// Whether a name tag points at someone who's standing here, in the wide shot. Its lower edge is
// clear of its letters.
fn has_name_tag(tab: BrowserTab, at: Point) -> Bool {
  color_of(tab, at, height: 3.8) == TestColor { r: 216, g: 30, b: 63, a: 255 }
}

test "in crowd 7, C. Haddad has the close-up and a tag at 45 seconds, until they find a runner" {
  set_time_limit(5m)
  var rehearsed = crowd_seven()
  haddad = rehearsed.races[0].hold.run.runner
  play_for(edit rehearsed, 45)
  at = rehearsed.plaza().people[haddad].body.at

  tab = tune_in_to_crowd_seven()
  wait(45s)
  expect text_of(tab, ".monitor b") == "C. Haddad" and has_name_tag(tab, at)
  wait(5s)
  expect text_of(tab, ".monitor b") != "C. Haddad" and not has_name_tag(tab, at)
}

// Somebody in the open, on the calm plaza that a page test starts with, and where they'll be later.
data Walker { name: Text, from: Point, later: Point }

fn find_walker(seconds: Int, is_away_then: Bool) -> Walker {
  before = copy rehearsal.with_door_open(6).plaza()
  var after = copy before
  after.apply(:dismiss)
  after.leave_alone(seconds * ticks_per_second)
  for id, someone in before.people {
    is_in_the_open = someone.is_available(before.now) and 30.0 < someone.body.at.y < 45.0
    later = after.people[id]
    if is_in_the_open and later.errand.is_away(after.now) == is_away_then {
      return Walker { name: cast.name(id), from: someone.body.at, later: later.body.at }
    }
  }

  panic("nobody suits this test")
}

test "whoever is clicked keeps the close-up and a tag through someone else's race, until Escape" {
  set_time_limit(120s)
  walker = find_walker(1, false)
  tab = tune_in()
  expect tab.is_disabled("Follow my stranger")
  tab.press("f")
  expect tab.count(css(".monitor")) == 0
  click_door(tab, 6)
  tab.press("escape")
  click_person(tab, walker.from)
  wait(250ms)

  // The pointer's own label is still over their head, so the tag is above that.
  expect every meters in [0.0, 4.8] {
    has_name_tag(tab, walker.later - point(0.0, meters)) == (meters > 0.0)
  }

  tab.point_at(picture, 520.0, 5.0)
  wait(750ms)
  expect text_of(tab, ".monitor b") == walker.name and has_name_tag(tab, walker.later)
  expect text_of(tab, ".blame :is(h2, p)")
    == "Following {walker.name}|They have never jogged, and are innocent."

  for name in ["d", "d"] { tab.press(name) }
  stranger = text_of(tab, ".intended .name")
  expect stranger != walker.name and text_of(tab, ".monitor b") == walker.name
  tab.press("escape")
  expect text_of(tab, ".monitor b") == stranger and tab.count(css(".blame")) == 0
}

test "the close-up says so while they're out of sight, and is still theirs when they're back" {
  set_time_limit(120s)
  walker = find_walker(10, true)
  tab = tune_in()
  click_person(tab, walker.from)
  expect text_of(tab, ".monitor span") != "Out of sight"
  wait(10s)
  expect text_of(tab, ".monitor :is(b, span)") == "{walker.name}|Out of sight"
  expect becomes_true(8s, () => text_of(tab, ".monitor span") != "Out of sight")
  expect text_of(tab, ".monitor b") == walker.name
}

test "F traces C. Haddad's jog back to the attendant, and no following or watching changes the game" {
  set_time_limit(10m)
  tab = tune_in_to_crowd_seven()
  fast_forward(tab, 100s)
  tab.press("f")
  expect text_of(tab, ".monitor b") == "C. Haddad"
  expect tab.texts(css(".blame :is(span, p)")) == [
    "45.8 m to the Spoon Museum",
    "Still under way",
    "94.7 m to the Dentist",
    "Wrong building",
    "Blame A. Zhang, then Y. Rahman, then K. Kaur, then the attendant.",
  ]

  tab.press("r")
  wait(2s)
  expect tab.count(css(".blame, .monitor")) == 0
  tab.press("escape")
  expect text_of(tab, ".blame h2") == "Following C. Haddad"
  tab.click("Stop following")
  expect tab.count(css(".blame")) == 0
  tab.click("Follow my stranger")
  wait(67s)
  expect text_of(tab, ".full-time .figures")
    == "29 holds · 649 jogs · 28.17 km · 526 wrong buildings"

  // Everything is on at once: the card, with its longest words, and the panel.
  for width in widths + [896, 897] {
    tab.resize(width, 740)
    expect_to_fit(tab, ".full-time, .full-time > *, .blame, .blame li, .controls > *", width)
    (frame, summary, panel) =
      (tab.bounding_box(picture), box(tab, ".full-time"), box(tab, ".blame"))
    expect frame.y < summary.y and summary.y + summary.height <= frame.y + frame.height
    expect panel.y >= summary.y + summary.height
      or panel.x >= summary.x + summary.width
      or summary.x >= panel.x + panel.width
  }
}

test "the panel keeps to the left edge while C. Haddad is on the right, and then goes back" {
  set_time_limit(120s)
  var rehearsed = crowd_seven()
  play_for(edit rehearsed, 5)
  haddad = rehearsed.plaza().people[rehearsed.races[0].hold.run.runner]
  expect pixel_of(haddad.body.at).x > 1040.0 / 2.0

  tab = tune_in_to_crowd_seven()
  tab.click("Wide")
  tab.press("f")
  wait(5s)
  expect text_of(tab, ".blame h2") == "Following C. Haddad" and box(tab, ".blame").x < 10.0
  wait(10s)
  expect box(tab, ".blame").x + box(tab, ".blame").width > 1030.0
}

test "the Follow and whistle buttons don't push Pause out of a laptop's window" {
  set_time_limit(120s)
  tab = tune_in()
  for width in [897, 920, 1007, 1008, 1040, 1087, 1088, 1119, 1120, 1199, 1200, 1263, 1264, 1400] {
    tab.resize(width, 692)
    expect tab.bounding_boxes(css(".controls > *")).all(it => it.y + it.height <= 692.0)
  }
}

fn box(tab: BrowserTab, selector: Str) -> BoundingBox { tab.bounding_box(css(selector)) }

test "Escape leaves a replay, dismisses an attendant, closes the card and stops following, in turn" {
  set_time_limit(120s)
  tab = tune_in()
  for name in ["d", "d", "f"] { tab.press(name) }
  first = text_of(tab, ".blame h2")
  tab.press("p")
  wait(4s)
  expect text_of(tab, ".blame :is(.muted, p)") == "Cut off|Blame the attendant."

  // A new stranger is followed only when F is pressed again, even in a replay, which goes on.
  for name in ["d", "d", "p"] { tab.press(name) }
  second = "Following {text_of(tab, ".intended .name")}"
  wait(2s)
  expect text_of(tab, ".blame h2") == first and second != first
  for name in ["d", "r", "f"] { tab.press(name) }

  var seen = List<(Text, Bool, Int, Text)>()
  for _ in 0..5 {
    seen.push(
      (
        text_of(tab, ".on-air"),
        tab.is_visible("Never mind"),
        tab.count(css(".full-time")),
        text_of(tab, ".blame h2"),
      )
    )
    tab.press("escape")
  }

  expect seen == [
    ("Replay", true, 0, ""),
    ("Live", true, 0, second),
    ("Live", false, 1, second),
    ("Live", false, 0, second),
    ("Live", false, 0, ""),
  ]
}
