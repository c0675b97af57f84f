import test_tabs { BrowserTab, TestColor, css, wait }
import ./broadcast/helpers { crowd_seven, play_for }
import ./rules/units { Point }
import ./viewing { text_of, tune_in_to_crowd_seven }

with test_tabs

// Whether a name tag points at someone who's standing here, in the wide shot. Its lower edge is
// clear of its letters.
fn has_name_tag(tab: BrowserTab, at: Point) -> Bool {
  red = TestColor { r: 216, g: 30, b: 63, a: 255 }
  tab.color_at(css(".stage > canvas"), 20.0 + at.x * 10.0, 160.0 + at.y * 5.6 - 38.0) == red
}

test "in crowd 7, C. Haddad has the close-up and a tag at 45 seconds, until they find a runner" {
  set_time_limit(5m)
  var rehearsed = crowd_seven()
  haddad = rehearsed.races[0].hold.run.runner
  play_for(edit rehearsed, 45)
  at = rehearsed.plaza().people[haddad].body.at

  tab = tune_in_to_crowd_seven()
  wait(45s)
  expect text_of(tab, ".monitor b") == "C. Haddad" and has_name_tag(tab, at)
  wait(5s)
  expect text_of(tab, ".monitor b") != "C. Haddad" and not has_name_tag(tab, at)
}
