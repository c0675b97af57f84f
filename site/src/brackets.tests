import test_tabs { BrowserTab, becomes_true, css, wait }
import ./viewing {
  expect_to_fit, fast_forward, text_of, tune_in, tune_in_to_crowd_seven, use_quick_window, widths,
}

with test_tabs

fn holds_from(tab: BrowserTab, cause: Int) -> List<Text> {
  tab.texts(css("#hold-{cause} + ol > li > .heat h3")).map(title => title.split(' ').list()[1])
}

test "crowd 7's bracket grows live, and at full time all of it can be read at any width" {
  set_time_limit(10m)
  tab = tune_in_to_crowd_seven()
  use_quick_window(tab)
  tab.click(css("#chain-1 > button"))
  expect text_of(tab, "#chain-1 > button > :is(b, span)")
    == "Chain 1|Running|1 hold · 1 jog · 0.00 km · 0 wrong buildings"
  expect text_of(tab, ".heat p") == "The attendant for C. Haddad|Under way, with 0 in|Pack of 1"
  expect tab.count(css(".heat button")) == 0

  wait(50s)
  expect holds_from(tab, 1) == ["2", "3", "4", "5", "6", "7"]
  expect tab.count(css("#hold-1 button")) == 1 and tab.count(css("#hold-7 button")) == 0

  wait(120s)
  expect text_of(tab, "#chain-1 > button > :is(b, span)")
    == "Chain 1|Full time|Best|29 holds · 649 jogs · 28.17 km · 526 wrong buildings"
  expect text_of(tab, ".stages li") == "1 opening heat|6 quarterfinals|14 semifinals|8 finals"
  expect text_of(tab, "#hold-7 :is(h3, p)")
    == "Hold 7 Quarterfinal, from 1|C. Haddad for O. Lovejoy|All in, 4 on purpose|Pack of 25"
  expect holds_from(tab, 7) == ["16", "18"] and holds_from(tab, 19).is_empty()
  expect text_of(tab, "#hold-19 .muted") == "Cut off by the balloon seller, with 0 in|Pack of 11"
  expect tab.count(css(".heat button")) == 29

  // The rounds get their columns at 724 pixels.
  for width in widths + [723, 724, 725] {
    tab.resize(width, 740)
    expect_to_fit(tab, ".chain > button, .heat, .heat > *", width)
    lefts =
      List.filled_by(4, round => tab.bounding_boxes(css(".heat.round-{round}")).map(box => box.x))
    expect lefts.all(round => round.all(x => x.is_near(round[0], 1.0)))
    expect every round in 1..4 { lefts[round][0] > lefts[round - 1][0] + 10.0 }
  }

  tab.click("Watch hold 7 of chain 1")
  expect text_of(tab, ".on-air, .course, .intended .name") == "Replay|Dentist · 96.6 m|O. Lovejoy"
}

test "watching a hold from a bracket leaves a paused plaza paused, and its chain as it was" {
  set_time_limit(5m)
  tab = tune_in_to_crowd_seven()
  fast_forward(tab, 35s)
  tab.press("k")
  tab.click(css("#chain-1 > button"))
  paused = text_of(tab, "#chain-1")
  expect paused.contains("Running")
  tab.click("Watch hold 1 of chain 1")
  expect text_of(tab, ".on-air") == "Replay"
  wait(25s)
  expect text_of(tab, ".on-air") == "Paused" and text_of(tab, "#chain-1") == paused

  tab.click(css("#chain-1 > button"))
  expect tab.count(css(".bracket")) == 0
}

test "the page says that a reload clears the chains, and it does" {
  set_time_limit(120s)
  tab = tune_in()
  tab.press("d")
  expect text_of(tab, "#chains p").starts_with("Nobody is to blame yet.")
  tab.press("d")
  expect text_of(tab, "#chains > p").ends_with("A reload clears them.")
  expect tab.count(css(".chain")) == 1
  tab.reload()
  expect tab.count(css(".chain")) == 0
}

test "the best chain is still listed a hundred holds later, and its opening heat still plays" {
  set_time_limit(15m)
  tab = tune_in_to_crowd_seven()
  fast_forward(tab, 167s)

  // With the best chain's other 28, these make 101 holds since its opening heat.
  for _ in 0..73 {
    for name in ["d", "d", "p"] { tab.press(name) }
    wait(4s)
  }

  expect text_of(tab, ".chain > button b") == "Chain 74|Chain 73|Chain 72|Chain 71|Chain 70|Chain 1"
  expect text_of(tab, "#chain-1 .state") == "Full time|Best" and tab.count(css(".chain .best")) == 1
  tab.click(css("#chain-1 > button"))
  tab.click("Watch hold 1 of chain 1")
  expect text_of(tab, ".on-air, .course, .intended .name") == "Replay|Dentist · 94.7 m|C. Haddad"
  expect becomes_true(30s, () => text_of(tab, ".tally") == "44 of 44 in")
}
