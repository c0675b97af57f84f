// That the captions reach the page. broadcast/booth.tests has the rules for when each is given.
import test_tabs { becomes_true, wait }
import ./viewing {
  fast_forward, left_doors, text_of, tune_in_to_crowd_seven, tune_in_to_game,
  tune_in_to_paused_holds,
}

with test_tabs

test "in crowd 7, a caption says that it's C. Haddad's turn within 30 seconds of their getting in" {
  set_time_limit(120s)
  tab = tune_in_to_crowd_seven()
  expect text_of(tab, ".course, .intended .name") == "Dentist · 94.7 m|C. Haddad"
  fast_forward(tab, 26500ms)
  expect text_of(tab, ".intended .to-go") == "In"
  expect becomes_true(
    30s,
    () => text_of(tab, ".caption p")
      == "Back to C. Haddad, and it's now their turn to hold a door!",
  )
}

test "in crowd 7, a caption says by 50 seconds that M. Patel's turn found nobody" {
  set_time_limit(5m)
  tab = tune_in_to_game(7, 1)
  fast_forward(tab, 38s)
  expect becomes_true(4s, () => text_of(tab, ".caption p").starts_with("Back to M. Patel"))
  expect becomes_true(8s, () => text_of(tab, ".caption p").starts_with("M. Patel found nobody"))
}

test "one caption says that a stranger found nobody and gives another's turn, and the rest follow" {
  set_time_limit(5m)

  // The Tax Office's right door, the Spoon Museum's left and the Wedding Chapel's left.
  tab = tune_in_to_paused_holds([3, 8, 12])
  tab.press("k")
  fast_forward(tab, 44s)
  expect text_of(tab, ".caption p")
    == "B. Novak found nobody. Back to N. Banerjee, and it's now their turn to hold a door!"
  wait(3s)
  expect text_of(tab, ".caption p")
    == "A. Kowalski found nobody. All that jogging, and no one to pass it on to."
  wait(2s)
  expect text_of(tab, ".caption p")
    == "N. Banerjee found nobody. You can't make a runner, Marjorie. They have to be out there."
}

test "strangers whose turns come together share a caption, as do those who find nobody together" {
  set_time_limit(5m)
  tab = tune_in_to_paused_holds(left_doors)
  tab.press("k")
  fast_forward(tab, 45s)
  expect text_of(tab, ".caption p")
    == "C. Haddad and B. Novak did the jog, and it's now their turn."
  wait(3s)
  expect text_of(tab, ".caption p").starts_with("S. Yilmaz and A. Kowalski found nobody.")
}
