// That the captions reach the page. broadcast/booth.tests has the rules for when each is given.
import test_tabs { becomes_true }
import ./viewing { fast_forward, text_of, tune_in_to_crowd_seven, tune_in_to_game }

with test_tabs

test "in crowd 7, a caption says that it's C. Haddad's turn within 30 seconds of their getting in" {
  set_time_limit(120s)
  tab = tune_in_to_crowd_seven()
  expect text_of(tab, ".course, .intended .name") == "Dentist · 94.7 m|C. Haddad"
  fast_forward(tab, 26500ms)
  expect text_of(tab, ".intended .to-go") == "In"
  expect becomes_true(
    30s,
    () => text_of(tab, ".caption p")
      == "Back to C. Haddad, and it's now their turn to hold a door!",
  )
}

test "in crowd 7, a caption says by 50 seconds that M. Patel's turn found nobody" {
  set_time_limit(5m)
  tab = tune_in_to_game(7, 1)
  fast_forward(tab, 38s)
  expect becomes_true(4s, () => text_of(tab, ".caption p").starts_with("Back to M. Patel"))
  expect becomes_true(8s, () => text_of(tab, ".caption p").starts_with("M. Patel found nobody"))
}
