import ./helpers { hotel_race }

test news {
  hotel_race(100)                         => [:start("E. Chen", "60.0 m")]
  hotel_race(170)                         => [:pack(2)]
  hotel_race(205)                         => [:wave("E. Chen")]
  hotel_race(260)                         => [:refusal("E. Chen", "The attendant")]
  hotel_race(448)                         => [:arrival("E. Chen", "17.4 s")]
  hotel_race(600)                         => []
  hotel_race(205, ending: :broken(:duck)) => [:broken("E. Chen", "The attendant", :duck)]
}

test "the analysis is about those who are still running, as they are now" {
  expect analysis(hotel_race(298)) is [
    :wading("E. Chen"),
    :dog("B. Banerjee"),
    :coffee("E. Chen", _),
    :reading("E. Chen", _),
    :gait("E. Chen", _),
  ]
}
