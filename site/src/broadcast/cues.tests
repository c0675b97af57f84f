import ./helpers { hotel_race }

fn headline(race: Race) -> Text {
  news(race).map(cue => "{cue.topic.name} {cue.who} {cue.figure}").join("|")
}

test headline {
  hotel_race(100)                         => "start E. Chen 60.0 m"
  hotel_race(170)                         => "pack E. Chen 2"
  hotel_race(205)                         => "wave E. Chen "
  hotel_race(260)                         => "refusal E. Chen "
  hotel_race(448)                         => "arrival E. Chen 17.4 s"
  hotel_race(600)                         => ""
  hotel_race(205, ending: :broken(:duck)) => "broken E. Chen the inflatable duck"
}

test "the analysis is about those who are still running, as they are now" {
  topics = analysis(hotel_race(298)).map(cue => "{cue.topic.name} {cue.who}")
  expect topics
    == ["wading E. Chen", "dog B. Banerjee", "coffee E. Chen", "reading E. Chen", "gait E. Chen"]
}
