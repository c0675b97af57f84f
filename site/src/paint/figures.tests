import ../broadcast/helpers { opening_heat }

test "everyone is drawn where they are, and only joggers are drawn running" {
  var covered = opening_heat(1, 2)
  var newspapers = 0
  for _ in 0..400 {
    covered.apply(:tick)
    square = covered.plaza()
    figures = all(square, F64(square.now), Lens { shot: camera.wide_shot, width: 2.0, height: 1.0 })
    expect figures.count(figure => figure.id is none) == 1
    for figure in figures {
      someone = square.people[figure.id else continue]
      expect figure.at == someone.body.at
      expect figure.is_running
        == (someone.role is :jogging(jog) and jog.leg(square.now) == :jogging)
      if not figure.has_newspaper { continue }
      newspapers += 1
      lobby = layout.Building.all.last_where(building => building.along(0.0).x < figure.at.x)
      expect layout.is_indoors(figure.at) and someone.errand.building != lobby
    }
  }

  expect newspapers > 0
}

test "a close-up's subject doesn't fade with the other bystanders during a race" {
  var covered = opening_heat(1, 2)
  for _ in 0..40 { covered.apply(:tick) }
  (square, time) = (covered.plaza(), 39.5)
  id = square.people.find_where(someone => someone.is_available(square.now))
    else panic("nobody is strolling")
  lens = Lens { shot: camera.close_shot(position(square, id, time), 30.0), width: 2.0, height: 1.0 }
  strollers = all(square, time, lens)
    .filter(it => it.id is some(who) and square.people[who].role is :strolling)
  expect strollers.size > 1
    and strollers.all(it => it.paleness == if it.id == id { 0.0 } else { 1.0 })
}
