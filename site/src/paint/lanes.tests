import ../broadcast/director { Director }
import ../broadcast/helpers { opening_heat }

fn rough_width(text: Str) -> F64 { F64(text.char_count()) * 6.5 }

fn shared_pixels(one: Area, other: Area) -> F64 {
  size = (one.high.min(other.high) - one.low.max(other.low)).max(point(0.0, 0.0))
  size.x * size.y
}

test "no speech bubble covers another or the runner's tag, on a large screen or a small one" {
  set_time_limit(120s)
  (id, width) = (each(0, 6, 13), each(320.0, 1040.0))
  var covered = opening_heat(7, id), gallery = Director {}, spoken = 0
  for now in 1..2000 {
    covered.apply(:tick)
    gallery.follow(covered)
    square = covered.plaza()
    lens = Lens { shot: gallery.shot(covered), width, height: width / 2.0 }
    var areas = bubbles(lens, square, F64(now), gallery.featured?.hold.run, rough_width)
      .filter(bubble => lens.shows(bubble.at, 0.0))
      .map(bubble => tags.area(lens, bubble.at, rough_width(bubble.text)))
    spoken += areas.size
    if gallery.featured?.hold.run is some(lead)
        and square.people[lead.runner].role == :jogging(lead) {
      areas.push(
        tags.area(lens, overhead(square, lead.runner, F64(now)), rough_width(tag_text(lead, now)))
      )
    }

    for later, area in areas {
      expect areas[..later].all(other => shared_pixels(area, other) == 0.0)
    }
  }

  expect spoken > 50
}
