import ../broadcast/camera { wide_shot }
import ../broadcast/director { Director }
import ../broadcast/helpers { opening_heat }
import ../rules/units { point }

fn rough_width(text: Str) -> F64 { F64(text.char_count()) * 6.5 }

fn areas_of(lens: Lens, labels: [Label]) -> List<Area> {
  labels.map(label => tags.area(lens, label.at, rough_width(label.text)))
}

fn shared_pixels(one: Area, other: Area) -> F64 {
  size = (one.high.min(other.high) - one.low.max(other.low)).max(point(0.0, 0.0))
  size.x * size.y
}

test "no speech bubble covers another or the runner's tag, on a large screen or a small one" {
  set_time_limit(120s)
  (id, width) = (each(0, 6, 13), each(320.0, 1040.0))
  var covered = opening_heat(7, id), gallery = Director {}, spoken = 0
  for now in 1..2000 {
    covered.apply(:tick)
    gallery.follow(covered)
    square = covered.plaza()
    lens = Lens { shot: gallery.shot(covered), width, height: width / 2.0 }
    lead = gallery.featured?.hold.run
    placed = arrange(lens, square, F64(now), lead, [], none, rough_width)
    expect placed.tags.map(tag => tag.at)
      == if lead is some(jog) and square.people[jog.runner].role == :jogging(jog) {
        [overhead(square, jog.runner, F64(now))]
      } else {
        []
      }

    in_view = placed.bubbles.filter(bubble => lens.shows(bubble.at, 0.0))
    spoken += in_view.size
    areas = areas_of(lens, in_view + placed.tags)
    for later, area in areas {
      expect areas[..later].all(other => shared_pixels(area, other) == 0.0)
    }
  }

  expect spoken > 50
}

test "a name tag on someone in the pack is over their head, and clear of every other label" {
  set_time_limit(120s)
  width = each(320.0, 1040.0)
  var covered = opening_heat(7, 6), raised = 0
  lead = covered.races[0].hold.run
  lens = Lens { shot: wide_shot, width, height: width / 2.0 }
  for now in 1..lead.due {
    covered.apply(:tick)
    (square, time) = (covered.plaza(), F64(now))
    lanes = covered.races.first()?.lanes else break
    id = lanes[now % lanes.size].runner
    placed = arrange(lens, square, time, lead, [id], none, rough_width)
    labels = placed.tags.filter(tag => tag.background == red)
    expect labels.map(label => copy label.text)
      == if id == lead.runner { [] } else { [cast.name(id)] }
    expect labels.all(label => label.at.x == overhead(square, id, time).x)
    raised += labels.count(label => label.at != overhead(square, id, time))

    areas = areas_of(lens, placed.tags + placed.bubbles)
    for later, area in areas {
      expect areas[..later].all(other => shared_pixels(area, other) == 0.0)
    }
  }

  expect raised > 0
}
