import ./helpers { opening_heat }

// Each caption of five minutes' broadcast, and the tick at which it went up.
fn transcript(seed: u32) -> List<(Int, Text)> {
  var covered = opening_heat(seed, 2), gallery = Director {}, box = Booth(-100)
  var lines = List<(Int, Text)>()
  for now in 0..6000 {
    gallery.follow(covered)
    box.follow(covered, gallery)
    if box.since == now { lines.push((now, box.caption.text)) }
    covered.apply(:tick)
  }

  lines
}

test "the commentary tells the story in order, at a pace that can be read" {
  lines = transcript(1)
  beats = ["Eye contact!", "Here's the wave!", "Denied.", "is through in", "peace returns"]
  places = beats.filter_map(beat => lines.find_where(line => line.1.contains(beat)))
  expect places.size == beats.size and places == places.sorted()
  expect not lines.any(line => line.1.contains("calm again"))
  for i in 1..lines.size {
    expect lines[i].0 - lines[i - 1].0 >= 30 and lines[i].1 != lines[i - 1].1
  }
}
