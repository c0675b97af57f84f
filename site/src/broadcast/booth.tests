import ../rules/cast { PersonId }
import ../rules/layout
import ../rules/luck { Luck }
import ../rules/plaza { Plaza, Step }
import ./helpers { Game, crowd_seven, false_start, opening_heat, page_game, start_hold }

// The coverage, the director and the booth, stepped together as the page steps them.
data Broadcast {
  covered: Coverage,
  gallery: Director = Director {},
  box: Booth = Booth(-100),
  is_paused: Bool = false,
  // The captions that have gone up since `listen` was last called, each with its tick.
  unheard: List<(Int, Text)> = [],
}

// The booth comes on the air just after the latest step, as if it had seen that one.
fn Broadcast.new(take covered: Coverage) -> Broadcast {
  var show = Broadcast { covered }
  show.catch_up()
  show
}

Broadcast is Game {
  fn square(self) -> read Plaza { @covered.plaza() }

  fn play(edit self, step: Step) {
    @covered.apply(step)
    @catch_up()
  }
}

fn Broadcast.catch_up(edit self) {
  shown = (@box.since, copy @box.caption)
  @gallery.follow(@covered)
  @box.follow(@covered, @gallery)
  if @is_paused { @box.cut_to_whistle(@covered, @gallery) }
  if (@box.since, @box.caption) != shown { @unheard.push((@box.since, @box.caption.text)) }
}

// Lets this many seconds pass, and gives the captions that haven't been given yet.
fn Broadcast.listen(edit self, seconds: Int = 0) -> List<(Int, Text)> {
  for _ in 0..seconds * ticks_per_second { @play(:tick) }
  replace(edit @unheard, [])
}

fn times_said(lines: [(Int, Text)], words: Str) -> Int {
  lines.count(line => line.1.contains(words))
}

test "the commentary tells the story in order, at a pace that can be read" {
  var show = Broadcast(opening_heat(1, 2))
  lines = show.listen(300)
  beats = ["Eye contact!", "Here's the wave!", "Denied.", "is through in", "peace returns"]
  places = beats.filter_map(beat => lines.find_where(line => line.1.contains(beat)))
  expect places.size == beats.size and places == places.sorted()
  expect not lines.any(line => line.1.contains("calm again"))
  for i in 1..lines.size {
    expect lines[i].0 - lines[i - 1].0 >= 30 and lines[i].1 != lines[i - 1].1
  }
}

// With all fourteen doors held at once, several strangers take their turns together.
test "each stranger whom the viewer picked is named once, within five seconds of opening a door" {
  set_time_limit(120s)
  (seed, door_total) = (each(1, 2, 3), each(1, 5, 14))
  var show = Broadcast(opening_heat(u32(seed), 2))
  for more in 1..door_total {
    id = (2 + more * 3) % layout.door_count
    show.play(:open(id))
    show.play(:catch_eye(id, show.square().candidates(id)[0]))
  }

  var waiting = show.covered.races.map(race => race.hold.run.runner)
  var unnamed = List<(PersonId, Int)>(), named = 0
  for now in 1..=70 * ticks_per_second {
    show.play(:tick)
    people = copy show.square().people
    for id in waiting {
      if people[id].role is :holding(_) { unnamed.push((id, now)) }
    }

    waiting.retain(id => people[id].role is :jogging(_) | :finished(_))
    for (_, caption) in show.listen() {
      if not caption.contains("it's now their turn") { continue }
      expect not unnamed.is_empty() and unnamed.all(it => caption.contains(cast.name(it.0)))
      named += unnamed.size
      unnamed.clear()
    }

    expect unnamed.all(it => now < it.1 + 5 * ticks_per_second)
  }

  got_in = show.covered.results.count(
    filed => filed.race.is_viewers() and filed.race.ending == :everyone_in
  )
  expect named * 2 >= got_in
}

test "the finalists are said to be at the doors only when nobody is jogging, and still in some games" {
  set_time_limit(120s)
  var times = 0
  for id in 0..layout.door_count {
    var show = Broadcast(opening_heat(u32(id), id))
    while not show.square().is_calm() {
      show.play(:tick)
      if times_said(show.listen(), "The finalists are at the doors") > 0 {
        expect show.square().joggers() == 0
        times += 1
      }
    }
  }

  expect times > 2
}

test "a chain is summed up once, as soon as the caption before has had its moment" {
  var show = Broadcast(crowd_seven())
  lines = show.listen(200)
  ended = show.covered.chains.full_time?.tick else panic("it isn't over")
  at = lines.find_where(line => line.0 >= ended) else panic("nothing was said")
  expect lines[at].0 <= ended + shortest_caption
  expect lines[at].1
    == "That's full time for chain 1: 29 holds, 649 jogs, 28.17 km, 526 wrong buildings."
  expect lines[at + 1].1.starts_with("And S. Kaur did more of it than anyone")
  expect lines.count(line => line.1.contains("full time")) == 1
}

test "a chain that's cut off is summed up in the same breath, and another's news lets that be read" {
  var show = Broadcast(crowd_seven())
  _ = show.listen(each(27, 33, 39, 45))
  false_start(edit show, 13)
  lines = show.listen(12)
  at = lines.find_where(line => line.1.contains("full time")) else panic("it wasn't summed up")
  expect lines[at].1.starts_with("Oh, it's the pigeons! And that's full time for chain 2: 1 hold, ")
  expect lines[at + 1].0 >= lines[at].0 + 4 * ticks_per_second
    or lines[at + 1].1.contains("it's now their turn")
}

test "the summing up waits for the card while the viewer is choosing a stranger" {
  var show = Broadcast(opening_heat(1, 6))
  show.play(:crumbs(layout.doorway(6)))
  show.play(:open(0))
  expect not show.listen(10).any(line => line.1.contains("full time"))
  show.play(:dismiss)
  expect show.listen(2).any(line => line.1.starts_with("That's full time for chain 1"))
}

// Blows the whistle, and gives the captions from then on.
fn Broadcast.whistle(edit self, seconds: Int) -> List<(Int, Text)> {
  _ = @listen()
  @play(:whistle)
  @listen(seconds)
}

test "one caption gives the whistle and the summing up, and none gives the stranger a turn" {
  var show = Broadcast(page_game(7, 9))
  _ = show.listen(26)
  blown = show.square().now
  lines = show.whistle(60)
  expect lines[0].0 <= blown + shortest_caption
  expect lines[0].1
    == "There's the whistle! That's full time for chain 1: 1 hold, 28 jogs, 1.57 km, 27 wrong buildings."
  expect ["whistle", "full time", "their turn"].map(words => times_said(lines, words)) == [1, 1, 0]
  expect lines.any(line => line.1.contains("the Spoon Museum"))
}

test "a whistle during a race is announced at once, and the chain is summed up when that's over" {
  var show = Broadcast(crowd_seven())
  _ = show.listen(each(0, 1, 8, 20))
  blown = show.square().now
  lines = show.whistle(60)
  expect lines[0].0 <= blown + shortest_caption
  expect lines[0].1 == "There's the whistle! Nobody has to pass it on."
  expect ["whistle", "That's full time for chain 1: 1 hold", "their turn"].map(
    words => times_said(lines, words)
  ) == [1, 1, 0]
}

test "the whistle doesn't wait for the card, and a new hold doesn't lose it" {
  var show = Broadcast(page_game(7, 9))
  _ = show.listen(26)
  show.play(:open(0))
  show.play(:whistle)
  expect not show.box.caption.text.contains("whistle")
  if each(false, true) { start_hold(edit show, 0) }
  lines = show.listen(2)
  expect times_said(lines, "There's the whistle!") == 1 and times_said(lines, "full time") == 0
}

test "a chain that's whistled on the very tick of another's summing up gets its own" {
  var show = Broadcast(page_game(7, 9))
  _ = show.listen(26)
  false_start(edit show, 0)
  while not show.box.caption.text.contains("full time for chain 2") { show.play(:tick) }
  lines = show.whistle(2)
  expect lines[0].1.starts_with("There's the whistle! That's full time for chain 1")
}

test "each whistle is announced" {
  var show = Broadcast(crowd_seven())
  expect times_said(show.whistle(5), "There's the whistle!") == 1
  start_hold(edit show, 13)
  expect times_said(show.whistle(60), "There's the whistle!") == 1
}

test "M. Patel is said to have found nobody, once, and after the caption for their turn" {
  var show = Broadcast(page_game(7, 1))
  started = copy show.square().now
  lines = show.listen(200)
  turn = lines.first_where(line => line.1.contains("their turn")) else panic("there was no turn")
  news = lines.filter(line => line.1.contains("found nobody"))
  expect turn.1.contains("M. Patel") and news.size == 1
  expect news[0].1.contains("M. Patel") and turn.0 < news[0].0 <= started + 50 * ticks_per_second
}

test "it isn't said of M. Patel if the whistle shuts their door" {
  var show = Broadcast(page_game(7, 1))
  expect times_said(show.listen(42), "their turn") == 1
  expect show.square().doors[2] is :offered(_)
  expect times_said(show.whistle(60), "found nobody") == 0
}

test "it isn't said of B. Novak, who finds a runner, or of the other finishers, who don't all" {
  var show = Broadcast(page_game(7, 9))
  lines = show.listen(200)
  expect times_said(lines, "their turn") == 1 and times_said(lines, "found nobody") == 0
  expect times_said(lines, "chain 1: 39 holds, 653 jogs, 26.91 km, 524 wrong buildings") == 1
}

// M. Patel's game, this many ticks before they give up.
fn before_patel_gives_up(ticks: Int) -> Broadcast {
  var show = Broadcast(page_game(7, 1))
  _ = show.listen(41)
  until = show.square().doors[2].offer()?.until else panic("they have no door")
  while show.square().now < until - ticks { show.play(:tick) }
  show
}

test "a summing up that waits for the news of M. Patel is given, even if its card goes meanwhile" {
  var show = before_patel_gives_up(0)
  while not show.box.caption.text.contains("found nobody") { show.play(:tick) }
  false_start(edit show, 13)
  expect show.box.caption.text.contains("found nobody")
  expect times_said(show.listen(), "full time") == 0
  start_hold(edit show, 12)
  expect times_said(show.listen(10), "full time for chain 2") == 1
}

test "the news of M. Patel shares a summing up that's due, and lets one that's up be read" {
  var shared = 0, waited = 0
  for ticks in 0..70 by 5 {
    var show = before_patel_gives_up(ticks)
    gave_up = show.square().now + ticks
    false_start(edit show, 13)
    lines = show.listen(10)
    summed_up = lines.filter(line => line.1.contains("full time for chain 2"))
    news = lines.filter(line => line.1.contains("M. Patel found nobody"))
    expect summed_up.size == 1 and news.size == 1 and news[0].0 < gave_up + 5 * ticks_per_second
    if news == summed_up { shared += 1 }
    if news[0].0 > summed_up[0].0 {
      expect news[0].0 > summed_up[0].0 + 70
      waited += 1
    }
  }

  expect shared > 0 and waited > 0
}

test "the news of M. Patel is in time, however many paused whistles cut in before it" {
  var show = before_patel_gives_up(1)
  gave_up = show.square().now + 1

  // The caption for this hold is still new when they give up, so their news has to wait.
  start_hold(edit show, 13)
  show.play(:tick)
  expect times_said(show.listen(), "found nobody") == 0

  // The viewer pauses, starts a hold, whistles and resumes, every second from the tick of the news.
  var lines = List<(Int, Text)>()
  for _ in 0..8 {
    id = show.square().doors.find_where(state => state is :shut(_, _)) else break
    show.is_paused = true
    start_hold(edit show, id)
    show.play(:whistle)
    expect show.box.caption.text.contains("There's the whistle!")
    show.is_paused = false
    lines.append(show.listen(1))
  }

  news = lines.filter(line => line.1.contains("M. Patel found nobody"))
  expect news.size == 1
  expect gave_up + 4 * ticks_per_second < news[0].0 <= gave_up + 5 * ticks_per_second
}

// What a viewer is waiting to hear about their strangers, as README.md gives the rules. It
// goes only by the viewer's moves, the plaza and the captions. Each map has the tick at which the
// news broke.
data Listener {
  picked: Set<PersonId> = Set(),
  opened: Map<PersonId, Int> = Map(),
  gave_up: Map<PersonId, Int> = Map(),
  heard_to_give_up: Int = 0,
}

fn Listener.see(edit self, before: Plaza, step: Step, after: Plaza) {
  if step is :catch_eye(_, stranger) { @picked.add(stranger) }
  for id in copy @picked {
    match (before.people[id].role, after.people[id].role) {
      (:finished(_), :holding(_)) => @opened[id] = after.now
      (:holding(door), :strolling | :jogging(_)) => {
        if before.doors[door] is :offered(_) {
          if step is :whistle { _ = @opened.swap_remove(id) } else { @gave_up[id] = after.now }
        }

        _ = @picked.swap_remove(id)
      }
      (_, :strolling | :stranded(_) | :excused(_)) => _ = @picked.swap_remove(id)
      (:finished(_), :jogging(_)) => _ = @picked.swap_remove(id)
      else => {}
    }
  }

  for since in @opened.values() + @gave_up.values() {
    expect after.now <= since + 5 * ticks_per_second
  }
}

fn Listener.hear(edit self, caption: Str) {
  (names, rest) = caption.cut_text(" found nobody")
  if rest is not none {
    for name in names.split_text(" and ") {
      id = @gave_up.keys().first_where(it => cast.name(it) == name) else panic("{name} didn't")
      expect not @opened.has(id)
      _ = @gave_up.swap_remove(id)
      @heard_to_give_up += 1
    }
  }

  if caption.contains("it's now their turn") {
    @opened.retain((id, _) => not (rest else caption).contains(cast.name(id)))
  }
}

// For a minute the viewer keeps opening doors for the farthest strangers, who often find nobody.
// Then come the pigeons, and perhaps the whistle.
fn eager_move(square: Plaza, dice: Luck, whistle_odds: F64) -> Step {
  if square.waiting_door() is some(id) {
    return :catch_eye(id, square.candidates(id).last() else return :dismiss)
  }

  id: layout.DoorId = dice.below(0, layout.door_count)
  if dice.chance(1, if square.now < 60 * ticks_per_second { 0.05 } else { 0.01 }) {
    return :open(id)
  }

  if square.now > 40 * ticks_per_second and dice.chance(2, whistle_odds) { return :whistle }
  if dice.chance(3, 0.003) { :crumbs(layout.doorway(id)) } else { :tick }
}

test "in a busy game, each turn is announced, and so is its finding nobody, and no other's" {
  set_time_limit(5m)
  whistle_odds = each(0.0, 0.001)
  var heard = 0
  for seed in 1..=6 {
    var show = Broadcast(Coverage(Plaza(u32(seed)))), viewer = Listener {}
    for turn in 0..2400 {
      before = copy show.square()
      step = eager_move(before, Luck { bits: u32(seed) }.mixed_with(turn), whistle_odds)
      show.play(step)
      viewer.see(before, step, show.square())
      for (_, caption) in show.listen() { viewer.hear(caption) }
    }

    heard += viewer.heard_to_give_up
  }

  expect heard > 5
}
