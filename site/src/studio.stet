// The state of the broadcast, and the clock that drives it.
import url
import ./broadcast/booth { Booth }
import ./broadcast/coverage { Coverage }
import ./broadcast/director { Director }
import ./broadcast/instant { Instant }
import ./broadcast/race { Result }
import ./broadcast/transport { Transport }
import ./rules/cast { PersonId }
import ./rules/opening
import ./rules/plaza { Plaza, Step }
import ./rules/units { ticks_per_second }

pub var covered = Coverage(opening.plaza_for(requested_crowd() else u32(Random.below(1_000_000))))
pub var gallery = Director {}
var commentary = Booth(opening.warm_up_time)

// How far the picture has got from the tick before the plaza's latest, from 0 to 1.
var fraction = 0.0

// A pause finishes the swing of every door that has been let go by this tick. That has to outlast
// the pause, or those doors would spring open on resuming, to swing shut a second time.
var settled_by: Int? = none

pub var on_air = Transport()
pub var replays_by_itself = true

pub var followed: PersonId? = none

// The chain whose card the viewer last closed.
var closed_card: Int? = none

pub live is_choosing = @covered.plaza().waiting_door() is not none

pub live census = if @on_air.showing is some(showing) {
  head_count(showing.plaza())
} else {
  head_count(@covered.plaza())
}

pub live is_replaying = @on_air.showing is not none
pub live is_paused = @on_air.is_paused()
pub live caption = @on_air.showing?.caption() else @commentary.caption

pub live race_on_air = if @on_air.showing is some(showing) {
  some(showing.standings())
} else {
  @gallery.featured
}

pub live tagged = director.tagged(@covered.plaza(), @followed)
pub live close_up: PersonId? = if @tagged.is_empty() { @gallery.subject } else { @tagged.last() }

pub live tallied = if @is_replaying { none } else { @gallery.tallied(@covered) }

pub live card = if @is_replaying
    or @is_choosing
    or @covered.chains.full_time?.chain == @closed_card {
  none
} else {
  @covered.chains.full_time
}

fn head_count(square: Plaza) -> Text {
  doors = square.doors.count(state => state is not :shut(_, _))
  "{square.joggers()} jogging · {doors.with_noun("door", "doors")} held"
}

// An address with "?crowd=7" always gets the same crowd, so a test can know who is where.
fn requested_crowd() -> u32? {
  address = Window.address()
  number = try url.find_param(try url.parse(address)?.query, "crowd")
  u32.wrap(try number.to_int())
}

pub fn live_instant() -> Instant {
  Instant { time: F64(@covered.plaza().now - 1) + @fraction, settled_by: @settled_by }
}

pub fn pass(seconds: F64) {
  // The passing of time starts no replay but the one that the director calls for.
  claim before Transport.show(_, filed) { last director.automatic_replay returned some(filed) }

  if not @on_air.pass(seconds) { return }
  @fraction += seconds * F64(ticks_per_second)
  while @fraction >= 1.0 {
    @fraction -= 1.0
    apply(:tick)
    if @replays_by_itself and director.automatic_replay(@covered) is some(filed) { show(filed) }
  }
}

pub fn apply(step: Step) {
  @covered.apply(step)
  @gallery.follow(@covered)
  @commentary.follow(@covered, @gallery)
  settle_if_paused()
}

// A door's swing and a caption's wait both take the plaza's time, and a paused one has none to
// give.
fn settle_if_paused() {
  if not @on_air.is_plaza_paused { return }
  @settled_by = @covered.plaza().now
  @commentary.cut_to_whistle(@covered, @gallery)
}

pub fn show(filed: Result) { @on_air.show(filed) }

pub fn show_latest() {
  if @covered.results.last() is some(filed) { show(filed) }
}

pub fn go_live() { @on_air.go_live() }

pub fn follow(id: PersonId) { @followed = id }

pub fn follow_latest_stranger() { follow(@covered.chains.latest_stranger else return) }

pub fn stop_following() { @followed = none }

pub fn close_card() { @closed_card = @covered.chains.full_time?.chain }

pub fn set_replays_by_itself(is_on: Bool) { @replays_by_itself = is_on }

pub fn toggle_pause() {
  @on_air.toggle_pause()
  settle_if_paused()
}
