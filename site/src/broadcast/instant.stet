// The instant that a picture shows, and how far each door has swung by then.
import ../rules/door { Door }

// `time` is in ticks, and can fall between two of them. Any door that was let go by the tick
// `settled_by` has finished swinging shut, however recent that is.
pub data Instant { time: F64, settled_by: Int? = none }

// How far its latest holder has left a door open, from 0 to 1.
pub fn Instant.swing(self, state: Door) -> F64 {
  share = match state {
    :offered(offer) => @opening(offer.since)
    :held(hold) => @opening(hold.offer.since)
    :shut(since, _) if @settled_by is some(tick) and since <= tick => 0.0
    :shut(since, _) => 1.0 - (@time - F64(since)) / 10.0
  }

  share.clamp(0.0, 1.0)
}

fn Instant.opening(self, since: Int) -> F64 { (@time - F64(since) + 4.0) / 8.0 }

test "a door takes half a second to swing shut, unless it was let go in time to be settled" {
  state = Door.shut(20, :no_takers)
  expect [19.5, 25.0, 30.0].map(time => Instant { time }.swing(state)) == [1.0, 0.5, 0.0]
  expect Instant { time: 25.0, settled_by: 19 }.swing(state) == 0.5
  expect Instant { time: 25.0, settled_by: 20 }.swing(state) == 0.0
}
