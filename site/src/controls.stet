// The buttons under the picture, and the keys that do the same things.
import icons { Icon }
import widgets/shortcuts { Command }
import ./framing
import ./moves
import ./studio

pub type Control = next_move | cancel | pigeons | whistle | replay | follow | pause

pub live commands = [
  Command {
    id: Control.next_move,
    label: "Open a door, and then pick the farthest stranger",
    keys: "d",
  },
  Command {
    id: Control.cancel,
    label: "Leave a replay, dismiss an attendant, close the card or stop following",
    keys: "escape",
  },
  Command { id: Control.pigeons, label: "Send in the pigeons", keys: "p" },
  Command { id: Control.whistle, label: "Blow the whistle", keys: "w" },
  Command { id: Control.replay, label: "Replay the latest result", keys: "r" },
  Command { id: Control.follow, label: "Follow your latest stranger", keys: "f" },
  Command { id: Control.pause, label: "Pause or resume", keys: "k" },
]

pub fn operate(control: Control) {
  match control {
    :next_move => if studio.is_choosing { moves.pick_farthest() } else { moves.open_any_door() }
    :cancel => cancel()
    :pigeons => moves.send_pigeons()
    :whistle => moves.blow_whistle()
    :replay => if studio.is_replaying { studio.go_live() } else { studio.show_latest() }
    :follow => studio.follow_latest_stranger()
    :pause => studio.toggle_pause()
  }
}

// One thing a press.
fn cancel() {
  if studio.is_replaying {
    studio.go_live()
  } else if studio.is_choosing {
    moves.dismiss()
  } else if studio.card is not none {
    studio.close_card()
  } else if studio.followed is not none {
    studio.stop_following()
  } else {
    moves.drop_objection()
  }
}

pub view Controls() {
  <div class="controls">
    <button class="primary" on.click={operate(:next_move)}>
      if studio.is_choosing {
        <Icon name={icons.eye}/>
        "Pick the farthest stranger"
      } else {
        <Icon name={icons.door_open}/>
        "Open a door"
      }
    </button>
    if studio.is_choosing {
      <button class="ghost" on.click={moves.dismiss()}>"Never mind"</button>
    }
    <button disabled={not moves.can_send_pigeons} on.click={operate(:pigeons)}>
      <Icon name={icons.bird}/>
      "Send in the pigeons"
    </button>
    <button disabled={not moves.can_whistle} on.click={operate(:whistle)}>
      <Icon name={icons.flag}/>
      "Blow the whistle"
    </button>
    <button disabled={studio.covered.results.is_empty()} on.click={operate(:replay)}>
      <Icon name={if studio.is_replaying { icons.radio } else { icons.rewind }}/>
      if studio.is_replaying { "Back to live" } else { "Replay" }
    </button>
    if not studio.is_choosing {
      <button
        aria-label="Follow my stranger"
        disabled={studio.covered.chains.latest_stranger is none}
        on.click={operate(:follow)}
      >
        <Icon name={icons.scan_face}/>
        <span>"Follow" <span class="optional">" my stranger"</span></span>
      </button>
    }
    <span class="gap"></span>
    <label>
      <input
        type="checkbox"
        role="switch"
        checked={studio.replays_by_itself}
        on.change={studio.set_replays_by_itself(checked)}
      />
      "Auto replay"
    </label>
    <div class="segmented" role="group" aria-label="Camera">
      <button aria-pressed={framing.operator == :director} on.click={framing.hand_to(:director)}>
        "Director"
      </button>
      <button aria-pressed={framing.operator == :wide} on.click={framing.hand_to(:wide)}>
        "Wide"
      </button>
    </div>
    <button class="ghost" on.click={operate(:pause)}>
      <Icon name={if studio.is_paused { icons.play } else { icons.pause }}/>
      if studio.is_paused { "Resume" } else { "Pause" }
    </button>
  </div>
}
