// The buttons under the picture, and the keys that do the same things.
import icons { Icon }
import widgets/shortcuts { Command }
import ./framing
import ./studio

pub type Control = next_move | cancel | pause

pub live commands = [
  Command {
    id: Control.next_move,
    label: "Open a door, and then pick the farthest stranger",
    keys: "d",
  },
  Command { id: Control.cancel, label: "Dismiss the waiting attendant", keys: "escape" },
  Command { id: Control.pause, label: "Pause or resume", keys: "k" },
]

pub fn operate(control: Control) {
  match control {
    :next_move => if studio.is_choosing { studio.pick_farthest() } else { studio.open_any_door() }
    :cancel => studio.dismiss()
    :pause => studio.toggle_pause()
  }
}

pub view Controls() {
  <div class="controls">
    <button class="primary" on.click={operate(:next_move)}>
      if studio.is_choosing {
        <Icon name={icons.eye}/>
        "Pick the farthest stranger"
      } else {
        <Icon name={icons.door_open}/>
        "Open a door"
      }
    </button>
    if studio.is_choosing {
      <button class="ghost" on.click={studio.dismiss()}>"Never mind"</button>
    }
    <span class="gap"></span>
    <div class="segmented" role="group" aria-label="Camera">
      <button aria-pressed={framing.operator == :director} on.click={framing.hand_to(:director)}>
        "Director"
      </button>
      <button aria-pressed={framing.operator == :wide} on.click={framing.hand_to(:wide)}>
        "Wide"
      </button>
    </div>
    <button class="ghost" on.click={operate(:pause)}>
      <Icon name={if studio.is_paused { icons.play } else { icons.pause }}/>
      if studio.is_paused { "Resume" } else { "Pause" }
    </button>
  </div>
}
