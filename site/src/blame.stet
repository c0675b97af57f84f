// The panel about whoever is being followed: their latest jogs, and whose fault the newest was.
import icons { Icon }
import ./broadcast/camera { on_stage }
import ./broadcast/diary { Jog }
import ./framing
import ./rules/cast { PersonId }
import ./rules/layout
import ./rules/units { distance_text }
import ./studio

pub view Blame(id: PersonId) {
  live jogs = studio.covered.chains.diary.pages[id]

  // Where the panel lies over the picture, it moves aside as they come near.
  live is_in_the_way = framing.lens.to_screen(on_stage(studio.covered.plaza().people[id].body.at)).x
    > framing.lens.width * 0.62

  <section class="blame" class.aside={@is_in_the_way} aria-label="Whose fault is it?">
    <header>
      <h2>"Following {cast.name(id)}"</h2>
      <button class="plain" aria-label="Stop following" on.click={studio.stop_following()}>
        <Icon name={icons.x}/>
      </button>
    </header>
    if @jogs.first() is some(newest) {
      <ol>
        for jog in @jogs key jog.hold {
          <li>
            <span>
              "{distance_text(jog.run.centimeters)} to the {layout.building_of(jog.run.door).title}"
            </span>
            <span class="muted">{outcome_text(jog)}</span>
          </li>
        }
      </ol>
      <p>
        "Blame "
        for step, holder in newest.origin.holders key step { <b>{cast.name(holder)}</b>", then " }
        <b>"the attendant"</b>"."
      </p>
    } else {
      <p>"They have never jogged, and are innocent."</p>
    }
  </section>
}

fn outcome_text(jog: Jog) -> Str {
  match jog.outcome {
    :under_way => "Still under way"
    :cut_off => "Cut off"
    :got_in => if jog.run.wants_building { "Got in" } else { "Wrong building" }
  }
}
