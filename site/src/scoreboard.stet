// The graphics around the edges of the picture.
import ./broadcast/director
import ./broadcast/race { Race }
import ./broadcast/script { Line }
import ./rules/cast { PersonId }
import ./rules/round { round_name }
import ./rules/run { Run }
import ./rules/units { distance_text, tenths_text, time_text }
import ./screen { CloseUp }
import ./studio

pub view Scorebug(race: Race) {
  <section class="scorebug" aria-label="Featured race">
    <h2>{round_name(race.hold.offer.round)}</h2>
    <p class="clock">{time_text(race.ticks_held())}</p>
    <p class="course">"{race.venue()} · {distance_text(race.hold.run.centimeters)}"</p>
  </section>
}

pub view Monitor(id: PersonId) {
  live is_hiding = director.is_hiding(studio.covered.plaza(), id)
  live is_away = studio.covered.plaza().people[id].errand.is_away(studio.covered.plaza().now)

  <figure class="monitor">
    <CloseUp/>
    <figcaption>
      <b>{cast.name(id)}</b>
      <span>
        {
          if @is_away {
            "Out of sight"
          } else if @is_hiding {
            "Wrong building"
          } else {
            cast.gait(id).title
          }
        }
      </span>
    </figcaption>
  </figure>
}

pub view Leaderboard(race: Race) {
  <section class="leaderboard" aria-label="Embarrassment readings">
    <header>
      <h2>"Embarrassment"</h2>
      <span class="tally">"{race.finishers().size} of {race.lanes.size} in"</span>
    </header>
    <ol>
      for (number, lane) in race.leaderboard() key number {
        <Reading race={race} number={number} lane={lane}/>
      }
    </ol>
  </section>
}

view Reading(race: Race, number: Int, lane: Run) {
  tenths = lane.embarrassment(race.clock)

  <li class.intended={lane.is_intended}>
    <span class="lane">"{number}"</span>
    <span class="name">{cast.name(lane.runner)}</span>
    <span class="to-go">
      if race.is_in(lane) {
        "In"
      } else if race.ending is none {
        {distance_text(lane.centimeters_left(race.clock))}
      } else {
        "Let off"
      }
    </span>
    <span class="winces">{tenths_text(tenths)}</span>
    <span class="gauge" style.width="{min(tenths, 100)}%"></span>
  </li>
}

pub view Caption(line: Line) {
  <section class="caption" aria-label="Commentary">
    <b class="speaker-{line.speaker.name}">{line.speaker.title}</b>
    <p>{line.text}</p>
  </section>
}
