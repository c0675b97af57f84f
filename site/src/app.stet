import widgets/shortcuts
import ./blame { Blame }
import ./brackets { Chains }
import ./chain_graphics { LowerThird }
import ./controls { Controls }
import ./desk { Handbook, Records, Results }
import ./moves
import ./scoreboard { Caption, Leaderboard, Monitor, Scorebug }
import ./screen { Picture }
import ./studio

view Page() {
  var listener = shortcuts.Listener()

  fn press_key(event: KeyEvent) {
    control = @listener.press(event, controls.commands) else return
    if not event.repeat { controls.operate(control) }
  }

  <main class="dark" on.keydown={press_key(event)}>
    <header id="top" class="masthead">
      <h1>"The Long " <em>"Door Hold"</em></h1>
      <p class="tagline">"World Series of Obligation, from Courtesy Plaza"</p>
      <a href="#records">"Records and results"</a>
      <p class="census">{studio.census}</p>
      <p class="on-air" class.off={studio.is_paused or studio.is_replaying}>
        {if studio.is_paused { "Paused" } else if studio.is_replaying { "Replay" } else { "Live" }}
      </p>
    </header>
    <div class="stage">
      <Picture/>
      <p class="prompt" class.silent={moves.prompt == ""} role="status">{moves.prompt}</p>
      <LowerThird/>
      <div class="corner left">
        if studio.race_on_air is some(race) { <Scorebug race={race}/> }
        if studio.close_up is some(id) and not studio.is_replaying { <Monitor id={id}/> }
      </div>
      <div class="corner right">
        if studio.race_on_air is some(race) { <Leaderboard race={race}/> }
      </div>
    </div>
    <Caption line={studio.caption}/>
    <Controls/>
    if studio.followed is some(id) and not studio.is_replaying { <Blame id={id}/> }
    <div class="desk">
      <Chains/>
      <Records/>
      <Results/>
      <Handbook/>
    </div>
  </main>
}
