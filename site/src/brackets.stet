// The list of chains on the desk, each of which opens into a tournament bracket.
import icons { Icon }
import ./broadcast/results { ResultRow }
import ./desk
import ./rules/round { Round, last_round, round_name }
import ./studio

// The chains whose brackets are open.
var opened = Set<Int>()

pub fn open(number: Int) { @opened.add(number) }

fn toggle(number: Int) {
  if @opened.has(number) { @opened.swap_remove(number) } else { open(number) }
}

fn watch(chain_number: Int, hold: Int) {
  chain = studio.covered.chains.find(chain_number) else return
  desk.watch(chain.results.first_where(filed => filed.race.number == hold) else return)
}

pub view Chains() {
  live numbers = studio.covered.chains.listed()

  <section id="chains">
    <h2>"Chains"</h2>
    if @numbers.is_empty() {
      <p class="muted">"Nobody is to blame yet. Each hold that you start begins a chain."</p>
    } else {
      <p class="muted">
        "Every running chain, the latest five to finish and the best. "
        "A whistled one stays at least until your next hold. A reload clears them."
      </p>
    }
    for number in @numbers { <Listing number={number}/> }
  </section>
}

view Listing(number: Int) {
  live figures = studio.covered.chains.find(number)?.figures(studio.covered.races)
  live is_running = studio.covered.chains.is_running(number)
  live is_whistled = studio.covered.chains.has_had_whistle(number)
  live is_best = studio.covered.chains.archive.best()?.number == number
  live is_open = @opened.has(number)

  <article id="chain-{number}" class="chain">
    <button class="plain" aria-expanded={@is_open} on.click={toggle(number)}>
      <Icon name={if @is_open { icons.chevron_down } else { icons.chevron_right }}/>
      <b>"Chain {number}"</b>
      <span class="state" class.running={@is_running}>
        {if @is_running { "Running" } else { "Full time" }}
      </span>
      if @is_whistled { <span class="state whistled">"Whistled"</span> }
      if @is_best { <span class="state best">"Best"</span> }
      if @figures is some(figures) { <span class="figures">{figures.texts().join(" · ")}</span> }
    </button>
    if @is_open { <Bracket number={number}/> }
  </article>
}

// One hold, as much of it as a bracket shows.
data Heat { row: ResultRow, round: Round, cause: Int?, has_ended: Bool }

fn heats_of(number: Int) -> List<Heat> {
  chain = studio.covered.chains.find(number) else return []
  chain.races(studio.covered.races).map(race => Heat {
    row: results.row_for(race),
    round: race.hold.offer.round,
    cause: race.origin.cause,
    has_ended: race.ending is not none,
  })
}

view Bracket(number: Int) {
  live heats = heats_of(number)

  <div class="bracket">
    // Nobody is ever caught in the last round.
    <ol class="stages">
      for round in 0..last_round {
        name = round_name(round).lower_ascii()
        <li class="round-{round}">
          {@heats.count(heat => heat.round == round).with_noun(name, "{name}s")}
        </li>
      }
    </ol>
    <Branches chain={number} heats={@heats} cause={none}/>
  </div>
}

// The holds that come from one cause, each with those that come from it in turn.
view Branches(chain: Int, heats: List<Heat>, cause: Int?) {
  <ol class="branches">
    for heat in heats.filter(it => it.cause == cause) key heat.row.number {
      <li>
        <Fixture chain={chain} heat={heat}/>
        if heats.any(it => it.cause == heat.row.number) {
          <Branches chain={chain} heats={heats} cause={heat.row.number}/>
        }
      </li>
    }
  </ol>
}

view Fixture(chain: Int, heat: Heat) {
  row = heat.row

  <div id="hold-{row.number}" class="heat round-{heat.round}">
    <h3>
      "Hold {row.number}"
      <small>
        {if heat.cause is some(cause) { "{row.round}, from {cause}" } else { row.round }}
      </small>
    </h3>
    <p><b>{row.holder}</b>" for "<b>{row.runner}</b></p>
    <p class="muted">{row.outcome}</p>
    <p class="muted pack">"Pack of {row.pack}"</p>
    if heat.has_ended {
      <button
        class="small"
        aria-label="Watch hold {row.number} of chain {chain}"
        on.click={watch(chain, row.number)}
      >
        "Watch"
      </button>
    }
  </div>
}
