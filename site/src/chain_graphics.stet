// The graphics along the bottom of the picture: a running chain's tally, and the card at full time.
import icons { Icon }
import ./brackets
import ./broadcast/chain { kilometers_text }
import ./broadcast/ledger { FullTime }
import ./rules/cast
import ./rules/units { distance_text }
import ./studio

pub view LowerThird() {
  <div class="lower-third">
    if studio.card is some(summary) { <Card key={summary.chain} summary={summary}/> }
    if studio.tallied is some(number) { <Tally number={number}/> }
  </div>
}

view Tally(number: Int) {
  live figures = studio.covered.chains.find(number)?.figures(studio.covered.races)

  <section class="chain-tally" aria-label="Running chain">
    <h2>"Chain {number}"</h2>
    if @figures is some(figures) { <p>{figures.texts().join(" · ")}</p> }
  </section>
}

view Card(summary: FullTime) {
  <section class="full-time" aria-label="Full time">
    <header>
      <h2>"Full time: chain {summary.chain}"</h2>
      <a href="#chain-{summary.chain}" on.click={brackets.open(summary.chain)}>"See the bracket"</a>
      <button class="plain" aria-label="Close the card" on.click={studio.close_card()}>
        <Icon name={icons.x}/>
      </button>
    </header>
    <p class="figures">{summary.figures.texts().join(" · ")}</p>
    if summary.is_whistled { <p class="whistled">"Whistled"</p> }
    <p>
      "Most put-upon: "
      if summary.most_put_upon is some(share) {
        <b>"{cast.name(share.person)}, {distance_text(share.centimeters)}"</b>
      } else {
        "nobody"
      }
    </p>
    if summary.is_best() {
      <p class="verdict">"A new best chain!"</p>
    } else if summary.to_beat > 0 {
      <p class="verdict">"The distance to beat is {kilometers_text(summary.to_beat)}."</p>
    }
  </section>
}
