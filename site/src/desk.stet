// The sports desk under the picture: the records, the results and the laws.
import icons { Icon }
import extra/data_table
import widgets/shortcuts
import ./broadcast/race { Result }
import ./broadcast/records { Category }
import ./broadcast/results
import ./controls
import ./rules/round { last_round, qualifying_distance, round_name }
import ./rules/units { distance_text, time_text }
import ./studio

pub fn watch(filed: Result) {
  studio.show(filed)
  Window.scroll_to("top")
}

fn watch_race(number: Int) {
  watch(studio.covered.results.first_where(filed => filed.race.number == number) else return)
}

pub view Records() {
  <section id="records">
    <h2>"Today's records"</h2>
    <p class="muted">"A reload clears the records and results."</p>
    <ul class="records">
      for category in Category.all { <Record category={category}/> }
    </ul>
  </section>
}

view Record(category: Category) {
  live race = studio.covered.records.best.get(category)?.race

  <li>
    <h3>{category.title}</h3>
    if @race is some(race) {
      <strong>{category.figure(race)}</strong>
      <span>"{category.mark(race).name}, hold {race.number}"</span>
      <button
        class="small"
        aria-label="Watch: {category.title}"
        on.click={watch(studio.covered.records.best.get(category) else return)}
      >
        <Icon name={icons.play}/>
        "Watch"
      </button>
    } else {
      <span>"Still to be set"</span>
    }
  </li>
}

pub view Results() {
  live rows = studio.covered.results.map(filed => results.row_for(filed.race))
  live columns = [
    data_table.column("number", "Hold"),
    data_table.column("runner", "Runner"),
    data_table.column("round", "Round"),
    data_table.column("venue", "Door"),
    data_table.column("holder", "Holder"),
    data_table.column("centimeters", "Distance"),
    data_table.column("ticks", "Held for"),
    data_table.column("pack", "Pack"),
    data_table.column("outcome", "Outcome", cell_class: "wrap"),
    data_table.column("tape", "Tape", has_data: false),
  ]
  live table = data_table.table(@rows, row => "{row.number}", @columns, default_sort: "-number")

  <section id="results">
    <h2>"Results"</h2>
    if @rows.is_empty() {
      <p class="muted">
        "Nobody has been inconvenienced yet. Each hold is listed here when it ends."
      </p>
    } else {
      <data_table.Table table={@table} label="Results">
        view cell(row, field) {
          match field {
            "centimeters" => "{distance_text(row.centimeters)}"
            "ticks" => "{time_text(row.ticks)}"
            "tape" => <button
              class="small"
              aria-label="Watch hold {row.number}"
              on.click={watch_race(row.number)}
            >
              "Watch"
            </button>
            else => "{@table.cell_text(row, field)}"
          }
        }
      </data_table.Table>
      <data_table.Footer table={@table}/>
    }
  </section>
}

pub view Handbook() {
  <div class="handbook">
    <section>
      <h2>"The laws of the game"</h2>
      <ol>
        <li>
          "Nobody jogs without seeing a held door. Anyone near the line of sight may take it personally."
        </li>
        <li>
          "No holder may let go until their runner is in, or something breaks the eye contact."
        </li>
        <li>
          "Each finisher owes another door to somebody farther off than they were themselves."
        </li>
        <li>"The whistle lets off everyone who owes a door. It doesn't stop a jog."</li>
        <li>"Embarrassment is measured in winces. There is no upper limit."</li>
      </ol>
    </section>
    <section>
      <h2>"Distances to beat"</h2>
      <dl class="rounds">
        for number in 0..=last_round {
          <dt>{round_name(number)}</dt>
          <dd>{distance_text(qualifying_distance(number))}</dd>
        }
      </dl>
      <p class="muted">"The plaza isn't long enough for the last, so peace always returns."</p>
    </section>
    <section>
      <h2>"From your armchair"</h2>
      <shortcuts.Sheet commands={controls.commands}/>
      <p class="muted">
        "Click a person to follow them, when no attendant is waiting. "
        "Pinch the picture, or scroll with Ctrl held, to zoom in. Drag it to look around."
      </p>
    </section>
  </div>
}
