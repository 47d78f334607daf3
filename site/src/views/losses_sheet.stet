// Where the dead are counted. On paper, it's a tally sheet for each area.
import icons { Icon }
import extra/data_table
import ../rules/area { Area, Dead }
import ../rules/species { Counting, Species }
import ../rules/tally { Tally }
import ../state
import ./entry { read_count }
import ./field { EntryInput }
import ./marks { GroundIcon, SpeciesName }
import ./tables { number_column, positions, text_column, whole_table }

const columns = [
  text_column("species", "Species"),
  number_column("planted", "Spots planted"),
  number_column("expected", "Expected losses"),
  number_column("dead", "Number dead"),
]

var counting = Counting.before_second

fn record(area: Area, species: Species, counting: Counting, dead: Dead?) {
  state.change_area(area.id, it => it.set_dead(species.id, counting, dead))
}

pub view LossesSheet() {
  <section class="sheet">
    <header class="sheet-head">
      <hgroup>
        <h2>"Losses before year {@counting.year.number}"</h2>
        <p>
          "A count takes the place of the expected losses. Leave it blank if you haven't counted, and put 0 if none died."
        </p>
      </hgroup>
      <div class="segmented screen-only" role="group" aria-label="Counting">
        for counting in Counting.all {
          <button aria-pressed={counting == @counting} on.click={@counting = counting}>
            "Before year {counting.year.number}"
          </button>
        }
      </div>
      <button class="primary screen-only" on.click={Window.print()}>
        <Icon name={icons.printer}/>"Print the tally sheets"
      </button>
    </header>
    if state.plan.areas.is_empty() {
      <p class="muted">"There's nothing to count yet. Add an area under Site."</p>
    }
    <div class="tallies">
      for area in state.plan.areas {
        <AreaTally key={@counting} area={area} counting={@counting}/>
      }
    </div>
  </section>
}

view AreaTally(area: Area, counting: Counting) {
  live rows = Tally(state.order, area, counting).rows

  // Clearing a count can take its row away, so the rows go by species, and each keeps its field.
  live table = data_table.table(
    positions(@rows.size),
    row => "{@rows[row.at].species.id}",
    columns,
    whole_table,
  )

  <article id="tally-{area.id}" class="area-tally">
    <header>
      <GroundIcon ground={area.ground}/>
      <hgroup>
        <h3>{area.name}</h3>
        <p>"Before year {counting.year.number} · {area.ground.label} ground"</p>
      </hgroup>
    </header>
    <data_table.Table
      table={@table}
      label="Losses in {area.name}"
      empty="Nothing is planted here before year {counting.year.number}."
    >
      view cell(row, field) {
        loss = @rows.get(row.at) else return
        match field {
          "species" => <SpeciesName species={loss.species}/>
          "planted" => "{loss.planted.with_commas()}"
          "expected" => "{loss.expected.with_commas()}"
          else => <EntryInput
            class="dead"
            aria-label="Dead {loss.species.name} in {area.name}"
            inputmode="numeric"
            shown={loss.counted.map(it => "{it}") else ""}
            parse={typed => read_count(typed, loss.planted, loss.species.name, area.name)}
            on.enter={record(area, loss.species, counting, value)}
          />
        }
      }
    </data_table.Table>
  </article>
}
