// What to unload at each area on a year's planting day.
import icons { Icon }
import extra/data_table
import ../rules/allocation { Allocation }
import ../rules/planting { Planting }
import ../rules/shelter
import ../rules/species { Ground, Species, Year }
import ../rules/supplies
import ../state
import ./marks { GroundIcon, SpeciesName }
import ./tables { number_column, positions, text_column, whole_table }
import ./warnings { DropOffWarnings }
import ./words

var year = Year.first

pub view DropOff() {
  <section class="sheet">
    <header class="sheet-head">
      <hgroup>
        <h2>"Drop-off lists for year {@year.number}"</h2>
        <p class="screen-only">"What to unload where. Each area prints on a page of its own."</p>
      </hgroup>
      <div class="segmented screen-only" role="group" aria-label="Year">
        for year in Year.all {
          <button aria-pressed={year == @year} on.click={@year = year}>"Year {year.number}"</button>
        }
      </div>
      <button class="primary screen-only" on.click={Window.print()}>
        <Icon name={icons.printer}/>"Print the lists"
      </button>
    </header>
    <div class="dockets">
      for planting in state.order.plantings key planting.area.id { <Docket planting={planting}/> }
      <Leftovers/>
    </div>
  </section>
}

view Docket(planting: Planting) {
  (area, rates) = (planting.area, state.plan.rates)
  timing = if shelter.is_short(planting) { "during" } else { "once there's shelter, in" }

  <article id="docket-{area.id}" class="docket">
    <header>
      <GroundIcon ground={area.ground}/>
      <hgroup>
        <h3>{area.name}</h3>
        <p>
          "Year {@year.number} · {area.ground.label} ground · Plant {area.spacing}\u{a0}m apart"
        </p>
      </hgroup>
    </header>
    <DropOffWarnings area_id={area.id}/>
    <dl class="load">
      <div><dt>"Plants"</dt><dd>{planting.plants(@year).with_commas()}</dd></div>
      <div><dt>"Guards"</dt><dd>{supplies.guards(planting, @year).with_commas()}</dd></div>
      <div>
        <dt>"Mulch"</dt><dd>"{supplies.mulch_litres(planting, @year, rates).with_commas()} L"</dd>
      </div>
      <div>
        <dt>"Work"</dt>
        <dd>{words.hours_and_minutes(supplies.planting_minutes(planting, @year, rates))}</dd>
      </div>
    </dl>
    <PlantList planting={planting}/>
    for waiting in shelter.waiting(planting, @year) key waiting.species.id {
      <p class="waiting">
        <Icon name={icons.hourglass}/>
        "Leave {waiting.spots.with_noun("spot")} open for {waiting.species.name}, which goes in {timing} year {waiting.year.number}."
      </p>
    }
  </article>
}

view PlantList(planting: Planting) {
  live due = planting.due(@year)
  live columns = [
    text_column("species", "Species"),
    number_column("plants", "Plants"),
    text_column("trays", "Unload"),
    text_column("purpose", "Kind"),
  ]
  live table = data_table.table(positions(@due.size), row => "{row.at}", @columns, whole_table)

  fn purpose(allocation: Allocation) -> Str {
    if allocation.year != @year { return "Replacements" }
    if supplies.guards_for(allocation, planting.area, @year) > 0 { "New, guarded" } else { "New" }
  }

  <data_table.Table
    table={@table}
    label="Plants for {planting.area.name}"
    empty="Nothing is planted here this year."
  >
    view cell(row, field) {
      allocation = @due.get(row.at) else return
      match field {
        "species" => <SpeciesName species={allocation.species}/>
        "plants" => <b>{allocation.plants(@year).with_commas()}</b>
        "trays" => "{words.trays_and_loose(allocation.plants(@year), allocation.species.tray_size)}"
        else => "{purpose(allocation)}"
      }
    }
  </data_table.Table>
}

view Leftovers() {
  purchases = state.order.purchases

  <article class="docket leftovers">
    <h3>"Left on the trailer"</h3>
    <LeftoverList
      id="spare"
      title="Spare"
      leftovers={purchases.map(it => (copy it.species, it.batch(@year).spare))}
    />
    if state.plan.holds_leftovers {
      <LeftoverList
        id="held"
        title="To pot on for later years"
        leftovers={purchases.map(it => (copy it.species, it.batch(@year).held_over))}
      />
    }
  </article>
}

fn grounds_of(species: Species) -> Text {
  if Ground.all.all(it => species.suits(it)) { return "any" }
  species.grounds.map(it => "{it.name}").join(" or ")
}

// Each species' grounds are named, so that nobody uses up a leftover in the wrong place.
view LeftoverList(id: HtmlName, title: Str, leftovers: List<(Species, Int)>) {
  <div id={id} class="leftover-list">
    <h4>"{title}: {leftovers.sum(it => it.1).with_noun("plant")}"</h4>
    <ul>
      for at, (species, plants) in leftovers if plants > 0 key at {
        <li>
          <b>{plants.with_commas()}</b>
          " {species.name} "
          <small class="muted">"for {grounds_of(species)} ground"</small>
        </li>
      }
    </ul>
  </div>
}
