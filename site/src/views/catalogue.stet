// The species that the nursery offers, with the ground that each suits and its price.
import icons { Icon }
import extra/data_table
import ../rules/species { Ground, Species }
import ../state
import ./field { NumberInput }
import ./marks { SpeciesName }
import ./species_dialog { SpeciesDialog, Subject }
import ./tables { text_column, whole_table }

const columns = [
  data_table.column("name", "Species", also_shows: ["botanical_name"]),
  text_column("suits", "Suits"),
  data_table.column("earliest_year", "Shelter", searchable: false),
  data_table.column("tray_size", "In a tray"),
  data_table.column("price", "$ a plant"),
  data_table.actions_column("Edit"),
]

pub view Catalogue() {
  var query = whole_table
  var subject: Subject? = none
  live table = data_table.table(
    state.plan.catalogue,
    it => "{it.id}",
    columns,
    @query,
    on.query: @query = value,
  )

  <section id="catalogue" class="sheet">
    <header class="sheet-head">
      <hgroup>
        <h2>"Species"</h2>
        <p>
          "These start as typical figures. Check them with your nursery, and plant what's local to you."
        </p>
      </hgroup>
      <data_table.Search table={@table} label="Search species"/>
      <button class="primary screen-only" on.click={@subject = :new}>
        <Icon name={icons.plus}/>"New species"
      </button>
    </header>
    <data_table.Table
      table={@table}
      label="Species in the plan"
      empty="There are no species yet. Add one to begin."
    >
      view cell(species, field) {
        match field {
          "name" => <SpeciesName species={species}/>
          "suits" => <Grounds species={species}/>
          "earliest_year" => if species.needs_shelter() {
            <span class="badge">"Waits for year {species.earliest_year.number}"</span>
          } else {
            <span class="muted">"Not needed"</span>
          }
          "tray_size" => <NumberInput
            class="figure"
            label="Tray size of {species.name}"
            number={species.tray_size}
            on.enter={state.change_species(species.id, it => it.tray_size = value)}
          />
          "price" => <NumberInput
            class="figure"
            label="Price of {species.name}"
            number={species.price}
            on.enter={state.change_species(species.id, it => it.price = value)}
          />
          else => <button
            class="ghost icon screen-only"
            aria-label="Edit {species.name}"
            on.click={@subject = :existing(species)}
          >
            <Icon name={icons.pencil}/>
          </button>
        }
      }
    </data_table.Table>
  </section>
  if @subject is some(subject) {
    <SpeciesDialog subject={subject} on.close={@subject = none}/>
  }
}

view Grounds(species: Species) {
  <div class="grounds">
    for ground in Ground.all {
      <label>
        <input
          type="checkbox"
          aria-label="{species.name} suits {ground.name} ground"
          checked={species.suits(ground)}
          on.change={state.change_species(species.id, it => it.mark(ground, checked))}
        />
        {ground.label}
      </label>
    }
  </div>
}
