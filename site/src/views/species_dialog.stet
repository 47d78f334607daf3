// The form for adding a species, or changing all that's known about one.
import unicode
import widgets/dialog
import ../rules/names { name_key }
import ../rules/species { Form, Ground, Price, Species, TraySize, Year }
import ../state
import ./entry { read_number }

pub type Subject = new | existing(Species)

table shelter_label(year: Year) -> Str {
  :first  => "Not needed"
  :second => "Wait for year 2"
  :third  => "Wait for year 3"
}

// Two species of one name couldn't be told apart on a drop-off list.
fn problem_with(draft: Species, others: [Species]) -> Text? {
  if draft.name.is_empty() { return "Give the species a name." }
  key = name_key(draft.name)
  if others.any(it => name_key(it.name) == key) {
    return "There's already a species called {draft.name}."
  }

  if draft.grounds.is_empty() { return "Tick at least one kind of ground." }
  none
}

pub view SpeciesDialog(subject: Subject, on.close) {
  var draft = if subject is :existing(species) { species } else { Species { id: 0, name: "" } }

  // These stay as they're typed, and are read at Save in the same way as the table's.
  var typed_tray_size = "{@draft.tray_size}"
  var typed_price = "{@draft.price}"
  var problem: Text? = none
  live title = if subject is :new { "New species" } else { "Edit species" }

  // Another tab may have changed the species, or given its id to a new one.
  live is_stale = subject is :existing(opened) and not state.plan.catalogue.has(opened)

  fn save() {
    if @is_stale { return }
    tray_size = read_number<TraySize>(@typed_tray_size, "The tray size") catch refused {
      @problem = refused.message
      return
    }

    price = read_number<Price>(@typed_price, "The price") catch refused {
      @problem = refused.message
      return
    }

    species = Species { ..@draft, name: unicode.trim(@draft.name), tray_size, price }
    others = state.plan.catalogue.filter(it => subject != :existing(it))
    @problem = problem_with(species, others)
    if @problem is not none { return }
    is_saved = match subject {
      :new => state.change(plan => { plan.add_species(species) })
      :existing(opened) => state.change_species(opened.id, it => it = copy species)
    }

    if is_saved { on.close() }
  }

  fn remove(species: Species) {
    if @is_stale { return }
    notice = "Removed {species.name} from the plan."
    if state.remove(notice, plan => plan.remove_species(species.id)) { on.close() }
  }

  <dialog.AlertDialog aria-label={@title} on.close={on.close()}>
    <form on.submit={save()}>
      <h2>{@title}</h2>
      <div class="fields">
        <label>"Name" <input value={edit @draft.name}/></label>
        <label>"Botanical name" <input value={edit @draft.botanical_name}/></label>
        <label>
          "Shape"
          <select aria-label="Shape" value={edit @draft.form}>
            for form in Form.all { <option value={form.name}>{form.label}</option> }
          </select>
        </label>
        <label>
          "Shelter"
          <select aria-label="Shelter" value={edit @draft.earliest_year}>
            for year in Year.all { <option value={year.name}>{shelter_label(year)}</option> }
          </select>
        </label>
        <label>
          "Plants in a tray"
          <input inputmode="numeric" value={edit @typed_tray_size} aria-label="Plants in a tray"/>
          <small>"From 1 to 500"</small>
        </label>
        <label>
          "Price of a plant"
          <input inputmode="decimal" value={edit @typed_price} aria-label="Price of a plant"/>
          <small>"Without GST, as in 3.50"</small>
        </label>
      </div>
      <fieldset>
        <legend>"Ground that it suits"</legend>
        <div class="row" style.column-gap="1.25rem">
          for ground in Ground.all {
            <label>
              <input
                type="checkbox"
                checked={@draft.suits(ground)}
                on.change={@draft.mark(ground, checked)}
              />
              {ground.label}
            </label>
          }
        </div>
      </fieldset>
      <label>
        <input type="checkbox" role="switch" checked={edit @draft.needs_guard}/>
        "It gets browsed, so it needs a guard"
      </label>
      if @is_stale {
        <p class="alert danger" role="alert">
          "This species has changed since the form was opened. Cancel, and open it again."
        </p>
      } else if @problem is some(problem) {
        <p class="alert danger" role="alert">{problem}</p>
      }
      <footer>
        if subject is :existing(species) {
          <button type="button" class="ghost danger" on.click={remove(species)}>
            "Remove species"
          </button>
        }
        <button type="button" on.click={on.close()}>"Cancel"</button>
        <button class="primary">"Save"</button>
      </footer>
    </form>
  </dialog.AlertDialog>
}
