// The site's areas, and the one that's open for editing.
import icons { Icon }
import ../rules/area { Area }
import ../rules/species { Ground }
import ../rules/starters
import ../state
import ./area_form { AreaForm }
import ./bank { Bank }
import ./marks { GroundIcon, MixBar }
import ./mix { Mix }

var chosen_id: Int? = none

// If the chosen area has been removed, the first one takes its place.
live open_area =
  state.plan.areas.first_where(it => it.id == @chosen_id) else state.plan.areas.first()

fn add(area: Area) {
  if not state.change(plan => { plan.add_area(area) }) { return }
  @chosen_id = state.plan.areas.last()?.id
  Window.focus("area-name")
}

fn remove(area: Area) {
  state.remove("Removed {area.name}.", plan => plan.remove_area(area.id))
}

pub view Site() {
  <Bank open_id={@open_area?.id} on.choose={@chosen_id = value}/>
  <div class="site">
    <div class="areas">
      for area in state.plan.areas { <AreaCard area={area}/> }
      <div class="adders screen-only" role="group" aria-label="Add an area">
        <span>"Add an area"</span>
        for ground in Ground.all {
          <button
            aria-label="Add {ground.name} area"
            on.click={add(starters.new_area(ground, state.plan))}
          >
            <Icon name={icons.plus}/>{ground.label}
          </button>
        }
      </div>
    </div>
    if @open_area is some(area) {
      <AreaSheet key={area.id} area={area}/>
    } else {
      <div class="sheet empty">
        <h2>"Start with an area"</h2>
        <p>
          "Walk the site, and split it wherever the ground changes. Add each piece as a wet, dry or exposed area, and it comes with a mix of species to start from."
        </p>
      </div>
    }
  </div>
}

view AreaCard(area: Area) {
  <button
    class="plain area"
    aria-label="Edit {area.name}"
    aria-pressed={@open_area?.id == area.id}
    on.click={@chosen_id = area.id}
  >
    <GroundIcon ground={area.ground}/>
    <b>{area.name}</b>
    <small>
      "{area.ground.label} · {area.square_metres.with_commas()} m² · {area.spots().with_noun("spot")}"
    </small>
    <span class="shares">
      if state.order.planting_of(area.id) is some(planting) {
        <MixBar planting={planting}/>
      } else {
        <span class="badge danger">"Needs a species"</span>
      }
    </span>
  </button>
}

view AreaSheet(area: Area) {
  <section class="sheet">
    <header class="sheet-head">
      <h2>{area.name}</h2>
      <button
        class="ghost screen-only"
        on.click={add(Area { ..area.without_counts(), name: "{area.name} (copy)" })}
      >
        <Icon name={icons.copy_plus}/>"Duplicate"
      </button>
      <button class="ghost screen-only" on.click={remove(area)}>
        <Icon name={icons.trash_2}/>"Remove area"
      </button>
    </header>
    <AreaForm area={area}/>
    <Mix area={area}/>
  </section>
}
