// The plan's name, its headline figures and its warnings, which top every screen and every
// printout.
import browser
import icons { Icon }
import ../rules/budget
import ../rules/requests
import ../rules/species { Year }
import ../state
import ./missed_numbers { MissedNumber }
import ./plan_menu
import ./shelter { ShelterWarning }
import ./words { count, dollars }

live cost = budget.three_year_cost(state.order, state.plan.rates)
live work = Year.all.map(year => budget.work(state.order, year, state.plan.rates))

pub view Summary(prints_figures: Bool) {
  order = state.order

  <header class="summary">
    <div class="about">
      <div class="title">
        <h1>{state.plan.name}</h1>
        <button
          class="ghost icon screen-only"
          aria-label="Rename the plan"
          data-tip="Rename"
          on.click={plan_menu.ask_for_name()}
        >
          <Icon name={icons.pencil}/>
        </button>
      </div>
      <span class="muted" class.screen-only={not prints_figures}>
        "{count(order.spots(), "planting spot", "planting spots")} on "
        "{order.square_metres().with_commas()} m²"
      </span>
      if state.is_example {
        <button class="primary small screen-only" on.click={plan_menu.ask_for_new_plan()}>
          "Start your own plan"
        </button>
      }
    </div>
    <dl class="figures" class.screen-only={not prints_figures}>
      <div class="cost">
        <dt>"Three-year cost"</dt>
        <dd>{dollars(@cost)}</dd>
        <dd>
          if state.plan.rates.adds_gst { "including GST" } else { "excluding GST" }
        </dd>
      </div>
      <div>
        <dt>"Plants to order"</dt>
        <dd>{Year.all.sum(year => order.ordered(year)).with_commas()}</dd>
        <dd>"in {count(Year.all.sum(year => order.trays(year)), "tray", "trays")}"</dd>
      </div>
      <div>
        <dt>"Volunteer hours"</dt>
        <dd>{@work.sum(it => it.hours).with_commas()}</dd>
        <dd>{count(@work.sum(it => it.planting_days), "planting day", "planting days")}</dd>
      </div>
    </dl>
  </header>
}

fn save_unreadable() {
  text = state.unreadable_text() else return state.say_turned_down()
  Files.download(File([text], "Unreadable plan.json"))
}

pub view Warnings() {
  if state.is_unreadable {
    shown = if state.is_example { "the example" } else { "an older one" }
    <div class="alert warning unreadable" role="alert">
      <p>"The plan saved in this browser couldn't be read, so this is {shown}."</p>
      <button class="small screen-only" on.click={save_unreadable()}>"Save it to a file"</button>
    </div>
  }
  for area in state.order.unplanted {
    <p class="alert danger" role="alert">
      "These figures leave out {area.name}, because its mix has no species for {area.ground.name} ground."
    </p>
  }
  for planting in state.order.plantings key planting.area.id {
    for request in requests.missed(planting, state.plan.catalogue) key request.species.id {
      <MissedNumber request={request} area={planting.area} role="alert"/>
    }
    <ShelterWarning planting={planting} role="alert"/>
  }
  for tally in state.counted key (tally.area.id, tally.counting) {
    for row in tally.rows key row.species.id {
      dead = row.overcount() else continue
      <p class="alert warning" role="alert">
        "{tally.area.name} has {dead.with_commas()} {row.species.name} counted dead before year {tally.counting.year.number}, but only {row.planted.with_commas()} planted."
      </p>
    }
  }
}
