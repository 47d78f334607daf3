// The plan's name and its headline figures, which top every screen and every printout.
import icons { Icon }
import ../rules/budget
import ../rules/species { Year }
import ../state
import ./plan_menu
import ./words { dollars }

live cost = budget.three_year_cost(state.order, state.plan.rates)
live work = Year.all.map(year => budget.work(state.order, year, state.plan.rates))

pub view Summary(prints_figures: Bool) {
  order = state.order

  <header class="summary">
    <div class="about">
      <div class="title">
        <h1>{state.plan.name}</h1>
        <button
          class="ghost icon screen-only"
          aria-label="Rename the plan"
          data-tip="Rename"
          on.click={plan_menu.ask_for_name()}
        >
          <Icon name={icons.pencil}/>
        </button>
      </div>
      <span class="muted" class.screen-only={not prints_figures}>
        "{order.spots().with_noun("planting spot")} on "
        "{order.square_metres().with_commas()} m²"
      </span>
      if state.is_example {
        <button class="primary small screen-only" on.click={plan_menu.ask_for_new_plan()}>
          "Start your own plan"
        </button>
      }
    </div>
    <dl class="figures" class.screen-only={not prints_figures}>
      <div class="cost">
        <dt>"Three-year cost"</dt>
        <dd>{dollars(@cost)}</dd>
        <dd>
          if state.plan.rates.adds_gst { "including GST" } else { "excluding GST" }
        </dd>
      </div>
      <div>
        <dt>"Plants to order"</dt>
        <dd>{Year.all.sum(year => order.ordered(year)).with_commas()}</dd>
        <dd>"in {Year.all.sum(year => order.trays(year)).with_noun("tray")}"</dd>
      </div>
      <div>
        <dt>"Volunteer hours"</dt>
        <dd>{@work.sum(it => it.hours).with_commas()}</dd>
        <dd>{@work.sum(it => it.planting_days).with_noun("planting day")}</dd>
      </div>
    </dl>
  </header>
}
