// The three-year cost, as it goes to the funder.
import icons { Icon }
import extra/data_table
import ../rules/budget
import ../rules/requests
import ../state
import ./budget_lines { Line }

pub view BudgetSheet() {
  (order, rates) = (state.order, state.plan.rates)

  <section class="sheet">
    <header class="sheet-head">
      <hgroup>
        <h2>"Three-year budget"</h2>
        <p>"In New Zealand dollars. Volunteers' time is given, and isn't part of the cost."</p>
      </hgroup>
      <button class="primary screen-only" on.click={Window.print()}>
        <Icon name={icons.printer}/>"Print the budget"
      </button>
    </header>
    <Lines id="costs" title="Cost" lines={budget_lines.cost_lines(order, rates)}/>
    <Lines id="quantities" title="What it buys" lines={budget_lines.quantity_lines(order, rates)}/>
    <Lines id="work" title="What volunteers give" lines={budget_lines.work_lines(order, rates)}/>
    if not state.counted.is_empty() { <Counts/> }
    <Assumptions/>
  </section>
}

view Lines(id: HtmlName, title: Str, lines: List<Line>) {
  live columns = [
    data_table.column("label", title, sortable: false),
    data_table.column("first", "Year 1", sortable: false, numeric: true),
    data_table.column("second", "Year 2", sortable: false, numeric: true),
    data_table.column("third", "Year 3", sortable: false, numeric: true),
    data_table.column("total", "Total", sortable: false, numeric: true, cell_class: "card-top"),
  ]
  live table = data_table.table(lines, line => line.label, @columns)

  <div id={id} class="lines">
    <h3 class="narrow-only screen-only">{title}</h3>
    <data_table.Table table={@table} label={title}>
      view cell(line, field) {
        <span class.sum={line.weight == :sum} class.grand-total={line.weight == :grand_total}>
          {@table.cell_text(line, field)}
        </span>
      }
    </data_table.Table>
  </div>
}

view Counts() {
  cost = budget.three_year_cost(state.order, state.plan.rates)

  <section class="counts">
    <h3>"What the counts show"</h3>
    <p>{budget_lines.effect_of_counts(cost, state.plan.cost_without_counts())}</p>
    <ul>
      for at, line in state.counted.filter_map(budget_lines.survival_line) key at {
        <li>{line}</li>
      }
    </ul>
  </section>
}

view Assumptions() {
  <section class="assumptions">
    <h3>"What this assumes"</h3>
    <ul>
      for planting in state.order.plantings key planting.area.id {
        area = planting.area
        met = requests.met(planting, state.plan.catalogue)
        <li>
          <b>{area.name}</b>
          ": {area.square_metres.with_commas()} m² of {area.ground.name} ground, planted "
          "{area.spacing} m apart, where {area.loss_percent}% of each year's plants are lost."
          if budget_lines.exact_numbers(met) is some(sentence) { " {sentence}" }
        </li>
      }
      if not state.counted.is_empty() {
        <li>"Where the dead have been counted, the count takes the place of that percentage."</li>
      }
      <li>
        "Losses are replaced the next winter, in the same guards. Those after year 3 aren't costed."
      </li>
      if state.plan.holds_leftovers {
        <li>"Leftovers that a later year needs are potted on, and all of them survive."</li>
      }
    </ul>
  </section>
}
