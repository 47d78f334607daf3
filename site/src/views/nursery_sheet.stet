// The trays to order each year, and what becomes of every plant in them.
import browser
import icons { Icon }
import extra/data_table
import ../rules/species { Year }
import ../rules/trays { Purchase }
import ../state
import ./field { Switch }
import ./marks { SpeciesName, colour_of }
import ./nursery_lines
import ./tables { number_column, positions, text_column, whole_table }
import ./warnings
import ./words { dollars }

// It's none for all the years.
pub var chosen_year: Year? = none

pub view NurserySheet() {
  live for_year = if @chosen_year is some(year) { " for year {year.number}" } else { "" }

  fn download() {
    text = nursery_lines.spreadsheet(state.order, @chosen_year, warnings.csv_notes())
    Files.download(File([text], "{state.plan.name} order{@for_year}.csv"))
  }

  <section class="sheet">
    <header class="sheet-head">
      <hgroup>
        <h2>"Nursery order{@for_year}"</h2>
        <p>"All the areas' plants, pooled into whole trays. Prices exclude GST."</p>
      </hgroup>
      <div class="segmented screen-only" role="group" aria-label="Year">
        <button aria-pressed={@chosen_year is none} on.click={@chosen_year = none}>
          "All years"
        </button>
        for year in Year.all {
          <button aria-pressed={@chosen_year == year} on.click={@chosen_year = year}>
            "Year {year.number}"
          </button>
        }
      </div>
      <button class="screen-only" on.click={download()}>
        <Icon name={icons.download}/>"Download CSV"
      </button>
      <button class="primary screen-only" on.click={Window.print()}>
        <Icon name={icons.printer}/>"Print the order"
      </button>
    </header>
    <LeftoversSwitch/>
    if @chosen_year is some(year) {
      <WholeYear year={year} class="screen-only"/>
      <YearOrder
        id="nursery-copy"
        class="print-only"
        year={year}
        purchases={nursery_lines.bought_in(state.order, year)}
        empty="Nothing to order for year {year.number}."
      />
    } else {
      for year in Year.all { <WholeYear year={year}/> }
    }
  </section>
}

view LeftoversSwitch() {
  verb = if state.plan.holds_leftovers { "saves" } else { "would save" }

  <div class="leftovers screen-only">
    <Switch
      label="Hold leftovers for later years"
      hint="Potting them on to use as replacements {verb} {dollars(state.plan.saving_from_leftovers())}. Someone has to keep them alive."
      is_on={state.plan.holds_leftovers}
      on.flip={state.change(plan => plan.holds_leftovers = value)}
    />
  </div>
}

view WholeYear(year: Year, ...section) {
  <YearOrder
    id="order-{year.number}"
    year={year}
    purchases={nursery_lines.purchases_in(state.order, year)}
    empty="There's nothing to order this year."
    ...
  />
}

// Its totals are of just the rows that it's given.
view YearOrder(year: Year, purchases: List<Purchase>, empty: Str, ...section) {
  live columns = [
    text_column("species", "Species"),
    number_column("trays", "Trays", cell_class: "card-top"),
    number_column("ordered", "Ordered"),
    number_column("in_hand", "From last year", hidden: not state.plan.holds_leftovers),
    number_column("assigned", "Assigned"),
    number_column("held_over", "Held over", hidden: not state.plan.holds_leftovers),
    number_column("spare", "Spare"),
    text_column("last_tray", "Last tray", cell_class: "wide-only"),
    number_column("price", "Each", cell_class: "wide-only"),
    number_column("cost", "Cost", cell_class: "card-top"),
  ]
  live table = data_table.table(positions(purchases.size), row => "{row.at}", @columns, whole_table)

  <section class="year" ...>
    <header>
      <h3>"Year {year.number}"</h3>
      <p>
        "{purchases.sum(it => it.batch(year).trays).with_noun("tray")} · "
        "{purchases.sum(it => it.batch(year).ordered).with_noun("plant")} · "
        "{purchases.sum(it => it.batch(year).spare).with_commas()} spare · "
        <b>{dollars(purchases.sum(it => it.cost(year)))}</b>
      </p>
    </header>
    <data_table.Table table={@table} label="Order for year {year.number}" empty={empty}>
      view cell(row, field) {
        if purchases.get(row.at) is some(purchase) {
          <Cell purchase={purchase} year={year} field={field}/>
        }
      }
    </data_table.Table>
    if state.order.trays(year) > 0 { <TrayKey/> }
  </section>
}

// Each year has its own, since it may be printed on a page by itself.
view TrayKey() {
  <p class="key wide-only">
    <b>"Last tray: "</b>
    <span><i></i>"solid is assigned"</span>
    if state.plan.holds_leftovers { ", " <span><i class="held"></i>"pale is held over"</span> }
    ", "
    <span><i class="spare"></i>"hollow is spare"</span>
  </p>
}

view Cell(purchase: Purchase, year: Year, field: Str) {
  batch = purchase.batch(year)

  match field {
    "species" => <SpeciesName species={purchase.species}/>
    "trays" => <span><b>{batch.trays.with_commas()}</b>" × {batch.tray_size}"</span>
    "ordered" => "{batch.ordered.with_commas()}"
    "in_hand" => "{batch.in_hand.with_commas()}"
    "assigned" => "{batch.assigned.with_commas()}"
    "held_over" => "{batch.held_over.with_commas()}"
    "spare" => "{batch.spare.with_commas()}"
    "last_tray" => if batch.trays > 0 { <LastTray purchase={purchase} year={year}/> }
    "price" => "{dollars(purchase.species.price)}"
    else => "{dollars(purchase.cost(year))}"
  }
}

// Only the last tray can have leftovers. Its cells are solid if they're assigned, pale if they're
// held over, and hollow if they're spare.
view LastTray(purchase: Purchase, year: Year) {
  batch = purchase.batch(year)
  first_spare = batch.tray_size - batch.spare
  first_held = first_spare - batch.held_over
  rows = if batch.tray_size <= 72 { 4 } else { 8 }

  <svg
    class="tray"
    viewBox="0 0 {batch.tray_size.ceil_div(rows) * 10} {rows * 10}"
    fill={colour_of(purchase.species)}
    aria-hidden="true"
  >
    for cell in 0..batch.tray_size {
      <circle
        cx={cell / rows * 10 + 5}
        cy={cell % rows * 10 + 5}
        r="4"
        class.held={first_held <= cell < first_spare}
        class.spare={cell >= first_spare}
      />
    }
  </svg>
}
