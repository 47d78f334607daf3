// Checks that the sheets' plants, money and hours agree with each other. The sums are done afresh
// here, so that a slip in rules/ can't change both.
import ./rules/plan { Plan }
import ./rules/rates { Rates }
import ./rules/species { Counting }
import ./sheet_lookups { counts_in, listed, new_rows, planted_areas, species_called }
import ./sheet_reader { Sheets, YearSheets }

pub fn expect_right_sums(sheets: Sheets, plan: Plan) {
  expect_replacements_and_survival_follow_the_counts(sheets, plan)
  for year in sheets.years {
    expect_csv_and_headings_match_the_order(year)
    expect_loads_match_their_rows(year, plan)
  }

  expect_budget_buys_what_is_ordered_and_dropped_off(sheets)
  expect_budget_pays_for_what_it_buys(sheets, plan.rates)
  expect_hours_match_the_lists(sheets, plan.rates)
  expect_totals_add_up_the_years(sheets, plan)
}

fn expect_replacements_and_survival_follow_the_counts(sheets: Sheets, plan: Plan) {
  var survival = List<Text>()
  for area in plan.areas {
    for counting in Counting.all {
      year = counting.year.number
      var planted = 0, alive = 0
      for count in counts_in(sheets, plan, area, counting) {
        year_before = listed(sheets.years[year - 2], area, count.species, plan).sum(it => it.plants)
        replaced = listed(sheets.years[year - 1], area, count.species, plan)
          .filter(it => it.kind == "Replacements")
          .sum(it => it.plants)
        expect replaced <= count.planted
        if count.dead is some(dead) {
          expect replaced == min(dead, count.planted)
          (planted, alive) = (planted + count.planted, alive + count.planted - replaced)
        } else {
          expect replaced == (year_before * area.loss_percent).ceil_div(100)
        }
      }

      if planted == 0 { continue }
      percent = (200 * alive + planted) / (2 * planted)
      survival.push(
        "{area.name} before year {year}: {alive.with_commas()} of {planted.with_commas()} counted plants alive ({percent}%)."
      )
    }
  }

  expect sheets.survival == survival
}

fn expect_csv_and_headings_match_the_order(year: YearSheets) {
  expect year.csv == year.order and year.own_csv == year.order.filter(it => it.trays > 0)
  expect year.order_totals == [
    year.order.sum(it => it.trays),
    year.order.sum(it => it.ordered),
    year.order.sum(it => it.spare),
    year.order.sum(it => it.cost),
  ]
}

fn expect_loads_match_their_rows(year: YearSheets, plan: Plan) {
  for place, area in planted_areas(plan) {
    docket = year.dockets[place]
    expect docket.plants == docket.rows.sum(it => it.plants)
    expect docket.guards == docket.rows.filter(it => it.kind == "New, guarded").sum(it => it.plants)
    expect docket.litres == if area.has_mulch { docket.plants * plan.rates.mulch_litres } else { 0 }
    for row in docket.rows {
      tray_size = species_called(plan, row.species).tray_size
      expect row.trays * tray_size + row.loose == row.plants and row.loose < tray_size
    }
  }
}

fn expect_budget_buys_what_is_ordered_and_dropped_off(sheets: Sheets) {
  (table, years) = (sheets.quantities, sheets.years)
  new_plants = years.map(year => year.dockets.flat_map(new_rows).sum(it => it.plants))
  expect table.years("Plants for new spots") == new_plants
  expect table.years("Replacements for losses")
    == List.filled_by(3, at => years[at].dockets.sum(it => it.plants) - new_plants[at])
  expect table.years("Spare plants") == years.map(year => year.order.sum(it => it.spare))
  expect table.years("Plants ordered") == years.map(year => year.order.sum(it => it.ordered))
  expect table.years("Guards") == years.map(year => year.dockets.sum(it => it.guards))
  expect table.years("Mulch") == years.map(year => year.dockets.sum(it => it.litres).ceil_div(100))
  held = years.map(year => year.order.sum(it => it.held_over))
  if held.sum() > 0 {
    expect table.years("Held over for a later year") == held
    expect table.years("Less those held from last year") == [0, -held[0], -held[1]]
  } else {
    expect not table.lines.has("Held over for a later year")
  }
}

fn expect_budget_pays_for_what_it_buys(sheets: Sheets, rates: Rates) {
  var three_years = 0
  for at, year in sheets.years {
    plants = year.order.sum(it => it.cost)
    guards = sheets.quantities.years("Guards")[at] * rates.guard_price.units
    mulch =
      (sheets.quantities.years("Mulch")[at] * rates.mulch_price_per_cubic_metre.units + 5) / 10
    delivery = if year.order.any(it => it.trays > 0) { rates.delivery_price.units } else { 0 }
    subtotal = plants + guards + mulch + delivery
    contingency = (subtotal * rates.contingency_percent + 50) / 100
    gst = if rates.adds_gst { ((subtotal + contingency) * 15 + 50) / 100 } else { 0 }
    total = subtotal + contingency + gst
    var lines: List<(Text, Int)> = [
      ("Plants, in whole trays", plants),
      ("Guards and stakes", guards),
      ("Mulch", mulch),
      ("Delivery", delivery),
      ("Subtotal", subtotal),
      ("Contingency at {rates.contingency_percent}%", contingency),
    ]
    if rates.adds_gst { lines.push(("GST at 15%", gst)) }
    lines.push(("Total, {if rates.adds_gst { "including" } else { "excluding" }} GST", total))
    expect sheets.costs.lines.map((label, figures) => (copy label, figures[at])) == lines
    three_years += total
  }

  expect sheets.headline.cost == three_years
}

fn expect_hours_match_the_lists(sheets: Sheets, rates: Rates) {
  var planted = 0, all_hours = 0, all_days = 0
  for at, year in sheets.years {
    planted += year.dockets.flat_map(new_rows).sum(it => it.plants)
    planting = year.dockets.sum(it => it.minutes).ceil_div(60)
    weeding = (planted * rates.weeding_minutes).ceil_div(60)
    days = planting.ceil_div(rates.crew_size * rates.day_hours)
    hours = planting + weeding
    expect sheets.work.lines.map((_, figures) => figures[at])
      == [planting, weeding, hours, days, hours * rates.hour_value.units]
    all_hours += hours
    all_days += days
  }

  expect (sheets.headline.hours, sheets.headline.days) == (all_hours, all_days)
}

fn expect_totals_add_up_the_years(sheets: Sheets, plan: Plan) {
  for table in [sheets.costs, sheets.quantities, sheets.work] {
    for _, figures in table.lines { expect figures[3..] == [figures[..3].sum()] }
  }

  expect sheets.headline.spots == sheets.quantities.years("Plants for new spots").sum()
  expect sheets.headline.square_metres == planted_areas(plan).sum(it => it.square_metres)
  expect sheets.headline.plants == sheets.quantities.years("Plants ordered").sum()
  expect sheets.headline.trays == sheets.years.flat_map(it => it.order).sum(it => it.trays)
}
