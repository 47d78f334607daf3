// Holds what's printed to the brief's three rules, and the sheets to each other. The checks go by
// what was entered and what the page shows, and call none of the arithmetic in rules/.
import test_tabs { BrowserTab }
import ./page_helpers { open_plan, read_mix }
import ./rules/area { Area }
import ./rules/fixtures
import ./rules/plan { Plan }
import ./rules/random_plans {
  counted_plan, counted_seeds, exact_plan, exact_seeds, fixed_seeds, random_plan,
}
import ./rules/rates { Rates }
import ./rules/species { Counting, Species }
import ./rules/starters
import ./sheet_reader { Docket, DocketRow, OpenSpots, OrderRow, Sheets, YearSheets, read_sheets }

with test_tabs

// A table gives a species' name and then its botanical name.
fn species_called(plan: Plan, shown: Str) -> Species {
  plan.catalogue.first_where(it => "{it.name} {it.botanical_name}".trim() == shown)
    else panic("the sheets name only the plan's species")
}

// The exact number that's been entered for a species in the mix, or else 0.
fn asked_for(species: Species, area: Area) -> Int {
  if area.mix.has(species.id) { area.exact?.get(species.id).map(it => Int(it)) else 0 } else { 0 }
}

fn is_plantable(area: Area, plan: Plan) -> Bool {
  plan.catalogue.any(
    it => it.grounds.has(area.ground)
      and ((area.mix.get(it.id) else 0) > 0 or asked_for(it, area) > 0)
  )
}

fn spots_in(area: Area) -> Int {
  area.square_metres * 10_000 / area.spacing.units / area.spacing.units
}

fn planted_areas(plan: Plan) -> List<Area> { plan.areas.filter(it => is_plantable(it, plan)) }

fn new_rows(docket: Docket) -> List<DocketRow> {
  docket.rows.filter(it => it.kind != "Replacements")
}

fn expect_each_planted_area_is_listed(sheets: Sheets, plan: Plan) {
  for at, year in sheets.years {
    expect year.dockets.map(it => "{it.area}: {it.caption}") == planted_areas(plan)
      .map(it => "{it.name}: Year {at + 1} · {it.ground.label} ground · Plant {it.spacing} m apart")
  }
}

// Goes by year 1's list, on which any plant but a sedge or a grass will grow tall.
fn shelter_warning(first_year: Docket, plan: Plan) -> Text? {
  tall = first_year.rows
    .filter(it => species_called(plan, it.species).form != :sedge)
    .sum(it => it.plants)
  waiting = first_year.left_open.sum(it => it.spots)
  if tall >= waiting { return none }
  plants = "{tall.with_commas()} tall {if tall == 1 { "plant" } else { "plants" }}"
  "{first_year.area} may have too little shelter: year 1 has {plants} to shelter {waiting.with_commas()}."
}

// A species' rows on an area's list. An area that's left out has none.
fn listed(year: YearSheets, area: Area, species: Species, plan: Plan) -> List<DocketRow> {
  year.dockets
    .filter(it => it.area == area.name)
    .flat_map(it => it.rows)
    .filter(it => species_called(plan, it.species) == species)
}

// The new plants that an area's three lists bring.
fn brought(sheets: Sheets, area: Area, species: Species, plan: Plan) -> Int {
  sheets.years
    .flat_map(it => listed(it, area, species, plan))
    .sum(it => if it.kind == "Replacements" { 0 } else { it.plants })
}

// Says why a species can't have its number. It's none if it has to.
fn obstacle(species: Species, area: Area, plan: Plan) -> Text? {
  if not species.grounds.has(area.ground) {
    return "that species is unsuited to {area.ground.name} ground"
  }

  suited = plan.catalogue.filter(it => it.grounds.has(area.ground))
  left = spots_in(area) - suited.sum(it => asked_for(it, area))
  spots = "{spots_in(area).with_commas()} {if spots_in(area) == 1 { "spot" } else { "spots" }}"
  if left < 0 { return "its exact numbers come to more than its {spots}" }
  if left == 0 or suited.any(it => asked_for(it, area) == 0 and (area.mix.get(it.id) else 0) > 0) {
    return none
  }

  "no other species has parts to fill the rest of its {spots}"
}

fn missed_number_warnings(sheets: Sheets, area: Area, plan: Plan) -> List<Text> {
  var warnings = List<Text>()
  for species in plan.catalogue {
    (asked, given) = (asked_for(species, area), brought(sheets, area, species, plan))
    if asked == 0 or given == asked { continue }
    cause = obstacle(species, area, plan) else panic("a number is met if it can be")
    warnings.push(
      "{area.name} gets {given.with_commas()} {species.name}, not the {asked.with_commas()} asked for, because {cause}."
    )
  }

  warnings
}

fn expect_each_csv_names_what_was_asked_for_and_is_not_ordered(sheets: Sheets, plan: Plan) {
  left_out = plan.areas
    .filter(it => not is_plantable(it, plan))
    .map(it => "This order leaves out {it.name}, which has no suited species.")
  missed = planted_areas(plan).flat_map(it => missed_number_warnings(sheets, it, plan))
  expect sheets.csv_notes == List.filled(4, left_out + missed)
}

fn expect_funder_is_told_of_just_the_numbers_that_are_met(sheets: Sheets, plan: Plan) {
  for place, area in planted_areas(plan) {
    met = plan.catalogue
      .filter(
        it => asked_for(it, area) > 0 and asked_for(it, area) == brought(sheets, area, it, plan)
      )
      .map(it => "{asked_for(it, area).with_commas()} {it.name}")
    sentence = if met.is_empty() { "" } else { " It has exactly {met.join(", ")}." }
    expect sheets.assumptions[place].replace(" and ", ", ").ends_with("are lost.{sentence}")
  }
}

// What was entered for a species, beside what the area's lists had planted by then.
data Count { species: Species, dead: Int?, planted: Int }

fn counts_in(sheets: Sheets, plan: Plan, area: Area, counting: Counting) -> List<Count> {
  plan.catalogue.map(species => Count {
    species,
    dead: area.counts?.get((species.id, counting)).map(it => Int(it)),
    planted: sheets.years[..counting.year.number - 1]
      .flat_map(it => listed(it, area, species, plan))
      .sum(it => if it.kind == "Replacements" { 0 } else { it.plants }),
  })
}

fn overcount_warnings(sheets: Sheets, plan: Plan) -> List<Text> {
  var warnings = List<Text>()
  for area in plan.areas {
    for counting in Counting.all {
      for count in counts_in(sheets, plan, area, counting) {
        dead = count.dead else continue
        if dead <= count.planted { continue }
        warnings.push(
          "{area.name} has {dead.with_commas()} {count.species.name} counted dead before year {counting.year.number}, but only {count.planted.with_commas()} planted."
        )
      }
    }
  }

  warnings
}

fn expect_replacements_and_survival_follow_the_counts(sheets: Sheets, plan: Plan) {
  var survival = List<Text>()
  for area in plan.areas {
    for counting in Counting.all {
      year = counting.year.number
      var planted = 0, alive = 0
      for count in counts_in(sheets, plan, area, counting) {
        year_before = listed(sheets.years[year - 2], area, count.species, plan).sum(it => it.plants)
        replaced = listed(sheets.years[year - 1], area, count.species, plan)
          .filter(it => it.kind == "Replacements")
          .sum(it => it.plants)
        expect replaced <= count.planted
        if count.dead is some(dead) {
          expect replaced == min(dead, count.planted)
          (planted, alive) = (planted + count.planted, alive + count.planted - replaced)
        } else {
          expect replaced == (year_before * area.loss_percent).ceil_div(100)
        }
      }

      if planted == 0 { continue }
      percent = (200 * alive + planted) / (2 * planted)
      survival.push(
        "{area.name} before year {year}: {alive.with_commas()} of {planted.with_commas()} counted plants alive ({percent}%)."
      )
    }
  }

  expect sheets.survival == survival
}

fn expect_each_sheet_warns_of_just_the_areas_at_fault(sheets: Sheets, plan: Plan) {
  left_out = plan.areas
    .filter(it => not is_plantable(it, plan))
    .map(
      it => "These figures leave out {it.name}, because its mix has no species for {it.ground.name} ground."
    )
  var planted = List<Text>()
  for place, area in planted_areas(plan) {
    planted.append(missed_number_warnings(sheets, area, plan))
    if shelter_warning(sheets.years[0].dockets[place], plan) is some(short) { planted.push(short) }
  }

  overcounts = overcount_warnings(sheets, plan)
  for alerts in sheets.alerts { expect alerts == left_out + planted + overcounts }
}

fn expect_lists_promise_only_the_shelter_that_is_planted(sheets: Sheets, plan: Plan) {
  for year in sheets.years {
    for place, docket in year.dockets {
      var notices = List<Text>(), timing = "once there's shelter, in"
      if shelter_warning(sheets.years[0].dockets[place], plan) is some(warning) {
        notices.push(warning)
        timing = "during"
      }

      for open in docket.left_open {
        spots = "{open.spots.with_commas()} {if open.spots == 1 { "spot" } else { "spots" }}"
        notices.push(
          "Leave {spots} open for {open.species}, which goes in {timing} year {open.until_year}."
        )
      }

      expect docket.notices == notices
    }
  }
}

// Each year, a spot has either been planted or is left open for the species that later fills it.
fn expect_counts_add_up_to_spots(sheets: Sheets, plan: Plan) {
  for place, area in planted_areas(plan) {
    spots = spots_in(area)
    dockets = sheets.years.map(it => copy it.dockets[place])
    for at, docket in dockets {
      planted = dockets[..at + 1].flat_map(new_rows).sum(it => it.plants)
      expect planted + docket.left_open.sum(it => it.spots) == spots
      for later in at + 1..3 {
        expect docket.left_open.filter(it => it.until_year == later + 1)
          == new_rows(dockets[later]).map(it => OpenSpots {
            species: species_called(plan, it.species).name,
            spots: it.plants,
            until_year: later + 1,
          })
      }
    }

    expect dockets[2].left_open == []
  }
}

fn expect_species_suit_their_ground_and_year(sheets: Sheets, plan: Plan) {
  for at, year in sheets.years {
    for place, area in planted_areas(plan) {
      for row in year.dockets[place].rows {
        species = species_called(plan, row.species)
        expect species.grounds.has(area.ground)
        expect area.is_sheltered or species.earliest_year.number <= at + 1
      }
    }
  }
}

// Follows each species' stock from the nursery to the drop-off lists, year by year.
fn expect_every_plant_is_assigned_or_spare(sheets: Sheets, plan: Plan) {
  for species in plan.catalogue {
    var in_hand = 0
    for year in sheets.years {
      dropped_off = year.dockets
        .flat_map(it => it.rows)
        .filter(it => species_called(plan, it.species) == species)
        .sum(it => it.plants)
      rows = year.order.filter(it => species_called(plan, it.species) == species)
      expect rows.size == if dropped_off + in_hand > 0 { 1 } else { 0 }
      row = rows.first() else continue
      expect (row.in_hand, row.assigned) == (in_hand, dropped_off)
      expect row.in_hand + row.ordered == row.assigned + row.held_over + row.spare
      expect (row.tray_size, row.price) == (species.tray_size, species.price.units)
      expect (row.ordered, row.cost) == (row.trays * row.tray_size, row.ordered * row.price)
      in_hand = row.held_over
    }

    expect in_hand == 0
  }
}

fn expect_csv_and_headings_match_the_order(year: YearSheets) {
  expect year.csv == year.order and year.own_csv == year.order.filter(it => it.trays > 0)
  expect year.order_totals == [
    year.order.sum(it => it.trays),
    year.order.sum(it => it.ordered),
    year.order.sum(it => it.spare),
    year.order.sum(it => it.cost),
  ]
}

fn expect_loads_match_their_rows(year: YearSheets, plan: Plan) {
  for place, area in planted_areas(plan) {
    docket = year.dockets[place]
    expect docket.plants == docket.rows.sum(it => it.plants)
    expect docket.guards == docket.rows.filter(it => it.kind == "New, guarded").sum(it => it.plants)
    expect docket.litres == if area.has_mulch { docket.plants * plan.rates.mulch_litres } else { 0 }
    for row in docket.rows {
      tray_size = species_called(plan, row.species).tray_size
      expect row.trays * tray_size + row.loose == row.plants and row.loose < tray_size
    }
  }
}

// What the trailer's list should say for one column of the order.
fn tally(title: Str, rows: [OrderRow], plan: Plan, column: fn(OrderRow) -> Int) -> List<Text> {
  total = rows.sum(column)
  var lines: List<Text> = [
    "{title}: {total.with_commas()} {if total == 1 { "plant" } else { "plants" }}",
  ]
  for row in rows.filter(it => column(it) > 0) {
    species = species_called(plan, row.species)
    names = species.grounds.map(it => "{it.name}")
    grounds = if names.size == 3 { "any" } else { names.join(" or ") }
    lines.push("{column(row).with_commas()} {species.name} for {grounds} ground")
  }

  lines
}

fn expect_trailer_matches_the_order(year: YearSheets, plan: Plan) {
  expect year.spare == tally("Spare", year.order, plan, it => it.spare)
  if plan.holds_leftovers {
    expect year.held == tally("To pot on for later years", year.order, plan, it => it.held_over)
  } else {
    expect year.held == []
  }
}

fn expect_budget_buys_what_is_ordered_and_dropped_off(sheets: Sheets) {
  (table, years) = (sheets.quantities, sheets.years)
  new_plants = years.map(year => year.dockets.flat_map(new_rows).sum(it => it.plants))
  expect table.years("Plants for new spots") == new_plants
  expect table.years("Replacements for losses")
    == List.filled_by(3, at => years[at].dockets.sum(it => it.plants) - new_plants[at])
  expect table.years("Spare plants") == years.map(year => year.order.sum(it => it.spare))
  expect table.years("Plants ordered") == years.map(year => year.order.sum(it => it.ordered))
  expect table.years("Guards") == years.map(year => year.dockets.sum(it => it.guards))
  expect table.years("Mulch") == years.map(year => year.dockets.sum(it => it.litres).ceil_div(100))
  held = years.map(year => year.order.sum(it => it.held_over))
  if held.sum() > 0 {
    expect table.years("Held over for a later year") == held
    expect table.years("Less those held from last year") == [0, -held[0], -held[1]]
  } else {
    expect not table.lines.has("Held over for a later year")
  }
}

fn expect_budget_pays_for_what_it_buys(sheets: Sheets, rates: Rates) {
  var three_years = 0
  for at, year in sheets.years {
    plants = year.order.sum(it => it.cost)
    guards = sheets.quantities.years("Guards")[at] * rates.guard_price.units
    mulch =
      (sheets.quantities.years("Mulch")[at] * rates.mulch_price_per_cubic_metre.units + 5) / 10
    delivery = if year.order.any(it => it.trays > 0) { rates.delivery_price.units } else { 0 }
    subtotal = plants + guards + mulch + delivery
    contingency = (subtotal * rates.contingency_percent + 50) / 100
    gst = if rates.adds_gst { ((subtotal + contingency) * 15 + 50) / 100 } else { 0 }
    total = subtotal + contingency + gst
    var lines: List<(Text, Int)> = [
      ("Plants, in whole trays", plants),
      ("Guards and stakes", guards),
      ("Mulch", mulch),
      ("Delivery", delivery),
      ("Subtotal", subtotal),
      ("Contingency at {rates.contingency_percent}%", contingency),
    ]
    if rates.adds_gst { lines.push(("GST at 15%", gst)) }
    lines.push(("Total, {if rates.adds_gst { "including" } else { "excluding" }} GST", total))
    expect sheets.costs.lines.map((label, figures) => (copy label, figures[at])) == lines
    three_years += total
  }

  expect sheets.headline.cost == three_years
}

fn expect_hours_match_the_lists(sheets: Sheets, rates: Rates) {
  var planted = 0, all_hours = 0, all_days = 0
  for at, year in sheets.years {
    planted += year.dockets.flat_map(new_rows).sum(it => it.plants)
    planting = year.dockets.sum(it => it.minutes).ceil_div(60)
    weeding = (planted * rates.weeding_minutes).ceil_div(60)
    days = planting.ceil_div(rates.crew_size * rates.day_hours)
    hours = planting + weeding
    expect sheets.work.lines.map((_, figures) => figures[at])
      == [planting, weeding, hours, days, hours * rates.hour_value.units]
    all_hours += hours
    all_days += days
  }

  expect (sheets.headline.hours, sheets.headline.days) == (all_hours, all_days)
}

fn expect_totals_add_up_the_years(sheets: Sheets, plan: Plan) {
  for table in [sheets.costs, sheets.quantities, sheets.work] {
    for _, figures in table.lines { expect figures[3..] == [figures[..3].sum()] }
  }

  expect sheets.headline.spots == sheets.quantities.years("Plants for new spots").sum()
  expect sheets.headline.square_metres == planted_areas(plan).sum(it => it.square_metres)
  expect sheets.headline.plants == sheets.quantities.years("Plants ordered").sum()
  expect sheets.headline.trays == sheets.years.flat_map(it => it.order).sum(it => it.trays)
}

fn expect_sound_sheets(tab: BrowserTab, plan: Plan) -> ignorable Sheets {
  sheets = read_sheets(tab)
  expect_each_planted_area_is_listed(sheets, plan)
  expect_each_csv_names_what_was_asked_for_and_is_not_ordered(sheets, plan)
  expect_each_sheet_warns_of_just_the_areas_at_fault(sheets, plan)
  expect_lists_promise_only_the_shelter_that_is_planted(sheets, plan)
  expect_counts_add_up_to_spots(sheets, plan)
  expect_species_suit_their_ground_and_year(sheets, plan)
  expect_replacements_and_survival_follow_the_counts(sheets, plan)
  expect_every_plant_is_assigned_or_spare(sheets, plan)
  for year in sheets.years {
    expect_csv_and_headings_match_the_order(year)
    expect_loads_match_their_rows(year, plan)
    expect_trailer_matches_the_order(year, plan)
  }

  expect_budget_buys_what_is_ordered_and_dropped_off(sheets)
  expect_budget_pays_for_what_it_buys(sheets, plan.rates)
  expect_hours_match_the_lists(sheets, plan.rates)
  expect_totals_add_up_the_years(sheets, plan)
  expect_funder_is_told_of_just_the_numbers_that_are_met(sheets, plan)
  sheets
}

test "the sheets of hand-made plans keep the rules, and agree" {
  plan =
    each(starters.example_plan(), fixtures.small_plan(), fixtures.gap_year_plan(), Plan("Empty"))
  expect_sound_sheets(open_plan(plan), plan)
}

test "the sheets agree when nothing is held until year 2" {
  var plan = fixtures.small_plan()
  plan.holds_leftovers = true
  plan.remove_species(fixtures.sedge.id)
  plan.remove_species(fixtures.manuka.id)
  expect (plan.order().held_over(:first), plan.order().held_over(:second)) == (0, 8)
  expect_sound_sheets(open_plan(plan), plan)
}

test "the sheets of generated plans keep the rules, and agree" {
  set_time_limit(5m)
  plan = random_plan(each(0..fixed_seeds))
  expect_sound_sheets(open_plan(plan), plan)
}

test "the sheets of generated plans with counts keep the rules, and agree" {
  set_time_limit(5m)
  plan = counted_plan(each(0..counted_seeds))
  expect_sound_sheets(open_plan(plan), plan)
}

test "with exact numbers, the sheets agree, and each mix shows the new plants on its lists" {
  set_time_limit(5m)
  plan = exact_plan(each(0..exact_seeds))
  tab = open_plan(plan)
  sheets = expect_sound_sheets(tab, plan)
  for area in plan.areas {
    on_lists = plan.catalogue.map(it => (copy it.name, brought(sheets, area, it, plan)))
    for label in ["Site", "Edit {area.name}"] { tab.click(label) }
    expect read_mix(tab).filter_map(it => (copy it.0, try it.1)).filter(it => it.1 > 0)
      == on_lists.filter(it => it.1 > 0)
  }
}

test "the sheets follow a change to a species' ground, and its undoing" {
  set_time_limit(5m)
  plan = random_plan(each(0..5))
  (species, ground) = (plan.catalogue[0], plan.areas[0].ground)
  var changed = copy plan
  changed.change_species(species.id, it => it.mark(ground, not species.grounds.has(ground)))
  tab = open_plan(plan)
  tab.click("Species")
  tab.click("{species.name} suits {ground.name} ground")
  expect_sound_sheets(tab, changed)
  tab.click("Undo")
  expect_sound_sheets(tab, plan)
}

test "the sheets are exact to the cent for the largest areas and the highest prices" {
  var plan = Plan("Largest")
  plan.rates = Rates {
    guard_price: 10_000,
    mulch_litres: 500,
    mulch_price_per_cubic_metre: 10_000,
    delivery_price: 10_000,
    contingency_percent: 100,
    planting_minutes: 120,
    guard_minutes: 120,
    mulch_minutes: 120,
    weeding_minutes: 120,
    hour_value: 10_000,
  }

  id = plan.add_species(Species { ..fixtures.manuka, price: 9_999.99, tray_size: 499 })
  var area = Area { ..fixtures.bank(), square_metres: 10_000_000, spacing: 0.2, loss_percent: 100 }
  area.mix[id] = 100

  // Four such areas cost more cents than a JavaScript number can count.
  for _ in 0..4 { plan.add_area(area) }
  expect_sound_sheets(open_plan(plan), plan)
}
