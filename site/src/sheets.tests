// Holds what's printed to the brief's three rules, and the sheets to each other. The checks go by
// what was entered and what the page shows, and call none of the arithmetic in rules/.
import test_tabs { BrowserTab }
import ./page_helpers { open_plan, read_mix }
import ./rules/area { Area }
import ./rules/fixtures
import ./rules/plan { Plan }
import ./rules/random_plans {
  counted_plan, counted_seeds, exact_plan, exact_seeds, fixed_seeds, random_plan,
}
import ./rules/rates { Rates }
import ./rules/species { Species }
import ./rules/starters
import ./sheet_lookups { brought, new_rows, planted_areas, species_called, spots_in }
import ./sheet_reader { OpenSpots, Sheets, read_sheets }
import ./sheet_sums { expect_right_sums }
import ./sheet_wording { expect_right_wording }

with test_tabs

fn expect_sound_sheets(tab: BrowserTab, plan: Plan) -> ignorable Sheets {
  sheets = read_sheets(tab)

  // These are the brief's three rules.
  expect_counts_add_up_to_spots(sheets, plan)
  expect_species_suit_their_ground_and_year(sheets, plan)
  expect_every_plant_is_assigned_or_spare(sheets, plan)

  expect_right_sums(sheets, plan)
  expect_right_wording(sheets, plan)
  sheets
}

// Each year, a spot has either been planted or is left open for the species that later fills it.
fn expect_counts_add_up_to_spots(sheets: Sheets, plan: Plan) {
  for place, area in planted_areas(plan) {
    spots = spots_in(area)
    dockets = sheets.years.map(it => copy it.dockets[place])
    for at, docket in dockets {
      planted = dockets[..at + 1].flat_map(new_rows).sum(it => it.plants)
      expect planted + docket.left_open.sum(it => it.spots) == spots
      for later in at + 1..3 {
        expect docket.left_open.filter(it => it.until_year == later + 1)
          == new_rows(dockets[later]).map(it => OpenSpots {
            species: species_called(plan, it.species).name,
            spots: it.plants,
            until_year: later + 1,
          })
      }
    }

    expect dockets[2].left_open == []
  }
}

fn expect_species_suit_their_ground_and_year(sheets: Sheets, plan: Plan) {
  for at, year in sheets.years {
    for place, area in planted_areas(plan) {
      for row in year.dockets[place].rows {
        species = species_called(plan, row.species)
        expect species.grounds.has(area.ground)
        expect area.is_sheltered or species.earliest_year.number <= at + 1
      }
    }
  }
}

// Follows each species' stock from the nursery to the drop-off lists, year by year.
fn expect_every_plant_is_assigned_or_spare(sheets: Sheets, plan: Plan) {
  for species in plan.catalogue {
    var in_hand = 0
    for year in sheets.years {
      dropped_off = year.dockets
        .flat_map(it => it.rows)
        .filter(it => species_called(plan, it.species) == species)
        .sum(it => it.plants)
      rows = year.order.filter(it => species_called(plan, it.species) == species)
      expect rows.size == if dropped_off + in_hand > 0 { 1 } else { 0 }
      row = rows.first() else continue
      expect (row.in_hand, row.assigned) == (in_hand, dropped_off)
      expect row.in_hand + row.ordered == row.assigned + row.held_over + row.spare
      expect (row.tray_size, row.price) == (species.tray_size, species.price.units)
      expect (row.ordered, row.cost) == (row.trays * row.tray_size, row.ordered * row.price)
      in_hand = row.held_over
    }

    expect in_hand == 0
  }
}

test "the sheets of hand-made plans keep the rules, and agree" {
  plan =
    each(starters.example_plan(), fixtures.small_plan(), fixtures.gap_year_plan(), Plan("Empty"))
  expect_sound_sheets(open_plan(plan), plan)
}

test "the sheets agree when nothing is held until year 2" {
  var plan = fixtures.small_plan()
  plan.holds_leftovers = true
  plan.remove_species(fixtures.sedge.id)
  plan.remove_species(fixtures.manuka.id)
  expect (plan.order().held_over(:first), plan.order().held_over(:second)) == (0, 8)
  expect_sound_sheets(open_plan(plan), plan)
}

test "the sheets of generated plans keep the rules, and agree" {
  set_time_limit(5m)
  plan = random_plan(each(0..fixed_seeds))
  expect_sound_sheets(open_plan(plan), plan)
}

test "the sheets of generated plans with counts keep the rules, and agree" {
  set_time_limit(5m)
  plan = counted_plan(each(0..counted_seeds))
  expect_sound_sheets(open_plan(plan), plan)
}

test "with exact numbers, the sheets agree, and each mix shows the new plants on its lists" {
  set_time_limit(5m)
  plan = exact_plan(each(0..exact_seeds))
  tab = open_plan(plan)
  sheets = expect_sound_sheets(tab, plan)
  for area in plan.areas {
    on_lists = plan.catalogue.map(it => (copy it.name, brought(sheets, area, it, plan)))
    for label in ["Site", "Edit {area.name}"] { tab.click(label) }
    expect read_mix(tab).filter_map(it => (copy it.0, try it.1)).filter(it => it.1 > 0)
      == on_lists.filter(it => it.1 > 0)
  }
}

test "the sheets follow a change to a species' ground, and its undoing" {
  set_time_limit(5m)
  plan = random_plan(each(0..5))
  (species, ground) = (plan.catalogue[0], plan.areas[0].ground)
  var changed = copy plan
  changed.change_species(species.id, it => it.mark(ground, not species.grounds.has(ground)))
  tab = open_plan(plan)
  tab.click("Species")
  tab.click("{species.name} suits {ground.name} ground")
  expect_sound_sheets(tab, changed)
  tab.click("Undo")
  expect_sound_sheets(tab, plan)
}

test "the sheets are exact to the cent for the largest areas and the highest prices" {
  var plan = Plan("Largest")
  plan.rates = Rates {
    guard_price: 10_000,
    mulch_litres: 500,
    mulch_price_per_cubic_metre: 10_000,
    delivery_price: 10_000,
    contingency_percent: 100,
    planting_minutes: 120,
    guard_minutes: 120,
    mulch_minutes: 120,
    weeding_minutes: 120,
    hour_value: 10_000,
  }

  id = plan.add_species(Species { ..fixtures.manuka, price: 9_999.99, tray_size: 499 })
  var area = Area { ..fixtures.bank(), square_metres: 10_000_000, spacing: 0.2, loss_percent: 100 }
  area.mix[id] = 100

  // Four such areas cost more cents than a JavaScript number can count.
  for _ in 0..4 { plan.add_area(area) }
  expect_sound_sheets(open_plan(plan), plan)
}
