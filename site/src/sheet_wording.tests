// Checks the sheets' captions, warnings and other sentences. They're worded afresh here, so that a
// slip in the page's own wording can't change both.
import ./rules/area { Area }
import ./rules/plan { Plan }
import ./rules/species { Counting, Species }
import ./sheet_lookups {
  asked_for, brought, counts_in, is_plantable, planted_areas, species_called, spots_in,
}
import ./sheet_reader { Docket, OrderRow, Sheets, YearSheets }

pub fn expect_right_wording(sheets: Sheets, plan: Plan) {
  expect_each_planted_area_is_listed(sheets, plan)
  expect_each_csv_names_what_was_asked_for_and_is_not_ordered(sheets, plan)
  expect_funder_is_told_of_just_the_numbers_that_are_met(sheets, plan)
  expect_each_sheet_warns_of_just_the_areas_at_fault(sheets, plan)
  expect_lists_promise_only_the_shelter_that_is_planted(sheets, plan)
  for year in sheets.years { expect_trailer_matches_the_order(year, plan) }
}

fn expect_each_planted_area_is_listed(sheets: Sheets, plan: Plan) {
  for at, year in sheets.years {
    expect year.dockets.map(it => "{it.area}: {it.caption}") == planted_areas(plan)
      .map(it => "{it.name}: Year {at + 1} · {it.ground.label} ground · Plant {it.spacing} m apart")
  }
}

// Goes by year 1's list, on which any plant but a sedge or a grass will grow tall.
fn shelter_warning(first_year: Docket, plan: Plan) -> Text? {
  tall = first_year.rows
    .filter(it => species_called(plan, it.species).form != :sedge)
    .sum(it => it.plants)
  waiting = first_year.left_open.sum(it => it.spots)
  if tall >= waiting { return none }
  plants = "{tall.with_commas()} tall {if tall == 1 { "plant" } else { "plants" }}"
  "{first_year.area} may have too little shelter: year 1 has {plants} to shelter {waiting.with_commas()}."
}

// Says why a species can't have its number. It's none if it has to.
fn obstacle(species: Species, area: Area, plan: Plan) -> Text? {
  if not species.grounds.has(area.ground) {
    return "that species is unsuited to {area.ground.name} ground"
  }

  suited = plan.catalogue.filter(it => it.grounds.has(area.ground))
  left = spots_in(area) - suited.sum(it => asked_for(it, area))
  spots = "{spots_in(area).with_commas()} {if spots_in(area) == 1 { "spot" } else { "spots" }}"
  if left < 0 { return "its exact numbers come to more than its {spots}" }
  if left == 0 or suited.any(it => asked_for(it, area) == 0 and (area.mix.get(it.id) else 0) > 0) {
    return none
  }

  "no other species has parts to fill the rest of its {spots}"
}

fn missed_number_warnings(sheets: Sheets, area: Area, plan: Plan) -> List<Text> {
  var warnings = List<Text>()
  for species in plan.catalogue {
    (asked, given) = (asked_for(species, area), brought(sheets, area, species, plan))
    if asked == 0 or given == asked { continue }
    cause = obstacle(species, area, plan) else panic("a number is met if it can be")
    warnings.push(
      "{area.name} gets {given.with_commas()} {species.name}, not the {asked.with_commas()} asked for, because {cause}."
    )
  }

  warnings
}

fn overcount_warnings(sheets: Sheets, plan: Plan) -> List<Text> {
  var warnings = List<Text>()
  for area in plan.areas {
    for counting in Counting.all {
      for count in counts_in(sheets, plan, area, counting) {
        dead = count.dead else continue
        if dead <= count.planted { continue }
        warnings.push(
          "{area.name} has {dead.with_commas()} {count.species.name} counted dead before year {counting.year.number}, but only {count.planted.with_commas()} planted."
        )
      }
    }
  }

  warnings
}

fn expect_each_csv_names_what_was_asked_for_and_is_not_ordered(sheets: Sheets, plan: Plan) {
  left_out = plan.areas
    .filter(it => not is_plantable(it, plan))
    .map(it => "This order leaves out {it.name}, which has no suited species.")
  missed = planted_areas(plan).flat_map(it => missed_number_warnings(sheets, it, plan))
  expect sheets.csv_notes == List.filled(4, left_out + missed)
}

fn expect_funder_is_told_of_just_the_numbers_that_are_met(sheets: Sheets, plan: Plan) {
  for place, area in planted_areas(plan) {
    met = plan.catalogue
      .filter(
        it => asked_for(it, area) > 0 and asked_for(it, area) == brought(sheets, area, it, plan)
      )
      .map(it => "{asked_for(it, area).with_commas()} {it.name}")
    sentence = if met.is_empty() { "" } else { " It has exactly {met.join(", ")}." }
    expect sheets.assumptions[place].replace(" and ", ", ").ends_with("are lost.{sentence}")
  }
}

fn expect_each_sheet_warns_of_just_the_areas_at_fault(sheets: Sheets, plan: Plan) {
  left_out = plan.areas
    .filter(it => not is_plantable(it, plan))
    .map(
      it => "These figures leave out {it.name}, because its mix has no species for {it.ground.name} ground."
    )
  var planted = List<Text>()
  for place, area in planted_areas(plan) {
    planted.append(missed_number_warnings(sheets, area, plan))
    if shelter_warning(sheets.years[0].dockets[place], plan) is some(short) { planted.push(short) }
  }

  overcounts = overcount_warnings(sheets, plan)
  for alerts in sheets.alerts { expect alerts == left_out + planted + overcounts }
}

fn expect_lists_promise_only_the_shelter_that_is_planted(sheets: Sheets, plan: Plan) {
  for year in sheets.years {
    for place, docket in year.dockets {
      var notices = List<Text>(), timing = "once there's shelter, in"
      if shelter_warning(sheets.years[0].dockets[place], plan) is some(warning) {
        notices.push(warning)
        timing = "during"
      }

      for open in docket.left_open {
        spots = "{open.spots.with_commas()} {if open.spots == 1 { "spot" } else { "spots" }}"
        notices.push(
          "Leave {spots} open for {open.species}, which goes in {timing} year {open.until_year}."
        )
      }

      expect docket.notices == notices
    }
  }
}

// What the trailer's list should say for one column of the order.
fn trailer_lines(
  title: Str,
  rows: [OrderRow],
  plan: Plan,
  column: fn(OrderRow) -> Int,
) -> List<Text> {
  total = rows.sum(column)
  var lines: List<Text> = [
    "{title}: {total.with_commas()} {if total == 1 { "plant" } else { "plants" }}",
  ]
  for row in rows.filter(it => column(it) > 0) {
    species = species_called(plan, row.species)
    names = species.grounds.map(it => "{it.name}")
    grounds = if names.size == 3 { "any" } else { names.join(" or ") }
    lines.push("{column(row).with_commas()} {species.name} for {grounds} ground")
  }

  lines
}

fn expect_trailer_matches_the_order(year: YearSheets, plan: Plan) {
  expect year.spare == trailer_lines("Spare", year.order, plan, it => it.spare)
  if plan.holds_leftovers {
    expect year.held
      == trailer_lines("To pot on for later years", year.order, plan, it => it.held_over)
  } else {
    expect year.held == []
  }
}
