// A control changes only what it names. Each is used on the same plan, and the whole of what's
// saved is then compared with a copy that was edited by hand.
import json { Json }
import test_tabs { BrowserTab, css, open_tab }
import ./page_helpers { enter }
import ./rules/area { Area, Dead, Exact }
import ./rules/fixtures { bank, edge, mahoe, manuka, sedge }
import ./rules/plan { Plan }
import ./rules/rates { Rates }
import ./rules/species { Counting, Ground, Species }
import ./rules/starters

with test_tabs

// A plan with its fields open, so that what's expected goes through none of Plan's own edits.
data Stored is Json {
  name: Text,
  rates: Rates,
  holds_leftovers: Bool,
  areas: List<Area>,
  catalogue: List<Species>,
}

const first_count: (Int, Counting, Dead) = (manuka.id, :before_second, 3)
const second_count: (Int, Counting, Dead) = (mahoe.id, :before_third, 4)

fn counts(entries: [(Int, Counting, Dead)]) -> Map<(Int, Counting), Dead> {
  Map.of(entries, it => ((it.0, it.1), it.2))
}

fn numbers(entries: [(Species, Exact)]) -> Map<Int, Exact> {
  Map.of(entries, it => (it.0.id, it.1))
}

// No figure is a default, and every switch is as `is_on` says. So a slip that resets something, or
// sets it to a constant, shows in one of the two plans. The tests edit Bank and Māhoe, which aren't
// first in their lists.
fn start_with(is_on: Bool) -> Stored {
  Stored {
    name: "Start",
    rates: Rates {
      guard_price: 1.11,
      mulch_litres: 12,
      mulch_price_per_cubic_metre: 13,
      delivery_price: 14,
      contingency_percent: 16,
      adds_gst: is_on,
      planting_minutes: 17,
      guard_minutes: 18,
      mulch_minutes: 19,
      weeding_minutes: 21,
      crew_size: 22,
      day_hours: 11,
      hour_value: 23,
    },
    holds_leftovers: is_on,
    areas: [edge(), bank()].map(it => Area {
      ..it,
      has_guards: is_on,
      has_mulch: is_on,
      is_sheltered: is_on,
      counts: counts([first_count, second_count]),
    }),
    catalogue: [
      sedge,
      manuka,
      Species { ..mahoe, botanical_name: "Melicytus ramiflorus" },
      Species { ..manuka, id: 4, name: "Rimu" },
    ].map(it => Species { ..it, needs_guard: is_on }),
  }
}

const suggested_for_bank = fixtures.mix([(manuka, 25), (mahoe, 15)])

data Trial { tab: BrowserTab, start: Stored }

fn open_trial(start: Stored, screen: Str) -> Trial {
  tab = open_tab("/")
  tab.store(:unsent, "plan", json.encode(start))
  tab.click("Edit Bank")
  tab.click(screen)
  Trial { tab, start }
}

// Checks the change that the page has just made, and puts the plan back for the next control.
fn Trial.expect_only(self, change: fn(edit Stored)) {
  var expected = copy @start
  change(edit expected)
  expect expected != @start
  expect json.try_decode<Stored>(@tab.stored(:unsent, "plan") else "") == expected
  @tab.store(:unsent, "plan", json.encode(@start))
}

fn Trial.click(self, label: Str, change: fn(edit Stored)) {
  @tab.click(label)
  @expect_only(change)
}

fn Trial.enter(self, label: Str, typed: Str, change: fn(edit Stored)) {
  enter(@tab, label, typed)
  @expect_only(change)
}

// This fails when a field is added, until its test tries that too.
fn Trial.expect_fields(self, within: Str, count: Int) {
  expect @tab.count(css("{within} :is(input, select)")) == count
}

fn flip(edit switch: Bool) { switch = not switch }

test "each of an area's switches leaves the others as they were" {
  var start = start_with(false)
  start.areas[1].has_guards = each(false, true)
  start.areas[1].has_mulch = each(false, true)
  start.areas[1].is_sheltered = each(false, true)
  trial = open_trial(start, "Site")
  trial.click("Guards", it => flip(edit it.areas[1].has_guards))
  trial.click("Mulch", it => flip(edit it.areas[1].has_mulch))
  trial.click("Already sheltered", it => flip(edit it.areas[1].is_sheltered))
}

test "each control of an area changes only what it names" {
  set_time_limit(2m)
  trial = open_trial(start_with(each(false, true)), "Site")
  trial.expect_fields(".panel", 15)
  trial.enter("Area name", "Ridge", it => it.areas[1].name = "Ridge")
  trial.enter("Ground", "Exposed", it => it.areas[1].ground = :exposed)
  trial.enter("Size", "7", it => it.areas[1].square_metres = 7)
  trial.enter("Spacing", "7", it => it.areas[1].spacing = 7)
  trial.enter("Expected losses", "7", it => it.areas[1].loss_percent = 7)
  trial.click("Guards", it => flip(edit it.areas[1].has_guards))
  trial.click("Mulch", it => flip(edit it.areas[1].has_mulch))
  trial.click("Already sheltered", it => flip(edit it.areas[1].is_sheltered))
  for species in [manuka, mahoe] {
    trial.enter("Share of {species.name}", "7", it => it.areas[1].mix[species.id] = 7)
    trial.enter("Parts of {species.name}", "7", it => it.areas[1].mix[species.id] = 7)
    trial.enter("Exactly how many {species.name}", "7", it => it.areas[1].exact =
      numbers([(species, 7)]))
  }

  trial.enter("Add a species to the mix", "rimu", it => it.areas[1].mix[4] = 10)
  trial.click("Take Mānuka out of the mix", it => it.areas[1].mix = fixtures.mix([(mahoe, 30)]))
  trial.click("Use the suggested mix", it => it.areas[1].mix = suggested_for_bank)
}

test "an exact number outlasts other edits, and goes only with its own species or mix" {
  set_time_limit(2m)
  var start = start_with(each(false, true))
  start.areas[0].exact = numbers([(manuka, 5)])
  start.areas[1].exact = numbers([(mahoe, 6)])
  trial = open_trial(start, "Site")
  trial.enter("Ground", "Exposed", it => it.areas[1].ground = :exposed)
  trial.enter("Size", "1", it => it.areas[1].square_metres = 1)
  trial.enter("Spacing", "7", it => it.areas[1].spacing = 7)
  trial.enter("Parts of Mānuka", "0", it => it.areas[1].mix[manuka.id] = 0)
  trial.enter("Add a species to the mix", "rimu", it => it.areas[1].mix[4] = 10)
  trial.click("Take Mānuka out of the mix", it => it.areas[1].mix = fixtures.mix([(mahoe, 30)]))
  trial.enter("Exactly how many Mānuka", "7", it => it.areas[1].exact =
    numbers([(mahoe, 6), (manuka, 7)]))
  trial.enter("Exactly how many Māhoe", "", it => it.areas[1].exact = none)
  trial.click("Take Māhoe out of the mix", it => {
    it.areas[1].mix = fixtures.mix([(manuka, 70)])
    it.areas[1].exact = none
  })

  trial.click("Use the suggested mix", it => {
    it.areas[1].mix = suggested_for_bank
    it.areas[1].exact = none
  })
}

test "adding, duplicating or removing an area leaves the rest of the plan as it was" {
  start = start_with(each(false, true))
  trial = open_trial(start, "Site")
  trial.click("Remove area", it => it.areas.truncate(1))
  trial.click("Duplicate", it => it.areas.push(Area {
    ..start.areas[1],
    id: 3,
    name: "Bank (copy)",
    counts: none,
  }))

  trial.click("Add wet area", it => it.areas.push(Area {
    ..starters.new_area(:wet, Plan("")),
    id: 3,
  }))
}

test "each control in the species' table changes only what it names" {
  set_time_limit(2m)
  trial = open_trial(start_with(each(false, true)), "Species")
  trial.expect_fields("tbody tr:nth-child(3)", 5)
  trial.click("Māhoe suits wet ground", it => it.catalogue[2].grounds.push(:wet))
  trial.click("Māhoe suits dry ground", it => it.catalogue[2].grounds = [])
  trial.click("Māhoe suits exposed ground", it => it.catalogue[2].grounds.push(:exposed))
  trial.enter("Tray size of Māhoe", "7", it => it.catalogue[2].tray_size = 7)
  trial.enter("Price of Māhoe", "7", it => it.catalogue[2].price = 7)
}

fn Trial.in_species_form(self, step: fn(BrowserTab), change: fn(edit Species)) {
  @tab.click("Edit Māhoe")
  @expect_fields("dialog", 10)
  step(@tab)
  @click("Save", it => change(edit it.catalogue[2]))
}

test "each control in the species form changes only what it names" {
  set_time_limit(2m)
  trial = open_trial(start_with(each(false, true)), "Species")
  shelter = css("dialog [aria-label=Shelter]")
  trial.in_species_form(tab => tab.type("Name", "Hinahina"), it => it.name = "Hinahina")
  trial.in_species_form(tab => tab.type("Botanical name", "M."), it => it.botanical_name = "M.")
  trial.in_species_form(tab => tab.type("Shape", "Flax"), it => it.form = :flax)
  trial.in_species_form(
    tab => tab.type(shelter, "Wait for year 3"),
    it => it.earliest_year = :third,
  )
  trial.in_species_form(tab => tab.type("Plants in a tray", "7"), it => it.tray_size = 7)
  trial.in_species_form(tab => tab.type("Price of a plant", "7"), it => it.price = 7)
  trial.in_species_form(
    tab => tab.click("It gets browsed, so it needs a guard"),
    it => flip(edit it.needs_guard),
  )
  for ground in [Ground.wet, :exposed] {
    trial.in_species_form(
      tab => tab.click(css("dialog label", text: ground.label)),
      it => it.grounds.push(ground),
    )
  }

  trial.tab.click("New species")
  trial.tab.click(css("dialog label", text: "Dry"))
  trial.enter("Name", "Miro", it => it.catalogue.push(Species {
    id: 5,
    name: "Miro",
    grounds: [:dry],
  }))

  trial.tab.click("Edit Māhoe")
  trial.click("Remove species", it => {
    _ = it.catalogue.remove(2)
    it.areas[1].mix = fixtures.mix([(manuka, 70)])
    for edit area in it.areas { area.counts = counts([first_count]) }
  })
}

test "each count changes only what it names" {
  set_time_limit(2m)
  trial = open_trial(start_with(each(false, true)), "Losses")
  trial.enter("Dead Mānuka in Bank", "7", it => it.areas[1].counts =
    counts([(manuka.id, :before_second, 7), second_count]))
  trial.enter("Dead Mānuka in Bank", "", it => it.areas[1].counts = counts([second_count]))
  trial.tab.click("Before year 3")
  trial.expect_fields("#tally-2", 2)
  trial.enter("Dead Mānuka in Bank", "0", it => it.areas[1].counts =
    counts([first_count, second_count, (manuka.id, :before_third, 0)]))
  trial.enter("Dead Māhoe in Bank", "", it => it.areas[1].counts = counts([first_count]))
}

test "each rate, and each setting of the whole plan, changes only what it names" {
  set_time_limit(2m)
  trial = open_trial(start_with(each(false, true)), "Rates")
  trial.expect_fields(".panel", 13)
  trial.enter("Guard and stake", "7", it => it.rates.guard_price = 7)
  trial.enter("Mulch price", "7", it => it.rates.mulch_price_per_cubic_metre = 7)
  trial.enter("Mulch for a plant", "7", it => it.rates.mulch_litres = 7)
  trial.enter("Delivery", "7", it => it.rates.delivery_price = 7)
  trial.enter("Contingency", "7", it => it.rates.contingency_percent = 7)
  trial.click("Add GST at 15%", it => flip(edit it.rates.adds_gst))
  trial.enter("Planting", "7", it => it.rates.planting_minutes = 7)
  trial.enter("Guarding", "7", it => it.rates.guard_minutes = 7)
  trial.enter("Mulching", "7", it => it.rates.mulch_minutes = 7)
  trial.enter("Weeding", "7", it => it.rates.weeding_minutes = 7)
  trial.enter("Crew", "7", it => it.rates.crew_size = 7)
  trial.enter("Planting day", "7", it => it.rates.day_hours = 7)
  trial.enter("Value of an hour", "7", it => it.rates.hour_value = 7)
  trial.tab.click("Nursery order")
  trial.expect_fields(".panel", 1)
  trial.click("Hold leftovers for later years", it => flip(edit it.holds_leftovers))
  trial.tab.click("Rename the plan")
  trial.enter("Site or project name", "Next", it => it.name = "Next")
}
