// No edit changes a planted year's plants without saying so, and no other gets that notice. This
// makes random edits to generated plans, and goes by the rows of the order before and after each.
import random { Rng }
import test_tabs { BrowserTab, css, role }
import ./page_helpers { enter, notices, open_plan, save_elsewhere, saved_plan }
import ./rules/plan { Plan }
import ./rules/random_plans { exact_plan, exact_seeds }
import ./rules/species { Counting, Year }

with test_tabs

// The rows of a year's nursery order and drop-off lists.
fn rows_of(plan: Plan, year: Year) -> List<Text> {
  order = plan.order()
  bought = order.purchases
    .filter(it => it.batch(year).trays > 0)
    .map(it => "{it.batch(year).ordered} of {it.species.id}")
  brought = order.plantings.flat_map(
    planting => planting.due(year)
      .map(it => "{it.plants(year)} of {it.species.id} to {planting.area.id}")
  )
  (bought + brought).sorted()
}

fn sentence_for(before: Plan, after: Plan) -> Text {
  countings = before.areas.filter_map(it => it.counts?.keys()).flat_map(it => it.map(key => key.1))
  for year in Year.all {
    is_planted = countings.any(it => it.year.number > year.number)
    if is_planted and rows_of(before, year) != rows_of(after, year) {
      return "That changes year {year.number}, which has been planted."
    }
  }

  ""
}

// A third of the plans have no year planted, a third have one, and the rest have two.
fn plan_for(seed: Int) -> Plan {
  var plan = exact_plan(seed)
  for area_id in plan.areas.map(it => it.id) {
    for species_id in plan.catalogue.map(it => it.id) {
      for counting in Counting.all[seed % 3..] {
        plan.change_area(area_id, it => it.set_dead(species_id, counting, none))
      }
    }
  }

  plan
}

// A way to edit the plan: the buttons that lead there, and a field to fill in or else a last
// button.
data Edit { clicks: List<Text>, entry: (Text, Text)? = none }

fn edits_of(plan: Plan, edit rng: Rng) -> List<Edit> {
  area = plan.areas[rng.below(plan.areas.size)]
  species = plan.catalogue[rng.below(plan.catalogue.size)]
  number = "{1 + rng.below(9)}"
  species_tab = role(:tab, "Species")
  in_area: List<Text> = ["Site", "Edit {area.name}"]
  in_form: List<Text> = [species_tab, "Edit {species.name}"]
  var edits = List<Edit>()
  for button in [
    "Guards",
    "Already sheltered",
    "Duplicate",
    "Remove area",
    "Add dry area",
    "Use the suggested mix",
    "Take {species.name} out of the mix",
  ] {
    edits.push(Edit { clicks: in_area + [button] })
  }

  for field in [
    "Area name",
    "Size",
    "Spacing",
    "Expected losses",
    "Share of {species.name}",
    "Parts of {species.name}",
    "Exactly how many {species.name}",
  ] {
    edits.push(Edit { clicks: in_area, entry: (field, number) })
  }

  edits + [
    Edit { clicks: in_area, entry: ("Ground", "Exposed") },
    Edit { clicks: in_area, entry: ("Add a species to the mix", species.name) },
    Edit { clicks: [species_tab, "{species.name} suits {area.ground.name} ground"] },
    Edit { clicks: [species_tab], entry: ("Tray size of {species.name}", number) },
    Edit { clicks: [species_tab], entry: ("Price of {species.name}", number) },
    Edit { clicks: in_form, entry: ("Plants in a tray", number) },
    Edit { clicks: in_form, entry: ("Name", number) },
    Edit { clicks: in_form + ["Remove species"] },
    Edit { clicks: ["Rates"], entry: ("Delivery", number) },
    Edit {
      clicks: ["Losses", "Before year 2"],
      entry: ("Dead {species.name} in {area.name}", "0"),
    },
    Edit { clicks: ["Losses", "Before year 3"], entry: ("Dead {species.name} in {area.name}", "") },
    Edit { clicks: ["Nursery order", "Hold leftovers for later years"] },
  ]
}

// It stops short if the plan has no such control.
fn try_edit(tab: BrowserTab, chosen: Edit) {
  for label in chosen.clicks {
    if tab.count(label) == 0 { return }
    tab.click(label)
  }

  (field, typed) = chosen.entry else return
  if tab.count(field) == 0 or tab.is_disabled(field) { return }
  if field == "Ground" { tab.type(field, typed) } else { enter(tab, field, typed) }
  if tab.count(css("dialog")) > 0 { tab.click("Cancel") }
}

test "an edit gets a notice just if it changes a planted year, and that brings it back" {
  set_time_limit(5m)
  seed = each(0..exact_seeds)
  var rng = random.new(seed)
  plan = plan_for(seed)
  tab = open_plan(plan)
  for chosen in edits_of(plan, edit rng) {
    try_edit(tab, chosen)
    expected = sentence_for(plan, saved_plan(tab))
    said = notices(tab).map(it => "{it[it.find_bytes("That changes") else it.size..]}")
    expect said.size <= 1 and said.join("") == expected
    if said.is_empty() { save_elsewhere(tab, plan) } else { tab.click("Bring it back") }
    expect saved_plan(tab) == plan and notices(tab) == []
  }
}
