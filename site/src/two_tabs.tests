// Another tab can put a different plan behind the same ids. A control that was drawn for the old
// plan must then leave the new one alone, and say so.
import test_tabs { BrowserTab, css }
import ./page_helpers { enter, open_small_plan, save_elsewhere, saved_plan }
import ./rules/area { Area }
import ./rules/fixtures
import ./rules/plan { Plan }
import ./rules/species { Species }

with test_tabs

type Action = click(Text) | enter(Text, Text)

fn act(tab: BrowserTab, chosen: Action) {
  match chosen {
    :click(label) => tab.click(label)
    :enter(label, text) => enter(tab, label, text)
  }
}

fn other_plan() -> Plan {
  var plan = Plan("Other stream")
  for species in fixtures.three_species {
    plan.add_species(Species { ..species, name: "Not {species.name}" })
  }

  plan.add_area(Area { ..fixtures.edge(), name: "Swamp" })
  plan
}

fn has_said_why(tab: BrowserTab) -> Bool { tab.has_text(css("body"), "has changed") }

test "a dialog's buttons leave alone what has taken its subject's place" {
  set_time_limit(2m)
  (opener, button) =
    each(("Edit Sedge", "Save"), ("Edit Sedge", "Remove species"), ("Rename the plan", "Rename"))
  tab = open_small_plan()
  tab.click("Species")
  tab.click(opener)
  save_elsewhere(tab, other_plan(), is_heard: each(true, false))
  tab.click(button)
  expect saved_plan(tab) == other_plan() and has_said_why(tab)
}

const controls: List<(Text, Action)> = [
  ("Site", :click("Remove area")),
  ("Site", :click("Duplicate")),
  ("Site", :click("Guards")),
  ("Site", :click("Take Sedge out of the mix")),
  ("Site", :enter("Area name", "Ridge")),
  ("Site", :enter("Size", "50")),
  ("Site", :enter("Parts of Sedge", "9")),
  ("Site", :enter("Share of Sedge", "9")),
  ("Species", :click("Sedge suits dry ground")),
  ("Species", :enter("Price of Sedge", "9")),
  ("Rates", :enter("Delivery", "9")),
  ("Losses", :enter("Dead Sedge in Edge", "9")),
  ("Nursery order", :click("Hold leftovers for later years")),
]

test "a tab that missed a change catches up, and changes nothing that it wasn't showing" {
  set_time_limit(2m)
  (screen, chosen) = each(controls)
  tab = open_small_plan()
  tab.click(screen)
  save_elsewhere(tab, other_plan(), is_heard: false)
  act(tab, chosen)
  expect saved_plan(tab) == other_plan() and has_said_why(tab)
  expect tab.texts(css("h1")) == ["Other stream"]
}

test "a form whose change was turned down keeps what was typed, for another try" {
  (openers, field, button) = each(
    (["Species", "New species"], "Name", "Save"),
    (["Plan", "New plan…"], "Site or project name", "Start"),
    (["Site", "Rename the plan"], "Site or project name", "Rename"),
  )
  tab = open_small_plan()
  for label in openers { tab.click(label) }
  if button == "Save" { tab.click(css("dialog label", text: "Wet")) }
  tab.type(field, "Pukatea")
  var elsewhere = fixtures.small_plan()
  elsewhere.holds_leftovers = true
  save_elsewhere(tab, elsewhere, is_heard: false)
  tab.click(button)
  expect saved_plan(tab) == elsewhere and tab.value(field) == "Pukatea"
  tab.click(button)
  expect saved_plan(tab).name == "Pukatea" or saved_plan(tab).catalogue.last()?.name == "Pukatea"
}

test "a save that failed isn't taken for another tab's change" {
  tab = open_small_plan()
  tab.set_storage_full(true)
  enter(tab, "Size", "40")
  enter(tab, "Spacing", "2")
  expect tab.is_visible("Gives 10 planting spots") and not has_said_why(tab)
  expect tab.is_visible("Your changes couldn't be saved on this device.")
}
