// A count means that the years before it are planted, so an edit that changes one has to say so.
import json
import test_tabs { BrowserTab, css, open_tab, wait }
import ./page_helpers {
  ask_for_exactly, cost, count_dead, drag_slider, enter, hold_leftovers, notices, open_file,
  open_plan, open_with_60_manuka_dead, saved_plan,
}
import ./rules/starters

with test_tabs

const changes_year_1 = "That changes year 1, which has been planted."
const changes_year_2 = "That changes year 2, which has been planted."

fn set_losses_on_terrace(tab: BrowserTab, percent: Str) {
  for label in ["Site", "Edit Windy terrace"] { tab.click(label) }
  enter(tab, "Expected losses", percent)
}

fn open_with_10_kanuka_dead() -> BrowserTab {
  tab = open_tab("/")
  count_dead(tab, "Kānuka", 2, "10", area: "Windy terrace")
  expect notices(tab) == [] and cost(tab) == "$8,485.23"
  tab
}

test "an exact number that changes a planted year is noticed, and can be taken back" {
  tab = open_with_10_kanuka_dead()
  counted = saved_plan(tab)
  ask_for_exactly(tab, "50", "Tōtara", area: "Windy terrace")
  expect notices(tab) == [changes_year_1] and cost(tab) == "$8,881.29"
  tab.click("Bring it back")
  expect tab.value("Exactly how many Tōtara") == "" and saved_plan(tab) == counted
  expect notices(tab) == [] and cost(tab) == "$8,485.23"
}

test "without a count, there's no notice" {
  tab = open_tab("/")
  ask_for_exactly(tab, "50", "Tōtara", area: "Windy terrace")
  expect notices(tab) == [] and cost(tab) == "$8,887.94"
}

fn open_holding() -> BrowserTab {
  tab = open_tab("/")
  hold_leftovers(tab)
  count_dead(tab, "Kānuka", 2, "20", area: "Windy terrace")
  expect cost(tab) == "$7,035.63"
  tab.click("Species")
  tab
}

test "a tray that changes what a planted year ordered is noticed, though the cost stays" {
  tab = open_holding()
  enter(tab, "Tray size of Kānuka", "72")
  expect notices(tab) == [changes_year_1] and cost(tab) == "$7,035.63"
}

test "an edit that leaves a planted year's plants as they were isn't noticed" {
  tab = open_holding()
  enter(tab, "Tray size of Kānuka", "24")
  expect notices(tab) == [] and cost(tab) == "$6,971.87"
  tab.click("Undo")
  enter(tab, "Price of Kānuka", "$2.50")
  expect notices(tab) == [] and cost(tab) == "$7,087.80"
  tab.click("Undo")
  set_losses_on_terrace(tab, "30")
  expect notices(tab) == [] and cost(tab) == "$7,042.28"
}

fn open_with_two_years_planted() -> BrowserTab {
  tab = open_tab("/")
  count_dead(tab, "Tōtara", 3, "0", area: "Windy terrace")
  expect notices(tab) == [] and cost(tab) == "$8,397.69"
  tab
}

test "a count of 0 before year 3 means that year 2 is planted" {
  tab = open_with_two_years_planted()
  set_losses_on_terrace(tab, "30")
  expect notices(tab) == [changes_year_2] and cost(tab) == "$8,404.33"
  tab.click("Bring it back")
  count_dead(tab, "Kānuka", 2, "10", area: "Windy terrace")
  expect notices(tab) == [changes_year_2] and cost(tab) == "$8,384.41"
}

test "a removal's notice names the earliest year that it changes, in whichever area" {
  tab = open_with_two_years_planted()
  for label in ["Site", "Remove area"] { tab.click(label) }
  expect notices(tab) == ["Removed Stream edge. {changes_year_1}"] and cost(tab) == "$6,812.48"
}

test "a removal is noticed, though it takes the only count with it" {
  (steps, removed) = each(
    (["Site", "Edit Windy terrace", "Remove area"], "Removed Windy terrace."),
    (["Species", "Edit Kānuka", "Remove species"], "Removed Kānuka from the plan."),
  )
  tab = open_with_10_kanuka_dead()
  for label in steps { tab.click(label) }
  expect notices(tab) == ["{removed} {changes_year_1}"]
}

test "a slider's drag gets one notice when it ends, which takes back all of it" {
  tab = open_with_10_kanuka_dead()
  counted = saved_plan(tab)
  for label in ["Site", "Edit Upper bank"] { tab.click(label) }
  drag_slider(tab, "Māhoe", [50, 70, 90])
  expect notices(tab) == [] and cost(tab) != "$8,485.23"
  tab.pointer_up()
  expect notices(tab) == [changes_year_1]
  tab.click("Bring it back")
  expect saved_plan(tab) == counted and notices(tab) == []
}

test "a drag that comes back to where it began, or is undone on the way, gets no notice" {
  tab = open_with_10_kanuka_dead()
  for label in ["Site", "Edit Upper bank"] { tab.click(label) }
  drag_slider(tab, "Māhoe", [50])
  tab.pointer_up()
  tab.click("Dismiss")
  before = saved_plan(tab)
  drag_slider(tab, "Māhoe", [50, 90])
  if each(true, false) { tab.point_at("Share of Māhoe", 50, 8) } else { tab.press("control+z") }
  tab.pointer_up()
  tab.click("Rates")
  expect saved_plan(tab) == before and notices(tab) == []
}

test "each press of an arrow key on a slider is a step, and only the last is taken back" {
  tab = open_with_60_manuka_dead()
  expect cost(tab) == "$8,652.60"
  for _ in 0..2 { tab.press_in("Share of Māhoe", "right") }
  expect tab.value("Parts of Māhoe") == "17" and cost(tab) == "$8,719.25"
  expect notices(tab) == [changes_year_1]
  tab.click("Bring it back")
  expect tab.value("Parts of Māhoe") == "16" and cost(tab) == "$8,725.89"
  tab.click("Undo")
  expect cost(tab) == "$8,719.25" and notices(tab) == []
}

test "a duplicate is noticed, and can't be taken back after another edit" {
  tab = open_with_60_manuka_dead()
  tab.click("Duplicate")
  expect notices(tab) == [changes_year_1] and cost(tab) == "$11,456.04"
  tab.click("Rates")
  enter(tab, "Delivery", "$150")
  tab.click("Bring it back")
  expect notices(tab) == ["The plan has changed since then. Use Undo to step back."]
  expect cost(tab) == "$11,564.72"
}

test "a removed species comes back with its number and its count, and no notice" {
  tab = open_tab("/")
  ask_for_exactly(tab, "24", "Kōwhai")
  count_dead(tab, "Kōwhai", 2, "6")
  expect cost(tab) == "$8,421.12"
  before = saved_plan(tab)
  for label in ["Species", "Edit Kōwhai", "Remove species"] { tab.click(label) }
  expect notices(tab) == ["Removed Kōwhai from the plan. {changes_year_1}"]
  expect cost(tab) == "$8,113.07"
  tab.click("Bring it back")
  expect saved_plan(tab) == before and notices(tab) == [] and cost(tab) == "$8,421.12"
}

test "holding leftovers changes year 2's trays, but not year 1's" {
  tab = open_with_60_manuka_dead()
  hold_leftovers(tab)
  expect notices(tab) == [] and cost(tab) == "$7,323.87"
  tab.click("Undo")
  count_dead(tab, "Mānuka", 2, "")
  count_dead(tab, "Mānuka", 3, "20")
  expect notices(tab) == [] and cost(tab) == "$8,505.15"
  hold_leftovers(tab)
  expect notices(tab) == [changes_year_2] and cost(tab) == "$7,176.43"
}

test "Undo and Redo get no notice" {
  tab = open_with_10_kanuka_dead()
  ask_for_exactly(tab, "50", "Tōtara", area: "Windy terrace")
  wait(1m)
  tab.click("Undo")
  expect notices(tab) == [] and cost(tab) == "$8,485.23"
  tab.click("Redo")
  expect notices(tab) == [] and cost(tab) == "$8,881.29"
}

test "replacing the plan gets only its own notice, and bringing it back gets none" {
  tab = open_with_10_kanuka_dead()
  var other = saved_plan(tab)
  other.remove_area(1)
  open_file(tab, json.encode(other))
  expect notices(tab) == ["Closed “Example: Waiiti Stream”."]
  tab.click("Bring it back")
  expect notices(tab) == [] and cost(tab) == "$8,485.23"
}

test "a file's count of a species that it doesn't list means nothing" {
  var plan = starters.example_plan()
  plan.change_area(1, it => it.set_dead(99, :before_third, 0))
  tab = open_plan(plan)
  enter(tab, "Size", "100")
  expect notices(tab) == [] and saved_plan(tab).areas[0].square_metres == 100
}
