import test_tabs { BrowserTab, css, open_tab, role }
import ../page_helpers {
  cost, count_dead, enter, headline, open_file, open_saved, open_small_plan, saved_plan,
}
import ../rules/fixtures
import ../rules/starters

with test_tabs

test "a visitor can leave the example and get a figure of her own" {
  tab = open_tab("/")
  tab.click("Start your own plan")
  expect tab.is_disabled("Start")
  enter(tab, "Site or project name", "Ōpāwaho")
  expect tab.texts(css("h1")) == ["Ōpāwaho"] and cost(tab) == "$0.00"
  tab.click("Add wet area")
  expect tab.is_visible("200 planting spots on 200 m²")
  expect not tab.is_visible("Start your own plan")
}

const keep_box = "Keep my species and rates"

// The example with two prices changed, its leftovers held and a count, and then the question.
fn ask_for_new_plan_after_edits() -> BrowserTab {
  tab = open_tab("/")
  tab.click("Species")
  enter(tab, "Price of Māhoe", "$4.10")
  tab.click("Rates")
  enter(tab, "Delivery", "90")
  count_dead(tab, "Mānuka", 2, "60")
  for label in ["Nursery order", "Hold leftovers for later years", "Plan", "New plan…"] {
    tab.click(label)
  }

  tab
}

test "a new plan keeps her species and rates, and nothing else" {
  tab = ask_for_new_plan_after_edits()
  expect tab.is_checked(keep_box)
  enter(tab, "Site or project name", "Next")
  var expected = starters.empty_plan("Next")
  expected.rates.delivery_price = 90
  expected.change_species(14, it => it.price = 4.10)
  expect saved_plan(tab) == expected and expected.catalogue[13].name == "Māhoe"
}

test "with the box unticked it has the starting figures, and the box is ticked next time" {
  tab = ask_for_new_plan_after_edits()
  tab.click(keep_box)
  enter(tab, "Site or project name", "Next")
  expect saved_plan(tab) == starters.empty_plan("Next")
  tab.click("Species")
  expect tab.value("Price of Māhoe") == "4.60"
  tab.click("Rates")
  expect tab.value("Delivery") == "120.00"
  for label in ["Plan", "New plan…"] { tab.click(label) }
  expect tab.is_checked(keep_box)
}

test "a plan is saved to a file, and opened in another browser" {
  tab = open_small_plan()
  tab.click("Rename the plan")
  enter(tab, "Site or project name", "Lower reach")
  tab.click("Plan")
  tab.click("Save to a file")
  expect tab.downloads()[0].name == "Lower reach.json"
  other = open_tab("/", browser: "phone")
  open_file(other, tab.downloads()[0].body)
  expect other.texts(css("h1")) == ["Lower reach"] and headline(other) == ["$1,882.27", "352", "60"]
}

test "a file that isn't a plan is refused" {
  tab = open_small_plan()
  open_file(tab, `{"name":"some-package"}`)
  expect tab.has_text(css("dialog"), "That isn't a saved plan")
  tab.click("Cancel")
  expect cost(tab) == "$1,882.27"
}

test "a plan that's replaced can be brought back" {
  tab = open_small_plan()
  tab.click("Plan")
  tab.click("Open the example…")
  tab.click("Open")
  expect tab.texts(css("h1")) == ["Example: Waiiti Stream"]
  tab.click("Bring it back")
  expect tab.texts(css("h1")) == ["Small stream"]
}

test "the page says so if what was saved can't be read" {
  tab = open_saved("\{")
  expect tab.is_visible("The plan saved in this browser couldn't be read, so this is the example.")
}

test "opening the plan that's already open leaves nothing to bring back" {
  tab = open_tab("/")
  tab.click("Plan")
  tab.click("Open the example…")
  tab.click("Open")
  expect not tab.is_visible("Bring it back")
}

test "her own plan outlasts a stray click on the example" {
  tab = open_small_plan()
  tab.click("Plan")
  tab.click("Open the example…")
  tab.reload()
  expect tab.texts(css("h1")) == ["Small stream"]
}

// The items are read off the page, so that one that's added later is tried too.
test "no item in the menu changes the plan by itself, and a file of it is one click away" {
  tab = open_small_plan()
  tab.click("Plan")
  items = tab.texts(role(:menuitem))
  expect items.size >= 4
  tab.press("escape")
  for at, item in items {
    tab.click("Plan")
    tab.click(item)
    expect saved_plan(tab) == fixtures.small_plan()
    if tab.count(css("dialog")) > 0 {
      tab.click("save it to a file")
      tab.click("Cancel")
    }

    expect json.try_decode<Plan>(tab.downloads()[at].text()) == fixtures.small_plan()
  }
}

// The small plan's file, with one name's id changed by hand.
fn open_with_id(name: Str, old_id: Int, id: Int) -> BrowserTab {
  text = json.encode(fixtures.small_plan())
  named = "\"name\":\"{name}\""
  expect text.contains("\"id\":{old_id},{named}")
  tab = open_tab("/")
  tab.store(:unsent, "plan", text.replace("\"id\":{old_id},{named}", "\"id\":{id},{named}"))
  tab
}

fn add_dry_species(tab: BrowserTab, name: Str) {
  tab.click("Species")
  tab.click("New species")
  tab.click(css("dialog label", text: "Dry"))
  enter(tab, "Name", name)
}

test "an area can be added, whatever id a file gives another" {
  tab = open_with_id("Bank", 2, each(Int.max_value(), Int.min_value(), 0))
  tab.click("Add wet area")
  expect tab.texts(css(".area b")) == ["Edge", "Bank", "Wet area 1"]
}

test "a species is listed, and keeps its name to itself, whatever id a file gives it" {
  tab = open_with_id("Māhoe", 3, each(0, Int.max_value(), Int.min_value()))
  add_dry_species(tab, "Māhoe")
  expect tab.is_visible("There's already a species called Māhoe.")
  enter(tab, "Name", "Rimu")
  expect tab.texts(css(".names b")) == ["Sedge", "Mānuka", "Māhoe", "Rimu"]
}

test "a new species isn't ordered for a share that a file gives to a missing one" {
  tab = open_with_id("Māhoe", 3, -1)
  before = headline(tab)
  add_dry_species(tab, "Rimu")
  expect tab.texts(css(".names b")).last() == "Rimu" and headline(tab) == before
}
