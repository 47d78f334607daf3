// A driver tells the drop-off lists apart by their areas' names.
import json
import test_tabs { BrowserTab, css, open_tab }
import ./page_helpers { cost, enter, headline, open_file, open_saved }
import ./rules/fixtures
import ./rules/starters

with test_tabs

fn names(tab: BrowserTab) -> List<Text> { tab.texts(css(".area b")) }

test "a second duplicate is numbered" {
  tab = open_tab("/")
  for label in ["Duplicate", "Edit Stream edge", "Duplicate"] { tab.click(label) }
  expect names(tab)[3..] == ["Stream edge (copy)", "Stream edge (copy) 2"]
}

test "an area can't be given another's name, though it can respell its own" {
  tab = open_tab("/")
  enter(tab, "Area name", "upper bank")
  expect tab.is_visible("There's already an area called upper bank.")
  expect tab.value("Area name") == "Stream edge" and tab.is_disabled("Undo")
  enter(tab, "Area name", "STREAM EDGE")
  expect names(tab) == ["STREAM EDGE", "Upper bank", "Windy terrace"]
}

test "an extra space between words doesn't make another area's name a new one" {
  tab = open_tab("/")
  tab.click("Edit Upper bank")
  enter(tab, "Area name", "Stream  edge")
  expect tab.value("Area name") == "Upper bank" and tab.is_disabled("Undo")
  expect tab.is_visible("There's already an area called Stream edge.")
  enter(tab, "Area name", "Streamedge")
  expect names(tab) == ["Stream edge", "Streamedge", "Windy terrace"]
}

test "a file's name that differs only by an extra space is numbered" {
  tab = open_tab("/")
  open_file(tab, json.encode(starters.example_plan()).replace("Upper bank", "Stream  edge"))
  tab.click("Edit Stream edge 2")
  expect tab.value("Area name") == "Stream  edge 2" and cost(tab) == "$8,491.87"
}

test "a new area skips a name that's taken" {
  tab = open_tab("/")
  enter(tab, "Area name", "wet area 1")
  tab.click("Add wet area")
  expect names(tab) == ["wet area 1", "Upper bank", "Windy terrace", "Wet area 2"]
}

type Source = file | browser | earlier_version

test "a plan with repeated names opens with the later ones numbered, and the same figures" {
  set_time_limit(2m)
  distinct = open_saved(fixtures.saved_with_area_names(["A", "B", "C", "D"]), browser: "other")
  text = fixtures.saved_with_area_names(["Bank", "bank", "Bank 2", "Bank"])
  tab = match each(Source.all) {
    :browser => open_saved(text)
    :earlier_version => open_saved(text, area: :local)
    :file => {
      opened = open_tab("/")
      open_file(opened, text)
      opened.reload()
      opened
    }
  }

  expect names(tab) == ["Bank", "bank 3", "Bank 2", "Bank 4"]
  expect headline(tab) == headline(distinct)
  expect tab.texts(css(".area small")) == distinct.texts(css(".area small"))

  // The numbering isn't taken for another tab's change, and it stays when the first area goes.
  tab.click("Remove area")
  tab.reload()
  expect names(tab) == ["bank 3", "Bank 2", "Bank 4"]
}

test "two tabs can't give one name to different areas" {
  first = open_tab("/")
  second = open_tab("/")
  second.click("Edit Upper bank")
  first.type("Area name", "Gully")
  second.type("Area name", "gully")
  first.press_in("Area name", "enter")
  second.press_in("Area name", "enter")
  expect second.is_visible("There's already an area called gully.")
  expect names(first) == ["Gully", "Upper bank", "Windy terrace"] and names(second) == names(first)
}
