import test_tabs { css, role }
import ../page_helpers { enter, headline, open_small_plan, rows }

with test_tabs

test "size and spacing set the spots, and are kept after a reload" {
  tab = open_small_plan()
  tab.click("Edit Bank")
  enter(tab, "Size", "500")
  enter(tab, "Spacing", "2")
  expect tab.is_visible("Gives 125 planting spots")
  tab.reload()
  expect tab.texts(css(".area small")) == ["Wet · 100 m² · 100 spots", "Dry · 500 m² · 125 spots"]
}

test "an entry that makes no sense changes nothing" {
  (field, typed) = each(
    ("Spacing", "0"),
    ("Size", "-5"),
    ("Size", "lots"),
    ("Size", ""),
    ("Expected losses", "101"),
    ("Area name", " "),
  )
  tab = open_small_plan()
  before = tab.stored(:unsent, "plan")
  enter(tab, field, typed)
  expect tab.stored(:unsent, "plan") == before
}

test "a number that's refused says what's allowed, and the old one comes back" {
  tab = open_small_plan()
  enter(tab, "Spacing", "150")
  expect tab.is_visible("Spacing must be from 0.2 to 10 metres, so it's still 1.00.")
  expect tab.value("Spacing") == "1.00"
}

test "what's being typed stays with its own area when another is chosen" {
  tab = open_small_plan()
  tab.type("Size", "50")
  tab.click("Edit Bank")
  expect tab.texts(css(".area small")) == ["Wet · 50 m² · 50 spots", "Dry · 200 m² · 88 spots"]
}

test "losses, guards, mulch and shelter each reach the budget" {
  tab = open_small_plan()
  tab.type("Expected losses", "0")
  tab.click("Guards")
  tab.click("Edit Bank")
  tab.click("Mulch")
  tab.click("Already sheltered")
  tab.click("Budget")
  lines = rows(tab, "quantities")
  expect lines[..2]
    == ["Plants for new spots | 188 | 0 | 0 | 188", "Replacements for losses | 0 | 19 | 5 | 24"]
  expect lines[4..] == ["Guards | 121 | 0 | 0 | 121", "Mulch | 0.0 m³ | 0.0 m³ | 0.0 m³ | 0.0 m³"]
}

test "areas can be added, renamed, duplicated and removed" {
  tab = open_small_plan()
  tab.click("Duplicate")
  expect tab.is_visible("288 planting spots on 400 m²")
  tab.click("Add exposed area")
  expect tab.is_focused("Area name") and tab.value("Area name") == "Exposed area 1"
  enter(tab, "Area name", " Ridge ")
  expect tab.texts(css(".area b")) == ["Edge", "Bank", "Edge (copy)", "Ridge"]
  for _ in 0..4 { tab.click("Remove area") }
  expect tab.is_visible("Start with an area") and headline(tab) == ["$0.00", "0", "0"]
}

test "an area with no suited species is named as left out, on paper too" {
  tab = open_small_plan()
  tab.click("Add exposed area")
  tab.click("Budget")
  tab.set_printing(true)
  expect tab.is_visible(
    "These figures leave out Exposed area 1, because its mix has no species for exposed ground."
  )
  expect headline(tab) == ["$1,882.27", "352", "60"]
}
