import test_tabs
import ../page_helpers { enter, open_small_plan, rows }

with test_tabs

test "every price reaches its own line of the budget" {
  tab = open_small_plan()
  tab.click("Rates")
  enter(tab, "Guard and stake", "2")
  enter(tab, "Mulch price", "70")
  enter(tab, "Mulch for a plant", "20")
  enter(tab, "Delivery", "37")
  enter(tab, "Contingency", "10")
  tab.click("Add GST at 15%")
  tab.click("Budget")
  expect rows(tab, "costs")[1..] == [
    "Guards and stakes | $124.00 | $52.00 | $0.00 | $176.00",
    "Mulch | $91.00 | $56.00 | $14.00 | $161.00",
    "Delivery | $37.00 | $37.00 | $37.00 | $111.00",
    "Subtotal | $700.00 | $477.00 | $263.00 | $1,440.00",
    "Contingency at 10% | $70.00 | $47.70 | $26.30 | $144.00",
    "Total, excluding GST | $770.00 | $524.70 | $289.30 | $1,584.00",
  ]
  expect tab.is_visible("excluding GST")
}

test "every working speed reaches the hours" {
  tab = open_small_plan()
  tab.click("Rates")
  enter(tab, "Planting", "10")
  enter(tab, "Guarding", "30")
  enter(tab, "Mulching", "5")
  enter(tab, "Weeding", "1")
  enter(tab, "Crew", "4")
  enter(tab, "Planting day", "3")
  enter(tab, "Value of an hour", "10")
  tab.click("Budget")
  expect rows(tab, "work") == [
    "Hours to plant, guard and mulch | 64 | 25 | 3 | 92",
    "Hours to weed | 3 | 4 | 4 | 11",
    "Volunteer hours | 67 | 29 | 7 | 103",
    "Planting days, for a crew of 4 | 6 | 3 | 1 | 10",
    "Value in kind, at $10.00 an hour | $670.00 | $290.00 | $70.00 | $1,030.00",
  ]
}
