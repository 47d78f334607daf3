import test_tabs { css }
import ../page_helpers { headline, open_plan, open_small_plan, rows }
import ../rules/fixtures
import ../rules/plan { Plan }

with test_tabs

test "each year lists its trays, with every plant assigned or spare" {
  tab = open_small_plan()
  tab.click("Nursery order")
  expect rows(tab, "order-1") == [
    "Sedge | 2 × 40 | 80 | 67 | 13 |  | $2.00 | $160.00",
    "Mānuka | 4 × 24 | 96 | 95 | 1 |  | $3.00 | $288.00",
  ]
  expect rows(tab, "order-2")[2] == "Māhoe | 3 × 12 | 36 | 26 | 10 |  | $5.00 | $180.00"
  expect tab.texts(css(".year header p")) == [
    "6 trays · 176 plants · 14 spare · $448.00",
    "5 trays · 100 plants · 50 spare · $332.00",
    "3 trays · 76 plants · 65 spare · $212.00",
  ]
  expect tab.count(css("#order-1 circle")) == 64 and tab.count(css("#order-1 circle.spare")) == 14
}

test "holding leftovers saves what the page said it would" {
  tab = open_small_plan()
  tab.click("Nursery order")
  expect tab.has_text(css(".leftovers"), "would save $497.49.")
  tab.click("Hold leftovers for later years")
  expect headline(tab) == ["$1,384.78", "236", "60"]
  expect rows(tab, "order-2") == [
    "Sedge | 0 × 40 | 0 | 8 | 7 | 1 | 0 |  | $2.00 | $0.00",
    "Mānuka | 1 × 24 | 24 | 1 | 17 | 4 | 4 |  | $3.00 | $72.00",
    "Māhoe | 3 × 12 | 36 | 0 | 26 | 6 | 4 |  | $5.00 | $180.00",
  ]
  expect tab.count(css("#order-2 circle.held")) == 10
}

test "each year that has dots has their key, on paper too" {
  tab = open_small_plan()
  tab.click("Nursery order")
  expect tab.texts(css(".key"))
    == List.filled(3, Text("Last tray: solid is assigned, hollow is spare"))
  tab.click("Hold leftovers for later years")

  // This is the width of A4, less its margins. Year 3 now buys no trays.
  tab.resize(688, 1000)
  tab.set_printing(true)
  key = "Last tray: solid is assigned, pale is held over, hollow is spare"
  expect tab.texts(css(".key")) == [key, key] and tab.texts(css("#order-1 th")).has("Last tray")
}

test "the spreadsheet has the same order" {
  tab = open_small_plan()
  tab.click("Nursery order")
  tab.click("Hold leftovers for later years")
  tab.click("Download CSV")
  lines = tab.downloads()[0].text().replace("\"", "").lines().map(line => "{line}")
  expect tab.downloads()[0].name == "Small stream order.csv" and lines.size == 9
  expect lines[4] == "2,Mānuka,,1,24,24,1,17,4,4,3.00,72.00"
  expect lines[5] == "2,Māhoe,,3,12,36,0,26,6,4,5.00,180.00"
}

test "plants that are held through a year with no planting stay on its order" {
  tab = open_plan(fixtures.gap_year_plan())
  tab.click("Nursery order")
  expect rows(tab, "order-1") == ["Nīkau | 1 × 12 | 12 | 0 | 4 | 5 | 3 |  | $5.00 | $60.00"]
  expect rows(tab, "order-2") == ["Nīkau | 0 × 12 | 0 | 5 | 0 | 5 | 0 |  | $5.00 | $0.00"]
  expect rows(tab, "order-3") == ["Nīkau | 0 × 12 | 0 | 5 | 5 | 0 | 0 |  | $5.00 | $0.00"]
  tab.click("Download CSV")
  expect tab.downloads()[0].text().replace("\"", "").lines()[2]
    == "2,Nīkau,,0,12,0,5,0,5,0,5.00,0.00"
}

test "a long order isn't cut off" {
  var plan = Plan("Long"), area = fixtures.edge()
  for _ in 0..60 { area.mix[plan.add_species(fixtures.manuka)] = 1 }
  plan.add_area(area)
  tab = open_plan(plan)
  tab.click("Nursery order")
  expect rows(tab, "order-1").size == 60
}

test "a plan with no areas has nothing to order" {
  tab = open_plan(Plan("Empty"))
  tab.click("Nursery order")
  expect tab.has_text(css("#order-1"), "There's nothing to order this year.")
}

test "the spreadsheet names an area that's left out" {
  tab = open_small_plan()
  tab.click("Add dry area")
  tab.click("Nursery order")
  tab.click("Download CSV")
  expect tab.downloads()[0].text().contains("This order leaves out Dry area 1")
}
