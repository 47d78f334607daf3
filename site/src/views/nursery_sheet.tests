import test_tabs { BrowserTab, css, open_tab }
import ../page_helpers {
  ask_for_exactly, closing_notes, cost, count_dead, download_csv, headline, hold_leftovers,
  open_plan, open_small_plan, rows, top_warnings,
}
import ../rules/area { Area }
import ../rules/fixtures
import ../rules/plan { Plan }

with test_tabs

test "each year lists its trays, with every plant assigned or spare" {
  tab = open_small_plan()
  tab.click("Nursery order")
  expect rows(tab, "order-1") == [
    "Sedge | 2 × 40 | 80 | 67 | 13 |  | $2.00 | $160.00",
    "Mānuka | 4 × 24 | 96 | 95 | 1 |  | $3.00 | $288.00",
  ]
  expect rows(tab, "order-2")[2] == "Māhoe | 3 × 12 | 36 | 26 | 10 |  | $5.00 | $180.00"
  expect tab.texts(css(".year header p")) == [
    "6 trays · 176 plants · 14 spare · $448.00",
    "5 trays · 100 plants · 50 spare · $332.00",
    "3 trays · 76 plants · 65 spare · $212.00",
  ]
  expect tab.count(css("#order-1 circle")) == 64 and tab.count(css("#order-1 circle.spare")) == 14
}

test "holding leftovers saves what the page said it would" {
  tab = open_small_plan()
  tab.click("Nursery order")
  expect tab.has_text(css(".leftovers"), "would save $497.49.")
  tab.click("Hold leftovers for later years")
  expect headline(tab) == ["$1,384.78", "236", "60"]
  expect rows(tab, "order-2") == [
    "Sedge | 0 × 40 | 0 | 8 | 7 | 1 | 0 |  | $2.00 | $0.00",
    "Mānuka | 1 × 24 | 24 | 1 | 17 | 4 | 4 |  | $3.00 | $72.00",
    "Māhoe | 3 × 12 | 36 | 0 | 26 | 6 | 4 |  | $5.00 | $180.00",
  ]
  expect tab.count(css("#order-2 circle.held")) == 10
}

test "each year that has dots has their key, on paper too" {
  tab = open_small_plan()
  tab.click("Nursery order")
  expect tab.texts(css(".key"))
    == List.filled(3, Text("Last tray: solid is assigned, hollow is spare"))
  tab.click("Hold leftovers for later years")

  // This is the width of A4, less its margins. Year 3 now buys no trays.
  tab.resize(688, 1000)
  tab.set_printing(true)
  key = "Last tray: solid is assigned, pale is held over, hollow is spare"
  expect tab.texts(css(".key")) == [key, key] and tab.texts(css("#order-1 th")).has("Last tray")
}

test "the spreadsheet has the same order" {
  tab = open_small_plan()
  hold_leftovers(tab)
  lines = download_csv(tab).map(it => it.join(","))
  expect tab.downloads()[0].name == "Small stream order.csv" and lines.size == 9
  expect lines[4] == "2,Mānuka,,1,24,24,1,17,4,4,3.00,72.00"
  expect lines[5] == "2,Māhoe,,3,12,36,0,26,6,4,5.00,180.00"
}

test "plants that are held through a year with no planting stay on its order" {
  tab = open_plan(fixtures.gap_year_plan())
  tab.click("Nursery order")
  expect rows(tab, "order-1") == ["Nīkau | 1 × 12 | 12 | 0 | 4 | 5 | 3 |  | $5.00 | $60.00"]
  expect rows(tab, "order-2") == ["Nīkau | 0 × 12 | 0 | 5 | 0 | 5 | 0 |  | $5.00 | $0.00"]
  expect rows(tab, "order-3") == ["Nīkau | 0 × 12 | 0 | 5 | 5 | 0 | 0 |  | $5.00 | $0.00"]
  expect download_csv(tab)[2].join(",") == "2,Nīkau,,0,12,0,5,0,5,0,5.00,0.00"
}

test "a long order isn't cut off" {
  var plan = Plan("Long"), area = fixtures.edge()
  for _ in 0..60 { area.mix[plan.add_species(fixtures.manuka)] = 1 }
  plan.add_area(area)
  tab = open_plan(plan)
  tab.click("Nursery order")
  expect rows(tab, "order-1").size == 60
}

test "a plan with no areas has nothing to order" {
  tab = open_plan(Plan("Empty"))
  tab.click("Nursery order")
  expect tab.has_text(css("#order-1"), "There's nothing to order this year.")
}

test "the spreadsheet names an area that's left out" {
  tab = open_small_plan()
  tab.click("Add exposed area")
  tab.click("Nursery order")
  expect closing_notes(download_csv(tab))
    == ["This order leaves out Exposed area 1, which has no suited species."]
}

// The notes that each of the four spreadsheets ends with.
fn notes_of_each_csv(tab: BrowserTab) -> List<List<Text>> {
  tab.click("Nursery order")
  var notes = List<List<Text>>()
  for label in ["All years", "Year 1", "Year 2", "Year 3"] {
    tab.click(label)
    notes.push(closing_notes(download_csv(tab)))
  }

  notes
}

test "every spreadsheet ends by naming an exact number that's missed" {
  tab = open_tab("/")
  ask_for_exactly(tab, "24", "Kōwhai")
  for label in ["Species", "Kōwhai suits dry ground"] { tab.click(label) }
  expect cost(tab) == "$8,113.07"
  for notes in notes_of_each_csv(tab) {
    expect notes == [
      "Upper bank gets 0 Kōwhai, not the 24 asked for, because that species is unsuited to dry ground.",
    ]
  }

  for label in ["Species", "Kōwhai suits dry ground"] { tab.click(label) }
  expect cost(tab) == "$8,414.48" and notes_of_each_csv(tab).all(it => it.is_empty())
}

fn open_held_example() -> BrowserTab {
  tab = open_tab("/")
  hold_leftovers(tab)
  tab
}

const bought_in_year_2: List<Text> = [
  "Harakeke", "Toetoe", "Tī kōuka", "Kānuka", "Akeake", "Māhoe", "Kahikatea", "Tōtara",
]

test "one year's printout has just the rows with trays, and no headline figures" {
  tab = open_held_example()
  expect tab.attribute("All years", "aria-pressed") == "true"
  tab.click("Year 2")
  expect tab.texts(css(".year h3")) == ["Year 2"] and tab.texts(css(".names b")).size == 13
  expect cost(tab) == "$7,035.63"
  tab.set_printing(true)
  expect tab.texts(css(".names b")) == bought_in_year_2
  expect tab.texts(css(".year header p")) == ["15 trays · 264 plants · 93 spare · $1,064.40"]
  expect tab.texts(css(".summary")) == ["Example: Waiiti Stream"]
  expect tab.texts(css(".key")).size == 1 and not tab.screen().contains("$7,035.63")
}

test "every other printout keeps its headline figures" {
  tab = open_held_example()
  tab.click("Year 2")
  tab.click(each("All years", "Budget"))
  tab.set_printing(true)
  expect cost(tab) == "$7,035.63" and tab.is_visible("949 planting spots on 1,670 m²")
}

test "one year's spreadsheet has that year's rows with trays" {
  tab = open_held_example()
  all_years = download_csv(tab)
  tab.click("Year 2")
  lines = download_csv(tab)
  expect lines[1..].map(it => copy it[1]) == bought_in_year_2 and lines[1..].all(it => it[0] == "2")
  expect lines.all(it => all_years.has(it)) and lines[0] == all_years[0]
  expect tab.downloads()[1].name == "Example: Waiiti Stream order for year 2.csv"
  tab.click("All years")
  expect download_csv(tab) == all_years and all_years.count(it => it[0] == "2") == 13
}

test "the printout's total leaves out the spares of a row that it doesn't show" {
  tab = open_held_example()
  count_dead(tab, "Mānuka", 2, "0")
  for label in ["Nursery order", "Year 2"] { tab.click(label) }
  expect tab.texts(css(".year header p")) == ["15 trays · 264 plants · 111 spare · $1,064.40"]
  tab.set_printing(true)
  expect tab.texts(css(".year header p")) == ["15 trays · 264 plants · 93 spare · $1,064.40"]
}

test "a year with no trays says so on paper, and the warnings stay" {
  var plan = fixtures.gap_year_plan()
  plan.add_area(Area { ..fixtures.edge(), name: "Swamp" })
  plan.change_area(1, it => it.set_dead(1, :before_third, 5))
  tab = open_plan(plan)
  for label in ["Nursery order", "Year 2"] { tab.click(label) }
  warnings = top_warnings(tab)
  expect tab.texts(css(".names b")) == ["Nīkau"] and warnings.size == 3
  expect download_csv(tab)[1..] == [["This order leaves out Swamp, which has no suited species."]]
  tab.set_printing(true)
  expect tab.is_visible("Nothing to order for year 2.") and tab.texts(css(".names b")) == []
  expect top_warnings(tab) == warnings
}
