import test_tabs { BrowserTab, css, open_tab }
import ../page_helpers {
  cost, count_dead, enter, headline, hold_leftovers, open_file, open_plan, rows,
}
import ../rules/plan { Plan }

with test_tabs

const manuka_field = "Dead Mānuka in Upper bank"

// The year's row for mānuka, from its trays to its spares.
fn manuka_order(tab: BrowserTab, year: Int) -> Text? {
  tab.click("Nursery order")
  row = try rows(tab, "order-{year}").first_where(it => it.starts_with("Mānuka"))
  (try row.cut_text(" | ").1).cut_text(" |  | ").0
}

fn yearly_costs(tab: BrowserTab) -> List<Text> {
  tab.click("Budget")
  tab.texts(css("#costs .grand-total"))[1..]
}

test "each area lists the species that are planted by then" {
  tab = open_tab("/")
  expect tab.texts(css("[role=tab]"))[2..4] == ["Rates", "Losses"]
  tab.click("Losses")
  expect tab.texts(css(".area-tally h3")) == ["Stream edge", "Upper bank", "Windy terrace"]
  expect rows(tab, "tally-2") == [
    "Tī kōuka Cordyline australis | 40 | 6 | ",
    "Mānuka Leptospermum scoparium | 100 | 15 | ",
    "Karamū Coprosma robusta | 80 | 12 | ",
    "Koromiko Veronica stricta | 60 | 9 | ",
    "Kōwhai Sophora microphylla | 40 | 6 | ",
  ]
  expect tab.value(manuka_field) == ""
  tab.click("Before year 3")
  expect rows(tab, "tally-2")[4..]
    == ["Kōwhai Sophora microphylla | 40 | 1 | ", "Māhoe Melicytus ramiflorus | 60 | 9 | "]
}

test "the lists, the order and the costs follow a count" {
  tab = open_tab("/")
  count_dead(tab, "Mānuka", 2, "60")
  expect rows(tab, "tally-2")[1] == "Mānuka Leptospermum scoparium | 100 | 15 | "
  tab.click("Before year 3")
  expect rows(tab, "tally-2")[1] == "Mānuka Leptospermum scoparium | 100 | 9 | "
  expect tab.value(manuka_field) == ""
  tab.click("Drop-off lists")
  tab.click("Year 2")
  expect rows(tab, "docket-2")[1]
    == "Mānuka Leptospermum scoparium | 60 | 1 tray + 12 | Replacements"
  expect tab.texts(css("#docket-2 dd"))[..3] == ["153", "60", "1,530 L"]
  expect manuka_order(tab, 2) == "2 × 48 | 96 | 60 | 36"
  expect manuka_order(tab, 3) == "1 × 48 | 48 | 9 | 39"
  expect yearly_costs(tab)[..2] == ["$4,610.12", "$2,369.24"]
  expect (cost(tab), headline(tab)[2]) == ("$8,652.60", "301")
}

test "0 means that none died, and blank that they weren't counted" {
  tab = open_tab("/")
  count_dead(tab, "Mānuka", 2, "60")
  count_dead(tab, "Kōwhai", 2, "0")
  expect cost(tab) == "$8,501.90" and tab.value("Dead Kōwhai in Upper bank") == "0"
  tab.click("Nursery order")
  expect [1, 2, 3].map(year => tab.has_text(css("#order-{year}"), "Kōwhai")) == [true, false, false]
  count_dead(tab, "Mānuka", 2, "")
  expect cost(tab) == "$8,334.53"
  count_dead(tab, "Kōwhai", 2, "")
  expect cost(tab) == "$8,491.87"
}

test "the second count may include older plants" {
  tab = open_tab("/")
  count_dead(tab, "Mānuka", 3, "100")
  expect manuka_order(tab, 3) == "3 × 48 | 144 | 100 | 44"
  expect yearly_costs(tab)[..2] == ["$4,610.12", "$2,215.16"] and cost(tab) == "$8,813.31"
}

test "a count that's refused gives way to the old entry" {
  not_a_count = "A count must be a whole number from 0 to 100, or blank."
  (typed, refusal) = each(
    ("101", "Only 100 Mānuka planted in Upper bank."),
    ("2.5", not_a_count),
    ("-1", not_a_count),
  )
  (entry, before) = each(("100", "$8,813.31"), ("", "$8,491.87"))
  tab = open_tab("/")
  count_dead(tab, "Mānuka", 3, entry)
  enter(tab, manuka_field, typed)
  expect tab.is_visible(refusal) and tab.value(manuka_field) == entry and cost(tab) == before
}

test "held leftovers go by what was known at the time" {
  tab = open_tab("/")
  hold_leftovers(tab)

  // After the trays come those ordered, from last year, assigned, held over and spare.
  first_year = "3 × 48 | 144 | 0 | 100 | 18 | 26"
  count_dead(tab, "Mānuka", 2, "40")
  expect manuka_order(tab, 1) == first_year
  expect manuka_order(tab, 2) == "1 × 48 | 48 | 18 | 40 | 6 | 20"
  expect manuka_order(tab, 3) == "0 × 48 | 0 | 6 | 6 | 0 | 0" and cost(tab) == "$7,183.07"
  count_dead(tab, "Mānuka", 2, "0")
  expect manuka_order(tab, 1) == first_year
  expect manuka_order(tab, 2) == "0 × 48 | 0 | 18 | 0 | 0 | 18"
  expect manuka_order(tab, 3) is none and cost(tab) == "$7,022.35"
  earlier_costs = yearly_costs(tab)[..2]
  count_dead(tab, "Mānuka", 3, "5")
  expect manuka_order(tab, 1) == first_year
  expect manuka_order(tab, 2) == "0 × 48 | 0 | 18 | 0 | 0 | 18"
  expect manuka_order(tab, 3) == "1 × 48 | 48 | 0 | 5 | 0 | 43" and cost(tab) == "$7,149.86"
  expect yearly_costs(tab)[..2] == earlier_costs
}

test "a count is undone, and saved in the browser and in a file" {
  set_time_limit(2m)
  tab = open_tab("/")
  count_dead(tab, "Mānuka", 2, "60")
  tab.click("Undo")
  expect tab.value(manuka_field) == "" and cost(tab) == "$8,491.87"
  tab.click("Redo")
  tab.reload()
  expect cost(tab) == "$8,652.60"
  tab.click("Plan")
  tab.click("Save to a file")
  other = open_tab("/", browser: "phone")
  open_file(other, tab.downloads()[0].body)
  expect cost(other) == "$8,652.60"
}

test "a duplicated area has no counts" {
  tab = open_tab("/")
  count_dead(tab, "Mānuka", 2, "60")
  for label in ["Site", "Edit Upper bank", "Duplicate", "Losses"] { tab.click(label) }
  expect (tab.value(manuka_field), tab.value("{manuka_field} (copy)")) == ("60", "")
  for label in ["Drop-off lists", "Year 2"] { tab.click(label) }
  expect rows(tab, "docket-4")[1] == "Mānuka Leptospermum scoparium | 15 | 15 loose | Replacements"
}

test "the printout has each area's rows, a box to write in, and no buttons" {
  tab = open_tab("/")
  tab.click("Losses")
  on_screen = rows(tab, "tally-2")
  tab.set_printing(true)
  expect rows(tab, "tally-2") == on_screen and tab.is_visible(manuka_field)
  expect tab.texts(css("#tally-2 hgroup > *")) == ["Upper bank", "Before year 2 · Dry ground"]
  expect tab.texts(css("button")) == []
}

test "a plan with no areas has nothing to count" {
  tab = open_plan(Plan("Empty"))
  tab.click("Losses")
  expect tab.is_visible("There's nothing to count yet. Add an area under Site.")
}
