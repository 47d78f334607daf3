// Asking for an exact number of a species. These start from the example, which costs $8,491.87.
// Upper bank's mix is Tī kōuka, Mānuka, Karamū, Koromiko, Kōwhai, Māhoe and Tītoki.
import test_tabs { BrowserTab, css, open_tab }
import ./page_helpers {
  ask_for_exactly, cost, count_dead, enter, headline, mix_plants, open_file, open_plan, rows,
  top_warnings,
}
import ./rules/fixtures

with test_tabs

const kowhai_field = "Exactly how many Kōwhai"

fn open_with_24_kowhai() -> BrowserTab {
  tab = open_tab("/")
  ask_for_exactly(tab, "24", "Kōwhai")
  tab
}

// The cells after a species' name, in its row of a table.
fn cells(tab: BrowserTab, table_id: Str, species: Str) -> List<Text> {
  row = rows(tab, table_id).first_where(it => it.starts_with(species)) else return []
  row.split_text(" | ").list()[1..].map(it => "{it}")
}

// A species' trays, and its plants that are ordered, assigned and spare.
fn ordered(tab: BrowserTab, species: Str, year: Int) -> List<Text> {
  tab.click("Nursery order")
  cells(tab, "order-{year}", species)[..4]
}

fn show_lists(tab: BrowserTab, year: Int) {
  tab.click("Drop-off lists")
  tab.click("Year {year}")
}

fn replaced(tab: BrowserTab, species: Str, year: Int, area_id: Int = 2) -> Text {
  show_lists(tab, year)
  row = cells(tab, "docket-{area_id}", species)
  expect row[2] == "Replacements"
  row[0]
}

test "a species gets its number, the others share the rest, and replacements come on top" {
  tab = open_with_24_kowhai()
  expect mix_plants(tab) == [42, 104, 83, 63, 24, 63, 21]
  expect tab.texts(css(".mix .plants small"))[4] == "6%"
  expect ordered(tab, "Kōwhai", 1) == ["2 × 12", "24", "24", "0"]
  expect replaced(tab, "Kōwhai", 2) == "4" and replaced(tab, "Kōwhai", 3) == "1"
  expect headline(tab)[..2] == ["$8,414.48", "1,704"] and top_warnings(tab) == []
}

test "its parts are greyed out, and come back into use when the number is cleared" {
  tab = open_with_24_kowhai()
  expect tab.is_disabled("Share of Kōwhai") and tab.is_disabled("Parts of Kōwhai")
  expect tab.count(css(".mix input:disabled")) == 2 and tab.value("Exactly how many Māhoe") == ""
  enter(tab, kowhai_field, "")
  expect tab.count(css(".mix input:disabled")) == 0 and tab.value("Parts of Kōwhai") == "10"
  expect mix_plants(tab)[4] == 40 and cost(tab) == "$8,491.87"
}

test "several species can each have a number, and one may wait for shelter" {
  tab = open_with_24_kowhai()
  ask_for_exactly(tab, "12", "Tītoki")
  expect mix_plants(tab) == [43, 107, 86, 64, 24, 64, 12] and cost(tab) == "$8,310.14"
  show_lists(tab, 1)
  expect tab.has_text(css("#docket-2"), "Leave 12 spots open for Tītoki")
  expect ordered(tab, "Tītoki", 3)[0] == "1 × 12"
}

test "the number stays when the area grows" {
  tab = open_with_24_kowhai()
  enter(tab, "Size", "1,800")
  expect mix_plants(tab) == [86, 216, 173, 129, 24, 129, 43] and cost(tab) == "$11,254.75"
}

test "trays, guards and losses follow the number" {
  tab = open_tab("/")
  ask_for_exactly(tab, "50", "Tōtara", area: "Windy terrace")
  expect mix_plants(tab) == [40, 30, 69, 40, 50] and cost(tab) == "$8,887.94"
  expect ordered(tab, "Tōtara", 2) == ["5 × 12", "60", "50", "10"]
  show_lists(tab, 2)
  expect tab.texts(css("#docket-3 dd"))[1] == "50"
  expect replaced(tab, "Tōtara", 3, area_id: 3) == "13"
}

test "a species with no parts gets its number too" {
  tab = open_tab("/")
  tab.click("Edit Upper bank")
  enter(tab, "Parts of Kōwhai", "0")
  expect cost(tab) == "$8,113.07"
  enter(tab, kowhai_field, "24")
  expect mix_plants(tab) == [42, 104, 83, 63, 24, 63, 21]
  expect headline(tab)[..2] == ["$8,414.48", "1,704"]
}

test "anything but a whole number from 1 up is refused, and the old entry comes back" {
  (entry, before) = each(("24", "$8,414.48"), ("", "$8,491.87"))
  tab = open_tab("/")
  ask_for_exactly(tab, entry, "Kōwhai")
  for typed in ["0", "-3", "2.5", "some", "10%", "$24"] {
    enter(tab, kowhai_field, typed)
    expect tab.value(kowhai_field) == entry and cost(tab) == before
  }

  expect tab.is_visible("An exact number must be a whole number of plants, 1 or more, or blank.")
}

test "a count above the number is warned of, and only the number is replaced" {
  tab = open_tab("/")
  count_dead(tab, "Kōwhai", 2, "30")
  ask_for_exactly(tab, "24", "Kōwhai")
  expect top_warnings(tab)
    == ["Upper bank has 30 Kōwhai counted dead before year 2, but only 24 planted."]
  expect replaced(tab, "Kōwhai", 2) == "24" and replaced(tab, "Kōwhai", 3) == "4"
  expect cost(tab) == "$8,503.12"
}

test "the number is saved in the browser and in a file, and is copied with its area" {
  tab = open_with_24_kowhai()
  tab.reload()
  expect cost(tab) == "$8,414.48"
  for label in ["Plan", "Save to a file"] { tab.click(label) }
  other = open_tab("/", browser: "phone")
  open_file(other, tab.downloads()[0].body)
  expect cost(other) == "$8,414.48"
  for label in ["Edit Upper bank", "Duplicate"] { tab.click(label) }
  expect tab.value("Area name") == "Upper bank (copy)" and tab.value(kowhai_field) == "24"
  expect ordered(tab, "Kōwhai", 1)[0] == "4 × 12" and cost(tab) == "$11,322.26"
}

test "entering the number is one step to undo" {
  tab = open_with_24_kowhai()
  tab.click("Undo")
  expect tab.value(kowhai_field) == "" and cost(tab) == "$8,491.87" and tab.is_disabled("Undo")
  tab.click("Redo")
  expect tab.value(kowhai_field) == "24" and cost(tab) == "$8,414.48"
}

test "the number leaves the mix with its species" {
  tab = open_with_24_kowhai()
  tab.click("Take Kōwhai out of the mix")
  expect cost(tab) == "$8,113.07"
  tab.click("Undo")
  expect tab.value(kowhai_field) == "24" and cost(tab) == "$8,414.48"
  tab.click("Take Kōwhai out of the mix")
  enter(tab, "Add a species to the mix", "kowhai")
  expect tab.value("Parts of Kōwhai") == "10" and tab.value(kowhai_field) == ""
  expect cost(tab) == "$8,491.87"
}

test "the suggested mix is offered, and clears the number" {
  tab = open_with_24_kowhai()
  tab.click("Use the suggested mix")
  expect tab.value(kowhai_field) == "" and cost(tab) == "$8,491.87"
  expect not tab.is_visible("Use the suggested mix")
}

test "a file's number for a species outside the mix is ignored, even once that's added" {
  var plan = fixtures.small_plan()
  plan.change_area(2, it => {
    it.take_out(fixtures.mahoe.id)
    it.set_exact(fixtures.mahoe.id, 24)
  })

  tab = open_plan(plan)
  tab.click("Edit Bank")
  expect mix_plants(tab) == [88] and top_warnings(tab) == []
  enter(tab, "Add a species to the mix", "mahoe")
  expect mix_plants(tab) == [77, 11] and tab.value("Exactly how many Māhoe") == ""
}

test "a row's controls have room on a phone" {
  set_time_limit(2m)
  tab = open_with_24_kowhai()
  tab.resize(360, 740)
  expect not tab.overflows_horizontally(css("html"))
  expect tab.bounding_box("Share of Kōwhai").width >= 120
  expect tab.bounding_box("Parts of Kōwhai").width >= 48
  expect tab.bounding_box(kowhai_field).width >= 60
}
