// What the page tests share.
import csv
import json
import test_tabs { BrowserTab, TabStorageArea, css, open_blank_tab, open_tab }
import ./rules/fixtures
import ./rules/plan { Plan }

// Loads the page in a browser that has this text saved. Earlier versions of the page used :local.
pub fn open_saved(text: Str, area: TabStorageArea = :unsent, browser: Str = "tab") -> BrowserTab {
  tab = open_blank_tab(browser: browser)

  // A test can't write to :unsent until the page has been there.
  if area == :unsent { tab.visit("/") }
  tab.store(area, "plan", text)
  tab.visit("/")
  tab
}

pub fn open_plan(plan: Plan) -> BrowserTab { open_saved(json.encode(plan)) }

pub fn open_small_plan() -> BrowserTab { open_plan(fixtures.small_plan()) }

// The example, with 60 of Upper bank's 100 mānuka counted dead, and that area's form open.
pub fn open_with_60_manuka_dead() -> BrowserTab {
  tab = open_tab("/")
  count_dead(tab, "Mānuka", 2, "60")
  for label in ["Site", "Edit Upper bank"] { tab.click(label) }
  tab
}

pub fn open_file(tab: BrowserTab, contents: [u8]) {
  tab.add_file("plan.json", "application/json", contents)
  tab.click("Plan")
  tab.click("Open a file…")
  tab.drop_files(css(".drop-zone"), ["plan.json"])
}

// The cost, the plants and the hours at the top of the page.
pub fn headline(tab: BrowserTab) -> List<Text> { tab.texts(css(".figures dt + dd")) }

pub fn cost(tab: BrowserTab) -> Text { headline(tab)[0] }

pub fn top_warnings(tab: BrowserTab) -> List<Text> { tab.texts(css(".top .alert")) }

// What each toast says, apart from its buttons.
pub fn notices(tab: BrowserTab) -> List<Text> {
  tab.texts(css(".toast")).map(it => "{it.cut_text("Bring it back").0.replace("×", "").trim()}")
}

// The rows of the table inside the element with this id, with a bar between their cells.
pub fn rows(tab: BrowserTab, id: Str) -> List<Text> {
  width = tab.count(css("#{id} thead th"))
  tab.texts(css("#{id} tbody tr > *")).chunks(width).map(cells => cells.join(" | "))
}

// Each species in the open area's mix, with its plants. An unsuited one's row doesn't give any.
pub fn read_mix(tab: BrowserTab) -> List<(Text, Int?)> {
  var mix = List<(Text, Int?)>()
  for at, species in tab.texts(css(".mix .names b")) {
    shown = tab.texts(css(".mix li:nth-child({at + 1}) .plants b")).first()
    plants = shown?.cut(' ').0.replace(",", "").to_int()
    expect shown
      == plants.map(it => "{it.with_commas()} {if it == 1 { "plant" } else { "plants" }}")
    mix.push((species, plants))
  }

  mix
}

pub fn mix_plants(tab: BrowserTab) -> List<Int> { read_mix(tab).filter_map(it => it.1) }

// The cells of the CSV for the years that are chosen under Nursery order.
pub fn download_csv(tab: BrowserTab) -> List<List<Text>> {
  tab.click("Download CSV")
  download = tab.downloads().last() else panic("the CSV was downloaded")
  lines = csv.rows(download.text(), ',')

  // A blank line would be skipped as it's read.
  expect lines.size == download.text().lines().size
  lines
}

// A note is a row of one cell, and no row of the order comes after one.
pub fn closing_notes(lines: [List<Text>]) -> List<Text> {
  notes = lines[1 + lines.count(it => it[0] is "1" | "2" | "3")..]
  expect notes.all(it => it.size == 1)
  notes.map(it => copy it[0])
}

pub fn enter(tab: BrowserTab, field: Str, text: Str) {
  tab.type(field, text)
  tab.press("enter")
}

// Enters a count for one of the example's areas, and stays on Losses.
pub fn count_dead(
  tab: BrowserTab,
  species: Str,
  before_year: Int,
  typed: Str,
  area: Str = "Upper bank",
) {
  tab.click("Losses")
  tab.click("Before year {before_year}")
  enter(tab, "Dead {species} in {area}", typed)
}

// Enters an exact number in one of the example's areas, and stays on its form.
pub fn ask_for_exactly(tab: BrowserTab, typed: Str, species: Str, area: Str = "Upper bank") {
  tab.click("Site")
  tab.click("Edit {area}")
  enter(tab, "Exactly how many {species}", typed)
}

// Stays on Nursery order.
pub fn hold_leftovers(tab: BrowserTab) {
  for label in ["Nursery order", "Hold leftovers for later years"] { tab.click(label) }
}

// Presses a species' slider at the first stop, and drags it through the rest without letting go.
pub fn drag_slider(tab: BrowserTab, species: Str, stops: [F64]) {
  tab.point_at("Share of {species}", stops[0], 8)
  tab.pointer_down()
  for x in stops { tab.point_at("Share of {species}", x, 8) }
}

pub fn saved_plan(tab: BrowserTab) -> Plan {
  json.try_decode<Plan>(tab.stored(:unsent, "plan") else "") else panic("a plan has been saved")
}

// Saves a plan as another tab would. A tab that's frozen doesn't hear of it.
pub fn save_elsewhere(tab: BrowserTab, plan: Plan, is_heard: Bool = true) {
  tab.store(:unsent, "plan", json.encode(plan), is_heard: is_heard)
}
