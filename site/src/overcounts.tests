// A count outlasts the edits that leave fewer planted, and is named wherever someone will look.
import test_tabs { css }
import ./page_helpers {
  cost, enter, open_small_plan, open_with_60_manuka_dead, rows, saved_plan, top_warnings,
}
import ./screens { Screen }

with test_tabs

const manuka_field = "Dead Mānuka in Upper bank"

fn only(planted: Int) -> Text {
  "Upper bank has 60 Mānuka counted dead before year 2, but only {planted} planted."
}

test "a count above the number planted is warned of on every screen, and on paper" {
  set_time_limit(2m)
  tab = open_with_60_manuka_dead()
  enter(tab, "Size", "450")
  for screen in Screen.all {
    tab.click(screen.label)
    expect top_warnings(tab) == [only(50)]
    tab.set_printing(true)
    expect top_warnings(tab) == [only(50)]
    tab.set_printing(false)
  }
}

test "only the number planted is replaced, until the area grows again" {
  tab = open_with_60_manuka_dead()
  enter(tab, "Size", "450")
  expect cost(tab) == "$7,238.25"
  for label in ["Drop-off lists", "Year 2"] { tab.click(label) }
  expect rows(tab, "docket-2")[1]
    == "Mānuka Leptospermum scoparium | 50 | 1 tray + 2 | Replacements"
  tab.click("Year 3")
  expect rows(tab, "docket-2")[1] == "Mānuka Leptospermum scoparium | 8 | 8 loose | Replacements"
  tab.click("Site")
  enter(tab, "Size", "540")
  expect tab.is_visible("60 plants") and top_warnings(tab) == []
  enter(tab, "Size", "900")
  expect cost(tab) == "$8,652.60" and top_warnings(tab) == []
}

test "a species that leaves the mix keeps its row until the count is cleared" {
  tab = open_with_60_manuka_dead()
  tab.click("Take Mānuka out of the mix")
  expect top_warnings(tab) == [only(0)] and cost(tab) == "$8,436.81"
  tab.click("Losses")
  expect rows(tab, "tally-2")[1] == "Mānuka Leptospermum scoparium | 0 | 0 | "
  expect tab.value(manuka_field) == "60"
  tab.type(manuka_field, "")
  tab.press("tab")
  expect top_warnings(tab) == [] and not tab.is_visible(manuka_field)
  expect tab.is_focused("Dead Karamū in Upper bank") and cost(tab) == "$8,436.81"
}

test "a count is kept when its species waits, or its whole area is left unplanted" {
  tab = open_small_plan()
  for label in ["Edit Bank", "Already sheltered", "Losses"] { tab.click(label) }
  enter(tab, "Dead Māhoe in Bank", "26")
  tab.click("Before year 3")
  enter(tab, "Dead Mānuka in Bank", "1")
  for label in ["Site", "Already sheltered"] { tab.click(label) }
  early = "Bank has 26 Māhoe counted dead before year 2, but only 0 planted."
  expect top_warnings(tab) == [early]
  for name in ["Mānuka", "Māhoe"] { tab.click("Take {name} out of the mix") }
  expect top_warnings(tab)[1..]
    == [early, "Bank has 1 Mānuka counted dead before year 3, but only 0 planted."]
  tab.click("Losses")
  expect rows(tab, "tally-2") == ["Mānuka | 0 | 0 | "]
}

test "deleting a species removes its count, and Undo brings both back" {
  tab = open_with_60_manuka_dead()
  for label in ["Species", "Edit Mānuka", "Remove species", "Losses"] { tab.click(label) }
  expect top_warnings(tab) == [] and not tab.is_visible(manuka_field)
  expect saved_plan(tab).areas.all(it => it.counts is none)
  tab.click("Undo")
  expect tab.value(manuka_field) == "60" and cost(tab) == "$8,652.60"
}

test "an area that takes a removed one's id has none of its counts" {
  tab = open_with_60_manuka_dead()
  for label in ["Remove area", "Add dry area", "Losses"] { tab.click(label) }
  expect tab.texts(css("#tally-2 h3")) == ["Dry area 1"]
  expect tab.value("Dead Mānuka in Dry area 1") == "" and top_warnings(tab) == []
}
