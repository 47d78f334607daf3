// An exact number that can't be met gives way, and is warned of.
import test_tabs { BrowserTab, css, open_tab }
import ./page_helpers {
  ask_for_exactly, enter, headline, mix_plants, open_small_plan, top_warnings,
}
import ./screens { Screen }

with test_tabs

// The small plan's Edge, which has 100 spots for sedges and mānuka.
fn open_edge(sedges: Str, manuka: Str) -> BrowserTab {
  tab = open_small_plan()
  enter(tab, "Exactly how many Sedge", sedges)
  enter(tab, "Exactly how many Mānuka", manuka)
  tab
}

fn expect_warnings(tab: BrowserTab, warnings: List<Text>) {
  expect top_warnings(tab) == warnings and tab.texts(css(".advice")) == warnings
}

test "numbers that just fill the spots aren't warned of" {
  tab = open_edge("60", "40")
  expect mix_plants(tab) == [60, 40]
  expect_warnings(tab, [])
}

test "numbers that come to more than the spots share them, until the area grows again" {
  tab = open_edge("24", "12")
  enter(tab, "Size", "30")
  expect mix_plants(tab) == [20, 10] and tab.value("Exactly how many Sedge") == "24"
  expect_warnings(tab, [
    "Edge gets 20 Sedge, not the 24 asked for, because its exact numbers come to more than its 30 spots.",
    "Edge gets 10 Mānuka, not the 12 asked for, because its exact numbers come to more than its 30 spots.",
  ])
  enter(tab, "Size", "36")
  expect mix_plants(tab) == [24, 12]
  expect_warnings(tab, [])
}

test "a number fills the area if nothing else has parts, until something does" {
  tab = open_edge("", "24")
  enter(tab, "Parts of Sedge", "0")
  expect mix_plants(tab) == [0, 100]
  expect_warnings(tab, [
    "Edge gets 100 Mānuka, not the 24 asked for, because no other species has parts to fill the rest of its 100 spots.",
  ])
  enter(tab, "Parts of Sedge", "1")
  expect mix_plants(tab) == [76, 24]
  expect_warnings(tab, [])
}

test "an unsuited species gets none, until the ground suits it again" {
  tab = open_edge("24", "")
  tab.type("Ground", "Dry")
  expect mix_plants(tab) == [100]
  expect_warnings(tab, [
    "Edge gets 0 Sedge, not the 24 asked for, because that species is unsuited to dry ground.",
  ])
  tab.type("Ground", "Wet")
  expect mix_plants(tab) == [24, 76]
  expect_warnings(tab, [])
}

test "numbers far above any area's spots still give a figure" {
  tab = open_edge("50", "50")
  if_halved = headline(tab)
  for name in ["Sedge", "Mānuka"] {
    enter(tab, "Exactly how many {name}", "9,000,000,000,000,000,000")
  }

  expect mix_plants(tab) == [50, 50] and top_warnings(tab).size == 2
  expect headline(tab) == if_halved
}

test "a number that's missed is warned of on every screen, and on paper" {
  set_time_limit(2m)
  tab = open_tab("/")
  ask_for_exactly(tab, "2400", "Kōwhai")
  warning = "Upper bank gets 400 Kōwhai, not the 2,400 asked for, because its exact numbers come to more than its 400 spots."
  for screen in Screen.all {
    tab.click(screen.label)
    expect top_warnings(tab) == [warning]
    tab.set_printing(true)
    expect top_warnings(tab) == [warning]
    tab.set_printing(false)
  }
}
