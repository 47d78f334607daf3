// An area that's short of shelter is named wherever a crew or a funder will look.
import test_tabs { BrowserTab, css, wait }
import ./page_helpers { cost, enter, open_plan, rows, top_warnings }
import ./rules/area { Area, Parts }
import ./rules/starters
import ./screens { Screen }

with test_tabs

// Gully has 88 spots, with 15% losses, guards and mulch.
fn open_gully(parts: [(Str, Parts)]) -> BrowserTab {
  var plan = starters.empty_plan("New"), mix = Map<Int, Parts>()
  for (name, share) in parts {
    species = plan.catalogue.first_where(it => it.name == name) else panic("it's a starter")
    mix[species.id] = share
  }

  plan.add_area(Area { ..starters.new_area(:dry, plan), name: "Gully", mix })
  open_plan(plan)
}

const no_shelter = "Gully may have too little shelter: year 1 has 0 tall plants to shelter 88."

test "an area of only māhoe is warned of on every screen, and on paper" {
  tab = open_gully([("Māhoe", 10)])
  for screen in Screen.all {
    tab.click(screen.label)
    expect top_warnings(tab) == [no_shelter]
    tab.set_printing(true)
    expect top_warnings(tab) == [no_shelter]
    tab.set_printing(false)
  }

  expect cost(tab) == "$1,199.42"
}

test "its own list carries the warning in all three years, and promises no shelter" {
  tab = open_gully([("Māhoe", 10)])
  tab.click("Drop-off lists")
  expect tab.texts(css(".waiting"))
    == ["Leave 88 spots open for Māhoe, which goes in during year 2."]
  for year in 1..=3 {
    tab.click("Year {year}")
    tab.set_printing(true)
    expect tab.texts(css("#docket-1 .alert")) == [no_shelter]
    tab.set_printing(false)
  }
}

test "year 3's spots need shelter too, a grass gives none, and one plant each is enough" {
  tab = open_gully([("Toetoe", 10), ("Mānuka", 10), ("Māhoe", 10), ("Tītoki", 10)])
  expect top_warnings(tab)
    == ["Gully may have too little shelter: year 1 has 22 tall plants to shelter 44."]
  expect cost(tab) == "$1,669.87"
  tab.click("Take Toetoe out of the mix")
  enter(tab, "Parts of Mānuka", "20")
  tab.click("Drop-off lists")
  expect tab.count(css(".alert")) == 0 and cost(tab) == "$1,468.94"
  expect tab.texts(css(".waiting")) == [
    "Leave 22 spots open for Māhoe, which goes in once there's shelter, in year 2.",
    "Leave 22 spots open for Tītoki, which goes in once there's shelter, in year 3.",
  ]
}

test "an area that's already sheltered isn't warned of, and stays so without its mulch" {
  tab = open_gully([("Māhoe", 10)])
  tab.click("Already sheltered")
  expect top_warnings(tab) == [] and cost(tab) == "$1,417.62"
  tab.click("Mulch")
  expect tab.is_checked("Already sheltered") and cost(tab) == "$1,337.91"
  tab.click("Drop-off lists")
  expect rows(tab, "docket-1") == ["Māhoe Melicytus ramiflorus | 88 | 7 trays + 4 | New, guarded"]
}

test "however many areas are warned of, their mixes can still be reached" {
  set_time_limit(2m)
  tab = open_gully([("Māhoe", 10)])
  tab.resize(1280, 720)
  for _ in 0..9 { tab.click("Duplicate") }
  expect top_warnings(tab).size == 10
  tab.click("Use the suggested mix")
  expect top_warnings(tab).size == 9
}

test "a click on a tab isn't lost when leaving a field brings up the warning" {
  tab = open_gully([("Mānuka", 10), ("Māhoe", 10)])
  tab.resize(1280, 1400)
  tab.type("Parts of Māhoe", "20")
  tab.point_at("Budget", 10, 10)
  tab.pointer_down()
  wait(100ms)
  tab.pointer_up()
  expect top_warnings(tab).size == 1 and tab.is_visible("Three-year budget")
}
