// Which warnings appear where, and in which order, when a plan has several.
import test_tabs { BrowserTab, css }
import ./page_helpers {
  ask_for_exactly, closing_notes, cost, download_csv, enter, open_small_plan,
  open_with_60_manuka_dead, top_warnings,
}

with test_tabs

const missed_number = "Upper bank gets 400 Māhoe, not the 500 asked for, because its exact numbers come to more than its 400 spots."

const short_of_shelter =
  "Upper bank may have too little shelter: year 1 has 0 tall plants to shelter 400."

fn open_with_four_faults() -> BrowserTab {
  tab = open_with_60_manuka_dead()
  ask_for_exactly(tab, "500", "Māhoe")
  tab.click("Edit Windy terrace")
  for name in ["Harakeke", "Toetoe", "Kānuka", "Akeake", "Tōtara"] {
    tab.click("Take {name} out of the mix")
  }

  tab
}

fn under_mix(tab: BrowserTab, area: Str) -> List<Text> {
  tab.click("Edit {area}")
  tab.texts(css(".advice"))
}

test "the top of the page has areas left out, then each area's faults, and then counts" {
  tab = open_with_four_faults()
  expect cost(tab) == "$6,288.91"
  expect top_warnings(tab) == [
    "These figures leave out Windy terrace, because its mix has no species for exposed ground.",
    missed_number,
    short_of_shelter,
    "Upper bank has 60 Mānuka counted dead before year 2, but only 0 planted.",
  ]
  expect tab.texts(css(".top .danger")) == top_warnings(tab)[..1]
  expect tab.texts(css("[role=alert].alert")) == top_warnings(tab)
}

test "a mix has just its own area's faults, worded as advice" {
  tab = open_with_four_faults()
  expect under_mix(tab, "Stream edge") == []
  expect under_mix(tab, "Upper bank") == [
    missed_number,
    "There may be too little shelter: year 1 has 0 tall plants to shelter 400. Add more hardy shrubs, trees or flax.",
  ]
  expect under_mix(tab, "Windy terrace") == [
    "Give some parts to a species that suits exposed ground. Until then, nothing is ordered for this area.",
  ]
}

test "a drop-off list warns only of shelter, and a CSV only of what isn't ordered" {
  tab = open_with_four_faults()
  tab.click("Drop-off lists")
  expect tab.texts(css(".docket .alert")) == [short_of_shelter]
  tab.click("Nursery order")
  for label in ["All years", "Year 1"] {
    tab.click(label)
    expect closing_notes(download_csv(tab))
      == ["This order leaves out Windy terrace, which has no suited species.", missed_number]
  }
}

test "an area with no spots is warned of only under its mix, and not once it's left out" {
  tab = open_small_plan()
  enter(tab, "Exactly how many Sedge", "5")
  enter(tab, "Size", "3")
  enter(tab, "Spacing", "2")
  gets_none = "Edge gets 0 Sedge, not the 5 asked for, because its exact numbers come to more than its 0 spots."
  expect top_warnings(tab) == [gets_none]
  expect under_mix(tab, "Edge")
    == [gets_none, "This area is too small for even one plant at this spacing."]
  for name in ["Sedge", "Mānuka"] { tab.click("Take {name} out of the mix") }
  expect under_mix(tab, "Edge") == [
    "Give some parts to a species that suits wet ground. Until then, nothing is ordered for this area.",
  ]
}
