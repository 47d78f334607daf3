import test_tabs { css, open_tab }
import ../page_helpers { enter, mix_plants, open_small_plan }

with test_tabs

test "parts become whole plants that fill the spots" {
  tab = open_small_plan()
  expect mix_plants(tab) == [67, 33]
  tab.click("Edit Bank")
  enter(tab, "Parts of Mānuka", "2")
  tab.type("Share of Māhoe", "1")
  expect mix_plants(tab) == [59, 29]
  expect tab.texts(css(".mix .plants small")) == ["67%", "33%"]
  expect tab.texts(css(".filled")) == ["88 plants for 88 spots"]
  expect (tab.attribute(css("[aria-pressed=true] .mix-bar :last-child"), "style") else "").contains(
    "flex-grow: 29"
  )
}

test "a species drops out while the ground doesn't suit it, and then comes back" {
  tab = open_small_plan()
  tab.type("Ground", "Dry")
  expect tab.is_visible("Not planted: unsuited to dry ground") and mix_plants(tab) == [100]
  tab.type("Ground", "Wet")
  expect mix_plants(tab) == [67, 33]
}

test "a species is found without its macrons, and can be picked only where it suits" {
  tab = open_small_plan()
  tab.type("Add a species to the mix", "mahoe")
  expect tab.is_visible("Not for wet ground")
  tab.press("enter")
  expect tab.count(css(".mix li")) == 2
  tab.click("Edit Bank")
  tab.click("Take Māhoe out of the mix")
  expect mix_plants(tab) == [88]
  enter(tab, "Add a species to the mix", "mahoe")
  expect mix_plants(tab) == [77, 11]
}

test "a species that needs shelter waits, and there's a warning if it won't get any" {
  tab = open_small_plan()
  tab.click("Edit Bank")
  expect tab.texts(css(".mix .badge")) == ["Waits for year 2"] and tab.count(css(".advice")) == 0
  enter(tab, "Parts of Mānuka", "10")
  expect tab.has_text(css(".advice"), "year 1 has 22 tall plants to shelter 66.")
  tab.click("Already sheltered")
  expect tab.count(css(".mix .badge, .advice")) == 0
}

test "a mix with no parts says what to do" {
  tab = open_small_plan()
  enter(tab, "Parts of Sedge", "0")
  enter(tab, "Parts of Mānuka", "0")
  expect tab.has_text(css(".advice"), "nothing is ordered for this area")
  expect tab.is_visible("Needs a species") and tab.is_visible("88 planting spots on 200 m²")
}

test "an area that's too small for a plant says so" {
  tab = open_small_plan()
  enter(tab, "Size", "3")
  enter(tab, "Spacing", "2")
  expect tab.has_text(css(".advice"), "too small") and mix_plants(tab) == [0, 0]
}

test "the suggested mix follows the ground" {
  tab = open_tab("/")
  tab.type("Ground", "Exposed")
  tab.click("Use the suggested mix")
  expect tab.texts(css(".mix .names b")) == ["Harakeke", "Toetoe", "Kānuka", "Akeake", "Tōtara"]
}
