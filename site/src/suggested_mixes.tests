// What a new area starts with, once the species' names have been edited.
import test_tabs { BrowserTab, css, open_tab }
import ./page_helpers { cost, enter, read_mix }

with test_tabs

fn add_area(tab: BrowserTab, ground: Str) {
  for label in ["Site", "Add {ground} area"] { tab.click(label) }
}

fn open_with_kanuka_as(name: Str, botanical_name: Str) -> BrowserTab {
  tab = open_tab("/")
  for label in ["Species", "Edit Kānuka"] { tab.click(label) }
  tab.type("Name", name)
  enter(tab, "Botanical name", botanical_name)
  tab
}

test "a species is still suggested when one of its names has been changed" {
  (name, botanical_name) = each(
    ("Kānuka", "Kunzea ericoides"),
    ("Kānuka", "Leptospermum scoparium"),  // That's Mānuka's.
    ("White tea tree", "Kunzea robusta"),
  )
  tab = open_with_kanuka_as(name, botanical_name)
  for label in ["Site", "Edit Windy terrace"] { tab.click(label) }
  expect not tab.is_visible("Use the suggested mix")
  add_area(tab, "exposed")
  expect read_mix(tab)
    == [("Harakeke", 21), ("Toetoe", 15), (name, 36), ("Akeake", 20), ("Tōtara", 10)]
  expect cost(tab) == "$9,275.18"
}

test "a species with both names changed isn't suggested" {
  tab = open_with_kanuka_as("White tea tree", "Kunzea ericoides")
  for label in ["Site", "Edit Windy terrace"] { tab.click(label) }
  expect tab.is_visible("Use the suggested mix")
  add_area(tab, "exposed")
  expect read_mix(tab) == [("Harakeke", 31), ("Toetoe", 24), ("Akeake", 31), ("Tōtara", 16)]
  expect cost(tab) == "$9,310.32"
}

test "of two entries for one species, only the first that suits the ground is suggested" {
  tab = open_tab("/")
  for label in ["Species", "New species", css("dialog label", text: "Dry")] { tab.click(label) }
  tab.type("Name", "Mānuka (PB3)")
  enter(tab, "Botanical name", "Leptospermum scoparium")
  add_area(tab, "dry")
  expect read_mix(tab).has(("Mānuka", 22))
  expect tab.value("Parts of Mānuka") == "25" and read_mix(tab).all(it => it.0 != "Mānuka (PB3)")
  expect cost(tab) == "$9,206.48"

  for label in ["Species", "Mānuka suits dry ground"] { tab.click(label) }
  add_area(tab, "dry")
  expect read_mix(tab).has(("Mānuka (PB3)", 22))
  expect tab.value("Parts of Mānuka (PB3)") == "25" and read_mix(tab).all(it => it.0 != "Mānuka")
}
