import test_tabs { css, open_tab }
import ../page_helpers { hold_leftovers, open_small_plan, rows }

with test_tabs

test "the first year's lists leave spots open for the species that needs shelter" {
  tab = open_small_plan()
  tab.click("Drop-off lists")
  expect rows(tab, "docket-1")
    == ["Sedge | 67 | 1 tray + 27 | New", "Mānuka | 33 | 1 tray + 9 | New"]
  expect rows(tab, "docket-2") == ["Mānuka | 62 | 2 trays + 14 | New, guarded"]
  expect tab.texts(css("#docket-1 dd")) == ["100", "0", "0 L", "10 h"]
  expect tab.texts(css("#docket-2 dd")) == ["62", "62", "620 L", "10 h 20 min"]
  expect tab.texts(css(".waiting"))
    == ["Leave 26 spots open for Māhoe, which goes in once there's shelter, in year 2."]
  expect tab.texts(css("#spare :is(h4, li)"))
    == ["Spare: 14 plants", "13 Sedge for wet ground", "1 Mānuka for any ground"]
}

test "the second year brings the delayed species and the replacements" {
  tab = open_small_plan()
  tab.click("Drop-off lists")
  tab.click("Year 2")
  expect rows(tab, "docket-2")
    == ["Mānuka | 13 | 13 loose | Replacements", "Māhoe | 26 | 2 trays + 2 | New, guarded"]
  expect tab.texts(css("#docket-2 dd")) == ["39", "26", "390 L", "6 h 4 min"]
  expect tab.count(css(".waiting")) == 0
  expect tab.texts(css("#spare li b")) == ["33", "7", "10"]
}

test "plants that are held over are listed apart from the spares" {
  tab = open_small_plan()
  hold_leftovers(tab)
  tab.click("Drop-off lists")
  expect tab.texts(css("#spare li")) == ["5 Sedge for wet ground"]
  expect tab.texts(css("#held li b")) == ["8", "1"]
}

test "spots for a third-year species are left open in both of the years before" {
  mahoe = "Leave 60 spots open for Māhoe, which goes in once there's shelter, in year 2."
  titoki = "Leave 20 spots open for Tītoki, which goes in once there's shelter, in year 3."
  tab = open_tab("/")
  tab.click("Drop-off lists")

  // The example's Upper bank has 400 spots.
  expect tab.texts(css("#docket-2 dd"))[0] == "320"
  expect tab.texts(css("#docket-2 .waiting")) == [mahoe, titoki]
  tab.click("Year 2")
  expect tab.texts(css("#docket-2 .waiting")) == [titoki]
  tab.click("Year 3")
  expect tab.count(css(".waiting")) == 0
  expect rows(tab, "docket-2").last()
    == "Tītoki Alectryon excelsus | 20 | 1 tray + 8 | New, guarded"
}

test "a spare's grounds are named, unless it suits them all" {
  tab = open_tab("/")
  tab.click("Drop-off lists")
  tab.click("Year 2")
  spares = tab.texts(css("#spare li"))
  expect spares.has("5 Harakeke for any ground")
    and spares.has("28 Kānuka for dry or exposed ground")
}
