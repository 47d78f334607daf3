import test_tabs { BrowserTab, css, open_tab }
import ../page_helpers {
  ask_for_exactly, count_dead, enter, headline, hold_leftovers, open_small_plan,
  open_with_60_manuka_dead, rows,
}

with test_tabs

test "the budget shows the figures that were worked out by hand" {
  tab = open_small_plan()
  tab.click("Budget")
  expect headline(tab) == ["$1,882.27", "352", "60"]
  expect tab.texts(css(".figures dd + dd")) == ["including GST", "in 14 trays", "3 planting days"]
  expect tab.is_visible("188 planting spots on 300 m²")
  expect rows(tab, "costs") == [
    "Plants, in whole trays | $448.00 | $332.00 | $212.00 | $992.00",
    "Guards and stakes | $99.20 | $41.60 | $0.00 | $140.80",
    "Mulch | $38.50 | $22.00 | $5.50 | $66.00",
    "Delivery | $120.00 | $120.00 | $120.00 | $360.00",
    "Subtotal | $705.70 | $515.60 | $337.50 | $1,558.80",
    "Contingency at 5% | $35.29 | $25.78 | $16.88 | $77.95",
    "GST at 15% | $111.15 | $81.21 | $53.16 | $245.52",
    "Total, including GST | $852.14 | $622.59 | $407.54 | $1,882.27",
  ]
  expect rows(tab, "quantities") == [
    "Plants for new spots | 162 | 26 | 0 | 188",
    "Replacements for losses | 0 | 24 | 11 | 35",
    "Spare plants | 14 | 50 | 65 | 129",
    "Plants ordered | 176 | 100 | 76 | 352",
    "Guards | 62 | 26 | 0 | 88",
    "Mulch | 0.7 m³ | 0.4 m³ | 0.1 m³ | 1.2 m³",
  ]
  expect rows(tab, "work") == [
    "Hours to plant, guard and mulch | 21 | 8 | 2 | 31",
    "Hours to weed | 9 | 10 | 10 | 29",
    "Volunteer hours | 30 | 18 | 12 | 60",
    "Planting days, for a crew of 15 | 1 | 1 | 1 | 3",
    "Value in kind, at $28.00 an hour | $840.00 | $504.00 | $336.00 | $1,680.00",
  ]
  expect tab.texts(css(".assumptions li"))[1]
    == "Bank: 200 m² of dry ground, planted 1.50 m apart, where 20% of each year's plants are lost."
}

test "each year's plants still add up when leftovers are held" {
  tab = open_small_plan()
  hold_leftovers(tab)
  tab.click("Budget")
  expect rows(tab, "quantities")[..6] == [
    "Plants for new spots | 162 | 26 | 0 | 188",
    "Replacements for losses | 0 | 24 | 11 | 35",
    "Spare plants | 5 | 8 | 0 | 13",
    "Held over for a later year | 9 | 11 | 0 | 20",
    "Less those held from last year | 0 | -9 | -11 | -20",
    "Plants ordered | 176 | 60 | 0 | 236",
  ]
  expect tab.has_text(css(".assumptions"), "all of them survive")
}

fn count_lines(tab: BrowserTab) -> List<Text> {
  tab.click("Budget")
  tab.texts(css(".counts :is(p, li)"))
}

test "the budget says what the counts add or save, and how many of those counted are alive" {
  tab = open_tab("/")
  expect count_lines(tab) == []
  at_first = tab.texts(css("main"))
  count_dead(tab, "Mānuka", 2, "60")
  expect count_lines(tab) == [
    "Without the counts, this plan costs $8,491.87. They add $160.73.",
    "Upper bank before year 2: 40 of 100 counted plants alive (40%).",
  ]
  count_dead(tab, "Kōwhai", 2, "0")
  expect count_lines(tab)[1..]
    == ["Upper bank before year 2: 80 of 140 counted plants alive (57%)."]
  count_dead(tab, "Mānuka", 2, "")
  expect count_lines(tab) == [
    "Without the counts, this plan costs $8,491.87. They save $157.34.",
    "Upper bank before year 2: 40 of 40 counted plants alive (100%).",
  ]
  count_dead(tab, "Kōwhai", 2, "")
  expect count_lines(tab) == [] and tab.texts(css("main")) == at_first
}

test "each area and counting has its own survival, and a half percent goes up" {
  tab = open_tab("/")
  count_dead(tab, "Kōwhai", 3, "39")
  enter(tab, "Dead Pūrei in Stream edge", "44")
  count_dead(tab, "Karamū", 2, "70")
  expect count_lines(tab)[1..] == [
    "Stream edge before year 3: 100 of 144 counted plants alive (69%).",
    "Upper bank before year 2: 10 of 80 counted plants alive (13%).",
    "Upper bank before year 3: 1 of 40 counted plants alive (3%).",
  ]
}

test "the dead are never more than those planted, and there's no survival of none" {
  tab = open_with_60_manuka_dead()
  enter(tab, "Size", "450")
  expect count_lines(tab)[1..] == ["Upper bank before year 2: 0 of 50 counted plants alive (0%)."]
  tab.click("Site")
  enter(tab, "Size", "900")
  tab.click("Take Mānuka out of the mix")
  expect count_lines(tab) == ["Without the counts, this plan costs $8,436.81. They change nothing."]
}

test "the cost without the counts still holds its leftovers" {
  tab = open_tab("/")
  hold_leftovers(tab)
  count_dead(tab, "Mānuka", 2, "40")
  expect count_lines(tab)[0] == "Without the counts, this plan costs $7,035.63. They add $147.44."
}

// What each of the example's areas has after its usual sentence.
fn exact_sentences(tab: BrowserTab) -> List<Text> {
  tab.click("Budget")
  tab.texts(css(".assumptions li"))[..3].map(it => "{it.cut_text("are lost.").1 else "?"}")
}

test "an area's assumptions name its exact numbers, in the mix's order" {
  tab = open_tab("/")
  ask_for_exactly(tab, "24", "Kōwhai")
  expect exact_sentences(tab) == ["", " It has exactly 24 Kōwhai.", ""]
  ask_for_exactly(tab, "12", "Tītoki")
  expect exact_sentences(tab)[1] == " It has exactly 24 Kōwhai and 12 Tītoki."
  ask_for_exactly(tab, "1200", "Mānuka")
  enter(tab, "Size", "9000")
  expect exact_sentences(tab)[1] == " It has exactly 1,200 Mānuka, 24 Kōwhai and 12 Tītoki."
  for species in ["Mānuka", "Kōwhai", "Tītoki"] { ask_for_exactly(tab, "", species) }
  expect exact_sentences(tab) == ["", "", ""]
}

test "the funder isn't told of a number that the area doesn't get" {
  tab = open_tab("/")
  ask_for_exactly(tab, "24", "Kōwhai")
  ask_for_exactly(tab, "30", "Mānuka")
  tab.type("Ground", "Wet")
  expect exact_sentences(tab)[1] == " It has exactly 30 Mānuka."
  ask_for_exactly(tab, "401", "Mānuka")
  expect exact_sentences(tab)[1] == ""
}
