import test_tabs { css, open_tab }
import ./page_helpers { cost, enter, open_small_plan, read_mix, rows }

with test_tabs

test "a first visit shows an example" {
  tab = open_tab("/")
  expect tab.texts(css("h1")) == ["Example: Waiiti Stream"]
  expect tab.is_visible("949 planting spots on 1,670 m²")
}

test "README.md's example gives the figures that it says" {
  tab = open_tab("/")
  tab.click("Start your own plan")
  tab.type("Site or project name", "Mill Stream")
  tab.click("Start")
  tab.click(css("[aria-label='Add an area'] button", text: "Dry"))
  expect read_mix(tab).size == 7
  enter(tab, "Size", "450")
  expect tab.value("Spacing") == "1.50" and tab.is_visible("Gives 200 planting spots")
  enter(tab, "Exactly how many Kōwhai", "24")
  expect read_mix(tab).has(("Kōwhai", 24)) and read_mix(tab).has(("Mānuka", 49))
  tab.click("Nursery order")
  expect rows(tab, "order-1")[1]
    == "Mānuka Leptospermum scoparium | 2 × 48 | 96 | 49 | 47 |  | $2.20 | $211.20"
  tab.click("Budget")
  expect cost(tab) == "$3,164.39" and tab.is_visible("including GST")
  expect tab.is_visible("Print the budget")
  tab.click("Losses")
  expect rows(tab, "tally-1")[1] == "Mānuka Leptospermum scoparium | 49 | 8 | "
  enter(tab, "Dead Mānuka in Dry area 1", "30")
  for label in ["Drop-off lists", "Year 2"] { tab.click(label) }
  expect rows(tab, "docket-1")[1] == "Mānuka Leptospermum scoparium | 30 | 30 loose | Replacements"
  expect cost(tab) == "$3,177.67"
}

test "every screen fits a phone" {
  set_time_limit(120s)
  tab = open_tab("/")
  tab.resize(360, 740)
  for screen in Screen.all {
    tab.click(screen.label)
    expect not tab.overflows_horizontally(css("html"))
  }
}

test "the largest area, at the closest spacing and the highest price, is still priced" {
  tab = open_small_plan()
  enter(tab, "Size", "10,000,000")
  enter(tab, "Spacing", "0.2")
  tab.click("Species")
  enter(tab, "Price of Sedge", "10000")
  tab.click("Nursery order")
  expect rows(tab, "order-1")[0]
    == "Sedge | 4,166,667 × 40 | 166,666,680 | 166,666,667 | 13 |  | $10,000.00 | $1,666,666,800,000.00"
}

test "random clicking and typing breaks nothing" {
  set_time_limit(5m)
  tab = open_small_plan()
  tab.run_random_steps(200)
}
