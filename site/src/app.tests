import test_tabs { css, open_tab }
import ./page_helpers { enter, open_small_plan, rows }

with test_tabs

test "a first visit shows an example" {
  tab = open_tab("/")
  expect tab.texts(css("h1")) == ["Example: Waiiti Stream"]
  expect tab.is_visible("949 planting spots on 1,670 m²")
}

test "every screen fits a phone" {
  set_time_limit(120s)
  tab = open_tab("/")
  tab.resize(360, 740)
  for screen in Screen.all {
    tab.click(screen.label)
    expect not tab.overflows_horizontally(css("html"))
  }
}

test "the largest area, at the closest spacing and the highest price, is still priced" {
  tab = open_small_plan()
  enter(tab, "Size", "10,000,000")
  enter(tab, "Spacing", "0.2")
  tab.click("Species")
  enter(tab, "Price of Sedge", "10000")
  tab.click("Nursery order")
  expect rows(tab, "order-1")[0]
    == "Sedge | 4,166,667 × 40 | 166,666,680 | 166,666,667 | 13 |  | $10,000.00 | $1,666,666,800,000.00"
}

test "random clicking and typing breaks nothing" {
  set_time_limit(5m)
  tab = open_small_plan()
  tab.run_random_steps(200)
}
