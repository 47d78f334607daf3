import test_tabs { css }
import ../page_helpers { enter, open_small_plan }

with test_tabs

test "each area is drawn in the proportions of its mix" {
  tab = open_small_plan()
  expect tab.count(css("#stand-1 [data-form=sedge]")) == 56
  expect tab.count(css("#stand-1 [data-form=shrub]")) == 28
  tab.type("Ground", "Dry")
  expect tab.count(css("[data-form=sedge]")) == 0
}

test "spots are flagged until their species goes in, and then get their guards" {
  tab = open_small_plan()
  tab.click("Choose Bank")

  // With just 20 spots, every plant is drawn.
  enter(tab, "Size", "45")
  tab.click("Year 1")
  expect [".flag", ".guard", ".mulch"].map(it => tab.count(css(it))) == [6, 14, 14]
  expect tab.is_visible("114 plants to put in, and 6 flagged spots waiting for shelter.")
  tab.click("Year 2")
  expect [".flag", ".guard", ".mulch"].map(it => tab.count(css(it))) == [0, 20, 20]
  expect tab.is_visible("20 plants to put in.")
}

test "wet ground is nearest the stream" {
  tab = open_small_plan()
  tab.click("Add wet area")
  expect tab.texts(css(".labels button")) == ["Edge", "Wet area 1", "Bank"]
}

test "a tree isn't drawn before it goes in, and grows from then on" {
  tab = open_small_plan()
  tab.set_reduced_motion(true)
  heights = [1, 2, 3, 10].map(year => {
    tab.click("Year {year}")
    tab.bounding_boxes(css("[data-form=tree] .growing")).map(it => it.height).first() else 0
  })

  expect heights[0] == 0 and 0 < heights[1] < heights[2] < heights[3]
}
