import test_tabs { css, open_tab }

with test_tabs

test "a first visit shows an example" {
  tab = open_tab("/")
  expect tab.texts(css("h1")) == ["Example: Waiiti Stream"]
  expect tab.is_visible("949 planting spots on 1,670 m²")
}
