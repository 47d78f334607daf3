// The three kinds of number field, tried on the example's 40 Kōwhai in Upper bank.
import test_tabs { BrowserTab, css, open_tab, wait }
import ../page_helpers { cost, enter, notices }

with test_tabs

table Field | screen: Str | label: Str                  | at_first: Str {
  parts     | "Site"      | "Parts of Kōwhai"           | "10"
  exact     | "Site"      | "Exactly how many Kōwhai"   | ""
  dead      | "Losses"    | "Dead Kōwhai in Upper bank" | ""
}

fn open_and_enter(field: Field, typed: Str) -> BrowserTab {
  tab = open_tab("/")
  for label in ["Edit Upper bank", field.screen] { tab.click(label) }
  enter(tab, field.label, typed)
  tab
}

test "parts may have a percent sign, and an exact number may be over 100" {
  (field, typed, shown, after) =
    each((Field.parts, "20%", "20", "$8,597.04"), (Field.exact, "101", "101", "$8,726.61"))
  tab = open_and_enter(field, typed)
  expect tab.value(field.label) == shown and cost(tab) == after and notices(tab) == []
}

test "a refusal leaves the field and the cost as they were, and says why for eight seconds" {
  (field, typed, refusal) = each(
    (Field.parts, "101", "Parts of Kōwhai must be a whole number from 0 to 100, so it's still 10."),
    (Field.exact, "20%", "An exact number must be a whole number of plants, 1 or more, or blank."),
    (Field.dead, "20%", "A count must be a whole number from 0 to 40, or blank."),
    (Field.dead, "101", "Only 40 Kōwhai planted in Upper bank."),
  )
  tab = open_and_enter(field, typed)
  expect tab.value(field.label) == field.at_first and cost(tab) == "$8,491.87"
  wait(7s)
  expect notices(tab) == [refusal] and tab.count(css(".toast[data-kind=error]")) == 1
  wait(2s)
  expect notices(tab) == []
}

test "a refusal goes by the latest figures, though they changed while its field was showing" {
  tab = open_and_enter(:parts, "20")
  enter(tab, Field.parts.label, "101")
  expect notices(tab) == ["Parts of Kōwhai must be a whole number from 0 to 100, so it's still 20."]
  wait(9s)
  enter(tab, Field.exact.label, "24")
  enter(tab, Field.exact.label, "12")
  for label in ["Losses", "Undo"] { tab.click(label) }
  enter(tab, Field.dead.label, "25")
  expect notices(tab) == ["Only 24 Kōwhai planted in Upper bank."]
}
