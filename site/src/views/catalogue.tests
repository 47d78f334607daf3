import json
import test_tabs { css, open_tab, role, wait }
import ../page_helpers {
  cost, enter, mix_plants, open_small_plan, rows, save_elsewhere, saved_plan,
}
import ../rules/fixtures

with test_tabs

test "a new price and tray size reach the order" {
  tab = open_small_plan()
  tab.click("Species")
  enter(tab, "Price of Sedge", "2.55")
  tab.type("Tray size of Sedge", "10")
  tab.click("Nursery order")
  expect rows(tab, "order-1")[0] == "Sedge | 7 × 10 | 70 | 67 | 3 |  | $2.55 | $178.50"
}

test "a species that's marked as unsuited leaves that ground's list" {
  tab = open_small_plan()
  tab.click("Species")
  tab.click("Mānuka suits wet ground")
  tab.click("Drop-off lists")
  expect rows(tab, "docket-1") == ["Sedge | 100 | 2 trays + 20 | New"]
  expect rows(tab, "docket-2").size == 1
}

test "a species of one's own can be added and planted" {
  tab = open_small_plan()
  tab.click("Species")
  tab.click("New species")
  tab.click("Save")
  expect tab.is_visible("Give the species a name.")
  enter(tab, "Name", "sedge ")
  expect tab.is_visible("There's already a species called sedge.")
  enter(tab, "Name", "Pukatea")
  expect tab.is_visible("Tick at least one kind of ground.")
  tab.click(css("dialog label", text: "Wet"))
  tab.type(css("dialog [aria-label=Shelter]"), "Wait for year 3")
  tab.type("Plants in a tray", "10")
  enter(tab, "Price of a plant", "8")
  tab.click("Site")
  enter(tab, "Add a species to the mix", "puka")
  tab.click("Nursery order")
  expect rows(tab, "order-3").last() == "Pukatea | 8 × 10 | 80 | 77 | 3 |  | $8.00 | $640.00"
}

test "an extra space between words doesn't make a new species" {
  tab = open_tab("/")
  for label in ["Species", "New species", css("dialog label", text: "Wet")] { tab.click(label) }
  enter(tab, "Name", "Tī  kōuka")
  expect tab.texts(css("dialog .alert")) == ["There's already a species called Tī kōuka."]
  expect tab.stored(:unsent, "plan") is none
}

test "no species can be renamed to look like another, however the name is spaced" {
  set_time_limit(2m)
  tab = open_tab("/")
  for label in ["Species", "Edit Māhoe"] { tab.click(label) }
  spaces = [" ", "\u{a0}", "\u{2003}"]
  for first in spaces {
    for second in spaces[..] + [""] {
      enter(tab, "Name", "{second}tī{first}{second}KŌUKA{first}")
      expect tab.has_text(css("dialog .alert"), "There's already a species called")
    }
  }

  enter(tab, "Name", "Tīkōuka")
  expect tab.count(css("dialog")) == 0 and tab.is_visible("Edit Tīkōuka")
}

test "a form that's cancelled changes nothing, and starts afresh" {
  tab = open_small_plan()
  tab.click("Species")
  tab.click("Edit Sedge")
  tab.type("Name", "Rush")
  tab.press("escape")
  tab.click("Edit Māhoe")
  expect tab.value("Name") == "Māhoe"
  enter(tab, "Name", "Whiteywood")
  expect tab.texts(css(".names b")) == ["Sedge", "Mānuka", "Whiteywood"]
}

test "a removed species' spots go to the rest of the mix" {
  tab = open_small_plan()
  tab.click("Species")
  tab.type("Search species", "manuka")
  expect tab.texts(css(".names b")) == ["Mānuka"]
  tab.click("Edit Mānuka")
  tab.click("Remove species")
  tab.click("Site")
  expect mix_plants(tab) == [100]
}

test "a species that no longer needs a guard or shelter goes in at once, unguarded" {
  tab = open_small_plan()
  tab.click("Species")
  tab.click("Edit Māhoe")
  tab.click("It gets browsed, so it needs a guard")
  tab.type(css("dialog [aria-label=Shelter]"), "Not needed")
  tab.click("Save")
  tab.click("Drop-off lists")
  expect rows(tab, "docket-2")[1] == "Māhoe | 26 | 2 trays + 2 | New"
}

test "the form takes a price with a dollar sign" {
  tab = open_tab("/")
  for label in ["Species", "Edit Māhoe"] { tab.click(label) }
  tab.type("Price of a plant", "$4.10")
  tab.click("Save")
  expect tab.count(css("dialog")) == 0 and cost(tab) == "$8,448.41"
}

test "the form refuses a decimal comma, says why, and saves nothing" {
  tab = open_tab("/")
  for label in ["Species", "Edit Māhoe"] { tab.click(label) }
  tab.type("Name", "Whiteywood")
  tab.type("Price of a plant", "4,10")
  tab.click("Save")
  expect tab.texts(css("dialog .alert")) == ["The price must be a number, such as 12 or 1.5."]
  expect tab.value("Price of a plant") == "4,10" and tab.stored(:unsent, "plan") is none
}

table Figure | in_table: Str        | in_form: Str       | subject: Str {
  price      | "Price of Sedge"     | "Price of a plant" | "The price"
  tray_size  | "Tray size of Sedge" | "Plants in a tray" | "The tray size"
}

test "the form and the table take the same entries, and refuse the rest for the same reason" {
  set_time_limit(5m)
  (figure, start) = (each(Figure.all), each("", " $", "-"))
  digits = each("", "0", "500", "10,000", "lots")
  tab = open_small_plan()
  tab.click("Species")
  for ending in ["", "1", ".10", ".105", ",10", "%"] {
    typed = "{start}{digits}{ending}"
    enter(tab, figure.in_table, typed)
    (from_table, notices) = (saved_plan(tab), tab.texts(css(".toast")))
    save_elsewhere(tab, fixtures.small_plan())
    tab.click("Edit Sedge")
    enter(tab, figure.in_form, typed)
    expect saved_plan(tab) == from_table
    reasons =
      notices.map(it => it.replace(figure.in_table, figure.subject).cut_text(", so it's").0 + ".")
    expect tab.texts(css("dialog .alert")) == reasons and tab.count(css("dialog")) == reasons.size
    tab.press("escape")
    save_elsewhere(tab, fixtures.small_plan())

    // This lets the table's notice fade.
    wait(10s)
  }
}

const changed_elsewhere =
  "This species has changed since the form was opened. Cancel, and open it again."

test "an open form doesn't put a species back on ground that another tab marked as unsuited" {
  tab = open_small_plan()
  tab.click("Species")
  tab.click("Edit Mānuka")
  var elsewhere = fixtures.small_plan()
  elsewhere.change_species(fixtures.manuka.id, it => it.mark(:wet, false))
  tab.store(:unsent, "plan", json.encode(elsewhere), is_heard: each(true, false))
  enter(tab, "Price of a plant", "4")
  expect tab.stored(:unsent, "plan") == json.encode(elsewhere)
  expect tab.is_visible(changed_elsewhere)

  tab.click("Cancel")
  tab.click("Edit Mānuka")
  enter(tab, "Price of a plant", "4")
  expect tab.value("Price of Mānuka") == "4.00"
  tab.click("Drop-off lists")
  expect rows(tab, "docket-1") == ["Sedge | 100 | 2 trays + 20 | New"]
}

test "an open form doesn't overwrite a species that has since taken its id" {
  tab = open_small_plan()
  tab.click("Species")
  tab.click("Edit Māhoe")
  var elsewhere = fixtures.small_plan()
  elsewhere.remove_species(fixtures.mahoe.id)
  expect elsewhere.add_species(Species { ..fixtures.sedge, name: "Rush" }) == fixtures.mahoe.id
  tab.store(:unsent, "plan", json.encode(elsewhere))
  tab.click("Save")
  expect tab.stored(:unsent, "plan") == json.encode(elsewhere)
  expect tab.is_visible(changed_elsewhere)
}

test "an open form doesn't remove a species that has since taken its id" {
  tab = open_small_plan()
  tab.click("Species")
  tab.click("Edit Māhoe")
  var elsewhere = fixtures.small_plan()
  elsewhere.remove_species(fixtures.mahoe.id)
  expect elsewhere.add_species(Species { ..fixtures.sedge, name: "Rush" }) == fixtures.mahoe.id
  save_elsewhere(tab, elsewhere)
  tab.click("Remove species")
  expect saved_plan(tab) == elsewhere
  expect tab.is_visible(changed_elsewhere)
}
