import json
import test_tabs { BrowserTab, TabStorageArea, css, open_tab }
import ./page_helpers {
  drag_slider, enter, headline, open_saved, open_small_plan, save_elsewhere, saved_plan,
}
import ./rules/fixtures

with test_tabs

test "changes are undone and redone one at a time" {
  tab = open_small_plan()
  expect tab.is_disabled("Undo")
  enter(tab, "Size", "50")
  enter(tab, "Spacing", "2")
  tab.click("Undo")
  expect tab.is_visible("Gives 50 planting spots")
  tab.press("control+z")
  expect tab.value("Size") == "100" and tab.is_disabled("Undo")
  tab.click("Redo")
  tab.reload()
  expect tab.value("Size") == "50"
}

test "each drag of a slider is one step" {
  tab = open_small_plan()
  drag_slider(tab, "Sedge", [30, 50, 70])
  tab.pointer_up()
  after_first = tab.value("Parts of Sedge")
  drag_slider(tab, "Sedge", [120, 140, 160])
  tab.pointer_up()
  expect after_first != "2" and after_first != tab.value("Parts of Sedge")
  tab.click("Undo")
  expect tab.value("Parts of Sedge") == after_first
  tab.click("Undo")
  expect tab.value("Parts of Sedge") == "2"
}

test "the area that was removed last can be brought back" {
  tab = open_small_plan()
  tab.click("Remove area")
  tab.click("Remove area")
  tab.click("Bring it back")
  expect tab.texts(css(".area b")) == ["Bank"]
}

test "bringing something back never undoes a later change instead" {
  tab = open_small_plan()
  tab.click("Remove area")
  enter(tab, "Size", "450")
  tab.click("Bring it back")
  expect tab.value("Size") == "450"
  expect tab.is_visible("The plan has changed since then. Use Undo to step back.")
}

test "two tabs keep each other's changes, and neither can undo the other's" {
  first = open_small_plan()
  second = open_tab("/")
  first.type("Size", "400")
  enter(second, "Spacing", "2")
  first.press_in("Size", "enter")
  expect first.is_visible("Gives 100 planting spots") and headline(first) == headline(second)
  expect second.is_disabled("Undo")
}

test "a change that this tab hasn't heard of yet isn't overwritten" {
  tab = open_small_plan()
  elsewhere =
    json.encode(fixtures.small_plan()).replace(`"square_metres":100`, `"square_metres":400`)
  tab.store(:unsent, "plan", elsewhere, is_heard: false)
  enter(tab, "Spacing", "2")
  expect tab.value("Size") == "400"
}

// A tab can't be killed here. :unsent is the one area whose latest text outlasts that.
test "each change is saved where a crash can't take it back" {
  tab = open_tab("/")
  enter(tab, "Size", "50")
  expect saved_plan(tab).areas[0].square_metres == 50
}

test "a plan that an earlier version of the page saved is carried on with" {
  tab = open_saved(json.encode(fixtures.small_plan()), area: :local)
  expect headline(tab) == ["$1,882.27", "352", "60"]
  enter(tab, "Size", "50")
  tab.click("Undo")
  expect tab.value("Size") == "100"
  tab.click("Redo")
  tab.reload()
  expect tab.texts(css(".area small")) == ["Wet · 50 m² · 50 spots", "Dry · 200 m² · 88 spots"]
}

test "an earlier version's plan that can't be read is reported, and left where it is" {
  tab = open_saved("\{", area: :local)
  expect tab.has_text(css(".alert"), "couldn't be read")
  enter(tab, "Size", "50")
  expect tab.count(css(".alert")) == 0 and tab.stored(:local, "plan") == "\{"
}

test "an earlier version's plan isn't passed off as the latest" {
  tab = open_saved(json.encode(fixtures.small_plan()), area: :local)
  tab.store(:unsent, "plan", "\{")
  tab.reload()
  expect tab.is_visible("The plan saved in this browser couldn't be read, so this is an older one.")
}

fn rescued(tab: BrowserTab) -> List<u8> {
  tab.click("Save it to a file")
  download = tab.downloads().last() else panic("a file was downloaded")
  download.body
}

test "a saved plan that can't be read can be saved to a file, whichever version saved it" {
  tab = open_saved(`{"name":"Waiiti`, area: each(TabStorageArea.unsent, :local))
  expect tab.is_visible("The plan saved in this browser couldn't be read, so this is the example.")
  expect rescued(tab) == `{"name":"Waiiti`.bytes
}

fn damaged_texts() -> List<Text> {
  whole = json.encode(fixtures.small_plan())
  [
    "",
    whole.first_bytes(whole.size - 1),
    " \u{feff}{whole}\r\n\u{0}🌱\n",
    json.pretty(whole.replace(`"tray_size":40`, `"tray_size":0`)),
    whole.replace(`"id":2,"name":"Bank"`, `"id":1,"name":"Bank"`),
  ]
}

test "however it's damaged, the file has just the latest text, which also stays where it was" {
  set_time_limit(2m)
  (area, saved) = (each(TabStorageArea.unsent, :local), each(damaged_texts()))
  tab = open_saved(saved, area: area)
  if area == :unsent {
    tab.store(:local, "plan", each("older, and damaged too", json.encode(fixtures.small_plan())))
  }

  expect rescued(tab) == saved.bytes and tab.stored(area, "plan") == saved
}

test "the file has the text that was warned of, though another tab has since saved over it" {
  area = each(TabStorageArea.unsent, :local)
  other = open_saved("\{", area: area)
  enter(other, "Size", "50")

  // A frozen tab misses all that the other one wrote.
  frozen = open_saved("\{", area: area, browser: "frozen")
  for key in other.stored_keys(:unsent) {
    frozen.store(:unsent, key, other.stored(:unsent, key), is_heard: false)
  }

  expect rescued(frozen) == "\{".bytes
}

test "an area is brought back after a switch has been turned off and on again" {
  tab = open_small_plan()
  tab.click("Remove area")
  tab.click("Guards")
  tab.click("Guards")
  tab.click("Bring it back")
  expect tab.texts(css(".area b")) == ["Edge", "Bank"]
  expect saved_plan(tab) == fixtures.small_plan()
}

type Discarded = area | species | plan
type LaterStep = flip_here | flip_elsewhere | undo | redo

fn throw_away(tab: BrowserTab, discarded: Discarded) {
  match discarded {
    :area => tab.click("Remove area")
    :species => for label in ["Species", "Edit Sedge", "Remove species"] { tab.click(label) }
    :plan => {
      for label in ["Plan", "New plan…"] { tab.click(label) }
      enter(tab, "Site or project name", "Next")
    }
  }
}

fn take_step(tab: BrowserTab, step: LaterStep) {
  match step {
    :flip_here => tab.click("Add GST at 15%")
    :flip_elsewhere => {
      var flipped = saved_plan(tab)
      flipped.rates.adds_gst = not flipped.rates.adds_gst
      save_elsewhere(tab, flipped)
    }
    :undo => tab.press("control+z")
    :redo => tab.press("control+shift+z")
  }
}

test "whatever came between, the offer restores just what went, or says that it can't" {
  set_time_limit(5m)
  tab = open_small_plan()
  throw_away(tab, each(Discarded.all))
  without = saved_plan(tab)
  tab.click("Rates")
  take_step(tab, each(LaterStep.all))
  take_step(tab, each(LaterStep.all))
  latest = saved_plan(tab)
  tab.click("Bring it back")
  is_refused = tab.is_visible("The plan has changed since then. Use Undo to step back.")
  expect is_refused == (latest != without)
  expect saved_plan(tab) == if is_refused { latest } else { fixtures.small_plan() }
}
