// Scrolling never changes the plan, though a finger has to start somewhere.
import random
import test_tabs { BoundingBox, BrowserTab, css, open_blank_tab, wait }
import ./page_helpers { cost, count_dead, notices, saved_plan }
import ./rules/plan { Plan }
import ./screens { Screen }

with test_tabs

const slider = "Share of Māhoe"

fn open_on_phone() -> BrowserTab {
  tab = open_blank_tab()
  tab.add_touch_screen()
  tab.resize(390, 800)
  tab.visit("/")
  tab.tap("Edit Upper bank")
  tab
}

// How far along Māhoe's slider its knob is, for these parts. A knob is 16 pixels wide.
fn knob_at(tab: BrowserTab, parts: F64) -> F64 {
  8.0 + (tab.bounding_box(slider).width - 16.0) * parts / 100.0
}

// This leaves a finger room to move either way, and the page room to scroll.
fn scroll_into_reach(tab: BrowserTab, box: BoundingBox) {
  tab.scroll_by(css("body"), 0, box.y - 600.0)
}

// Returns how far down the screen the slider was.
fn touch_slider(tab: BrowserTab, x: F64) -> ignorable F64 {
  scroll_into_reach(tab, tab.bounding_box(slider))
  tab.finger_down(slider, x, 8)
  tab.bounding_box(slider).y
}

// Māhoe's slider, its field and its plants, and then the cost.
fn mahoe(tab: BrowserTab) -> List<Text> {
  plants = tab.texts(css(".mix li:has([aria-label='{slider}']) .plants b"))
  [tab.value(slider), tab.value("Parts of Māhoe"), plants[0], cost(tab)]
}

const at_first: List<Text> = ["15", "15", "60 plants", "$8,491.87"]

test "a swipe from a slider's middle, end or knob scrolls, and changes nothing" {
  set_time_limit(2m)
  tab = open_on_phone()
  x = knob_at(tab, each(50.0, 100.0, 15.0, 18.0))
  for (aslant, down) in [(0.0, -120.0), (0.0, 120.0), (30.0, -120.0), (-30.0, 120.0)] {
    top = touch_slider(tab, x)
    tab.finger_move(slider, x + aslant, 8.0 + down)
    tab.finger_up()
    expect (tab.bounding_box(slider).y - top) / down > 0.5
    expect mahoe(tab) == at_first and tab.is_disabled("Undo")
  }

  tab.reload()
  expect cost(tab) == "$8,491.87"
}

test "a finger drags the knob sideways, as one step" {
  tab = open_on_phone()
  touch_slider(tab, knob_at(tab, 15))
  tab.finger_move(slider, knob_at(tab, 50), 8)
  dragged: List<Text> = ["50", "50", "148 plants", "$8,715.87"]
  expect mahoe(tab) == dragged
  tab.finger_up()
  expect mahoe(tab) == dragged
  tab.tap("Undo")
  expect mahoe(tab) == at_first and tab.is_disabled("Undo")
}

// It has a count, so that a change would be noticed, and nothing to undo but something to redo.
fn open_with_history() -> BrowserTab {
  tab = open_on_phone()
  count_dead(tab, "Mānuka", 2, "0")
  tab.reload()
  for label in ["Edit Upper bank", "Guards", "Undo"] { tab.click(label) }
  tab
}

fn is_untouched(tab: BrowserTab, plan: Plan) -> Bool {
  saved_plan(tab) == plan
    and notices(tab) == []
    and tab.is_disabled("Undo")
    and tab.is_enabled("Redo")
}

test "whatever path a finger takes from a slider, it changes nothing if the page scrolls" {
  set_time_limit(5m)
  var rng = random.new(each(0..4)), scrolled = 0
  tab = open_with_history()
  (plan, shown) = (saved_plan(tab), mahoe(tab))
  for _ in 0..10 {
    (x, down) = (knob_at(tab, rng.float() * 100.0), if rng.chance(0.5) { 50.0 } else { -50.0 })
    top = touch_slider(tab, x)
    page_top = tab.bounding_box(css("body")).y

    // It wavers as it lands, sets off at any steep angle, and then wanders.
    tab.finger_move(slider, x + rng.float() * 28.0 - 14.0, 8)
    tab.finger_move(slider, x + rng.float() * 80.0 - 40.0, 8.0 + down)
    tab.finger_move(slider, rng.float() * 300.0, 8.0 + down)

    // A sideways drag can bring up a warning or a button, which pushes these two apart.
    // Only a scroll moves both the same way.
    (moved, page_moved) =
      (tab.bounding_box(slider).y - top, tab.bounding_box(css("body")).y - page_top)
    has_scrolled = moved.abs() >= 1.0 and moved * page_moved > 0.0
    tab.finger_up()
    if has_scrolled {
      scrolled += 1
      expect is_untouched(tab, plan) and mahoe(tab) == shown
    } else if saved_plan(tab) != plan {
      for label in ["Undo", "Guards", "Undo"] { tab.click(label) }
      wait(1m)
    }
  }

  expect scrolled >= 5
}

test "a swipe changes nothing, whichever screen and control it starts on" {
  set_time_limit(5m)
  tab = open_with_history()
  tab.click(each(Screen.all).label)
  (plan, page, controls) =
    (saved_plan(tab), css("body"), css(".sheet :is(input, select, button, label)"))

  // Rows repeat, so it tries the first control of each size.
  var tried = Set<Text>()
  for at, control in tab.bounding_boxes(controls) {
    if not tried.add("{control.width} by {control.height}") { continue }
    scroll_into_reach(tab, tab.bounding_boxes(controls)[at])
    x = control.x + control.width / 2.0
    y = tab.bounding_boxes(controls)[at].y - tab.bounding_box(page).y + control.height / 2.0
    tab.finger_down(page, x, y)
    tab.finger_move(page, x, y - 40.0)
    tab.finger_up()
    expect is_untouched(tab, plan)
  }
}

test "a swipe through the list of species picks none" {
  tab = open_with_history()
  plan = saved_plan(tab)
  tab.type("Add a species to the mix", "a")
  option = css("[role=option]", showing: "Kānuka")
  tab.finger_down(option, 40, 20)
  tab.finger_move(option, 40, -20)
  tab.finger_up()
  expect is_untouched(tab, plan)
  tab.tap(option)
  expect tab.is_visible("Parts of Kānuka")
}

test "a drag that the browser takes over is put back" {
  tab = open_with_history()
  (plan, shown) = (saved_plan(tab), mahoe(tab))
  touch_slider(tab, knob_at(tab, 15))
  tab.finger_move(slider, knob_at(tab, 50), 8)
  expect tab.value("Parts of Māhoe") == "50"
  tab.cancel_touch()
  expect is_untouched(tab, plan) and mahoe(tab) == shown
}

test "a finger's drag, however short, gets its notice when it lifts" {
  tab = open_with_history()
  touch_slider(tab, knob_at(tab, 20))
  tab.finger_move(slider, knob_at(tab, 20) + each(6.0, 60.0), 8)
  expect notices(tab) == []
  tab.finger_up()
  expect notices(tab) == ["That changes year 1, which has been planted."]
  expect tab.value(slider) == tab.value("Parts of Māhoe") and tab.value(slider) != "15"
}

test "a swipe saves nothing, even for a moment, and the mouse and the keys work after it" {
  tab = open_on_phone()
  touch_slider(tab, knob_at(tab, 50))
  tab.finger_move(slider, knob_at(tab, 50), -80)
  expect mahoe(tab) == at_first
  tab.finger_up()
  expect tab.stored(:unsent, "plan") is none
  tab.press_in(slider, "right")
  expect tab.value("Parts of Māhoe") == "16"
  tab.point_at(slider, knob_at(tab, 50), 8)
  tab.click(slider)
  expect tab.value("Parts of Māhoe") == "50"
}

test "after a tap on the track, the slider shows what the plan has" {
  tab = open_on_phone()
  tab.tap(slider)
  expect tab.value(slider) == tab.value("Parts of Māhoe")
}
