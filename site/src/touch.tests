// Scrolling never changes the plan, though a finger has to start somewhere.
import test_tabs { BrowserTab, css, open_blank_tab }
import ./page_helpers { headline }

with test_tabs

const slider = "Share of Māhoe"

fn open_on_phone() -> BrowserTab {
  tab = open_blank_tab()
  tab.add_touch_screen()
  tab.resize(390, 800)
  tab.visit("/")
  tab.tap("Edit Upper bank")
  tab
}

// How far along Māhoe's slider its knob is, for these parts. A knob is 16 pixels wide.
fn knob_at(tab: BrowserTab, parts: F64) -> F64 {
  8.0 + (tab.bounding_box(slider).width - 16.0) * parts / 100.0
}

// Māhoe's slider, its field and its plants, and then the cost.
fn mahoe(tab: BrowserTab) -> List<Text> {
  plants = tab.texts(css(".mix li:has([aria-label='{slider}']) .plants b"))
  [tab.value(slider), tab.value("Parts of Māhoe"), plants[0], headline(tab)[0]]
}

const at_first: List<Text> = ["15", "15", "60 plants", "$8,491.87"]

test "a swipe from a slider's middle, end or knob scrolls, and changes nothing" {
  set_time_limit(2m)
  tab = open_on_phone()
  x = knob_at(tab, each(50.0, 100.0, 15.0, 18.0))
  for (aslant, down) in [(0.0, -120.0), (0.0, 120.0), (30.0, -120.0), (-30.0, 120.0)] {
    tab.finger_down(slider, x, 8)
    top = tab.bounding_box(slider).y
    tab.finger_move(slider, x + aslant, 8.0 + down)
    tab.finger_up()
    expect (tab.bounding_box(slider).y - top) * down > 0.0
    expect mahoe(tab) == at_first and tab.is_disabled("Undo")
  }

  tab.reload()
  expect headline(tab)[0] == "$8,491.87"
}

test "a finger drags the knob sideways, as one step" {
  tab = open_on_phone()
  tab.finger_down(slider, knob_at(tab, 15), 8)
  tab.finger_move(slider, knob_at(tab, 50), 8)
  dragged: List<Text> = ["50", "50", "148 plants", "$8,715.87"]
  expect mahoe(tab) == dragged
  tab.finger_up()
  expect mahoe(tab) == dragged
  tab.tap("Undo")
  expect mahoe(tab) == at_first and tab.is_disabled("Undo")
}
