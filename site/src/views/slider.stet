// A slider that a finger can scroll past. The browser moves the knob as soon as a finger lands, so
// that isn't passed on until the finger is seen to go sideways.
import ../rules/area { Parts }

// Where a finger or a pen came down.
data Landing { pointer_id: Int, x: F64, y: F64 }

type Touch = absent | undecided(Landing) | dragging

// In pixels. A browser may still decide to scroll until a finger has gone 15, and a tap wavers.
const shortest_drag = 16.0
const shortest_nudge = 4.0

fn has_gone_sideways(touch: Touch, event: PointerEvent, at_least: F64) -> Bool {
  :undecided(landing) = touch else return false
  (across, down) = ((event.client_x - landing.x).abs(), (event.client_y - landing.y).abs())
  event.id == landing.pointer_id and across >= at_least and across > down
}

// `on.abandon` means that the browser has taken over a drag that had begun, as it does to scroll.
pub view Slider(parts: Parts, on.slide: Parts, on.stop, on.abandon, ...input) {
  var touch = Touch.absent
  var held_back: Parts? = none
  var takeovers = 0

  fn land(event: PointerEvent) {
    landing = Landing { pointer_id: event.id, x: event.client_x, y: event.client_y }
    @touch = if event.touch or event.pen { :undecided(landing) } else { :absent }
    @held_back = none
  }

  fn start_if_sideways(event: PointerEvent, at_least: F64) {
    if not has_gone_sideways(@touch, event, at_least) { return }
    @touch = :dragging
    if @held_back is some(moved_to) { on.slide(moved_to) }
  }

  fn lift(event: PointerEvent) {
    start_if_sideways(event, shortest_nudge)
    @touch = :absent
  }

  fn give_way() {
    if @touch == :dragging { on.abandon() } else { on.stop() }
    @touch = :absent

    // A new key replaces the slider, which puts its knob back, and ends its hold on the finger.
    @takeovers += 1
  }

  <input
    key={@takeovers}
    type="range"
    min="0"
    max="100"
    value={parts}
    on.pointerdown={land(event)}
    on.pointermove={start_if_sideways(event, shortest_drag)}
    on.pointerup={lift(event)}
    on.pointercancel={give_way()}
    on.input={if @touch is :undecided(_) { @held_back = value } else { on.slide(value) }}
    on.change={on.stop()}
    on.blur={on.stop()}
    ...
  />
}
