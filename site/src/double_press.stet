// When a click takes its own button out of sight, this drops the rest of a double click. Stet only
// does that if another control is in the same place, and the loom isn't one.
import browser

const most_milliseconds = 500.0
const most_pixels = 24.0

data Click { button: browser.Element, x: F64, y: F64, time: F64 }

// Her last click or tap, if it was on a button.
var last_click: Click? = none

// The pointer, if her latest press is being dropped.
var dropped: Int? = none

// These hear each event before anything on the page does.
pub fn listen() {
  window.on_pointerdown(event => press(event), capture: true)
  window.on_click(event => click(event), capture: true)

  // A finger would otherwise still move the slider, or her hand.
  window.on_touchstart(event => drop_with_press(event), capture: true, passive: false)
  window.on_pointermove(
    event => if event.pointer_id == @dropped and event.buttons != 0 { drop_with_press(event) },
    capture: true,
  )
}

fn press(event: browser.PointerEvent) {
  is_second =
    @last_click is some(first) and first.is_close_to(event) and not is_in_sight(first.button)
  @dropped = if is_second { event.pointer_id } else { none }
  drop_with_press(event)
}

fn click(event: browser.PointerEvent) {
  is_by_key = event.detail == 0
  if is_by_key { return }
  if @dropped is not none {
    drop_with_press(event)
  } else if event.target_element?.closest("button") is some(button) {
    @last_click = Click { button, x: event.client_x, y: event.client_y, time: time_of(event) }
  } else {
    @last_click = none
  }
}

fn drop_with_press(event: Event) {
  if @dropped is none { return }
  event.prevent_default()
  event.stop_immediate_propagation()
}

fn Click.is_close_to(self, event: browser.PointerEvent) -> Bool {
  time_of(event) - @time <= most_milliseconds
    and (event.client_x - @x).hypot(event.client_y - @y) <= most_pixels
}

// A dialog hides all that isn't in it.
fn is_in_sight(button: browser.Element) -> Bool {
  button.check_visibility() and (document.query_selector("dialog")?.contains(button) else true)
}

// A busy page hears an event late, so this goes by its stamp. But where the page's clock is
// simulated, the stamps that a listener gets are still on the real one.
fn time_of(event: Event) -> F64 {
  now = window.performance.now()
  is_same_clock = (Event("now").time_stamp - now).abs() < 2
  if is_same_clock { event.time_stamp } else { now }
}
