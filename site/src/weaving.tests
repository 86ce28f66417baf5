// Helpers for the tests that trace and weave samplers on the page.
import test_tabs { css, role, wait }
import ./looking { Visit }

// The loom has to be paused at the start of a pass, as for the helpers below. It's left so.
pub fn weave(page: Visit, rows: Int) {
  page.tab.click("Steady")
  wait(250ms * rows)
  page.tab.click("Pause")
}

// Weaves at least this many rows, in fewer frames than `weave` takes.
pub fn hurry(page: Visit, rows: Int) {
  page.tab.click("Brisk")
  wait(500ms * rows.ceil_div(7))
  page.tab.click("Pause")
}

// Paints threads 41 to 48, two at a time, from the `first` row ahead to the `last`.
pub fn paint_stripe(page: Visit, first: Int, last: Int) {
  page.tab.click("Fine brush")
  for y in 41..48 by 2 { page.drag(F32(last), F32(y), F32(first + 1), F32(y)) }
}

// Here 0 is the newest row, and -1 the one before it.
pub fn trace_rows(page: Visit, from: Int, to: Int) {
  page.tab.click("Trace")
  page.drag(F32(from) + 0.5, 30, F32(to) + 0.5, 60)
}

// Paints a stripe of this many rows, weaves it and traces it.
pub fn trace_stripe(page: Visit, rows: Int) {
  paint_stripe(page, 41, 40 + rows)
  weave(page, rows + 44)
  trace_rows(page, -rows - 3, -1)
}

pub fn paused() -> Visit {
  page = Visit.alone()
  page.tab.click("Pause")
  page
}

// The color of one crossing in a miniature, which has two pixels for each.
pub fn hex_at(page: Visit, label: Str, row: Int, thread: Int) -> Int {
  color = page.tab.color_at(role(:img, label), F64(row * 2 + 1), F64(thread * 2 + 1))
  (color.r << 16) | (color.g << 8) | color.b
}

// She has traced the stripe, and Mirror on 4 shafts with a limit of 3 has taken over.
pub fn ready(page: Visit) {
  paint_stripe(page, 21, 40)
  weave(page, 45)
  trace_rows(page, -29, -2)
  for control in ["Mirror", "4 shafts"] { page.tab.click(control) }
  page.tab.type("Longest float", "3")
  weave(page, 10)
}

pub fn vary(page: Visit, varied: Str) {
  for control in ["Sampler", varied] { page.tab.click(control) }
}

pub fn swipe(page: Visit, from_x: F32, to_x: F32, y: F32) {
  (from, to) = (page.pixel(from_x, y), page.pixel(to_x, y))
  page.tab.finger_down(css("#loom"), from.0, from.1)
  page.tab.finger_move(css("#loom"), to.0, to.1)
  page.tab.finger_up()
}

pub fn tap_all(page: Visit, controls: [Str]) {
  for control in controls { page.tab.tap(control) }
}
