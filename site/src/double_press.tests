// Tests that the second half of a double click does nothing, if the first took its button away.
import test_tabs { css, wait }
import ./looking { Visit }
import ./paints { line, paint_line, paint_on }
import ./weaving { hurry, paused, trace_stripe, vary }

with test_tabs

// The eight samples of a sampler of floats are on the sheet, and the warp is bare.
fn with_full_sheet() -> Visit {
  page = paused()
  trace_stripe(page, 20)
  vary(page, "Floats")
  hurry(page, 228)
  page
}

test "a double click on Use this chooses just the sample's setup, and one on Undo counts twice" {
  set_time_limit(16m)
  page = with_full_sheet()
  page.tab.click("Sheet")
  page.tab.double_click("Use this, from sample 3")
  hurry(page, 14)
  expect page.tab.texts(css(".tag")).last() == "15. Mirror, 8 shafts, floats to 4"

  page.tab.click("Sheet")
  page.tab.double_click("Use this, from sample 4")
  expect page.tab.is_visible("Longest float: 5") and page.tab.is_disabled("Undo")

  for y in [40, 48] { page.drag(70, F32(y), 70, F32(y)) }
  expect not paint_on(page, first: 68, last: 71).is_empty()
  page.tab.double_click("Undo")
  expect paint_on(page, first: 68, last: 71).is_empty() and page.tab.is_disabled("Undo")
}

fn middle_of(page: Visit, control: Str) -> (F64, F64) {
  box = page.tab.bounding_box(control)
  (box.x + box.width / 2, box.y + box.height / 2)
}

fn tap_at(page: Visit, at: (F64, F64)) {
  page.tab.finger_down(css("main"), at.0, at.1)
  page.tab.finger_up()
}

test "a double tap on Floats leaves no dab, and a tap there a second later reaches the loom" {
  set_time_limit(16m)
  page = Visit(width: 390, height: 800, has_touch: true)
  for control in ["Pause", "Apprentice", "Rinse the whole warp"] { page.tab.click(control) }
  trace_stripe(page, 20)
  paint_line(page)
  page.tab.tap("Sampler")
  floats = middle_of(page, "Floats")
  for _ in 0..2 { tap_at(page, floats) }
  expect page.tab.is_visible("Stop") and paint_on(page, first: 59, last: 80) == line(61, 80)

  // If the line is all that she has painted, one Undo leaves nothing for another.
  page.tab.press("ctrl+z")
  expect page.tab.is_disabled("Undo")

  wait(1s)
  tap_at(page, floats)
  expect page.tab.is_enabled("Undo")
}
