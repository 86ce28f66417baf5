// Tests that the second half of a double click does nothing, if the first took its button away.
import random
import test_tabs { BoundingBox, css, wait }
import ./canvas_helpers { line_crossings, paint_on }
import ./page_helpers { Visit, quiet_page, touch_phone }

with test_tabs

// The eight samples of a sampler of floats are on the sheet, and the warp is bare.
fn with_full_sheet() -> Visit {
  page = quiet_page(:paused)
  page.trace_stripe(20)
  page.vary("Floats")
  page.hurry(228)
  page
}

test "a double click on Use this chooses just the sample's setup, and one on Undo counts twice" {
  set_time_limit(16m)
  page = with_full_sheet()
  page.tab.click("Sheet")
  page.tab.double_click("Use this, from sample 3")
  page.hurry(14)
  expect page.tab.texts(css(".tag")).last() == "15. Mirror, 8 shafts, floats to 4"

  page.tab.click("Sheet")
  page.tab.double_click("Use this, from sample 4")
  expect page.tab.is_visible("Longest float: 5") and page.tab.is_disabled("Undo")

  for y in [40, 48] { page.drag(70, F32(y), 70, F32(y)) }
  expect not paint_on(page, first: 68, last: 71).is_empty()
  page.tab.double_click("Undo")
  expect paint_on(page, first: 68, last: 71).is_empty() and page.tab.is_disabled("Undo")
}

fn middle_of(box: BoundingBox) -> (F64, F64) {
  ((box.x + box.width / 2).round(), (box.y + box.height / 2).round())
}

// Moves the mouse to a place in the window, or puts a finger there, whatever lies under it.
fn reach_for(page: Visit, at: (F64, F64), by_finger: Bool) {
  target = css(if page.tab.count(css("dialog")) > 0 { "dialog" } else { "main" })
  box = page.tab.bounding_box(target)
  (x, y) = (at.0 - box.x, at.1 - box.y)
  if by_finger { page.tab.finger_down(target, x, y) } else { page.tab.point_at(target, x, y) }
}

fn tap_at(page: Visit, at: (F64, F64)) {
  reach_for(page, at, true)
  page.tab.finger_up()
}

test "a double tap on Floats leaves no dab, and a tap there a second later reaches the loom" {
  set_time_limit(16m)
  page = quiet_page(:nothing_to_undo, on: touch_phone)
  page.trace_stripe(20)
  expect page.tab.is_disabled("Undo")
  page.paint_line()
  page.tab.tap("Sampler")
  floats = middle_of(page.tab.bounding_box("Floats"))
  for _ in 0..2 { tap_at(page, floats) }
  expect page.tab.is_visible("Stop")
    and paint_on(page, first: 59, last: 80) == line_crossings(61, 80)

  // If the line is all that she has painted, one Undo leaves nothing for another.
  page.tab.press("ctrl+z")
  expect page.tab.is_disabled("Undo")

  wait(1s)
  tap_at(page, floats)
  expect page.tab.is_enabled("Undo")
}

// ## Any button that goes, and any second press

// `right` and `down` are in pixels from the first press.
data Second { delay: Duration, right: F64, down: F64 }

// There has to be a stroke to undo, so that Undo is dimmed just while she presses on the loom.
fn all_that_shows(page: Visit) -> (Text, Text?) {
  (page.tab.screen(), page.tab.attribute(css("[aria-label=Undo]"), "aria-disabled"))
}

// Clicks a button, presses again, and says whether the second press did anything.
fn is_heeded(page: Visit, button: BoundingBox, second: Second, by_finger: Bool = false) -> Bool {
  first = middle_of(button)
  again = (first.0 + second.right, first.1 + second.down)
  if by_finger {
    tap_at(page, first)
  } else {
    reach_for(page, first, false)
    page.tab.pointer_down()
    page.tab.pointer_up()
    reach_for(page, again, false)
  }

  wait(second.delay)
  before = all_that_shows(page)
  if by_finger { reach_for(page, again, true) } else { page.tab.pointer_down() }
  held = all_that_shows(page)
  if by_finger { page.tab.finger_up() } else { page.tab.pointer_up() }
  held != before or all_that_shows(page) != before
}

fn expect_no_second_press(page: Visit, button: BoundingBox, edit rng: random.Rng, by_finger: Bool) {
  (reach, angle) = (rng.float() * 23, rng.float() * 6.283)
  second = Second {
    delay: Duration.from_ms(rng.below(500)),
    right: (reach * angle.cos()).round(),
    down: (reach * angle.sin()).round(),
  }

  expect not is_heeded(page, button, second, by_finger: by_finger)
  wait(750ms)
}

// The help's button is at its end.
fn open_by_keys(page: Visit, opener: Str, box: Str) {
  page.tab.press_in(opener, "enter")
  if opener == "How it works" { page.tab.scroll_by(css(box), 0.0, 9000.0) }
}

test "whichever button goes out of sight, a second press near it does nothing" {
  set_time_limit(16m)
  (width, height, by_finger) = each((1100, 740, false), (390, 800, true))
  page = with_full_sheet()
  page.paint_line()
  page.tab.resize(width, height)
  wait(250ms)

  var rng = random.new(1)
  for (opener, box, buttons) in [
    ("Sheet", "dialog", "dialog :is(header, li:nth-child(-n + 2)) button"),
    ("How it works", "dialog", "dialog button"),
    ("Sampler", ".planner", ".planner button"),
  ] {
    open_by_keys(page, opener, box)
    places = page.tab.bounding_boxes(css(buttons))
    page.tab.press("escape")
    for place in places {
      open_by_keys(page, opener, box)
      expect_no_second_press(page, place, edit rng, by_finger)
      expect page.tab.count(css(box)) == 0

      // Look brings out one of these, and a new sampler the other.
      for name in ["Back to the loom", "Stop"] {
        if not page.tab.is_visible(name) { continue }
        expect_no_second_press(page, page.tab.bounding_box(name), edit rng, by_finger)
      }
    }
  }

  // These two are hidden by the dialogs that they open.
  for name in ["Sheet", "How it works"] {
    expect_no_second_press(page, page.tab.bounding_box(name), edit rng, by_finger)
    expect page.tab.is_visible(css("dialog"))
    page.tab.press("escape")
  }
}

test "a second press reaches the loom if it's too late, too far off, or follows a key" {
  set_time_limit(16m)
  page = quiet_page(:paused)
  page.paint_line()
  for (second, is_too_far) in [
    (Second { delay: 500ms, right: 0.0, down: 24.0 }, false),
    (Second { delay: 501ms, right: 0.0, down: 0.0 }, true),
    (Second { delay: 0ms, right: 0.0, down: 25.0 }, true),
    (Second { delay: 0ms, right: -17.0, down: 17.0 }, true),
  ] {
    page.tab.press("b")
    expect is_heeded(page, page.tab.bounding_box("Back to the loom"), second) == is_too_far
  }

  wait(1s)
  page.tab.press("b")
  page.tab.hover("Back to the loom")
  page.tab.press_in("Back to the loom", "enter")
  page.tab.pointer_down()
  expect page.tab.is_disabled("Undo")
}
