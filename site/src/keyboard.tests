// Tests that the keys can do all that a pointer can.
import test_tabs { css, wait }
import ./looking { Visit, is_red }

with test_tabs

// The loom is paused, and she has tabbed to it. That puts her hand at (60, 48.5).
fn at_the_loom(width: Int = 1100, height: Int = 740) -> Visit {
  page = Visit(width: width, height: height)
  for control in ["Pause", "Rinse the whole warp"] { page.tab.press_in(control, "enter") }
  page.tab.press_in("How it works", "tab")
  page
}

fn drag_with(page: Visit, keys: [Str]) {
  page.tab.key_down("space")
  for key in keys { page.tab.press(key) }
  page.tab.key_up("space")
}

test "she can paint with the keys" {
  set_time_limit(16m)
  page = at_the_loom()
  drag_with(page, ["shift+right", "shift+right"])
  page.tab.press("shift+down")
  page.tab.press("shift+right")
  page.look()
  expect page.count(62, 48, is_red) == 5 and page.count(78, 48, is_red) == 5
  expect page.count(80, 54, is_red) == 0
}
