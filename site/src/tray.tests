// Tests of tracing and of samplers, as the weaver meets them on the page.
import test_tabs { css, wait }
import ./looking { Visit, is_dark }

with test_tabs

fn caption(page: Visit) -> Text { page.tab.texts(css(".caption"))[0] }

test "Trace makes one drag mark rows, and the caption says for a while why it took none" {
  set_time_limit(16m)
  page = Visit.alone()
  wait(10s)
  for control in ["Pause", "Trace"] { page.tab.click(control) }
  expect caption(page).starts_with("Drag along the cloth")

  page.point_at(-29.5, 30)
  page.tab.pointer_down()
  page.point_at(-10.5, 30)
  page.look()
  expect caption(page) == "You've marked 20 rows. Let go to trace the paint."

  // The paper reaches past the cloth, over the dark floor.
  expect not is_dark(page.color(-20, -2.5)) and is_dark(page.color(-33, -2.5))

  page.tab.pointer_up()
  page.point_at(-12.5, 40)
  expect caption(page) == "Nothing was traced, because those rows have no paint."
  expect not page.tab.is_visible("Back to the loom")
  wait(11s)
  expect caption(page).starts_with("Thread ")

  page.drag(-29.5, 30, -10.5, 30)
  expect page.tab.is_visible("Back to the loom")
}
