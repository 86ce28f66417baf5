// Tests of which words the caption shows, when it has several to choose from, and for how long.
import test_tabs { wait }
import ./page_helpers { Visit, quiet_page, too_late }

with test_tabs

const traced_dot = "You've traced 3 rows and 5 painted crossings. Press Sampler to weave it."
const how_to_trace = "Drag along the cloth, from one end of a motif to the other, to trace it."

// She has painted the line and then a dot, which has been woven. So her next Undo is too late.
fn with_woven_dot() -> Visit {
  page = quiet_page(:nothing_to_undo)
  page.paint_line()
  page.drag(5.5, 45.5, 5.5, 45.5)
  page.weave(12)
  page
}

fn trace_dot(page: Visit) { page.trace_rows(-10, -4) }

test "Undo's message comes before Trace's hint, until its ten seconds end" {
  set_time_limit(16m)
  page = with_woven_dot()
  page.tab.click("Undo")
  wait(3s)
  page.tab.click("Trace")
  expect page.caption() == too_late
  wait(6s)
  expect page.caption() == too_late
  wait(2s)
  expect page.caption() == how_to_trace

  page.point_at(-20.5, 30)
  page.tab.pointer_down()
  expect page.caption() == "You've marked 1 row. Let go to trace the paint."
}

test "Undo's message hides a tracing's, which comes back for the rest of its own ten seconds" {
  set_time_limit(16m)
  page = with_woven_dot()
  trace_dot(page)
  expect page.caption() == traced_dot
  wait(2s)
  page.tab.click("Undo")
  expect page.caption() == too_late
  wait(2s)
  page.tab.click("Undo")
  expect page.tab.is_disabled("Undo") and page.caption() == traced_dot
  wait(5s)
  expect page.caption() == traced_dot
  wait(2s)
  expect page.caption().starts_with("Paint on the bare threads.")
}

test "Trace, a new sampler or a press on the loom clears a tracing's message" {
  set_time_limit(16m)
  page = with_woven_dot()
  trace_dot(page)
  page.tab.click("Trace")
  expect page.caption() == how_to_trace

  page.tab.click("Trace")
  trace_dot(page)
  page.drag(-40, 30, -40, 30)
  expect page.caption().starts_with("Thread ")

  trace_dot(page)
  page.vary("Floats")
  expect page.caption().starts_with("A sampler is under way.")
}

test "Undo's message outlasts a tracing's that ends first, and the start of a sampler" {
  set_time_limit(16m)
  page = with_woven_dot()
  trace_dot(page)
  wait(8s)
  page.tab.click("Undo")
  wait(4s)
  page.vary("Floats")
  wait(5s)
  expect page.caption() == too_late
  wait(2s)
  expect page.caption().starts_with("A sampler is under way.")
}

fn expect_advice_on_shafts_and_bolt(page: Visit) {
  page.point_at(22, 30)
  expect page.caption()
    == "Drag along the shafts to thread them your own way. That starts a new panel."
  page.point_at(-60, 121)
  expect page.caption()
    == "This is the whole bolt so far. Press on it to look back at an earlier panel."
}

test "the caption explains the shafts and the bolt, and a sampler only changes it on the warp" {
  set_time_limit(16m)
  page = quiet_page(:nothing_to_undo)
  expect_advice_on_shafts_and_bolt(page)

  page.trace_stripe(20)
  page.vary("Floats")
  expect_advice_on_shafts_and_bolt(page)
  page.point_at(60, 30)
  expect page.caption()
    == "A sampler is under way. Its rows are hatched, and you can paint before and after them."
}
