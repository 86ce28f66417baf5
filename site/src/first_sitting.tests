// Follows "A first sitting" in README.md, step by step. If one changes, change the other.
import test_tabs { css, wait }
import ./canvas_helpers { is_linen, is_red }
import ./page_helpers { Visit }

with test_tabs

test "the first sitting in README.md goes as it says" {
  set_time_limit(16m)
  page = Visit()
  for control in ["Pause", "Apprentice", "Rinse the whole warp", "Mirror"] {
    page.tab.click(control)
  }

  page.drag(45, 48.5, 60, 48.5)
  page.tab.hover("Pause")
  page.look()
  expect page.count(52, 48, is_red) == 5
  for (blushing, bare) in [(F32(16.5), F32(32.5)), (F32(80.5), F32(64.5))] {
    expect page.color(52, blushing).g < page.color(52, bare).g - 12
  }

  page.tab.click("Steady")
  wait(20s)
  page.tab.click("Pause")
  page.look()
  expect page.count(-27.5, 48, is_red) >= 3
  expect page.count(-27.5, 16, is_linen) >= 3 and page.count(-27.5, 80, is_linen) >= 3

  page.point_at(-27.5, 16.5)
  expect page.caption()
    == "Thread 17 is an echo. It shares shaft 1 with thread 47, which is painted."

  page.trace_rows(-45, -10)
  expect page.caption().starts_with("You've traced ")
  page.vary("Shafts")
  page.tab.click("Brisk")
  wait(10s)
  expect not page.tab.is_visible("Stop")
  page.tab.click("Sheet")
  expect page.tab.is_visible("3 of 3 samples finished")
  expect page.tab.texts(css(".comparison dl > :last-child dd")) == ["4", "22", "84"]
}
