// Tests of the floating selvedge on the page. draw/turns.tests follows the weft in more detail.
import test_tabs { css, wait }
import ./canvas_helpers { is_blue, is_brass, is_claret, is_red, is_white, is_wood }
import ./layout { shaft_x }
import ./page_helpers { Visit, phone, quiet_page }

with test_tabs

test "on the canvas, each turn wraps the selvedge thread at the edge where the shuttle is" {
  set_time_limit(16m)
  page = quiet_page(:running)
  for control in ["Straight", "8 shafts"] { page.tab.click(control) }
  for y in [F32(2), F32(4.5)] { page.drag(2, y, 28, y) }
  wait(2s)
  page.tab.click("Claret")
  wait(3s)
  page.tab.click("Point")
  wait(each(3s, 3250ms))
  page.look()

  // The shuttle is about to leave the edge where the last beaten row came out.
  var turns_at_first = is_wood(page.color(5.5, -12.5))
  for back in 0..34 {
    x = -0.5 - F32(back)
    out: F32 = if turns_at_first { -0.5 } else { 96.5 }
    expect is_white(page.color(x, out))
    expect is_blue(page.color(x, 96 - out)) or is_claret(page.color(x, 96 - out))
    turns_at_first = not turns_at_first
  }
}

test "a drag beyond both edges puts no paint or eye on a selvedge thread" {
  set_time_limit(16m)
  page = quiet_page(:running)
  page.tab.click("Broad brush")
  page.drag(60, -12, 60, 108)
  page.drag(16, -12, 16, 108)
  page.tab.hover("Pause")
  wait(1s)
  page.look()
  for thread in -1..=thread_count {
    (y, is_selvedge) = (F32(thread) + 0.5, thread is -1 | 96)
    expect is_white(page.color(55, y)) == is_selvedge and is_red(page.color(55, y)) != is_selvedge
    eyes = [0, 1, 2, 3, 4, 5, 6, 7].count(shaft => is_brass(page.color(shaft_x(shaft), y)))
    expect eyes == (if is_selvedge { 0 } else { 1 })
  }
}

test "on a phone, the two selvedge threads are the only white ones on the warp" {
  set_time_limit(16m)
  page = quiet_page(:running, on: phone)
  page.look()
  for thread in -3..thread_count + 3 {
    expect is_white(page.color(60, F32(thread) + 0.5)) == (thread is -1 | 96)
  }
}

test "pointing at a selvedge thread magnifies it, and the caption says what it's for" {
  set_time_limit(16m)
  (y, outward, beside) = each((F32(-0.5), F32(-1), "Thread 1 "), (F32(96.5), F32(1), "Thread 96 "))
  page = quiet_page(:paused)
  page.point_at(-40.5, y)
  page.look()
  expect page.tab.has_text(css(".caption"), "on no shaft, and catches the weft at each turn")

  // It shows in one of two rows, and is over three times as wide.
  for side in [y - 1, y + 1] {
    expect is_white(page.color(-40.5, side)) != is_white(page.color(-44.5, side))
  }

  expect is_brass(page.color(-61.5, y))
  expect page.tab.count(css(".tags.faint")) == (if y < 0 { 0 } else { 1 })
  page.point_at(-40.5, y - outward)
  expect page.caption().starts_with(beside)
  page.point_at(-40.5, y + outward * 5)
  expect page.tab.has_text(css(".caption"), "Paint on the bare threads.")
}

test "the help says what the selvedge is for" {
  set_time_limit(16m)
  page = Visit()
  page.tab.click("How it works")
  for words in ["floating selvedge", "on no shaft", "catches the weft at each turn"] {
    expect page.tab.has_text(css("dialog"), words)
  }
}
