// Tests that the keys can do all that a pointer can, and of the shortcuts.
import test_tabs { css, wait }
import ./canvas_helpers { is_red }
import ./hand { Part }
import ./page_helpers { Screen, Visit, laptop, phone, quiet_page }

with test_tabs

// The loom is paused, and she has tabbed to it. That puts her hand at (60, 48.5).
fn at_the_loom(on: Screen = laptop) -> Visit {
  page = Visit(on: on)
  for control in ["Pause", "Rinse the whole warp"] { page.tab.press_in(control, "enter") }
  page.tab.press_in("How it works", "tab")
  page
}

test "she can paint with the keys" {
  set_time_limit(16m)
  page = at_the_loom()
  page.drag_by_keys("shift+right shift+right")
  page.tab.press("shift+down")
  page.tab.press("shift+right")
  page.look()
  expect page.count(62, 48, is_red) == 5 and page.count(78, 48, is_red) == 5
  expect page.count(80, 54, is_red) == 0
}

// Each of these moves is ten rows or threads.
fn stride(page: Visit, direction: Str, times: Int) {
  for _ in 0..times { page.tab.press("shift+{direction}") }
}

test "she can use every part of the scene with the keys" {
  set_time_limit(16m)
  part = Part.all[each(0..Part.all.size)]
  page = at_the_loom()
  match part {
    :warp => {
      page.drag_by_keys("up")
      stride(page, "down", 3)
      page.look()
      expect page.count(60, 47, is_red) == 5
    }
    :shafts => {
      stride(page, "left", 3)
      page.drag_by_keys("shift+down")
      expect page.tab.is_visible("Threading: By hand")
    }
    :cloth => {
      stride(page, "left", 7)
      page.tab.press("down")
      expect page.caption().starts_with("Thread 50 is ")
    }
    :bolt => {
      stride(page, "down", 7)
      stride(page, "left", 16)
      page.tab.press("space")
      wait(1s)
      expect page.tab.texts(css(".tag")).has("2. Summer and winter, 8 shafts, floats to 7")
    }
  }

  expect page.tab.attribute(css("canvas"), "data-part") == part.name
}

test "her hand is marked, follows the arrows on an upright screen too, and stays on the canvas" {
  set_time_limit(16m)
  page = at_the_loom(on: phone)
  for key in ["shift+up", "shift+left"] { page.tab.press(key) }
  (canvas, mark) = (page.tab.bounding_box(css("canvas")), page.tab.bounding_box(css(".key-cursor")))
  (x, y) = page.pixel(70, 38.5)
  expect (mark.x + mark.width / 2 - canvas.x - x).abs() < 1
  expect (mark.y + mark.height / 2 - canvas.y - y).abs() < 1

  stride(page, "left", 9)
  expect page.tab.bounding_box(css(".key-cursor")).overlaps(canvas)
}

test "the brush lifts if she tabs away while it's down" {
  set_time_limit(16m)
  page = at_the_loom()
  page.tab.key_down("space")
  page.tab.press("tab")
  page.tab.key_up("space")
  page.tab.press("p")
  wait(3s)
  page.look()
  expect page.count(47, 48, is_red) == 5 and page.count(56, 48, is_red) == 0
  expect page.tab.count(css(".key-cursor")) == 0
}

test "C and T go back to the first choice after the last, and from one that isn't in their list" {
  set_time_limit(16m)
  page = quiet_page(:nothing_to_undo)
  for paint in ["Cochineal", "Wash paint off"] {
    page.tab.click(paint)
    page.tab.press("c")
    expect page.tab.attribute("Madder", "aria-pressed") == "true"
  }

  page.tab.click("6 shafts")
  for name in ["Summer and winter", "By hand"] {
    if name == "By hand" { page.drag(22, 40, 22, 56) } else { page.tab.click(name) }
    expect page.tab.is_visible("Threading: {name}")
    page.tab.press("t")
    expect page.tab.is_visible("Threading: Mirror")
    expect page.tab.attribute("6 shafts", "aria-pressed") == "true"
  }
}
