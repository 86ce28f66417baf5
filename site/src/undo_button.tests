// Tests of Undo as the weaver meets it on the page, where the paint is read from the canvas.
import test_tabs { css, wait }
import ./canvas_helpers { line_crossings, miniature_hex, paint_on, stripe_crossings }
import ./page_helpers { Screen, Visit, quiet_page, too_late, touch_phone }

with test_tabs

// Drawing a larger window in software would hold up the tests that run meanwhile.
const small_window = Screen { width: 900, height: 620 }

const slip_track: [(F32, F32)] = [(59, 38), (72, 51), (62, 41), (81, 44)]

fn slip(page: Visit) {
  page.tab.click("Woad")
  for k, (x, y) in slip_track {
    page.point_at(x, y)
    if k == 0 { page.tab.pointer_down() }
  }

  page.tab.pointer_up()
}

test "Undo stays dimmed while she only watches, and its keys don't disturb the apprentice" {
  set_time_limit(16m)
  page = Visit(on: small_window)
  page.tab.press_in("Undo", "enter")
  for _ in 0..10 {
    page.tab.press("ctrl+z")
    wait(1s)
    expect page.tab.is_disabled("Undo")
  }

  // These are the figures after ten seconds with no Undo, and he's still painting.
  expect page.figures() == [3495, 538, 49_766]
  page.tab.click("Pause")
  expect not paint_on(page, is_wide: true).is_empty()
}

test "Undo takes a slip off the stripe, and changes no figure, choice or tracing" {
  set_time_limit(16m)
  page = quiet_page(:nothing_to_undo, on: small_window)
  page.paint_stripe(61, 80)
  slip(page)
  figures = page.figures()
  expect paint_on(page, first: 64, last: 64).get((64, 44)) == :woad
  page.tab.click("Undo")
  expect paint_on(page) == stripe_crossings() and page.figures() == figures

  slip(page)
  for control in ["Point", "Claret"] { page.tab.click(control) }
  page.weave(30)
  page.tab.press("meta+z")
  expect paint_on(page, first: 40, last: 56) == stripe_crossings(first: 40, last: 50)
  for control in ["Point", "Claret"] {
    expect page.tab.attribute(control, "aria-pressed") == "true"
  }

  page.weave(60)
  expect page.tab.is_disabled("Undo")
  page.trace_rows(-59, 0)
  page.drag(60, 30, 70, 30)
  for control in ["Undo", "Sampler"] { page.tab.click(control) }
  expect page.tab.is_visible("20 rows and 160 painted crossings")
  for row in 0..20 {
    for thread in 40..48 {
      expect miniature_hex(page, "Your tracing", row, thread) == 0xee4428
    }
  }
}

test "one Undo brings back a rinsed stripe with its hole, and a second fills the hole" {
  set_time_limit(16m)
  page = quiet_page(:nothing_to_undo, on: small_window)
  page.paint_stripe(61, 80)
  page.tab.click("Wash paint off")
  page.drag(70, 44, 72, 44)
  holed = paint_on(page)
  expect holed.size == 152

  page.drag(60, 20, 80, 20)
  for _ in 0..2 { page.tab.click("Rinse the whole warp") }
  page.tab.click("Undo")
  expect paint_on(page) == holed

  // The shortcut also works while the slider has the focus, and isn't taken for a redo.
  page.tab.press_in("Longest float", "ctrl+z")
  page.tab.press("ctrl+shift+z")
  expect paint_on(page) == stripe_crossings()
}

test "Undo does nothing while she holds the brush still, and then takes off the whole line" {
  set_time_limit(16m)
  page = quiet_page(:nothing_to_undo, on: small_window)
  for is_by_keys in [false, true] {
    page.tab.click("Steady")
    page.point_at(80.5, 44.5)
    if is_by_keys {
      page.tab.focus(css("#loom"))
      page.tab.key_down("space")
    } else {
      page.tab.pointer_down()
    }

    for _ in 0..5 {
      wait(1s)
      page.tab.press("ctrl+z")
    }

    page.tab.press("p")
    if is_by_keys { page.tab.key_up("space") } else { page.tab.pointer_up() }
    painted = paint_on(page)
    for ahead in 60..=80 { expect painted.get((ahead, 45)) == :madder }
    page.tab.press("ctrl+z")
    expect paint_on(page).is_empty() and page.tab.is_disabled("Undo")
  }
}

test "Undo does nothing while she presses on the cloth, the shafts or the bolt" {
  set_time_limit(16m)
  page = quiet_page(:nothing_to_undo, on: small_window)
  page.drag(60, 30, 70, 30)
  for (x, y) in [(-40, 30), (22, 30), (-60, 121)] {
    page.point_at(F32(x), F32(y))
    page.tab.pointer_down()
    page.tab.press("ctrl+z")
    expect page.tab.is_disabled("Undo")
    page.tab.pointer_up()
    expect page.tab.is_enabled("Undo")
  }
}

fn dot(page: Visit, number: Int) {
  (x, y) = (F32(60 + number / 4 * 4) + 0.5, F32(38 + number % 4 * 4) + 0.5)
  page.drag(x, y, x, y)
}

test "20 of 22 dots can be taken back, and the button keeps the focus once it's dimmed" {
  set_time_limit(16m)
  page = quiet_page(:nothing_to_undo, on: small_window)
  page.tab.click("Fine brush")
  for number in 0..2 { dot(page, number) }
  two = paint_on(page)
  for number in 2..22 { dot(page, number) }
  for _ in 0..20 { page.tab.press_in("Undo", "enter") }
  expect page.tab.is_disabled("Undo") and page.tab.is_focused("Undo")
  expect paint_on(page) == two and two.size == 10

  dot(page, 10)
  page.tab.click("Undo")
  expect paint_on(page) == two and page.tab.is_disabled("Undo")
}

test "undoing a rinse leaves what the apprentice has painted since, and he stands back" {
  set_time_limit(16m)
  page = quiet_page(:nothing_to_undo, on: small_window)
  page.tab.click("Broad brush")
  for x in [75, 82, 89, 96] { page.drag(F32(x), -8, F32(x), 104) }
  for control in ["Rinse the whole warp", "Apprentice"] { page.tab.click(control) }
  page.weave(20)

  // He's sent away for a moment, so that his brush hides nothing.
  page.tab.click("Apprentice")
  his = paint_on(page, first: 48, last: 82, is_wide: true)
  expect his.any((at, dye) => 50 <= at.0 <= 80 and dye != :madder)
  for control in ["Apprentice", "Undo"] { page.tab.click(control) }
  var both = copy his
  for ahead in 50..=80 {
    for thread in 1..=96 { _ = both.get_or_insert((ahead, thread), :madder) }
  }

  expect paint_on(page, first: 48, last: 82, is_wide: true) == both
  page.weave(40)
  expect paint_on(page, first: 51, last: 80, is_wide: true).is_empty()
}

// ## When her latest stroke has nothing left to take back

test "a late Undo says why it changed nothing, and only the next takes off her line" {
  set_time_limit(16m)
  page = quiet_page(:nothing_to_undo, on: small_window)
  page.paint_line()
  page.tab.click("Woad")
  page.drag(5.5, 45.5, 5.5, 45.5)
  page.weave(12)
  page.tab.click("Undo")
  expect paint_on(page, first: 47, last: 70) == line_crossings(49, 68)
  expect page.caption() == too_late and page.tab.is_enabled("Undo")

  page.tab.click("Undo")
  expect paint_on(page, first: 47, last: 70).is_empty()
  expect page.caption().starts_with("Paint on the bare") and page.tab.is_disabled("Undo")
}

test "the caption explains each late Undo for ten seconds, or until she presses on the loom" {
  set_time_limit(16m)
  page = quiet_page(:nothing_to_undo, on: small_window)
  page.paint_line()
  for y in [10, 20, 30] { page.drag(5.5, F32(y), 5.5, F32(y)) }
  page.weave(12)
  for _ in 0..2 {
    page.tab.press("ctrl+z")
    wait(9s)
    expect page.caption() == too_late
  }

  wait(1500ms)
  expect page.caption() != too_late
  page.tab.press("ctrl+z")
  expect page.caption() == too_late and page.tab.is_enabled("Undo")
  page.drag(-40, 30, -40, 30)
  expect page.caption() != too_late
}

test "Undo spares her line, and says why, if a sampler has taken the rows that she washed" {
  set_time_limit(16m)
  page = quiet_page(:paused)
  page.trace_stripe(20)
  page.paint_line()
  page.tab.click("Wash paint off")
  page.drag(80, 41, 72, 41)
  page.vary("Floats")
  page.tab.click("Undo")
  expect paint_on(page, last: 70) == line_crossings(61, 70)
  expect page.caption()
    == "Nothing was undone, because a sampler has the rows of your last stroke or rinse."

  page.tab.click("Stop")
  expect paint_on(page) == line_crossings(61, 70)
}

test "Undo doesn't count a stroke that's all on a sampler's rows, and takes off the one before" {
  set_time_limit(16m)
  page = quiet_page(:nothing_to_undo)
  page.trace_stripe(20)
  page.paint_line()
  page.vary("Floats")
  page.tab.click("Woad")
  page.drag(90.5, 44.5, 100.5, 44.5)
  expect paint_on(page, last: 80) == line_crossings(61, 80)

  page.tab.click("Undo")
  expect paint_on(page, last: 80).is_empty()
  expect page.caption().starts_with("A sampler is under way.")
  expect page.tab.is_disabled("Undo") and page.tab.is_visible("Stop")
}

// ## On a phone

test "Undo works by touch on a phone, and takes no room from the loom" {
  set_time_limit(16m)
  page = quiet_page(:nothing_to_undo, on: touch_phone)
  expect (page.width, page.height.round()) == (390.0, 502.0)
  expect not page.tab.bounding_box("Undo").overlaps(page.tab.bounding_box(css("#loom")))
  expect not page.tab.overflows_horizontally(css("html"))

  page.tab.tap("Fine brush")
  for y in 41..48 by 2 { page.swipe(80, 62, F32(y)) }
  page.tab.tap("Woad")
  for k, (x, y) in slip_track {
    (left, top) = page.pixel(x, y)
    if k == 0 { page.tab.finger_down(css("#loom"), left, top) }
    page.tab.finger_move(css("#loom"), left, top)
  }

  page.tab.finger_up()
  figures = page.figures()
  expect paint_on(page, first: 64, last: 64).get((64, 44)) == :woad
  page.tab.tap("Undo")
  expect paint_on(page) == stripe_crossings() and page.figures() == figures
}
