// Tests of tracing and of samplers, as the weaver meets them on the page.
import test_tabs { css, wait }
import ./canvas_helpers { is_dark, miniature_hex }
import ./page_helpers { Screen, Visit, quiet_page }

with test_tabs

test "Trace makes one drag mark rows, and the caption says for a while why it took none" {
  set_time_limit(16m)
  page = quiet_page(:running)
  wait(10s)
  for control in ["Pause", "Trace"] { page.tab.click(control) }
  expect page.caption().starts_with("Drag along the cloth")

  page.point_at(-29.5, 30)
  page.tab.pointer_down()
  page.point_at(-10.5, 30)
  page.look()
  expect page.caption() == "You've marked 20 rows. Let go to trace the paint."

  // The paper reaches past the cloth, over the dark floor.
  expect not is_dark(page.color(-20, -2.5)) and is_dark(page.color(-33, -2.5))

  page.tab.pointer_up()
  page.point_at(-12.5, 40)
  expect page.caption() == "Nothing was traced, because those rows have no paint."
  expect not page.tab.is_visible("Back to the loom")
  wait(11s)
  expect page.caption().starts_with("Thread ")

  page.drag(-29.5, 30, -10.5, 30)
  expect page.tab.is_visible("Back to the loom")
}

test "she sees the stripe that she traced across a hem, and it outlasts two refusals" {
  set_time_limit(16m)
  page = quiet_page(:paused)
  page.paint_stripe(21, 40)
  page.weave(30)
  page.tab.click("Point")
  page.weave(20)
  for (from, to) in [(-34, -5), (-5, -34)] {
    page.trace_rows(from, to)
    expect page.caption().starts_with("You've traced 20 rows and 160 painted crossings.")
  }

  page.trace_rows(-9, -2)
  expect page.caption() == "Nothing was traced, because those rows have no paint."
  page.paint_stripe(1, 81)
  page.weave(86)
  page.trace_rows(-90, -2)
  expect page.caption()
    == "Nothing was traced, because that paint runs for 81 rows, and 80 is the most."

  page.tab.click("Sampler")
  expect page.tab.is_visible("20 rows and 160 painted crossings")
  for row in [0, 10, 19] {
    expect [39, 40, 47, 48].map(thread => miniature_hex(page, "Your tracing", row, thread))
      == [0xf3e6c8, 0xee4428, 0xee4428, 0xf3e6c8]
  }

  page.tab.press("escape")
  page.trace_rows(-84, -2)
  page.tab.click("Sampler")
  expect page.tab.is_visible("80 rows and 640 painted crossings")
  expect miniature_hex(page, "Your tracing", 79, 40) == 0xee4428
}

fn last_tags(page: Visit, count: Int) -> List<Text> {
  tags = page.tab.texts(css(".tag"))
  tags[tags.size - count..]
}

test "each sample is tagged, the controls show her own choices, and a choice cuts it short" {
  set_time_limit(16m)
  page = quiet_page(:paused)
  page.trace_stripe_for_four_shafts()
  page.vary("Threadings")
  page.weave(70)
  expect last_tags(page, 5) == [
    "6. Mirror, 4 shafts, floats to 3",
    "1 of 7: Mirror, 4 shafts, floats to 3",
    "2 of 7: Rosepath, 4 shafts, floats to 3",
    "3 of 7: Point, 4 shafts, floats to 3",
    "Sampler",
  ]
  expect page.tab.is_visible("Threading: Mirror") and page.tab.is_visible("Stop")
  expect page.caption().starts_with("A sampler is under way.")

  page.tab.type("Longest float", "5")
  page.weave(10)
  tags: List<Text> = [
    "3 of 7, cut short: Point, 4 shafts, floats to 3",
    "10. Mirror, 4 shafts, floats to 5",
  ]
  expect last_tags(page, 2) == tags and not page.tab.is_visible("Stop")

  page.vary("Threadings")
  page.weave(3)
  page.tab.click("Stop")
  page.weave(20)
  expect last_tags(page, 2) == tags

  // This one is stopped before its first sample has a row.
  page.vary("Floats")
  page.weave(4)
  page.tab.click("Stop")
  page.weave(10)
  expect last_tags(page, 2)
    == ["1 of 8, cut short: limit 2, Mirror, 4 shafts", "12. Mirror, 4 shafts, floats to 5"]
}

test "a press on the floor by the shafts lets a sampler go on, and one that moves a thread doesn't" {
  set_time_limit(16m)
  page = quiet_page(:paused)
  page.trace_stripe(20)
  page.vary("Floats")
  page.weave(20)
  page.drag(21.2, -13, 21.2, -13)
  page.drag(16, 105, 34.2, 105)
  expect page.tab.is_visible("Stop") and page.tab.is_visible("Threading: Mirror")

  page.hurry(208)
  page.tab.click("Sheet")
  expect page.tab.is_visible("8 of 8 samples finished")

  page.tab.click("Close")
  page.vary("Floats")
  page.drag(34.2, 48.5, 34.2, 48.5)
  expect not page.tab.is_visible("Stop") and page.tab.is_visible("Threading: By hand")

  page.tab.click("Mirror")
  page.vary("Floats")
  expect page.tab.is_visible("Stop")
  page.tab.click("Mirror")
  expect not page.tab.is_visible("Stop")
}

test "starting a sampler takes the loom from the apprentice" {
  set_time_limit(16m)
  page = Visit()
  page.tab.click("Pause")
  page.trace_rows(-20, -18)
  page.vary("Shafts")
  for control in ["Stop", "Brisk"] { page.tab.click(control) }
  wait(15s)
  expect page.tab.is_visible("Threading: Mirror")
}

test "neither her brushes, the apprentice, the weft nor a new tracing changes a sampler" {
  set_time_limit(16m)
  page = quiet_page(:paused)
  page.paint_stripe(1, 80)
  page.weave(85)
  page.trace_rows(-84, -2)
  page.tab.click("Straight")
  page.vary("Floats")
  before = page.figures()[0]
  for control in ["Apprentice", "Broad brush", "Spruce"] { page.tab.click(control) }
  for round in 0..4 {
    page.tab.click(if round % 2 == 0 { "Woad" } else { "Wash paint off" })
    page.drag(115, 44, 1, 44)
    page.hurry(175)
    page.trace_rows(-3, -1)
  }

  page.weave(7)
  expect page.tab.is_visible("Stop")
  page.weave(1)
  expect page.figures()[0] == before + 3540 and not page.tab.is_visible("Stop")

  page.trace_rows(-87, -1)
  expect page.caption().starts_with("You've traced 80 rows and 640 painted crossings.")
  page.tab.click("Sheet")
  expect page.tab.texts(css(".comparison dl > :last-child dd"))
    == ["46", "134", "190", "222", "238", "254", "254", "254"]
  for number in 1..=8 {
    colors = List.filled_by(11, k => miniature_hex(page, "Sample {number}", 4 + k * 7, 40 + k % 8))
    expect colors.all(hex => hex is 0xee4428 | 0x0e5250) and colors.has(0xee4428)
  }
}

test "on a phone that's on its side, she can see what to vary without scrolling" {
  set_time_limit(16m)
  page = Visit(on: Screen { width: 800, height: 390 })
  page.trace_rows(-48, -8)
  page.tab.click("Sampler")
  button = page.tab.bounding_box("Floats")
  expect button.y + button.height < 390
}
