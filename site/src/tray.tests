// Tests of tracing and of samplers, as the weaver meets them on the page.
import test_tabs { css, wait }
import ./looking { Visit, is_dark }
import ./weaving {
  hex_at, hurry, paint_stripe, paused, ready, trace_rows, trace_stripe, vary, weave,
}

with test_tabs

fn caption(page: Visit) -> Text { page.tab.texts(css(".caption"))[0] }

test "Trace makes one drag mark rows, and the caption says for a while why it took none" {
  set_time_limit(16m)
  page = Visit.alone()
  wait(10s)
  for control in ["Pause", "Trace"] { page.tab.click(control) }
  expect caption(page).starts_with("Drag along the cloth")

  page.point_at(-29.5, 30)
  page.tab.pointer_down()
  page.point_at(-10.5, 30)
  page.look()
  expect caption(page) == "You've marked 20 rows. Let go to trace the paint."

  // The paper reaches past the cloth, over the dark floor.
  expect not is_dark(page.color(-20, -2.5)) and is_dark(page.color(-33, -2.5))

  page.tab.pointer_up()
  page.point_at(-12.5, 40)
  expect caption(page) == "Nothing was traced, because those rows have no paint."
  expect not page.tab.is_visible("Back to the loom")
  wait(11s)
  expect caption(page).starts_with("Thread ")

  page.drag(-29.5, 30, -10.5, 30)
  expect page.tab.is_visible("Back to the loom")
}

test "she sees the stripe that she traced across a hem, and it outlasts two refusals" {
  set_time_limit(16m)
  page = paused()
  paint_stripe(page, 21, 40)
  weave(page, 30)
  page.tab.click("Point")
  weave(page, 20)
  for (from, to) in [(-34, -5), (-5, -34)] {
    trace_rows(page, from, to)
    expect caption(page).starts_with("You've traced 20 rows and 160 painted crossings.")
  }

  trace_rows(page, -9, -2)
  expect caption(page) == "Nothing was traced, because those rows have no paint."
  paint_stripe(page, 1, 81)
  weave(page, 86)
  trace_rows(page, -90, -2)
  expect caption(page)
    == "Nothing was traced, because that paint runs for 81 rows, and 80 is the most."

  page.tab.click("Sampler")
  expect page.tab.is_visible("20 rows and 160 painted crossings")
  for row in [0, 10, 19] {
    expect [39, 40, 47, 48].map(thread => hex_at(page, "Your tracing", row, thread))
      == [0xf3e6c8, 0xee4428, 0xee4428, 0xf3e6c8]
  }

  page.tab.press("escape")
  trace_rows(page, -84, -2)
  page.tab.click("Sampler")
  expect page.tab.is_visible("80 rows and 640 painted crossings")
  expect hex_at(page, "Your tracing", 79, 40) == 0xee4428
}

fn last_tags(page: Visit, count: Int) -> List<Text> {
  tags = page.tab.texts(css(".tag"))
  tags[tags.size - count..]
}

test "each sample is tagged, the controls show her own choices, and a choice cuts it short" {
  set_time_limit(16m)
  page = paused()
  ready(page)
  vary(page, "Threadings")
  weave(page, 70)
  expect last_tags(page, 5) == [
    "6. Mirror, 4 shafts, floats to 3",
    "1 of 7: Mirror, 4 shafts, floats to 3",
    "2 of 7: Rosepath, 4 shafts, floats to 3",
    "3 of 7: Point, 4 shafts, floats to 3",
    "Sampler",
  ]
  expect page.tab.is_visible("Threading: Mirror") and page.tab.is_visible("Stop")
  expect caption(page).starts_with("A sampler is under way.")

  page.tab.type("Longest float", "5")
  weave(page, 10)
  tags: List<Text> = [
    "3 of 7, cut short: Point, 4 shafts, floats to 3",
    "10. Mirror, 4 shafts, floats to 5",
  ]
  expect last_tags(page, 2) == tags and not page.tab.is_visible("Stop")

  vary(page, "Threadings")
  weave(page, 3)
  page.tab.click("Stop")
  weave(page, 20)
  expect last_tags(page, 2) == tags

  // This one is stopped before its first sample has a row.
  vary(page, "Floats")
  weave(page, 4)
  page.tab.click("Stop")
  weave(page, 10)
  expect last_tags(page, 2)
    == ["1 of 8, cut short: limit 2, Mirror, 4 shafts", "12. Mirror, 4 shafts, floats to 5"]
}

test "a press on the floor by the shafts lets a sampler go on, and one that moves a thread doesn't" {
  set_time_limit(16m)
  page = paused()
  trace_stripe(page, 20)
  vary(page, "Floats")
  weave(page, 20)
  page.drag(21.2, -13, 21.2, -13)
  page.drag(16, 105, 34.2, 105)
  expect page.tab.is_visible("Stop") and page.tab.is_visible("Threading: Mirror")

  hurry(page, 208)
  page.tab.click("Sheet")
  expect page.tab.is_visible("8 of 8 samples finished")

  page.tab.click("Close")
  vary(page, "Floats")
  page.drag(34.2, 48.5, 34.2, 48.5)
  expect not page.tab.is_visible("Stop") and page.tab.is_visible("Threading: By hand")

  page.tab.click("Mirror")
  vary(page, "Floats")
  expect page.tab.is_visible("Stop")
  page.tab.click("Mirror")
  expect not page.tab.is_visible("Stop")
}

test "starting a sampler takes the loom from the apprentice" {
  set_time_limit(16m)
  page = Visit()
  page.tab.click("Pause")
  trace_rows(page, -20, -18)
  vary(page, "Shafts")
  for control in ["Stop", "Brisk"] { page.tab.click(control) }
  wait(15s)
  expect page.tab.is_visible("Threading: Mirror")
}

test "neither her brushes, the apprentice, the weft nor a new tracing changes a sampler" {
  set_time_limit(16m)
  page = paused()
  paint_stripe(page, 1, 80)
  weave(page, 85)
  trace_rows(page, -84, -2)
  page.tab.click("Straight")
  vary(page, "Floats")
  before = page.figures()[0]
  for control in ["Apprentice", "Broad brush", "Spruce"] { page.tab.click(control) }
  for round in 0..4 {
    page.tab.click(if round % 2 == 0 { "Woad" } else { "Wash paint off" })
    page.drag(115, 44, 1, 44)
    hurry(page, 175)
    trace_rows(page, -3, -1)
  }

  weave(page, 7)
  expect page.tab.is_visible("Stop")
  weave(page, 1)
  expect page.figures()[0] == before + 3540 and not page.tab.is_visible("Stop")

  trace_rows(page, -87, -1)
  expect caption(page).starts_with("You've traced 80 rows and 640 painted crossings.")
  page.tab.click("Sheet")
  expect page.tab.texts(css(".comparison dl > :last-child dd"))
    == ["46", "134", "190", "222", "238", "254", "254", "254"]
  for number in 1..=8 {
    colors = List.filled_by(11, k => hex_at(page, "Sample {number}", 4 + k * 7, 40 + k % 8))
    expect colors.all(hex => hex is 0xee4428 | 0x0e5250) and colors.has(0xee4428)
  }
}

test "on a phone that's on its side, she can see what to vary without scrolling" {
  set_time_limit(16m)
  page = Visit(width: 800, height: 390)
  trace_rows(page, -48, -8)
  page.tab.click("Sampler")
  button = page.tab.bounding_box("Floats")
  expect button.y + button.height < 390
}
