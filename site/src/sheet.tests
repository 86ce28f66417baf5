import test_tabs { css, role, wait }
import ./canvas_helpers { miniature_hex }
import ./page_helpers { Visit, quiet_page, touch_phone }

with test_tabs

// The paint shown, the bare raised or the lifts of every sample.
fn column(page: Visit, number: Int) -> List<Text> {
  page.tab.texts(css(".comparison dl > :nth-child({number}) dd"))
}

test "the sheet has just the finished samples, each as it was woven in its own weft" {
  set_time_limit(16m)
  page = quiet_page(:paused)
  page.trace_stripe_for_four_shafts()
  page.vary("Threadings")
  page.weave(45)
  page.tab.click("Claret")
  page.weave(25)
  page.tab.type("Longest float", "5")
  page.weave(30)

  // The sheet keeps the sampler's own tracing.
  page.trace_rows(-52, -50)
  page.tab.click("Sheet")
  expect page.tab.is_visible("2 of 7 samples finished")
  expect page.tab.texts(css(".comparison h3"))
    == ["1. Mirror, 4 shafts, floats to 3", "2. Rosepath, 4 shafts, floats to 3"]
  expect [39, 40].map(thread => miniature_hex(page, "The sampler's tracing", 19, thread))
    == [0xf3e6c8, 0xee4428]

  // Only plain weave fits, so of each two threads one is raised. The weft changed after 13 rows.
  for row in 0..28 {
    weft: u32 = if row < 13 { 0x233a85 } else { 0x741730 }
    for thread in [0, 38, 40, 46, 48, 94] {
      own: u32 = if 4 <= row < 24 and 40 <= thread < 48 { 0xee4428 } else { 0xf3e6c8 }
      pair = [thread, thread + 1].map(one => miniature_hex(page, "Sample 2", row, one))
      expect pair == [own, weft] or pair == [weft, own]
    }
  }

  page.tab.click("Close")
  page.vary("Shafts")
  for control in ["Stop", "Sheet"] { page.tab.click(control) }
  expect page.tab.is_visible("0 of 3 samples finished") and column(page, 3).is_empty()
}

test "the popover offers no second sampler, and the sheet waits for the first sample's hem" {
  set_time_limit(16m)
  page = quiet_page(:nothing_to_undo)
  page.trace_stripe(20)
  page.vary("Floats")
  page.tab.click("Sampler")
  expect page.tab.count(css(".planner button")) == 0
  expect page.tab.is_visible(
    "A sampler is under way. Let it end or stop it, and you can weave another."
  )
  page.tab.press("escape")

  for (rows, finished) in [(0, 0), (31, 0), (1, 1)] {
    page.weave(rows)
    page.tab.click("Sheet")
    expect page.tab.is_visible("{finished} of 8 samples finished")
    expect page.tab.is_visible("A sample is shown here once its hem has been woven.")
      == (finished == 0)
    page.tab.press("escape")
  }
}

test "Use this brings back a threading that she drew" {
  set_time_limit(16m)
  page = quiet_page(:paused)
  page.paint_stripe(1, 2)
  page.weave(5)
  page.trace_rows(-4, -1)
  page.drag(33, 40, 33, 56)
  page.vary("Threadings")
  page.hurry(90)
  for control in ["Point", "4 shafts"] { page.tab.click(control) }
  page.tab.type("Longest float", "2")

  page.tab.click("Sheet")
  titles = page.tab.texts(css(".comparison h3"))
  expect titles.size == 8 and titles[0] == "1. By hand, 8 shafts, floats to 7"
  page.tab.click("Use this, from sample 1")
  expect page.tab.is_visible("Threading: By hand") and page.tab.is_visible("Longest float: 7")

  // Her panel after the sampler just goes on, so no thread of hers can have moved.
  page.weave(20)
  expect page.tab.texts(css(".tag")).last() == "15. By hand, 8 shafts, floats to 7"
}

test "2,000 rows later the sheet is the same, and Look brings a sample into view" {
  set_time_limit(16m)
  page = quiet_page(:paused)
  page.tab.click("Broad brush")
  for x in [5, 12] { page.drag(F32(x), -8, F32(x), 104) }
  page.weave(20)
  page.trace_rows(-17, -8)
  page.tab.type("Longest float", "3")
  page.vary("Shafts")
  page.hurry(60)
  page.tab.click("Sheet")
  expect page.tab.bounding_box(css(".comparison figure canvas")).width == 20.0
  expect column(page, 1)[..2] == ["50%", "50%"]
  expect column(page, 2) == ["–", "–", "–"] and column(page, 3) == ["2", "2", "16"]
  before = page.tab.texts(css(".comparison li"))

  page.tab.click("Close")
  page.hurry(2000)
  for control in ["Brisk", "Sheet"] { page.tab.click(control) }
  expect page.tab.texts(css(".comparison li")) == before
  page.tab.click("Look at sample 1")
  wait(3s)
  tag = page.tab.bounding_box(css(".tag", text: "1 of 3: 4 shafts, Mirror, floats to 3"))
  expect tag.x < page.width / 2 < tag.x + tag.width
}

// ## The same sampler by the keys alone, and by touch on a phone

fn expect_sheet_of_threadings(page: Visit) {
  expect column(page, 3) == ["2", "2", "10", "14", "2", "2", "10"]
  for k, card in page.tab.texts(css(".comparison li")) {
    is_plain = k is 0 | 1 | 4 | 5
    expect card.contains("Only plain weave fits") == is_plain
    if is_plain {
      expect column(page, 1)[k] == "50%" and column(page, 2)[k] == "50%"
    }
  }
}

// A sample's title, picture and figures are all on the screen, and so is the tracing.
fn expect_in_view(page: Visit, number: Int, width: F64, height: F64) {
  list = page.tab.bounding_box(css(".comparison ol"))
  expect list.x >= 0 and list.x + list.width <= width and list.y + list.height <= height
  expect page.tab.bounding_box(role(:img, "The sampler's tracing")).y >= 0
  for part in ["h3", "canvas", "dl"] {
    box = page.tab.bounding_box(css(".comparison li:nth-child({number}) {part}"))
    expect list.x <= box.x and box.x + box.width <= list.x + list.width + 1
    expect list.y <= box.y + 1 and box.y + box.height <= list.y + list.height + 1
  }
}

fn tab_to(page: Visit, control: Str, key: Str = "tab") {
  for _ in 0..50 {
    if page.tab.is_focused(control) { return }
    page.tab.press(key)
  }

  panic("the keys never reached {control}")
}

fn weave_by_keys(page: Visit, rows: Int) {
  page.tab.press("p")
  wait(250ms * rows)
  page.tab.press("p")
}

test "she can trace, weave a sampler and read all of its sheet by the keys alone" {
  set_time_limit(16m)
  page = Visit()
  page.tab.press("p")
  for control in ["Apprentice", "Rinse the whole warp", "Fine brush", "Mirror", "4 shafts"] {
    tab_to(page, role(:button, control))
    page.tab.press("enter")
  }

  tab_to(page, "Longest float")
  page.press_all("left left left left")

  // Her hand starts on thread 49, 60 rows ahead. The brush is three threads wide.
  tab_to(page, css("#loom"), key: "shift+tab")
  for moves in ["up up", "up up", "up up up"] {
    page.press_all(moves)
    page.drag_by_keys("shift+right" + " right".repeat(8))
    page.press_all("shift+left shift+left right right")
  }

  weave_by_keys(page, 85)
  page.press_all("tab enter")
  expect page.tab.is_focused(css("#loom")) and page.tab.attribute("Trace", "aria-pressed") == "true"
  page.press_all("shift+left shift+left shift+left shift+left shift+left shift+left left left")
  page.drag_by_keys("shift+left shift+left shift+left")

  tab_to(page, "Sampler")
  page.tab.press("enter")
  expect page.tab.is_visible("20 rows and 160 painted crossings")
  tab_to(page, "Threadings")
  page.tab.press("enter")
  before = page.figures()[0]
  weave_by_keys(page, 199)
  expect page.tab.is_visible("Stop")
  weave_by_keys(page, 1)
  expect page.figures()[0] == before + 1000 and not page.tab.is_visible("Stop")

  page.press_all("tab enter")
  expect_sheet_of_threadings(page)
  for number in 1..=7 {
    tab_to(page, "Look at sample {number}")
    expect_in_view(page, number, 1100.0, 740.0)
  }

  page.press_all("escape r")
  expect page.tab.is_focused(css("#loom")) and page.tab.attribute("Trace", "aria-pressed") == "true"
}

test "she can weave and read a sampler by touch on a phone, and the tray takes no room from the loom" {
  set_time_limit(16m)
  page = Visit(on: touch_phone)
  page.tap_all(["Pause", "Apprentice", "Rinse the whole warp", "Mirror", "4 shafts", "Woad"])
  page.tab.type("Longest float", "3")

  page.tab.tap("Fine brush")
  for y in 41..48 by 2 { page.swipe(60, 42, F32(y)) }
  page.tab.tap("Brisk")
  wait(5s)
  page.tap_all(["Pause", "Trace"])
  page.swipe(-35, -3, 30)
  page.tab.tap("Sampler")
  expect page.tab.is_visible("20 rows and 160 painted crossings")
  page.tab.tap("Threadings")

  (loom, tray) = (page.tab.bounding_box(css("#loom")), page.tab.bounding_box(css(".tray")))
  expect loom.height > 500 and tray.x + tray.width <= page.pixel(60, 0).0

  page.tab.tap("Brisk")
  wait(15s)
  page.tab.tap("Sheet")
  expect_sheet_of_threadings(page)
  list = css(".comparison ol")
  for number in 1..=7 {
    card = page.tab.bounding_box(css(".comparison li:nth-child({number})"))
    page.tab.scroll_by(list, 0.0, card.y - page.tab.bounding_box(list).y)
    expect_in_view(page, number, 390.0, 800.0)
  }

  // The picture is upright, as the loom is, and shows woad on one of two threads.
  pair = [81.0, 83.0].map(x => page.tab.color_at(role(:img, "Sample 7"), x, 29.0))
  expect page.tab.bounding_box(role(:img, "Sample 7")).height == 56.0 and pair.any(c => c.b == 255)
  expect not page.tab.overflows_horizontally(list)
}
