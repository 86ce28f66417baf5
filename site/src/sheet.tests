import test_tabs { css, wait }
import ./looking { Visit }
import ./weaving { hex_at, paint_stripe, paused, ready, trace_rows, vary, weave }

with test_tabs

// The paint shown, the bare raised or the lifts of every sample.
fn column(page: Visit, number: Int) -> List<Text> {
  page.tab.texts(css(".comparison dl > :nth-child({number}) dd"))
}

// Weaves at least this many rows, in fewer frames than `weave` takes.
fn hurry(page: Visit, rows: Int) {
  page.tab.click("Brisk")
  wait(500ms * rows.ceil_div(7))
  page.tab.click("Pause")
}

test "the sheet has just the finished samples, each as it was woven in its own weft" {
  set_time_limit(16m)
  page = paused()
  ready(page)
  vary(page, "Threadings")
  weave(page, 45)
  page.tab.click("Claret")
  weave(page, 25)
  page.tab.type("Longest float", "5")
  weave(page, 30)

  // The sheet keeps the sampler's own tracing.
  trace_rows(page, -52, -50)
  page.tab.click("Sheet")
  expect page.tab.is_visible("2 of 7 samples finished")
  expect page.tab.texts(css(".comparison h3"))
    == ["1. Mirror, 4 shafts, floats to 3", "2. Rosepath, 4 shafts, floats to 3"]
  expect [39, 40].map(thread => hex_at(page, "The sampler's tracing", 19, thread))
    == [0xf3e6c8, 0xee4428]

  // Only plain weave fits, so of each two threads one is raised. The weft changed after 13 rows.
  for row in 0..28 {
    weft = if row < 13 { 0x233a85 } else { 0x741730 }
    for thread in [0, 38, 40, 46, 48, 94] {
      own = if 4 <= row < 24 and 40 <= thread < 48 { 0xee4428 } else { 0xf3e6c8 }
      pair = [thread, thread + 1].map(one => hex_at(page, "Sample 2", row, one))
      expect pair == [own, weft] or pair == [weft, own]
    }
  }

  page.tab.click("Close")
  vary(page, "Shafts")
  for control in ["Stop", "Sheet"] { page.tab.click(control) }
  expect page.tab.is_visible("0 of 3 samples finished") and column(page, 3).is_empty()
}

test "Use this brings back a threading that she drew" {
  set_time_limit(16m)
  page = paused()
  paint_stripe(page, 1, 2)
  weave(page, 5)
  trace_rows(page, -4, -1)
  page.drag(33, 40, 33, 56)
  vary(page, "Threadings")
  hurry(page, 90)
  for control in ["Point", "4 shafts"] { page.tab.click(control) }
  page.tab.type("Longest float", "2")

  page.tab.click("Sheet")
  titles = page.tab.texts(css(".comparison h3"))
  expect titles.size == 8 and titles[0] == "1. By hand, 8 shafts, floats to 7"
  page.tab.click("Use this, from sample 1")
  expect page.tab.is_visible("Threading: By hand") and page.tab.is_visible("Longest float: 7")

  // Her panel after the sampler just goes on, so no thread of hers can have moved.
  weave(page, 20)
  expect page.tab.texts(css(".tag")).last() == "15. By hand, 8 shafts, floats to 7"
}

test "2,000 rows later the sheet is the same, and Look brings a sample into view" {
  set_time_limit(16m)
  page = paused()
  page.tab.click("Broad brush")
  for x in [5, 12] { page.drag(F32(x), -8, F32(x), 104) }
  weave(page, 20)
  trace_rows(page, -17, -8)
  page.tab.type("Longest float", "3")
  vary(page, "Shafts")
  hurry(page, 60)
  page.tab.click("Sheet")
  expect page.tab.bounding_box(css(".comparison figure canvas")).width == 20.0
  expect column(page, 1)[..2] == ["50%", "50%"]
  expect column(page, 2) == ["–", "–", "–"] and column(page, 3) == ["2", "2", "16"]
  before = page.tab.texts(css(".comparison li"))

  page.tab.click("Close")
  hurry(page, 2000)
  for control in ["Brisk", "Sheet"] { page.tab.click(control) }
  expect page.tab.texts(css(".comparison li")) == before
  page.tab.click("Look at sample 1")
  wait(3s)
  tag = page.tab.bounding_box(css(".tag", text: "1 of 3: Mirror, 4 shafts, floats to 3"))
  expect tag.x < page.width / 2 < tag.x + tag.width
}
