// Tests of what can be read on a sample's tag.
import test_tabs { css, wait }
import ./page_helpers { Visit, phone, quiet_page }

with test_tabs

// Some tag starts with these words, and none of them is cut off by its edge or the canvas's.
fn expect_to_read(page: Visit, words: Str) {
  lead = page.tab.bounding_box(css(".tag .lead", text: words))
  tag = page.tab.bounding_boxes(css(".tag.sample"))[
    page.tab.texts(css(".tag.sample")).find_where(text => text.starts_with(words))
      else panic("no tag starts so")
  ]
  for box in [tag, page.tab.bounding_box(css("#loom"))] {
    expect box.x <= lead.x + 1 and lead.x + lead.width <= box.x + box.width + 1
    expect box.y <= lead.y + 1 and lead.y + lead.height <= box.y + box.height + 1
  }
}

test "on a phone, a sample's tag starts with its number and its limit" {
  set_time_limit(16m)
  page = quiet_page(:paused, on: phone)
  for rows in [20, 19, 10] {
    page.trace_stripe(rows)
    page.vary("Floats")
    page.weave(4 + 3 * (rows + 8))
    expect_to_read(page, "1 of 8: limit 2,")
    expect_to_read(page, "2 of 8: limit 3,")

    page.tab.click("Stop")
    page.weave(4)
    expect_to_read(page, "4 of 8, cut short: limit 5,")
  }
}

test "each tag goes by its own sampler, and has the usual order once there's room" {
  set_time_limit(16m)
  page = quiet_page(:paused, on: phone)
  page.trace_stripe(19)
  page.vary("Shafts")
  page.weave(31)
  page.tab.click("Stop")
  page.vary("Floats")
  page.weave(40)
  expect_to_read(page, "1 of 3: 4 shafts,")
  expect_to_read(page, "1 of 8: limit 2,")

  page.tab.resize(1600, 900)
  wait(500ms)
  tags = page.tab.texts(css(".tag"))
  expect tags.has("1 of 3: Mirror, 4 shafts, floats to 7")
  expect tags.has("1 of 8: Mirror, 8 shafts, floats to 2")
}
