// Tests that she can see and press the controls, whatever the size of her window.
import random
import test_tabs { BoundingBox, css, wait }
import ./page_helpers { Screen, Visit, quiet_page }

with test_tabs

fn window_of(width: Int, height: Int) -> BoundingBox {
  BoundingBox { x: 0.0, y: 0.0, width: F64(width), height: F64(height) }
}

// A browser scrolls by whole pixels, so these leave half of one to spare.
fn lies_between_top_and_bottom(box: BoundingBox, frame: BoundingBox) -> Bool {
  frame.y - 0.5 <= box.y and box.y + box.height <= frame.y + frame.height + 0.5
}

fn are_apart(boxes: [BoundingBox]) -> Bool {
  for k, box in boxes {
    if boxes[..k].any(other => other.overlaps(box)) { return false }
  }

  true
}

test "on a phone that's on its side, the loom and the whole height of the toolbar show together" {
  set_time_limit(16m)
  page = Visit(on: Screen { width: 712, height: 327, has_touch: true })
  for (width, height) in [(712, 327), (667, 331), (683, 325), (568, 320), (802, 293)] {
    page.tab.resize(width, height)
    (loom, toolbar) = (page.tab.bounding_box(css("#loom")), page.tab.bounding_box(css(".toolbar")))
    controls = page.tab.bounding_boxes(css(".toolbar :is(button, input)"))
    expect controls.size == 32 and controls.all(box => lies_between_top_and_bottom(box, toolbar))
    expect [loom, toolbar].all(box => lies_between_top_and_bottom(box, window_of(width, height)))
    expect loom.height > 140

    for control in ["Woad", "Point", "Pause"] {
      expect page.tab.attribute(control, "aria-pressed") == "false"

      // It may scroll to where the last one was, and a tap straight away would be a double tap.
      wait(750ms)
      page.tab.tap(control)
      expect page.tab.attribute(control, "aria-pressed") == "true"
    }

    expect page.tab.bounding_box(css("#loom")) == loom
    for control in ["Steady", "Mirror", "Madder"] { page.tab.press_in(control, "enter") }
  }
}

// A sampler of this many rows is under way, and she's looking back along the cloth.
fn with_every_button(rows: Int) -> Visit {
  page = quiet_page(:paused)
  page.trace_stripe(rows)
  page.vary("Floats")
  page.tab.press("b")
  page
}

fn resize(page: Visit, size: (Int, Int)) {
  page.tab.resize(size.0, size.1)

  // The loom only turns upright at a frame.
  wait(250ms)
}

test "on a phone, Stop and Back to the loom are both in sight, and one tap ends the sampler" {
  set_time_limit(16m)
  page = with_every_button(each(20, 80))
  for size in [(360, 640), (390, 664), (320, 568), (568, 320)] {
    resize(page, size)
    boxes = ["Trace", "Sampler", "Sheet", "Stop", "Back to the loom"].map(
      name => page.tab.bounding_box(name)
    )
    for box in boxes {
      expect lies_between_top_and_bottom(box, window_of(size.0, size.1))
      expect 0 <= box.x and box.x + box.width <= F64(size.0)
    }

    expect are_apart(boxes)
    page.tab.tap("Stop")
    expect not page.tab.is_visible("Stop") and page.tab.is_visible("Back to the loom")
    for control in ["Sampler", "Floats"] { page.tab.press_in(control, "enter") }

    // Stop may be in the same place in the next window, where a quick tap would be a double tap.
    wait(500ms)
  }
}

// ## In any window from 320 by 256 up

// These are the extremes, both sides of the style sheet's main steps, and some drawn at random.
fn window_sizes() -> List<(Int, Int)> {
  var sizes: List<(Int, Int)> = [(320, 1200), (2000, 256)], rng = random.new(1)
  for width in [320, 720, 721] {
    for height in [256, 520, 521] { sizes.push((width, height)) }
  }

  for _ in 0..7 { sizes.push((320 + rng.below(800), 256 + rng.below(600))) }
  sizes
}

// Whether each of the `things` can be brought whole into `frame`, or into the window if that's
// none. If there's a place to `scroll`, she turns the wheel over it as far as it goes each way.
fn can_see_whole(
  page: Visit,
  size: (Int, Int),
  things: Str,
  frame: Str? = none,
  scroll: Str? = none,
) -> Bool {
  for way in [1.0, -1.0] {
    if scroll is some(place) {
      page.tab.scroll_by(css(place), way * 9000, 0.0)
      page.tab.scroll_by(css(place), 0.0, way * 9000)
    }

    room = frame.map(name => page.tab.bounding_box(css(name))) else window_of(size.0, size.1)
    for box in page.tab.bounding_boxes(css(things)) {
      (left, top) = (box.x - room.x, box.y - room.y)
      (extra_width, extra_height) = (box.width - room.width, box.height - room.height)
      cut_off = if way > 0 { max(left + extra_width, top + extra_height) } else { -min(left, top) }
      if max(cut_off, max(extra_width, extra_height)) > 1 { return false }
    }
  }

  true
}

test "she can bring each of the page's controls whole into sight, and none covers another" {
  set_time_limit(16m)
  page = with_every_button(80)
  for size in window_sizes() {
    resize(page, size)
    expect are_apart(page.tab.bounding_boxes(css("button, input")))

    bar = ".toolbar"
    expect can_see_whole(page, size, "{bar} :is(button, input)", frame: bar, scroll: bar)
    expect can_see_whole(page, size, ".stage button", frame: ".stage")
    expect can_see_whole(page, size, ".heading button, .stage, {bar}", scroll: bar)
  }
}

test "she can bring each button of the sheet, the popover and the help whole into sight" {
  set_time_limit(16m)
  page = with_every_button(80)
  page.hurry(180)
  page.tab.click("Stop")
  for size in window_sizes() {
    resize(page, size)
    for (opener, box) in [
      ("Sheet", "dialog ol"),
      ("Sampler", ".planner > *"),
      ("How it works", ".help"),
    ] {
      page.tab.press_in(opener, "enter")
      expect are_apart(page.tab.bounding_boxes(css("{box} button")))
      expect can_see_whole(page, size, "{box}, dialog header button")
      expect can_see_whole(page, size, "{box} button", frame: box, scroll: box)
      page.tab.press("escape")
    }
  }
}

// A test's browser has no scroll bars. On a desktop the sheet and its list may each have one, which
// takes 15 px.
test "the sheet of a long motif leaves room for its buttons beside the scroll bars" {
  set_time_limit(16m)
  page = with_every_button(80)
  page.hurry(92)
  page.tab.click("Sheet")
  for size in window_sizes() {
    resize(page, size)
    list = page.tab.bounding_box(css("dialog ol"))
    expect page.tab.bounding_boxes(css("dialog ol button"))
      .all(box => box.width <= list.width - 2 * 15)
  }
}
