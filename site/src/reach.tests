// Tests that she can see and press the controls, whatever the size of her window.
import test_tabs { BoundingBox, css }
import ./looking { Visit }

with test_tabs

fn window_of(width: Int, height: Int) -> BoundingBox {
  BoundingBox { x: 0.0, y: 0.0, width: F64(width), height: F64(height) }
}

// A browser scrolls by whole pixels, so these leave half of one to spare.
fn lies_between_top_and_bottom(box: BoundingBox, frame: BoundingBox) -> Bool {
  frame.y - 0.5 <= box.y and box.y + box.height <= frame.y + frame.height + 0.5
}

test "on a phone that's on its side, the loom and the whole height of the toolbar show together" {
  set_time_limit(16m)
  page = Visit(width: 712, height: 327, has_touch: true)
  for (width, height) in [(712, 327), (667, 331), (683, 325), (568, 320), (802, 293)] {
    page.tab.resize(width, height)
    (loom, toolbar) = (page.tab.bounding_box(css("#loom")), page.tab.bounding_box(css(".toolbar")))
    controls = page.tab.bounding_boxes(css(".toolbar :is(button, input)"))
    expect controls.size == 32 and controls.all(box => lies_between_top_and_bottom(box, toolbar))
    expect [loom, toolbar].all(box => lies_between_top_and_bottom(box, window_of(width, height)))
    expect loom.height > 140

    for control in ["Woad", "Point", "Pause"] {
      expect page.tab.attribute(control, "aria-pressed") == "false"
      page.tab.tap(control)
      expect page.tab.attribute(control, "aria-pressed") == "true"
    }

    expect page.tab.bounding_box(css("#loom")) == loom
    for control in ["Madder", "Mirror", "Steady"] { page.tab.tap(control) }
  }
}
