// Helpers for the tests that open the page and work its controls.
//
// Each of those tests starts with `set_time_limit(16m)`. With no real GPU the page is drawn in
// software, and several tests do that at once, so one can take minutes where Stet allows 30
// seconds. The limit is only there to end a test that hangs, and leaves room for a much slower
// machine. It can't be named or set by a helper, since Stet needs a literal in the test's own
// block.
import shading { vec2 }
import test_tabs { BrowserTab, TestColor, css, open_blank_tab, wait }
import ./layout { Layout }

// At the steady tempo, this is also the time of one pass.
const frame = 250ms

// ## Opening the page

pub data Screen { width: Int, height: Int, has_touch: Bool = false }

pub const laptop = Screen { width: 1100, height: 740 }
pub const phone = Screen { width: 390, height: 800 }
pub const touch_phone = Screen { ..phone, has_touch: true }

// The page, with the size of its canvas. Its methods take places in the scene, as first laid out.
pub data Visit { tab: BrowserTab, width: F64, height: F64 }

// The page as she first finds it. Drawing is slow, so it's off except in `look`.
pub fn Visit.new(on: Screen = laptop) -> Visit {
  tab = open_blank_tab()
  if on.has_touch { tab.add_touch_screen() }
  tab.add_gpu()
  tab.resize(on.width, on.height)
  tab.set_frame_rate(4)
  tab.visit("/")
  tab.set_gpu_drawing(false)
  wait(frame * 2)
  box = tab.bounding_box(css("#loom"))
  Visit { tab, width: box.width, height: box.height }
}

// The first two rinse the apprentice's paint off, which Undo could bring back. The last weaves it
// off instead, and then pauses.
pub type Start = running | paused | nothing_to_undo

// The page with the apprentice sent away, and the warp bare. She has Mirror on 8 shafts, and a
// limit of 7.
pub fn quiet_page(start: Start, on: Screen = laptop) -> Visit {
  page = Visit(on: on)
  page.tab.click("Apprentice")
  match start {
    :running => page.tab.click("Rinse the whole warp")
    :paused => for control in ["Rinse the whole warp", "Pause"] { page.tab.click(control) }
    :nothing_to_undo => {
      page.hurry(112)
      expect page.tab.is_disabled("Undo")
    }
  }

  page
}

// ## The mouse, a finger and the keys

pub fn Visit.pixel(self, x: F32, y: F32) -> (F64, F64) {
  uv = Layout(F32(@width / @height)).to_canvas(vec2(x, y))
  (F64(uv.x) * @width, F64(uv.y) * @height)
}

pub fn Visit.point_at(self, x: F32, y: F32) {
  (left, top) = @pixel(x, y)
  @tab.point_at(css("#loom"), left, top)
}

pub fn Visit.drag(self, from_x: F32, from_y: F32, to_x: F32, to_y: F32) {
  @point_at(from_x, from_y)
  @tab.pointer_down()
  @point_at(to_x, to_y)
  @tab.pointer_up()
}

pub fn Visit.swipe(self, from_x: F32, to_x: F32, y: F32) {
  (from, to) = (@pixel(from_x, y), @pixel(to_x, y))
  @tab.finger_down(css("#loom"), from.0, from.1)
  @tab.finger_move(css("#loom"), to.0, to.1)
  @tab.finger_up()
}

pub fn Visit.tap_all(self, controls: [Str]) {
  for control in controls { @tab.tap(control) }
}

// The `keys` have spaces between them, as in "shift+up up".
pub fn Visit.press_all(self, keys: Str) {
  for key in keys.split(' ') { @tab.press(key) }
}

pub fn Visit.drag_by_keys(self, keys: Str) {
  @tab.key_down("space")
  @press_all(keys)
  @tab.key_up("space")
}

// ## Painting, weaving and tracing
//
// These need the loom to be paused at the start of a pass, and leave it so. Threads and rows ahead
// are counted from 1, as the weaver counts them.

pub fn Visit.weave(self, rows: Int) {
  @tab.click("Steady")
  wait(frame * rows)
  @tab.click("Pause")
}

// Weaves at least this many rows, in fewer frames than `weave` takes.
pub fn Visit.hurry(self, rows: Int) {
  @tab.click("Brisk")
  wait(500ms * rows.ceil_div(7))
  @tab.click("Pause")
}

// "The line" is one stroke on threads 41 and 42, from the 61st row ahead to the 80th.
pub fn Visit.paint_line(self) {
  for control in ["Madder", "Fine brush"] { @tab.click(control) }
  @drag(80, 41, 62, 41)
}

// "The stripe" is on threads 41 to 48. This paints them two at a time.
pub fn Visit.paint_stripe(self, first: Int, last: Int) {
  @tab.click("Fine brush")
  for y in 41..48 by 2 { @drag(F32(last), F32(y), F32(first + 1), F32(y)) }
}

// Here 0 is the newest row, and -1 the one before it.
pub fn Visit.trace_rows(self, from: Int, to: Int) {
  @tab.click("Trace")
  @drag(F32(from) + 0.5, 30, F32(to) + 0.5, 60)
}

// Paints a stripe of this many rows, weaves it and traces it.
pub fn Visit.trace_stripe(self, rows: Int) {
  @paint_stripe(41, 40 + rows)
  @weave(rows + 44)
  @trace_rows(-rows - 3, -1)
}

// Traces a stripe of 20 rows, and then lets Mirror on 4 shafts with a limit of 3 take over.
pub fn Visit.trace_stripe_for_four_shafts(self) {
  @paint_stripe(21, 40)
  @weave(45)
  @trace_rows(-29, -2)
  for control in ["Mirror", "4 shafts"] { @tab.click(control) }
  @tab.type("Longest float", "3")
  @weave(10)
}

// Starts a sampler of her tracing.
pub fn Visit.vary(self, varied: Str) {
  for control in ["Sampler", varied] { @tab.click(control) }
}

// ## What the page shows. canvas_helpers.tests says what its colors mean.

pub const too_late = "Nothing was undone, because the rows of your last stroke or rinse are woven."

pub fn Visit.caption(self) -> Text {
  [words] = @tab.texts(css(".caption")) else panic("the page has one caption")
  words
}

// The cloth's length, the last pass and what's on the shuttle, in millimeters.
pub fn Visit.figures(self) -> List<Int> {
  @tab.texts(css(".figures dd")).map(text => {
    text.replace(".", "").replace(" m", "").to_int() else panic("{text} isn't a length")
  })
}

// Draws one frame, for `color` to read.
pub fn Visit.look(self) {
  @tab.set_gpu_drawing(true)
  wait(frame)
  @tab.set_gpu_drawing(false)
}

// This asks for the middle of a pixel, since its corner may be rounded into the one before.
pub fn Visit.color(self, x: F32, y: F32) -> TestColor {
  (left, top) = @pixel(x, y)
  @tab.color_at(css("#loom"), left.floor() + 0.5, top.floor() + 0.5)
}

// How many of the five threads around `middle` have such a color at x. Some may be tied down.
pub fn Visit.count(self, x: F32, middle: Int, is_wanted: fn(TestColor) -> Bool) -> Int {
  [-2, -1, 0, 1, 2].count(offset => is_wanted(@color(x, F32(middle + offset) + 0.5)))
}
