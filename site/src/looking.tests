// Helpers for the tests that open the page and look at its picture.
import shading { vec2 }
import test_tabs { BrowserTab, TestColor, css, open_blank_tab, wait }
import ./layout { Layout }

const frame = 250ms

// The page, with the size of its canvas. Its methods take places in the scene, as first laid out.
pub data Visit { tab: BrowserTab, width: F64, height: F64 }

// Drawing is slow without a real GPU, so it's off except in `look`.
pub fn Visit.new(width: Int = 1100, height: Int = 740, has_touch: Bool = false) -> Visit {
  tab = open_blank_tab()
  if has_touch { tab.add_touch_screen() }
  tab.add_gpu()
  tab.resize(width, height)
  tab.set_frame_rate(4)
  tab.visit("/")
  tab.set_gpu_drawing(false)
  wait(frame * 2)
  box = tab.bounding_box(css("#loom"))
  Visit { tab, width: box.width, height: box.height }
}

// The page without the apprentice or his paint.
pub fn Visit.alone() -> Visit {
  page = Visit()
  page.tab.click("Apprentice")
  page.tab.click("Rinse the whole warp")
  page
}

pub fn Visit.look(self) {
  @tab.set_gpu_drawing(true)
  wait(frame)
  @tab.set_gpu_drawing(false)
}

pub fn Visit.pixel(self, x: F32, y: F32) -> (F64, F64) {
  uv = Layout(F32(@width / @height)).to_canvas(vec2(x, y))
  (F64(uv.x) * @width, F64(uv.y) * @height)
}

pub fn Visit.point_at(self, x: F32, y: F32) {
  (left, top) = @pixel(x, y)
  @tab.point_at(css("#loom"), left, top)
}

pub fn Visit.drag(self, from_x: F32, from_y: F32, to_x: F32, to_y: F32) {
  @point_at(from_x, from_y)
  @tab.pointer_down()
  @point_at(to_x, to_y)
  @tab.pointer_up()
}

// This asks for the middle of a pixel, since its corner may be rounded into the one before.
pub fn Visit.color(self, x: F32, y: F32) -> TestColor {
  (left, top) = @pixel(x, y)
  @tab.color_at(css("#loom"), left.floor() + 0.5, top.floor() + 0.5)
}

// How many of the five threads around `middle` have such a color at x. Some may be tied down.
pub fn Visit.count(self, x: F32, middle: Int, is_wanted: fn(TestColor) -> Bool) -> Int {
  [-2, -1, 0, 1, 2].count(offset => is_wanted(@color(x, F32(middle + offset) + 0.5)))
}

// The cloth's length, the last pass and what's on the shuttle, in millimeters.
pub fn Visit.figures(self) -> List<Int> {
  @tab.texts(css(".figures dd")).map(text => {
    text.replace(".", "").replace(" m", "").to_int() else panic("{text} isn't a length")
  })
}

pub fn is_red(color: TestColor) -> Bool { color.r > 110 and color.r > 2 * max(color.g, color.b) }
pub fn is_blue(color: TestColor) -> Bool { color.b > color.r + 25 and color.b > color.g + 15 }
pub fn is_linen(color: TestColor) -> Bool { color.r > color.b > 125 }
pub fn is_white(color: TestColor) -> Bool { color.g > 150 and (color.r - color.b).abs() < 12 }
pub fn is_wood(color: TestColor) -> Bool { color.r > 100 and color.r > color.g > color.b + 10 }
pub fn is_brass(color: TestColor) -> Bool { color.r > color.g > 125 and color.g > color.b + 30 }
pub fn is_claret(color: TestColor) -> Bool { color.r > 2 * color.g and color.r > color.b > color.g }
pub fn is_dark(color: TestColor) -> Bool { max(color.r, max(color.g, color.b)) < 90 }
