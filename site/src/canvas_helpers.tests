// Helpers for the page's tests that read its canvases: the loom, and the miniatures.
import shading { Vec3, vec3 }
import test_tabs { TestColor, role }
import ./dyes { Dye, linen_hex }
import ./page_helpers { Visit }

// ## Colors

pub fn is_red(color: TestColor) -> Bool { color.r > 110 and color.r > 2 * max(color.g, color.b) }
pub fn is_blue(color: TestColor) -> Bool { color.b > color.r + 25 and color.b > color.g + 15 }
pub fn is_linen(color: TestColor) -> Bool { color.r > color.b > 125 }
pub fn is_white(color: TestColor) -> Bool { color.g > 150 and (color.r - color.b).abs() < 12 }
pub fn is_wood(color: TestColor) -> Bool { color.r > 100 and color.r > color.g > color.b + 10 }
pub fn is_brass(color: TestColor) -> Bool { color.r > color.g > 125 and color.g > color.b + 30 }
pub fn is_claret(color: TestColor) -> Bool { color.r > 2 * color.g and color.r > color.b > color.g }
pub fn is_dark(color: TestColor) -> Bool { max(color.r, max(color.g, color.b)) < 90 }

pub fn hex_of(color: TestColor) -> u32 { u32((color.r << 16) | (color.g << 8) | color.b) }

// The color of one crossing in a miniature, which has two pixels for each.
pub fn miniature_hex(page: Visit, label: Str, row: Int, thread: Int) -> u32 {
  hex_of(page.tab.color_at(role(:img, label), F64(row * 2 + 1), F64(thread * 2 + 1)))
}

// ## The paint on the warp

fn hue(hex: u32) -> Vec3 {
  vec3(F32(hex >> 16), F32((hex >> 8) & 255), F32(hex & 255)).normalize_or_zero()
}

// The dye that's nearest in hue to a crossing on the canvas, unless bare linen is nearer.
fn dye_at(page: Visit, ahead: Int, thread: Int) -> Dye? {
  seen = hue(hex_of(page.color(F32(ahead) + 0.5, F32(thread) - 0.5)))
  nearest = try Dye.all.max_by(dye => hue(dye.hex).dot(seen))
  if hue(nearest.hex).dot(seen) > hue(linen_hex).dot(seen) { nearest } else { none }
}

// The paint on these rows ahead, where rows and threads are counted from 1. Reading the canvas is
// slow, so this keeps to the middle threads unless it's asked.
pub fn paint_on(
  page: Visit,
  first: Int = 56,
  last: Int = 84,
  is_wide: Bool = false,
) -> Map<(Int, Int), Dye> {
  page.tab.hover("Pause")
  page.look()
  (from, to) = if is_wide { (1, 96) } else { (37, 52) }
  var found = Map<(Int, Int), Dye>()
  for ahead in first..=last {
    for thread in from..=to {
      if dye_at(page, ahead, thread) is some(dye) { found[(ahead, thread)] = dye }
    }
  }

  found
}

// What `paint_on` finds if these rows have just the stripe, or just the line.
pub fn stripe_crossings(first: Int = 61, last: Int = 80) -> Map<(Int, Int), Dye> {
  var crossings = Map<(Int, Int), Dye>()
  for ahead in first..=last {
    for thread in 41..=48 { crossings[(ahead, thread)] = :madder }
  }

  crossings
}

pub fn line_crossings(first: Int, last: Int) -> Map<(Int, Int), Dye> {
  var crossings = stripe_crossings(first: first, last: last)
  crossings.retain((at, _) => at.1 <= 42)
  crossings
}
