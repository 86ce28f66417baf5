// Helpers for the tests that read the warp's paint from the canvas.
import shading { Vec3, vec3 }
import ./dyes { Dye, linen_hex }
import ./looking { Visit }

fn hue(hex: u32) -> Vec3 {
  vec3(F32(hex >> 16), F32((hex >> 8) & 255), F32(hex & 255)).normalize_or_zero()
}

// The dye that's nearest in hue to a crossing on the canvas, unless bare linen is nearer.
fn dye_at(page: Visit, ahead: Int, thread: Int) -> Dye? {
  color = page.color(F32(ahead) + 0.5, F32(thread) - 0.5)
  seen = hue(u32((color.r << 16) | (color.g << 8) | color.b))
  nearest = try Dye.all.max_by(dye => hue(dye.hex).dot(seen))
  if hue(nearest.hex).dot(seen) > hue(linen_hex).dot(seen) { nearest } else { none }
}

// The paint on these rows ahead, where rows and threads are counted from 1. Reading the canvas is
// slow, so this keeps to the middle threads unless it's asked.
pub fn paint_on(
  page: Visit,
  first: Int = 56,
  last: Int = 84,
  is_wide: Bool = false,
) -> Map<(Int, Int), Dye> {
  page.tab.hover("Pause")
  page.look()
  (from, to) = if is_wide { (1, 96) } else { (37, 52) }
  var found = Map<(Int, Int), Dye>()
  for ahead in first..=last {
    for thread in from..=to {
      if dye_at(page, ahead, thread) is some(dye) { found[(ahead, thread)] = dye }
    }
  }

  found
}

pub fn stripe(first: Int = 61, last: Int = 80) -> Map<(Int, Int), Dye> {
  var crossings = Map<(Int, Int), Dye>()
  for ahead in first..=last {
    for thread in 41..=48 { crossings[(ahead, thread)] = :madder }
  }

  crossings
}

// This is one stroke on threads 41 and 42, from the 61st row ahead to the 80th.
pub fn paint_line(page: Visit) {
  for control in ["Madder", "Fine brush"] { page.tab.click(control) }
  page.drag(80, 41, 62, 41)
}

pub fn line(first: Int, last: Int) -> Map<(Int, Int), Dye> {
  var crossings = stripe(first: first, last: last)
  crossings.retain((at, _) => at.1 <= 42)
  crossings
}
