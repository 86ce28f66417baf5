// The weaver's brush and the apprentice's, and the threads that are tied to the one under hers.
import gpu
import graphics { RenderPass }
import shading { Rgb, Rgba, Vec2, abs, mix, saturate, sin, smoothstep, srgb, vec2, white }
import ../layout { Layout, shaft_x, thread_at }
import ../threading { Threading }
import ../warp { HeldBrush, distance_to_line }
import ./palette
import ./shapes { coverage, over_shadow, roundness, shadow_slant, soft_shadow }
import ./woodwork { brass }

const lacquer = srgb(0x1d2a33)
const length: F32 = 30

// The handle points this way from the tip.
const slant = vec2(0.8, -0.6)

data Paintbrush { tip: Vec2, color: Rgb, radius: F32, height: F32 }

fn color_of(held: HeldBrush) -> Rgb {
  if held.brush.dye is none { white } else { palette.warp_color(palette.code_of(held.brush.dye)) }
}

pub fn draw(edit pass: RenderPass, layout: Layout, blur: F32, held: HeldBrush) {
  height: F32 = if held.is_down { 0 } else { 1.8 }
  pass.draw_quads(
    gpu.Buffer.of([
      Paintbrush { tip: held.tip, color: color_of(held), radius: held.brush.radius, height },
    ]),
    :alpha,
    brush => layout.quad(brush.tip + slant * (length / 2), vec2(length, length) * 0.75),
    (pixel, brush) => brush.color_at(layout.to_scene(pixel.position_2d()), blur),
  )
}

// x runs from the tip up the handle, and y across it.
fn Paintbrush.along(self, at: Vec2) -> Vec2 { vec2((at - @tip).dot(slant), slant.cross(at - @tip)) }

fn Paintbrush.thickness(self, along: F32) -> F32 {
  bristles = sin(saturate(along / 7) * 2.6) * (1 + @radius * 0.2)
  if along < 7 { bristles } else { 0.85 + sin((along - 7) * 0.19) * 0.35 }
}

fn Paintbrush.distance(self, at: Vec2) -> F32 {
  place = @along(at)
  max(abs(place.y) - @thickness(place.x), abs(place.x - length / 2) - length / 2)
}

fn Paintbrush.color_at(self, at: Vec2, blur: F32) -> Rgba {
  place = @along(at)
  across = place.y / max(@thickness(place.x), 0.1)
  bristles = @color * (mix(0.8, 0.25, smoothstep(2, 7, place.x)) * (1 + sin(across * 9) * 0.15))
  material = if place.x < 7 { bristles } else if place.x < 11 { brass * 0.8 } else { lacquer }
  lit = material * (0.3 + roundness(across) * 0.7) + roundness(across + 0.35).powi(24) * 0.12

  // The far end of the handle is higher, so its shadow falls further away.
  height = @height + max(place.x, 0) * 0.17
  shadow = soft_shadow(@distance(at - shadow_slant * height), 0.5 + height * 0.3)
  over_shadow(lit, coverage(@distance(at), blur), shadow * 0.45)
}

// Marks each thread that shares a shaft with the one under the brush, from its eye to the brush.
pub fn draw_partners(
  edit pass: RenderPass,
  layout: Layout,
  blur: F32,
  held: HeldBrush,
  threading: Threading,
) {
  shaft = threading.shafts[thread_at(held.tip.y) else return]
  var eyes = List<Vec2>()
  for thread, other in threading.shafts {
    if other == shaft { eyes.push(vec2(shaft_x(shaft), F32(thread) + 0.5)) }
  }

  (color, end) = (color_of(held), held.tip.x)
  pass.draw_quads(
    gpu.Buffer.of(eyes),
    :alpha,
    eye => layout.quad(vec2((eye.x + end) / 2, eye.y), vec2(abs(end - eye.x) / 2 + 1, 1)),
    (pixel, eye) => {
      at = layout.to_scene(pixel.position_2d())
      line = coverage(distance_to_line(at, eye, vec2(end, eye.y)) - 0.14, blur)
      bead = coverage((at - vec2(end, eye.y)).length() - 0.65, blur)
      color.with_alpha(max(line * 0.7, bead))
    },
  )
}
