// A magnifying glass, with a ring round the crossing that's under its middle.
import gpu
import graphics { RenderPass }
import shading { Rgb, Rgba, Vec2, abs, mix, smoothstep, vec2 }
import ../layout { Layout }
import ./chart { Chart }
import ./fabric
import ./shapes { coverage, over_shadow, roundness, shadow_slant, soft_shadow }
import ./woodwork { brass }

const radius: F32 = 21
const rim: F32 = 0.7
const power: F32 = 3.2

pub fn draw(edit pass: RenderPass, layout: Layout, blur: F32, chart: Chart, center: Vec2) {
  pass.draw_quads(
    gpu.Buffer.of([center]),
    :alpha,
    middle => layout.quad(middle, vec2(radius, radius) + 8),
    (pixel, middle) => color_at(chart, middle, layout.to_scene(pixel.position_2d()) - middle, blur),
  )
}

fn color_at(chart: Chart, center: Vec2, offset: Vec2, blur: F32) -> Rgba {
  beyond = offset.length() - radius
  metal =
    brass * ((0.15 + roundness(beyond / rim) * 0.6) * (1 - offset.dot(shadow_slant) / radius * 0.5))
  color = metal.mix(magnified(chart, center, offset, blur), coverage(beyond + rim, blur))
  shadow = soft_shadow((offset - shadow_slant * 2).length() - radius - 1, 3.5)
  over_shadow(color, coverage(beyond - rim, blur), shadow * 0.85)
}

fn magnified(chart: Chart, center: Vec2, offset: Vec2, blur: F32) -> Rgb {
  seen = fabric.color_at(chart, center + offset / power, blur / power)
  light = seen.a * mix(1.1, 0.55, smoothstep(radius - 4, radius, offset.length()))
  from_ring = abs(offset.length() - power * 0.75)
  (seen.rgb() * (light * smoothstep(0.1, 0.5, from_ring))).mix(
    brass,
    coverage(from_ring - 0.14, blur),
  )
}
