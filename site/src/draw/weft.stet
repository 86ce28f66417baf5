// The shuttle, and the loose weft that trails behind it. Its bobbin thins as the yarn runs out.
import gpu
import graphics { RenderPass }
import shading { Rgb, Rgba, Vec2, abs, floor, fract, mix, sin, smoothstep, vec2 }
import ../layout { Layout, race_x, warp_width }
import ../pose { Pose }
import ../shuttle { Shuttle, full_bobbin }
import ../warp { distance_to_line }
import ./chart { Chart }
import ./fabric { cord_radius }
import ./palette
import ./shapes { box_distance, coverage, over_shadow, roundness, shadow_slant, soft_shadow }
import ./woodwork { brass, grain, maple, walnut }

const hull_reach = vec2(2.6, 8.5)

pub fn draw(
  edit pass: RenderPass,
  layout: Layout,
  blur: F32,
  shuttle: Shuttle,
  pose: Pose,
  chart: Chart,
) {
  // Yarn that stands by itself catches more light than it does in the cloth.
  yarn = palette.weft_color(shuttle.yarn) * 2
  fullness = F32(shuttle.remaining) / full_bobbin
  pass.draw_quads(
    gpu.Buffer.of([vec2(race_x, warp_width / 2)]),
    :alpha,
    center => layout.quad(center, vec2(7, warp_width)),
    (pixel, _) => {
      at = layout.to_scene(pixel.position_2d())
      hull = coverage(hull_distance(at - pose.shuttle), blur)
      color = yarn.mix(boat(at - pose.shuttle, yarn, fullness, blur), hull)
      cover = max(hull, loose_weft(at, pose, blur)) * (1 - raised_warp(at, pose, chart, blur))
      over_shadow(
        color,
        cover,
        soft_shadow(hull_distance(at - pose.shuttle - shadow_slant), 1.2) * (1 - hull) * 0.8,
      )
    },
  )
}

fn hull_distance(offset: Vec2) -> F32 {
  abs(offset.x) - hull_reach.x * (1 - (abs(offset.y) / hull_reach.y).powi(3))
}

fn boat(offset: Vec2, yarn: Rgb, fullness: F32, blur: F32) -> Rgb {
  wood =
    (maple * 1.15 * grain(vec2(offset.y, offset.x))).mix(brass, smoothstep(6.9, 7.1, abs(offset.y)))
  hull = wood * mix(0.45, 1, smoothstep(0, -0.8, hull_distance(offset + shadow_slant * 0.2)))
  hollowed = hull.mix(walnut * 0.3, coverage(box_distance(offset, vec2(1.65, 4.3), 1), blur))

  radius = mix(0.25, 1.45, fullness.sqrt())
  wound = yarn
    * ((0.3 + roundness(offset.x / radius) * 0.8) * (1 + sin(offset.y * 7 + offset.x * 3) * 0.2))
  hollowed.mix(wound, coverage(box_distance(offset, vec2(radius, 3.9), radius), blur))
}

// The reed pushes the weft ahead of it, until it's part of the cloth.
fn loose_weft(at: Vec2, pose: Pose, blur: F32) -> F32 {
  if pose.is_beaten { return 0 }
  end = vec2(min(pose.shuttle.x, pose.reed - 1.8), pose.shuttle.y)
  coverage(distance_to_line(at, pose.selvedge, end) - 0.42, blur)
}

// The shuttle and its weft pass under the threads that are raised, and the far selvedge thread.
fn raised_warp(at: Vec2, pose: Pose, chart: Chart, blur: F32) -> F32 {
  (line, thread) = (floor(pose.selvedge.x - chart.left), floor(at.y))
  across = abs(fract(at.y) - 0.5)
  if chart.turns_round(line, thread) { return coverage(across - cord_radius, blur) }
  chart.raised(line, thread) * coverage(across - 0.2, blur)
}
