// The shafts and the reed. Each thread has a brass eye on its own shaft, so the eyes spell out the
// threading as a weaver's draft does. A threading that's chosen is chalked in until it takes over.
import gpu
import graphics { RenderPass }
import shading { Rgb, Rgba, Vec2, abs, fract, mix, smoothstep, srgb, vec2 }
import ../layout { Layout, shaft_x, warp_width }
import ../pose { Pose }
import ../threading { Threading }
import ./shapes { box_distance, coverage, over_shadow }
import ./woodwork { Timber, brass, cherry, walnut }

const steel = srgb(0xc4ccd4)
const chalk = srgb(0x8fd3ff)

data Eye { at: Vec2, color: Rgb, reach: F32 }

pub fn draw(edit pass: RenderPass, layout: Layout, blur: F32, chosen: Threading, pose: Pose) {
  var timbers = List.filled_by(pose.shaft_count, shaft => shaft_bar(shaft, pose.heights[shaft]))
  reed = vec2(pose.reed, warp_width / 2)
  timbers.push(Timber {
    center: reed,
    reach: vec2(1.6, warp_width / 2 + 2),
    color: cherry,
    bevel: 0.5,
    height: 1.4,
  })

  woodwork.draw_timbers(edit pass, layout, blur, timbers)
  pass.draw_quads(
    gpu.Buffer.of(eyes_for(pose, chosen)),
    :alpha,
    eye => layout.quad(eye.at, vec2(1.2, 1)),
    (pixel, eye) => eye.color_at(layout.to_scene(pixel.position_2d()), blur),
  )
  pass.draw_quads(
    gpu.Buffer.of([reed]),
    :alpha,
    center => layout.quad(center, vec2(0.8, warp_width / 2)),
    (pixel, _) => reed_wires(layout.to_scene(pixel.position_2d()), blur),
  )
}

// A raised shaft is nearer to the eye and to the light, so it's longer and paler.
fn shaft_bar(shaft: Int, height: F32) -> Timber {
  Timber {
    center: vec2(shaft_x(shaft), warp_width / 2),
    reach: vec2(0.85 + height * 0.2, warp_width / 2 + 10 + height * 2.5),
    color: (walnut * 0.7).mix(cherry * 1.15, height),
    bevel: 0.5,
    height: 1.1 + height * 0.7,
  }
}

fn eyes_for(pose: Pose, chosen: Threading) -> List<Eye> {
  var eyes = List<Eye>()
  for thread, shaft in pose.threading.shafts {
    color = brass * mix(0.42, 1.2, pose.heights[shaft])
    eyes.push(Eye { at: place_of(thread, shaft), color, reach: 0.7 })
  }

  if chosen == pose.threading { return eyes }
  for thread, shaft in chosen.shafts {
    eyes.push(Eye { at: place_of(thread, shaft), color: chalk, reach: 0.46 })
  }

  eyes
}

fn place_of(thread: Int, shaft: Int) -> Vec2 { vec2(shaft_x(shaft), F32(thread) + 0.5) }

fn Eye.color_at(self, at: Vec2, blur: F32) -> Rgba {
  distance = box_distance(at - @at, vec2(@reach, 0.46), 0.46)
  over_shadow(@color, coverage(distance, blur), smoothstep(0.4, 0, distance) * 0.6)
}

// There's a wire between each thread and the next.
fn reed_wires(at: Vec2, blur: F32) -> Rgba {
  (steel * mix(0.04, 0.7, coverage(0.33 - abs(fract(at.y) - 0.5), blur * 1.5))).opaque()
}
