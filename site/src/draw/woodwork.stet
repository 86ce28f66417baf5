// The loom's frame, with a beam at each end for the warp and the cloth to pass under.
import gpu
import graphics { RenderPass }
import shading { Rgb, Rgba, Vec2, mix, noise, smoothstep, srgb, vec2 }
import ../layout { Layout, far_rail_y, near_rail_y, warp_width }
import ./shapes { box_distance, coverage, over_shadow, roundness, shadow_slant, soft_shadow }

pub const maple = srgb(0xdcac6a)
pub const cherry = srgb(0x96582f)
pub const walnut = srgb(0x4f3020)
pub const brass = srgb(0xffd98a)

// A piece of wood. Its edges are rounded over by `bevel`, and `height` sets its shadow.
pub data Timber { center: Vec2, reach: Vec2, color: Rgb, bevel: F32, height: F32 }

pub fn draw(edit pass: RenderPass, layout: Layout, blur: F32) {
  middle = warp_width / 2
  var timbers = List<Timber>()
  for y in [far_rail_y, near_rail_y] {
    center = vec2(layout.left() + layout.size.x / 2, y)
    timbers.push(Timber {
      center,
      reach: vec2(layout.size.x, 2.8),
      color: cherry,
      bevel: 0.8,
      height: 2,
    })
  }

  for x in [layout.left() + 2, layout.right() - 2] {
    timbers.push(Timber {
      center: vec2(x, middle),
      reach: vec2(3, middle + 11),
      color: maple,
      bevel: 3,
      height: 2,
    })
  }

  draw_timbers(edit pass, layout, blur, timbers)
}

pub fn draw_timbers(edit pass: RenderPass, layout: Layout, blur: F32, timbers: [Timber]) {
  pass.draw_quads(
    gpu.Buffer.of(timbers),
    :alpha,
    timber => layout.quad(timber.center, timber.reach + timber.height * 2 + 1),
    (pixel, timber) => timber.color_at(layout.to_scene(pixel.position_2d()), blur),
  )
}

fn Timber.distance(self, at: Vec2) -> F32 { box_distance(at - @center, @reach, @bevel) }

fn Timber.color_at(self, at: Vec2, blur: F32) -> Rgba {
  offset = at - @center
  on_grain = if @reach.x > @reach.y { offset } else { vec2(offset.y, offset.x) }
  facing_light = roundness(max(1 + @distance(at + shadow_slant * (@bevel * 0.2)) / @bevel, 0))
  color = @color * (grain(on_grain) * mix(0.3, 1, facing_light * facing_light))
  shadow = soft_shadow(@distance(at - shadow_slant * @height), @height + 0.3)
  over_shadow(color, coverage(@distance(at), blur), shadow * 0.75)
}

// How wood varies in brightness, where its grain runs along x.
pub fn grain(at: Vec2) -> F32 {
  wander = noise(at * vec2(0.03, 0.3))
  0.66 + wander * 0.3 + noise(vec2(at.x * 0.06, at.y * 2.2 + wander * 5)) * 0.3
}
