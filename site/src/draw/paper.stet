// The tracing paper, which covers the rows that she's marking.
import gpu
import graphics { RenderPass }
import shading { abs, mix, vec2 }
import ../layout { Layout, warp_width }
import ./palette
import ./shapes { box_distance, coverage }

// `from` and `to` are places along the warp.
pub fn draw(edit pass: RenderPass, layout: Layout, blur: F32, from: F32, to: F32) {
  reach = vec2((to - from) / 2, warp_width / 2 + 3)
  pass.draw_quads(
    gpu.Buffer.of([vec2((from + to) / 2, warp_width / 2)]),
    :alpha,
    center => layout.quad(center, reach + 1),
    (pixel, center) => {
      distance = box_distance(layout.to_scene(pixel.position_2d()) - center, reach, 0)
      edge = coverage(abs(distance) - 0.16, blur)
      palette.cord.with_alpha(mix(coverage(distance, blur) * 0.25, 1, edge))
    },
  )
}
