// The floor under the loom, and the daylight that falls on everything.
import shading { Rgb, Vec2, abs, floor, fract, mix, noise, rgb, smoothstep, srgb, vec2 }
import ../layout { warp_width }
import ./shapes { soft_shadow }

const boards = srgb(0x33261f)
const board_width: F32 = 31

pub fn floor_at(at: Vec2) -> Rgb {
  board = floor(at.x / board_width)
  wander = noise(vec2(at.x * 0.08, at.y * 0.025 + board * 9))
  grain = noise(vec2(at.x * 1.1 + wander * 9, at.y * 0.03 + board * 5))
  joint = smoothstep(0.5, 0.487, abs(fract(at.x / board_width) - 0.5))
  shade = soft_shadow(abs(at.y - warp_width / 2 - 2) - warp_width / 2 - 5, 6)
  boards * ((0.6 + grain * 0.35 + wander * 0.4) * mix(0.4, 1, joint) * mix(1, 0.5, shade))
}

// A warm pool of light, which is brightest over the fell. `uv` is a place on the canvas.
pub fn daylight(uv: Vec2) -> Rgb {
  rgb(1, 0.98, 0.95)
    .mix(rgb(0.74, 0.7, 0.72), smoothstep(0.25, 0.85, (uv - vec2(0.42, 0.4)).length()))
}
