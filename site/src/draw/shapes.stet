// What the shaders cut their shapes from. A distance is negative inside its shape.
import shading { Rgb, Rgba, Vec2, abs, saturate, smoothstep, vec2 }

// Shadows fall this way, by this much for each unit of height.
pub const shadow_slant = vec2(0.55, 0.8)

// The distance to a box with round corners, which is centered on the origin.
pub fn box_distance(at: Vec2, reach: Vec2, rounding: F32) -> F32 {
  beyond = at.map(abs) - reach + rounding
  vec2(max(beyond.x, 0), max(beyond.y, 0)).length() + min(max(beyond.x, beyond.y), 0) - rounding
}

// How much of a pixel a shape covers, where a pixel is `blur` wide.
pub fn coverage(distance: F32, blur: F32) -> F32 { saturate(0.5 - distance / blur) }

// The height of a round rod, at a place from -1.0 to 1.0 across it.
pub fn roundness(across: F32) -> F32 { saturate(1 - across * across).sqrt() }

pub fn soft_shadow(distance: F32, softness: F32) -> F32 {
  smoothstep(softness, -softness, distance)
}

// A color that covers part of a pixel, over a shadow that darkens the rest.
pub fn over_shadow(color: Rgb, cover: F32, shadow: F32) -> Rgba {
  alpha = cover + shadow * (1 - cover)
  (color * (cover / max(alpha, 0.001))).with_alpha(alpha)
}

// One color laid over another, where each may cover only part of the pixel.
pub fn over(top: Rgba, under: Rgba) -> Rgba {
  alpha = top.a + under.a * (1 - top.a)
  under.rgb().mix(top.rgb(), top.a / max(alpha, 0.001)).with_alpha(alpha)
}
