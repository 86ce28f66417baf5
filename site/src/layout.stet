// Where everything is.
//
// Places in the scene are measured in threads. x runs along the warp, from 0 at the fell, which is
// the edge where warp becomes cloth. So the cloth is at negative x. y runs across the threads.
import shading { Quad, Vec2, vec2 }
import ./selvedge { AnyThread }
import ./threading { Thread, thread_count }

pub const warp_width: F32 = F32(thread_count)

// The middles of the frame's two rails, which run along the warp. The tags hang on the near one.
const rail_gap: F32 = 6.5
pub const far_rail_y: F32 = -rail_gap
pub const near_rail_y: F32 = warp_width + rail_gap

// The shuttle flies between the fell and the reed, and the shafts stand behind the reed.
pub const race_x: F32 = 5.5
pub const reed_x: F32 = 11
const shaft_pitch: F32 = 2.6

pub fn shaft_x(shaft: Int) -> F32 { 16 + F32(shaft) * shaft_pitch }

// The reverse of `shaft_x`, with a fraction for a place between two shafts.
pub fn shaft_at(x: F32) -> F32 { (x - shaft_x(0)) / shaft_pitch }

pub fn thread_at(y: F32) -> Thread? { Thread.of(try y.floor().to_int()) }

// Pointing this far beyond the warp still finds a selvedge thread, as at the loops round it.
const selvedge_reach: F32 = 3

pub fn any_thread_at(y: F32) -> AnyThread? {
  if -selvedge_reach <= y < 0 { return -1 }
  if warp_width <= y < warp_width + selvedge_reach { return thread_count }
  try thread_at(y)
}

// This much of the scene always shows, from `least_top` down.
const least_size = vec2(210, 150)
const least_top: F32 = -16
const most_ahead: F32 = 200

// The part of the scene that the canvas shows. On an upright canvas the scene is turned, so that
// the warp comes down from the top.
pub data Layout { corner: Vec2, size: Vec2, is_upright: Bool }

// `aspect` is the canvas's width over its height.
pub fn Layout.new(aspect: F32) -> Layout {
  length = max(aspect, 1 / aspect)
  size = vec2(length, 1) * max(least_size.y, least_size.x / length)
  ahead = min(size.x * 0.36 + 28, most_ahead)
  corner = vec2(ahead - size.x, least_top - (size.y - least_size.y) / 2)
  Layout { corner, size, is_upright: aspect < 1 }
}

pub fn Layout.left(self) -> F32 { @corner.x }
pub fn Layout.right(self) -> F32 { @corner.x + @size.x }

// How many threads' widths the canvas shows, across it and down it.
pub fn Layout.canvas_size(self) -> Vec2 {
  if @is_upright { vec2(@size.y, @size.x) } else { @size }
}

// `uv` runs from (0, 0) to (1, 1) across the canvas.
pub fn Layout.to_scene(self, uv: Vec2) -> Vec2 {
  @corner + @size * (if @is_upright { vec2(1 - uv.y, uv.x) } else { uv })
}

pub fn Layout.to_canvas(self, at: Vec2) -> Vec2 {
  part = (at - @corner) / @size
  if @is_upright { vec2(part.y, 1 - part.x) } else { part }
}

// The quad on the canvas that covers the scene within `reach` of `center`.
pub fn Layout.quad(self, center: Vec2, reach: Vec2) -> Quad {
  middle = @to_canvas(center)
  Quad {
    center: middle,
    across: @to_canvas(center + vec2(reach.x, 0)) - middle,
    down: @to_canvas(center + vec2(0, reach.y)) - middle,
  }
}
