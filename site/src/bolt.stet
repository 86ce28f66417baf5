// Where the whole bolt lies. It's shown small, beside the loom, and grows from a roll at the left.
// Once there's no more room, its oldest rows are wound onto the roll.
import shading { Vec2, tanh }
import ./layout { Layout, warp_width }
import ./world { World }

pub const scale: F32 = 0.2
pub const middle_y: F32 = 121.5
pub const half_width: F32 = warp_width * scale / 2

// The rows from `first` to `end` lie flat, starting at `left` in the scene.
pub data Bolt { left: F32, first: F32, end: F32 }

pub fn Bolt.new(world: World, layout: Layout) -> Bolt {
  left = layout.left() + 10
  room = (layout.right() - 8 - left) / scale
  end = -world.x_of(0)

  // It unrolls as far as the weaver is looking back.
  Bolt { left, first: max(min(end - room, end + layout.left()), 0), end }
}

pub fn Bolt.x_of(self, row: F32) -> F32 { @left + (row - @first) * scale }

pub fn Bolt.row_at(self, x: F32) -> F32 { @first + (x - @left) / scale }

pub fn Bolt.roll_radius(self) -> F32 { 1.2 + 6 * tanh((@first / 4000).sqrt()) }

pub fn is_beside(at: Vec2) -> Bool { at.y > middle_y - half_width - 2 }
