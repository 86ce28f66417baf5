// The loom at work, with the painted warp moving through it.
import shading { Vec2, vec2 }
import ./cloth { Setup }
import ./drafts { Draft }
import ./dyes { Yarn }
import ./loom { Loom }
import ./warp { Brush, Warp }

const passes_a_second = 4.0

// A row is woven at the very start of its pass, and then acted out as `phase` goes from 0.0 to 1.0.
pub type World {
  pub readonly loom: Loom,
  pub readonly warp: Warp = Warp(),
  pub readonly phase: F64 = 0.0,
  pub yarn: Yarn = :indigo,
}

pub fn World.new() -> World {
  var world = World {
    loom: Loom(Setup { threading: Draft.mirror.threading(8), limit: 7 }, :indigo),
  }

  world.start_pass()
  world
}

pub fn World.step(edit self, seconds: F64) {
  @phase += seconds * passes_a_second
  while @phase >= 1.0 {
    @phase -= 1.0
    @start_pass()
  }
}

fn World.start_pass(edit self) { @loom.weave(@warp.advance(), @yarn) }

pub fn World.row_count(self) -> Size { @loom.cloth.rows.size }

// Where a row starts in the scene. Rows are counted from the start of the cloth, and go on along
// the unwoven warp.
pub fn World.x_of(self, row: Int) -> F32 { F32(F64(row - @row_count() + 1) - @phase) }

pub fn World.row_at(self, x: F32) -> Int {
  @row_count() - 1 + (F64(x) + @phase).floor().to_int_clamped()
}

// Paints from one place in the scene to another.
pub fn World.paint(edit self, from: Vec2, to: Vec2, brush: Brush) {
  origin = vec2(@x_of(@row_count()), 0)
  @warp.stroke(from - origin, to - origin, brush)
}
