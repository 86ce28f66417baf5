// Where each row is in the scene, as the warp and the cloth move.
part of world

// How many rows the warp and the cloth have moved since the start.
pub fn World.travel(self) -> F64 { F64(@row_count() - 1) + @phase }

// Where a row starts in the scene. Rows are counted from the start of the cloth, and go on along
// the unwoven warp.
pub fn World.x_of(self, row: Int) -> F32 { F32(F64(row - @row_count() + 1) - @phase) }

pub fn World.row_at(self, x: F32) -> Int {
  @row_count() - 1 + (F64(x) + @phase).floor().to_int_clamped()
}

pub fn World.woven_crossing_at(self, at: Vec2) -> Crossing? {
  row = try Size.of(@row_at(at.x))
  if row < @row_count() { Crossing { row, thread: try any_thread_at(at.y) } } else { none }
}

pub fn World.middle_of(self, crossing: Crossing) -> Vec2 {
  vec2(@x_of(crossing.row), F32(crossing.thread)) + 0.5
}
