// The paint on the warp that hasn't been woven yet. Woven rows aren't kept here, so no brush can
// reach them.
//
// A place on the warp is measured in threads: x from the first unwoven row, and y from the edge.
import shading { Vec2, saturate, vec2 }
import ./cloth { PaintRow, bare_row }
import ./dyes { Dye }
import ./span { Span, no_rows }
import ./threading { Thread, thread_count }

pub const rows_ahead = 240

// A brush with no dye washes paint off.
pub data Brush { dye: Dye?, radius: F32 }

// A brush in someone's hand, with its tip at a place in the scene.
pub data HeldBrush { brush: Brush, tip: Vec2, is_down: Bool }

pub type Warp { pub readonly rows: List<PaintRow> } where rows.size == rows_ahead

pub fn Warp.new() -> Warp { Warp { rows: List.filled(rows_ahead, bare_row) } }

// Gives up the row that's next to be woven, and lets a bare one off the beam.
pub fn Warp.advance(edit self) -> PaintRow {
  claim [result] + @rows == old @rows + [bare_row]

  next = replace(edit @rows[0], bare_row)
  @rows.rotate_left(1)
  next
}

pub fn Warp.set_row(edit self, ahead: Size, paint: PaintRow) { @rows[ahead] = paint }

pub fn Warp.is_bare_from(self, first: Size) -> Bool { @rows[first..].all(row => row == bare_row) }

// How many rows it takes to weave all the paint.
pub fn Warp.painted_length(self) -> Size {
  claim result <= rows_ahead and (result == 0 or @rows[result - 1] != bare_row)
  claim every ahead in result..rows_ahead { @rows[ahead] == bare_row }

  (@rows.find_last_where(row => row != bare_row) else return 0) + 1
}

// Returns the row and the thread of each crossing that the brush touched, whatever was on it. Those
// rows, and the ones that are `spared`, are counted from the first unwoven row.
pub fn Warp.stroke(
  edit self,
  from: Vec2,
  to: Vec2,
  brush: Brush,
  spared: Span = no_rows,
) -> ignorable List<(Int, Thread)> {
  claim every ahead in 0..rows_ahead { not spared.has(ahead) or @rows[ahead] == old @rows[ahead] }
  claim every (ahead, _) in result { 0 <= ahead < rows_ahead }
  claim every ahead in 0..rows_ahead {
    every thread in 0..thread_count {
      @rows[ahead][thread]
        == (if result.has((ahead, thread)) { brush.dye } else { old @rows[ahead][thread] })
    }
  }

  first = (min(from.x, to.x) - brush.radius).to_int_clamped(0, rows_ahead)
  end = (max(from.x, to.x) + brush.radius + 1).to_int_clamped(0, rows_ahead)
  var touched = List<(Int, Thread)>()
  for row in first..end {
    if spared.has(row) { continue }
    for thread in 0..thread_count {
      crossing = vec2(F32(row), F32(thread)) + 0.5
      if distance_to_line(crossing, from, to) <= brush.radius {
        @rows[row][thread] = brush.dye
        touched.push((row, thread))
      }
    }
  }

  touched
}

pub fn distance_to_line(at: Vec2, from: Vec2, to: Vec2) -> F32 {
  along = saturate((at - from).dot(to - from) / max((to - from).length_squared(), 0.0001))
  (at - from.mix(to, along)).length()
}
