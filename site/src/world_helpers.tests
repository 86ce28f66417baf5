// Helpers for the tests that work on a `World`, with no page.
import shading { vec2 }
import ./cloth { PaintRow, bare_row }
import ./drafts { Draft }
import ./threading { Threading }
import ./tracing { Tracing }
import ./warp { Brush }
import ./world { World }

// "The stripe" is madder on threads 41 to 48, which the weaver counts from 1.
pub fn stripe_row() -> PaintRow {
  var paint = bare_row
  for thread in 40..48 { paint[thread] = :madder }
  paint
}

// Paints from the `first` row ahead to the `last`, where the next to be woven is the 1st.
pub fn paint_ahead(edit world: World, first: Int, last: Int, paint: PaintRow = stripe_row()) {
  (from, to) = (world.x_of(world.row_count() + first - 1), world.x_of(world.row_count() + last - 1))
  for thread, dye in paint {
    if dye is none { continue }
    y = F32(thread)
    world.paint(vec2(from, y) + 0.5, vec2(to, y) + 0.5, Brush { dye, radius: 0.4 })
  }
}

// The world has to be at its steady tempo.
pub fn weave(edit world: World, rows: Int) { world.step(F64(rows) / 4.0) }

// The tracing that this many rows of the paint give, once they're woven.
pub fn traced(rows: Int, paint: PaintRow = stripe_row()) -> Tracing {
  var world = World()
  paint_ahead(edit world, 1, rows, paint: paint)
  weave(edit world, rows)
  Tracing.of(world.loom.cloth.rows) catch refusal { panic("{refusal.reason()}") }
}

// This uses all eight shafts, and is none of the drafts.
pub fn by_hand() -> Threading {
  var drawn = Draft.mirror.threading(8)
  for thread in 40..56 { drawn.move_thread(thread, 6.5) }
  drawn
}
