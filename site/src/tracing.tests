import ./drafts { Draft }
import ./world { World }
import ./world_helpers { paint_ahead, stripe_row, weave }

// The stripe starts on row 10, and has ten bare rows after it.
fn with_stripe(length: Int) -> World {
  var world = World()
  paint_ahead(edit world, 10, 9 + length)
  weave(edit world, length + 19)
  world
}

test "a tracing has the paint that a hem or the weft hid, and no echoes or bare ends" {
  var world = World()
  paint_ahead(edit world, 10, 29)
  weave(edit world, 19)
  world.rethread(Draft.point.threading(4))
  weave(edit world, 20)

  rows = world.loom.cloth.rows
  expect rows[20].panel != rows[21].panel
  expect rows[10..30].any(row => not row.shed[40]) and rows[10..30].any(row => row.shed[10])

  traced = Tracing.of(rows[5..35])
  expect traced.rows == List.filled(20, stripe_row()) and traced.painted_count() == 160
}

test "bare rows between two marks are kept, and each mark has its own dye" {
  var world = World(), dot = bare_row
  dot[95] = :woad
  paint_ahead(edit world, 3, 3)
  paint_ahead(edit world, 6, 6, paint: dot)
  weave(edit world, 9)
  expect Tracing.of(world.loom.cloth.rows).rows == [stripe_row(), bare_row, bare_row, dot]
}

test "bare cloth is refused, and so are no rows at all" {
  expect Tracing.of(with_stripe(20).loom.cloth.rows[..each(0, 10)]) fails Refusal.bare
}

test "a tracing can have 80 rows but not 81, however many bare ones were marked" {
  expect Tracing.of(with_stripe(80).loom.cloth.rows).rows.size == 80
  expect Tracing.of(with_stripe(81).loom.cloth.rows) fails Refusal.too_long(81)
}
