// Examples of what Undo leaves on the warp. Rows ahead are counted from 1, as the weaver counts
// them.
import shading { vec2 }
import ./apprentice { Apprentice }
import ./cloth { PaintRow, bare_row }
import ./drafts { Draft }
import ./dyes { Dye }
import ./tracing { Tracing }
import ./warp { Brush }
import ./world { World }
import ./world_helpers { by_hand, paint_ahead, stripe_row, traced, weave }

// Paints the stripe in one stroke.
fn stroke_stripe(edit world: World, first: Int = 61, last: Int = 80) {
  paint_ahead(edit world, first, last)
  world.end_stroke()
}

// Draws one stroke through these places, which are rows ahead and threads.
fn stroke(edit world: World, dye: Dye?, places: [(Int, Int)]) {
  points = places.map(((row, thread)) => vec2(F32(row), F32(thread)) + 0.5)
  for k, point in points {
    world.paint(points[max(k - 1, 0)], point, Brush { dye, radius: 2.6 })
  }

  world.end_stroke()
}

fn slip(edit world: World) {
  stroke(edit world, :woad, [(56, 30), (72, 60), (60, 37), (85, 44)])
}

// The rows of a warp that has only the stripe.
fn stripe_on(first: Int, last: Int) -> List<PaintRow> {
  List.filled_by(240, ahead => if first <= ahead + 1 <= last { stripe_row() } else { bare_row })
}

test "one Undo takes off a slip that doubled back, and leaves the stripe under it" {
  var world = World()
  expect not world.can_undo()
  stroke_stripe(edit world)
  slip(edit world)
  expect world.warp.rows[63][44] == :woad

  before = copy world.loom
  world.undo()
  expect world.warp.rows == stripe_on(61, 80) and world.loom == before
}

test "Undo doesn't count a stroke, a wash or a rinse that changed no paint" {
  var world = World()
  stroke_stripe(edit world)
  stroke(edit world, none, [(70, 44)])
  holed = copy world.warp
  for _ in 0..20 {
    stroke(edit world, none, [(100, 10)])
    stroke(edit world, :madder, [(64, 44)])
  }

  for _ in 0..20 { world.rinse() }
  world.undo()
  expect world.warp == holed and holed.rows[69][44] is none
  world.undo()
  expect world.warp.rows == stripe_on(61, 80)
}

test "Undo follows the warp as it moves, and leaves her other choices alone" {
  var world = World()
  stroke_stripe(edit world)
  slip(edit world)
  world.rethread(each(Draft.point.threading(8), by_hand()))
  world.limit_floats(4)
  world.yarn = :claret
  chosen = world.setup()
  weave(edit world, 30)
  world.undo()
  expect world.warp.rows == stripe_on(31, 50) and world.setup() == chosen and world.yarn == :claret

  weave(edit world, 60)
  expect Tracing.of(world.loom.cloth.rows[31..]).rows == List.filled(20, stripe_row())
}

test "Undo goes back as far as her last 20 strokes" {
  var world = World()
  for row in 1..=22 { stroke_stripe(edit world, first: row, last: row) }
  for left in reverse 2..22 {
    world.undo()
    expect world.warp.rows == stripe_on(1, left) and world.can_undo() == (left > 2)
  }

  slip(edit world)
  for _ in 0..2 {
    world.undo()
    expect world.warp.rows == stripe_on(1, 2) and not world.can_undo()
  }
}

test "only the unwoven part of a stroke is taken back" {
  var world = World()
  stroke_stripe(edit world)
  weave(edit world, each(70, 79))
  before = copy world.loom
  world.undo()
  expect world.warp.is_bare_from(0) and world.loom == before
}

test "strokes that are all woven count among the 20 that Undo keeps" {
  var world = World()
  stroke_stripe(edit world)
  (woven, is_in_reach) = each((19, true), (20, false))
  for row in 1..=woven { stroke_stripe(edit world, first: row, last: row) }
  weave(edit world, 20)
  expect world.can_undo() == is_in_reach
  for _ in 0..=woven { world.undo() }
  expect world.warp.is_bare_from(0) == is_in_reach and not world.can_undo()
}

test "each stroke that's woven takes an Undo of its own, which spares the line before it" {
  var world = World()
  stroke_stripe(edit world)
  for thread in [10, 20, 30] { stroke(edit world, :woad, [(5, thread)]) }
  weave(edit world, 12)
  stroke(edit world, :woad, [(90, 10)])
  for _ in 0..4 {
    world.undo()
    expect world.warp.rows == stripe_on(49, 68) and world.can_undo()
  }

  world.undo()
  expect world.warp.is_bare_from(0) and not world.can_undo()

  stroke_stripe(edit world)
  weave(edit world, 80)
  before = copy world
  world.undo()
  expect world == before and not world.can_undo()
}

test "a rinse in the middle of a stroke makes it two" {
  var world = World()
  paint_ahead(edit world, 1, 10)
  world.rinse()
  stroke_stripe(edit world, first: 5, last: 15)
  for rows in [stripe_on(0, 0), stripe_on(1, 10), stripe_on(0, 0)] {
    world.undo()
    expect world.warp.rows == rows
  }
}

// ## With the apprentice

fn watch(edit world: World, edit helper: Apprentice, passes: Int) {
  for _ in 0..passes {
    weave(edit world, 1)
    helper.work(edit world, 1.0)
  }
}

test "the apprentice's strokes can't be undone, but a rinse of them can" {
  var world = World(), helper = Apprentice(1)
  watch(edit world, edit helper, 100)
  his = copy world.warp
  expect not world.can_undo() and not his.is_bare_from(0)

  world.rinse()
  world.undo()
  expect world.warp == his and not world.can_undo()
}

test "Undo leaves what the apprentice has painted since a rinse, even in the color that she had" {
  var world = World(), helper = Apprentice(1)
  dye = each(Dye.all)
  paint_ahead(edit world, 70, 100, paint: [dye; 96])
  world.end_stroke()
  world.rinse()
  watch(edit world, edit helper, 20)
  his = copy world.warp
  expect his.rows[49..80].any(row => row != bare_row)

  world.undo()
  for ahead, row in world.warp.rows {
    hers: Dye? = if 49 <= ahead < 80 { dye } else { none }
    for thread, paint in row { expect paint == (his.rows[ahead][thread] else hers) }
  }

  world.undo()
  expect world.warp == his
}

test "Undo leaves the apprentice's paint where he went over hers in the same color" {
  var world = World()
  stroke_stripe(edit world)
  at = vec2(70.5, 44.5)
  world.paint_as_apprentice(at, at, Brush { dye: :madder, radius: 0.4 })
  world.undo()
  var rows = stripe_on(0, 0)
  rows[69][44] = :madder
  expect world.warp.rows == rows
}

test "Undo says why if the apprentice has painted over all of her stroke that isn't woven" {
  var world = World()
  stroke_stripe(edit world)
  stroke(edit world, :woad, [(5, 10), (20, 10)])
  weave(edit world, each(0, 12))
  world.paint_as_apprentice(vec2(0, 10.5), vec2(25, 10.5), Brush {
    dye: each(:woad, :fern),
    radius: 4,
  })

  before = copy world.warp
  expect world.undo() == :apprentice and world.warp == before
}

// ## With a sampler

test "rinsed paint comes back only beyond a sampler that has since taken its rows" {
  var world = World()
  stroke_stripe(edit world, first: 21, last: 40)
  world.rinse()
  world.start_sampler(traced(1), :shafts)
  world.undo()
  expect world.warp.rows == stripe_on(32, 40) and world.is_sampling()
}

test "rinsed paint whose rows a sampler has taken can be brought back once that's stopped" {
  var world = World()
  stroke_stripe(edit world)
  world.rinse()
  world.start_sampler(traced(20), :floats)
  expect not world.can_undo()
  world.undo()

  // Taking back another stroke meanwhile doesn't spoil that.
  stroke_stripe(edit world, first: 235, last: 236)
  world.undo()
  if each(true, false) { world.stop_sampler() } else { world.rinse() }
  world.undo()
  expect world.warp.rows == stripe_on(61, 80)
}

test "a wash that Undo met under a sampler is forgotten, and what it washed off no longer shows" {
  var world = World()
  stroke_stripe(edit world)
  stroke(edit world, :woad, [(100, 10)])
  stroke(edit world, none, [(100, 10)])
  world.start_sampler(traced(20), :floats)
  expect world.undo() == :sampler

  world.stop_sampler()
  expect world.undo() == :as_before and world.warp.rows == stripe_on(61, 80)
  expect world.undo() is none and world.warp.is_bare_from(0)
}

test "undoing a rinse doesn't restart the sampler that it ended" {
  var world = World()
  stroke_stripe(edit world)
  world.start_sampler(traced(20), :floats)
  world.rinse()
  world.undo()
  expect world.warp.rows == stripe_on(61, 80) and not world.is_sampling()
  expect world.unwoven_paint(95) == bare_row
}
