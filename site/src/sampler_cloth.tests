// Examples of the cloth that a world weaves during a sampler, and after one that ends early.
import shading { vec2 }
import ./cloth { FloatLimit, PaintRow, Setup, bare_row }
import ./drafts { Draft }
import ./sampler { Label }
import ./threading { ShaftCount }
import ./warp { Brush }
import ./world { World }
import ./world_helpers { by_hand, paint_ahead, stripe_row, traced, weave }

fn setup(draft: Draft, shafts: ShaftCount, limit: FloatLimit) -> Setup {
  Setup { threading: draft.threading(shafts), limit }
}

// This has ten rows, and her choice has taken over.
fn world_with(chosen: Setup) -> World {
  var world = World()
  world.choose(chosen)
  weave(edit world, 9)
  world
}

// Which of the rows after those ten were hems, where the first is the 1st.
fn hems(world: World) -> List<Int> {
  woven = world.loom.cloth
  var found = List<Int>()
  for at in 10..woven.rows.size {
    next_panel = woven.rows.get(at + 1)?.panel else (woven.panels.size - 1)
    if next_panel != woven.rows[at].panel { found.push(at - 9) }
  }

  found
}

// The paint on those rows, and how their panels were set up.
fn paint(world: World, first: Int, last: Int) -> List<PaintRow> {
  world.loom.cloth.rows[9 + first..=9 + last].map(row => row.paint)
}

fn setup_at(world: World, number: Int) -> Setup {
  world.loom.cloth.panels[world.loom.cloth.rows[9 + number].panel]
}

fn label_at(world: World, number: Int) -> Label? {
  world.labels.get(world.loom.cloth.rows[9 + number].panel)
}

fn bare_rows(rows: Int) -> List<PaintRow> { List.filled(rows, bare_row) }

fn stripe_rows(rows: Int) -> List<PaintRow> { List.filled(rows, stripe_row()) }

test "varying the threadings weaves seven panels of 28 rows, and then starts one of hers" {
  hers = setup(:mirror, 4, 3)
  var world = world_with(hers)
  world.start_sampler(traced(20), :threadings)
  for _ in 0..200 {
    expect world.is_sampling() and world.setup() == hers
    weave(edit world, 1)
  }

  expect not world.is_sampling()
  weave(edit world, 5)
  expect hems(world) == [4, 32, 60, 88, 116, 144, 172, 200]
  for k, draft in Draft.all {
    expect setup_at(world, 5 + k * 28) == setup(draft, 4, 3)
    expect paint(world, 5 + k * 28, 32 + k * 28) == bare_rows(4) + stripe_rows(20) + bare_rows(4)
    expect label_at(world, 5 + k * 28) == Label { number: k + 1, out_of: 7, varied: :threadings }
  }

  expect setup_at(world, 201) == hers and label_at(world, 201) is none
}

test "no brush changes a sampler that's longer than the warp, and the weft can be changed" {
  set_time_limit(120s)
  var world = world_with(setup(:straight, 8, 7))
  world.start_sampler(traced(80), :floats)
  for turn in 0..12 {
    brush = Brush { dye: if turn % 2 == 0 { :woad } else { none }, radius: 5 }
    world.paint(vec2(0, 44), vec2(200, 44), brush)
    world.yarn = if turn < 6 { :claret } else { :spruce }
    weave(edit world, 59)
  }

  expect hems(world) == [4, 92, 180, 268, 356, 444, 532, 620, 708]
  for k in 0..8 {
    expect setup_at(world, 5 + k * 88) == setup(:straight, 8, k + 2)
    expect paint(world, 5 + k * 88, 92 + k * 88) == bare_rows(4) + stripe_rows(80) + bare_rows(4)
  }

  expect [363, 364].map(at => world.loom.cloth.rows[at].yarn) == [:claret, :spruce]
}

test "her mark is woven first, and the last sample is hemmed though hers is set up the same" {
  hers = setup(:mirror, 8, 7)
  var world = world_with(hers)
  paint_ahead(edit world, 91, 100)
  world.start_sampler(traced(20), :shafts)
  weave(edit world, 195)
  expect paint(world, 90, 109) == bare_rows(1) + stripe_rows(10) + bare_rows(8) + stripe_rows(1)
  expect hems(world) == [104, 132, 160, 188]
  expect [100, 188, 189].all(number => setup_at(world, number) == hers)
}

test "a stroke along the whole warp paints just the rows before and after the sampler" {
  var world = world_with(setup(:mirror, 8, 7)), dot = bare_row
  dot[44] = :woad
  paint_ahead(edit world, 10, 10, paint: dot)
  world.start_sampler(traced(1), :shafts)
  paint_ahead(edit world, 1, 50, paint: dot)
  weave(edit world, 50)
  sample = bare_rows(4) + stripe_rows(1) + bare_rows(4)
  expect paint(world, 1, 50)
    == List.filled(10, dot) + bare_rows(4) + sample + sample + sample + List.filled(9, dot)
}

test "a sampler can follow paint on the warp's very last row" {
  var world = world_with(setup(:mirror, 8, 7))
  paint_ahead(edit world, 240, 240)
  world.start_sampler(traced(1), :shafts)
  weave(edit world, 275)
  expect paint(world, 240, 249) == stripe_rows(1) + bare_rows(8) + stripe_rows(1)
  expect hems(world) == [244, 253, 262, 271]
}

test "a threading that she drew is the third sample of the shafts, and comes back after it" {
  hers = Setup { threading: by_hand(), limit: 7 }
  var world = world_with(hers)
  world.start_sampler(traced(20), :shafts)
  weave(edit world, 90)
  expect hems(world) == [4, 32, 60, 88]
  expect setup_at(world, 61) == hers and setup_at(world, 89) == hers
}

test "a choice that's waiting for two more rows takes over before the opening hem" {
  var world = World()
  weave(edit world, 8)
  world.limit_floats(5)
  weave(edit world, 1)
  world.limit_floats(3)
  world.start_sampler(traced(1), :shafts)
  weave(edit world, 32)
  expect hems(world) == [2, 4, 13, 22, 31]
  expect [2, 3, 5, 32].map(number => Int(setup_at(world, number).limit)) == [5, 3, 3, 3]
}

// ## Ending early

// She has Mirror on 4 shafts, and this many rows of a sampler of the threadings have been woven.
fn part_way(rows: Int) -> World {
  var world = world_with(setup(:mirror, 4, 3))
  world.start_sampler(traced(20), :threadings)
  weave(edit world, rows)
  world
}

test "choosing a limit ten rows into the third sample hems it, and cuts it short" {
  var world = part_way(70)
  world.limit_floats(5)
  weave(edit world, 60)
  expect hems(world) == [4, 32, 60, 71] and setup_at(world, 72) == setup(:mirror, 4, 5)
  expect paint(world, 70, 130) == stripe_rows(1) + bare_rows(60)
  expect label_at(world, 60) == Label { number: 2, out_of: 7, varied: :threadings }
  expect label_at(world, 71)
    == Label { number: 3, out_of: 7, varied: :threadings, is_cut_short: true }
}

test "stopping before the opening hem adds no panel" {
  var world = part_way(each(0..4))
  world.stop_sampler()
  weave(edit world, 40)
  expect hems(world).is_empty() and paint(world, 1, 40) == bare_rows(40) and world.labels.size == 0
}

test "a sample with no rows yet gets two, and one that lacks only its hem is still cut short" {
  (rows, hem) = each((4, 6), (5, 6), (31, 32))
  var world = part_way(rows)
  world.stop_sampler()
  weave(edit world, 40)
  expect hems(world) == [4, hem] and setup_at(world, hem + 1) == setup(:mirror, 4, 3)
  expect label_at(world, hem)
    == Label { number: 1, out_of: 7, varied: :threadings, is_cut_short: true }
}

test "she gets a new panel even if she chooses just what the sample has, again and again" {
  var world = part_way(40)
  for _ in 0..2 { world.rethread(Draft.rosepath.threading(4)) }
  weave(edit world, 10)
  expect hems(world) == [4, 32, 41] and setup_at(world, 42) == setup_at(world, 41)
}

test "her paint beyond a sampler stays where it is when that's stopped, unless she rinses" {
  var world = part_way(10)
  paint_ahead(edit world, 195, 196)
  is_rinsed = each(false, true)
  if is_rinsed { world.rinse() } else { world.stop_sampler() }
  weave(edit world, 200)
  expect hems(world) == [4, 11]
  expect paint(world, 11, 206)
    == bare_rows(194) + (if is_rinsed { bare_rows(2) } else { stripe_rows(2) })
}
