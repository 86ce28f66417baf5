import ./cloth { FloatLimit }
import ./drafts { Draft }
import ./dyes { Dye }
import ./sampler { Variable }
import ./threading { Threading }
import ./tracing { Tracing }
import ./world { World }
import ./world_helpers { traced, weave }

fn sampled(tracing: Tracing, varied: Variable, threading: Threading, limit: FloatLimit) -> World {
  var world = World()
  world.choose(Setup { threading, limit })
  world.start_sampler(tracing, varied)
  while world.is_sampling() { weave(edit world, 1) }
  world
}

fn sheet_of(world: World) -> List<Findings> {
  world.finished_samples().map(sample => Findings.of(world.loom.cloth, sample))
}

test "on four shafts with a limit of 3, four of the drafts can only weave plain" {
  sheet = sheet_of(sampled(traced(20), :threadings, Draft.mirror.threading(4), 3))
  expect sheet.map(found => found.lifts) == [2, 2, 10, 14, 2, 2, 10]
  for k, found in sheet {
    expect found.is_plain_weave_only() == (k is 0 | 1 | 4 | 5)
    if k is 0 | 1 | 4 | 5 { expect found.paint_shown == 50 and found.bare_raised == 50 }
  }
}

test "a longer limit allows more lifts, and so do more shafts" {
  floats = sheet_of(sampled(traced(80), :floats, Draft.straight.threading(8), 7))
  expect floats.map(found => found.lifts) == [46, 134, 190, 222, 238, 254, 254, 254]

  shafts = sheet_of(sampled(traced(20), :shafts, Draft.mirror.threading(8), 7))
  expect shafts.map(found => found.lifts) == [4, 22, 84]
}

test "a tracing with no bare crossings has no share of them, and later rows change nothing" {
  set_time_limit(120s)
  solid = traced(10, paint: [some(Dye.woad); thread_count])
  var world = sampled(solid, :shafts, Draft.mirror.threading(8), 3)
  sheet = sheet_of(world)
  expect sheet.map(found => found.lifts) == [2, 2, 16]
  expect sheet.all(found => found.bare_raised is none)
  expect sheet[..2].all(found => found.paint_shown == 50)

  world.yarn = :claret
  weave(edit world, 2000)
  expect sheet_of(world) == sheet
}

test "a shaft that has no thread adds no lifts" {
  on_four = Draft.straight.threading(4)
  expect tied_sheds(Setup { threading: on_four.on_shafts(8), limit: 3 }).size == 14
}

test percent {
  1, 8     => 13
  1, 200   => 1
  1, 201   => 0
  199, 200 => 100
  2, 3     => 67
}

test "the shares are those that can be counted in the picture, between its margins" (
  draft: Draft,
  limit: FloatLimit,
) {
  set_time_limit(120s)
  for found in sheet_of(sampled(traced(5), :shafts, draft.threading(8), limit)) {
    expect found.picture.size == 13
    count = found.picture[4..9].sum(line => line.count(hex => hex == Dye.madder.hex))
    expect found.paint_shown == (F64(count) * 100.0 / 40.0).round().to_int()
    pale = found.picture[4..9].sum(line => line.count(hex => hex == 0xf3e6c8))
    expect found.bare_raised == (F64(pale) * 100.0 / 440.0).round().to_int()
  }
}
