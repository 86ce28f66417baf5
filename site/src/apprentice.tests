import ./cloth { bare_row }
import ./threading { Thread }
import ./world_helpers

fn run(edit helper: Apprentice, edit running: World, passes: Size) {
  for _ in 0..passes {
    running.step(0.25)
    helper.work(edit running, 1.0)
  }
}

test "left alone, the apprentice paints and starts new panels" {
  var helper = Apprentice(1), running = World()
  run(edit helper, edit running, 300)
  woven = running.loom.cloth
  expect woven.panels.map(panel => Draft.of(panel.threading)) == [:mirror, :summer_winter, :ripple]
  expect woven.rows.count(row => row.paint.any(dye => dye is not none)) > 180
}

test "the apprentice keeps to the weaver's threading and weft" {
  var helper = Apprentice(1), running = World()
  run(edit helper, edit running, 10)
  helper.leave_loom_alone()
  run(edit helper, edit running, 290)
  expect running.loom.cloth.panels.size == 1 and running.yarn == :indigo
  expect not running.warp.is_bare_from(0)
}

test "the apprentice keeps to her threading and weft after he's sent away and hired again" {
  var helper = Apprentice(1), running = World()
  helper.leave_loom_alone()
  helper.set_hired(false)
  helper.set_hired(true)
  run(edit helper, edit running, 100)
  expect running.loom.cloth.panels.size == 1 and running.yarn == :indigo
  expect not running.warp.is_bare_from(0)
}

test "the apprentice stands back for a while after she paints" {
  var helper = Apprentice(1), running = World()
  helper.stand_back(running)
  run(edit helper, edit running, patience - 1)
  expect running.warp.is_bare_from(0)
  run(edit helper, edit running, 30)
  expect not running.warp.is_bare_from(0)
}

test "the apprentice never paints over her paint" {
  var helper = Apprentice(each(1, 2, 3, 4)), running = World()
  running.paint(vec2(40, 48), vec2(40, 49), Brush { dye: :woad, radius: 70 })
  hers = copy running.warp.rows
  run(edit helper, edit running, 120)
  for at, row in running.loom.cloth.rows[1..] {
    for thread, dye in hers[at] { expect dye is none or row.paint[thread] == dye }
  }
}

// Whether all that she has painted is woven on the threading and in the weft that she painted it
// for, and none of it in a hem.
fn is_woven_whole(edit helper: Apprentice, edit running: World) -> Bool {
  ahead = running.warp.rows.find_last_where(row => row != bare_row) else panic("she painted")
  last = running.row_count() + ahead
  (panel, yarn) = (running.loom.cloth.panels.size - 1, running.yarn)
  run(edit helper, edit running, ahead + 2)
  rows = running.loom.cloth.rows
  rows[last].yarn == yarn and rows[last + 1].panel == panel
}

test "the apprentice doesn't start a panel before the end of her picture" {
  var helper = Apprentice(1), running = World()
  running.paint(vec2(90, 48), vec2(100, 48), Brush { dye: :woad, radius: 3 })
  expect is_woven_whole(edit helper, edit running)
}

type RowAhead = Int where 0 <= it < warp.rows_ahead

test "wherever she paints, it's woven before the apprentice changes the threading or the weft" (
  row: RowAhead,
  thread: Thread,
  has_stood_back: Bool,
  seed: u8,
) {
  set_time_limit(120s)
  var helper = Apprentice(seed), running = World()
  at = vec2(running.x_of(running.row_count() + row), F32(thread)) + 0.5
  running.paint(at, at, Brush { dye: :woad, radius: 2.6 })
  if has_stood_back { helper.stand_back(running) }
  expect is_woven_whole(edit helper, edit running)
}

test "the apprentice leaves his motif when a sampler starts, and paints again once it has ended" {
  var helper = Apprentice(1), running = World()
  run(edit helper, edit running, 10)
  his = copy running.warp.rows
  running.start_sampler(world_helpers.traced(1), :shafts)
  (first, end) = (running.sampler_rows().first, running.sampler_rows().end)
  run(edit helper, edit running, end - running.row_count() - 1)
  expect running.loom.cloth.rows[11..first].map(row => row.paint) == his[..first - 11]
  expect running.warp.is_bare_from(0) and helper.held_brush(running) is none

  run(edit helper, edit running, 20)
  expect not running.warp.is_bare_from(0)
}
