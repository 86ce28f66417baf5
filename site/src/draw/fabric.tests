// These run the shader on the CPU, and read every crossing back from its color.
import shading { srgb }
import ../cloth { Row }
import ../dyes { Dye }
import ../layout { Layout }
import ../selvedge { AnyThread }
import ../threading { Thread }
import ../warp { Brush }
import ../world { World }
import ../world_helpers
import ./shader_helpers { chart_of, four_panels, has_hue }

fn thread_color(paint: Dye?) -> Rgb { paint.map(dye => srgb(dye.hex)) else palette.linen }

fn color_of(world: World, chart: Chart, row: Int, thread: AnyThread) -> Rgb {
  color = color_at(chart, vec2(world.x_of(row), F32(thread)) + 0.5, 0.05)
  expect color.a == 1
  color.rgb()
}

fn is_up(rows: [Row], at: Int, thread: Thread) -> Bool {
  rows.get(at) is some(row) and row.shed[thread]
}

test "each crossing shows its row's own weft, unless its shaft rose, and then its own thread" {
  var world = four_panels(), view = Layout(each(2.0, 0.5))
  world.step(0.1)
  view.corner.x -= each(0, 130.3)
  (chart, rows) = (chart_of(world, view), world.loom.cloth.rows)

  var hidden_paint = 0, echoes = 0
  for at in max(world.row_at(view.left()), 0)..=min(world.row_at(view.right()), rows.size - 2) {
    row = rows[at]
    yarn = srgb(row.yarn.hex)
    for thread, shaft in world.loom.cloth.panels[row.panel].threading.shafts {
      (color, paint) = (color_of(world, chart, at, thread), row.paint[thread])
      expect has_hue(color, yarn) != row.lift.raises(shaft)
      if not row.lift.raises(shaft) {
        if paint is not none { hidden_paint += 1 }
      } else if is_up(rows, at - 1, thread) or is_up(rows, at + 1, thread) {
        expect has_hue(color, thread_color(paint))
        if paint is none { echoes += 1 }
      } else {
        // A speck is tinted by the weft round it.
        expect has_hue(color, thread_color(paint) * (yarn * 1.6 + 0.26))
      }
    }
  }

  expect hidden_paint > 100 and echoes > 100
}

test "the newest row is bare warp until the reed beats it" {
  var world = four_panels()
  (seconds, is_beaten) = each((0.1, false), (0.23, true))
  world.step(seconds)
  (chart, at) = (chart_of(world, Layout(1.6)), world.row_count() - 1)
  newest = world.loom.cloth.rows[at]
  for thread, is_raised in newest.shed {
    shows_weft = has_hue(color_of(world, chart, at, thread), srgb(newest.yarn.hex))
    expect shows_weft == (is_beaten and not is_raised)
  }
}

test "unwoven paint shows where it lies, with a blush on just the threads of its shafts" {
  world = four_panels()
  (chart, shafts) = (chart_of(world, Layout(1.6)), world.setup().threading.shafts)
  light = rgb(0.88, 0.85, 0.8)
  for ahead, paint in world.warp.rows[..60] {
    for thread, dye in paint {
      is_echo = dye is none and any other in 0..paint.size {
        shafts[other] == shafts[thread] and paint[other] is not none
      }

      color = color_of(world, chart, world.row_count() + ahead, thread)
      expect has_hue(color, thread_color(dye) * light) != is_echo
    }
  }
}

test "a stroke beyond both edges paints all 96 threads and neither selvedge thread" {
  var world = World()
  world.paint(vec2(10, -20), vec2(10, 116), Brush { dye: :madder, radius: 5 })
  is_woven = each(false, true)
  if is_woven { world.step(6.0) }
  chart = chart_of(world, Layout(1.6))
  for row in 6..14 {
    paint = if is_woven { world.loom.cloth.rows[row].paint } else { world.warp.rows[row - 1] }
    expect paint.all(dye => dye == :madder)

    // In the cloth, the weft hides one of the two.
    edges = [color_of(world, chart, row, -1), color_of(world, chart, row, 96)]
    hidden = if is_woven { 1 } else { 0 }
    expect edges.count(color => has_hue(color, palette.cord)) == 2 - hidden
    expect edges.count(color => has_hue(color, srgb(world.yarn.hex))) == hidden
  }
}

// The largest jump in any thread's color, from the end of the row before to the start of this one.
fn jump_at(world: World, chart: Chart, row: Int, threads: [Int]) -> F32 {
  var largest: F32 = 0
  for thread in threads {
    at = vec2(world.x_of(row), F32(thread) + 0.5)
    (before, after) = (at - vec2(0.001, 0), at + vec2(0.001, 0))
    largest = max(largest, abs(color_at(chart, after, 0.05).g - color_at(chart, before, 0.05).g))
  }

  largest
}

const all_threads = List.filled_by(98, k => k - 1)

test "no line crosses the bare warp at row 1024" {
  var world = World()
  world.step(234.75)
  expect world.row_count() * 5 == 4700
  expect jump_at(world, chart_of(world, Layout(1.6)), 1024, all_threads) < 0.01
}

test "the grain runs on unbroken at every row, along bare threads and along floats" {
  set_time_limit(120s)
  var world = World(), floats = 0
  while world.row_count() < 2200 {
    world.paint(vec2(0, 48.5), vec2(110, 48.5), Brush { dye: :fern, radius: 2 })
    world.step(25.0)
    (chart, rows) = (chart_of(world, Layout(1.6)), world.loom.cloth.rows)
    for row in rows.size + 15..rows.size + 115 {
      expect jump_at(world, chart, row, all_threads) < 0.01
    }

    for row in max(rows.size - 101, 1)..rows.size - 1 {
      floating = all_threads[1..97].filter(k => rows[row - 1].shed[k] and rows[row].shed[k])
      expect jump_at(world, chart, row, floating) < 0.01
      floats += floating.size
    }
  }

  expect floats > 20_000
}

test "a sampler's unwoven rows are hatched and take no blush, while hers on each side do" {
  var world = World()
  world_helpers.paint_ahead(edit world, 1, 5)
  world.start_sampler(world_helpers.traced(6), :shafts)
  world_helpers.paint_ahead(edit world, 52, 60)

  // After fifteen passes, the newest row has the tracing's paint and hasn't been beaten.
  world_helpers.weave(edit world, each(0, 15))
  (chart, light) = (chart_of(world, Layout(1.6)), rgb(0.88, 0.85, 0.8))
  for row in max(world.row_count() - 1, 1)..=60 {
    is_samplers = 6 <= row <= 51
    is_painted = not is_samplers or row is 14..=19 | 28..=33 | 42..=47
    expect has_hue(color_of(world, chart, row, 44), thread_color(:madder) * light) == is_painted

    // Thread 13 shares a shaft with thread 45.
    echo = color_of(world, chart, row, 12)
    expect has_hue(echo, palette.hatching * light) == is_samplers
    expect not has_hue(echo, palette.linen * light)
  }
}
