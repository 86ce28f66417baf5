// These run the shader on the CPU, and follow the weft through its picture, round each turn.
import shading { Rgba, srgb, vec2 }
import ../cloth { FloatLimit }
import ../drafts { Draft }
import ../dyes { Yarn }
import ../layout { Layout }
import ../pose { Pose }
import ../threading { ShaftCount, Thread, thread_count }
import ../warp { Brush }
import ../world { World }
import ./chart { Chart }
import ./fabric
import ./shader_helpers { chart_of, has_hue }

// A loom that's being watched. `landings` has the shuttle's y at the end of each row.
type Watch { world: World, landings: List<F32> }

// Each step ends just after the reed has beaten.
fn Watch.new() -> Watch {
  var world = World()
  world.step(0.23)
  Watch { landings: [Pose(world).shuttle.y], world }
}

fn Watch.weave(edit self, rows: Int) {
  for _ in 0..rows {
    @world.step(0.25)
    @landings.push(Pose(@world).shuttle.y)
  }
}

// `along` is how far across the row to look, from 0.0 to 1.0.
fn Watch.color(self, chart: Chart, row: Int, y: F32, along: F32 = 0.5) -> Rgba {
  fabric.color_at(chart, vec2(@world.x_of(row) + along, y), 0.05)
}

fn Watch.shows_weft(self, chart: Chart, row: Int, y: F32, along: F32 = 0.5) -> Bool {
  color = @color(chart, row, y, along)
  color.a == 1 and has_hue(color.rgb(), srgb(@world.loom.cloth.rows[row].yarn.hex))
}

// Threads 1 to 7 are painted for 30 rows, in which the weft and then the threading change.
fn painted_at_the_edge() -> Watch {
  var watch = Watch()
  watch.world.rethread(Draft.straight.threading(8))
  watch.weave(2)
  watch.world.paint(vec2(-2, 3.5), vec2(28, 3.5), Brush { dye: :madder, radius: 3.4 })
  watch.weave(9)
  watch.world.yarn = :claret
  watch.weave(10)
  watch.world.rethread(Draft.point.threading(8))
  watch.weave(15)
  watch
}

test "with threads 1 to 7 painted, the weft goes under and back over a thread at each turn" {
  watch = painted_at_the_edge()
  (chart, rows) = (chart_of(watch.world, Layout(1.6)), watch.world.loom.cloth.rows)
  expect any at in 1..rows.size { rows[at].lift == rows[at - 1].lift }
  for at in 1..rows.size {
    outside: F32 = if watch.landings[at - 1] < 0 { -0.5 } else { 96.5 }
    expect not watch.shows_weft(chart, at - 1, outside) and watch.shows_weft(chart, at, outside)
  }
}

test "a loop joins two rows at the edge where the shuttle turned, and not at the other" {
  // That's long enough to empty a bobbin, or else to bring the row where the grain wraps round.
  var watch = painted_at_the_edge()
  watch.weave(each(0, 105, 1050))
  (chart, end) = (chart_of(watch.world, Layout(1.6)), watch.world.row_count())
  for at in max(end - 120, 1)..end {
    turned_at_first = watch.landings[at - 1] < 0
    expect turned_at_first != (watch.landings[at] < 0)
    for (row, along) in [(at - 1, F32(0.97)), (at, F32(0.03))] {
      expect watch.shows_weft(chart, row, -1.5, along) == turned_at_first
      expect watch.shows_weft(chart, row, 97.5, along) != turned_at_first
    }
  }
}

test "the next row changes nothing at the ends of a woven one, even in another weft" {
  var watch = Watch()
  watch.weave(each(1, 2))
  row = watch.world.row_count() - 1
  before = watch.ends_of(row)
  watch.world.yarn = :claret
  watch.weave(1)
  expect watch.ends_of(row) == before and before.has(true)
}

// Where a row's own weft shows, beyond each edge.
fn Watch.ends_of(self, row: Int) -> List<Bool> {
  chart = chart_of(@world, Layout(1.6))
  var shown = List<Bool>()
  for tenths in 1..25 by 2 {
    for y in [F32(-tenths) / 10, 96 + F32(tenths) / 10] {
      for along in 1..10 by 2 { shown.push(@shows_weft(chart, row, y, F32(along) / 10)) }
    }
  }

  shown
}

// The y of each thread that's drawn on the unwoven warp.
fn Watch.threads_seen(self, chart: Chart) -> List<F32> {
  List
    .filled_by(thread_count + 6, k => F32(k) - 2.5)
    .filter(y => @color(chart, @world.row_count() + 1, y).a == 1)
}

// A float goes on for as long as the weft stays on one face, whichever row it's in. It skips each
// of the 96 threads that it crosses.
fn Watch.expect_short_floats(self) {
  (chart, woven) = (chart_of(@world, Layout(1.6)), @world.loom.cloth)
  threads = @threads_seen(chart)
  var was_on_top = true, skipped = 0
  for at, row in woven.rows {
    crossed = if @landings[at] < 0 { threads.reversed() } else { threads }
    for y in crossed {
      is_on_top = @shows_weft(chart, at, y)
      if is_on_top != was_on_top { (was_on_top, skipped) = (is_on_top, 0) }
      if 0 < y < thread_count { skipped += 1 }
      expect skipped <= woven.panels[row.panel].limit
    }
  }
}

type Change = paint(Thread) | rethread(Draft, ShaftCount) | limit(FloatLimit) | weft(Yarn)

type Rows = Int where 0 <= it <= 8

test "whatever is painted or chosen, the weft never skips more than the limit, even round a turn" (
  steps: [(Change, Rows); 5],
) {
  set_time_limit(120s)
  var watch = Watch()
  for (change, rows) in steps {
    match change {
      :paint(thread) => watch.world.paint(vec2(0, F32(thread)), vec2(12, F32(thread)), Brush {
        dye: :fern,
        radius: 5,
      })
      :rethread(draft, count) => watch.world.rethread(draft.threading(count))
      :limit(limit) => watch.world.limit_floats(limit)
      :weft(yarn) => watch.world.yarn = yarn
    }

    watch.weave(rows)
  }

  watch.expect_short_floats()
}

test "with threads 1 to 7 painted, the weft never skips more than the limit round a turn" {
  painted_at_the_edge().expect_short_floats()
}
