// The loom at work, with the painted warp moving through it.
import shading { Vec2, vec2 }
import ./cloth { FloatLimit, PaintRow, Setup, bare_row }
import ./drafts { Draft }
import ./dyes { Yarn }
import ./history { Change, Hindrance, History }
import ./layout { any_thread_at }
import ./loom { Loom }
import ./reasons { Crossing }
import ./sampler { Label, Sample, Sampler, Variable }
import ./span { Span, no_rows }
import ./threading { ShaftCount, Thread, Threading, thread_count }
import ./tracing { Tracing }
import ./warp { Brush, Warp, rows_ahead }

pub table Tempo | title: Str | passes_a_second: F64 {
  slow          | "Slow"     | 0.6
  steady        | "Steady"   | 4.0
  brisk         | "Brisk"    | 14.0
}

// A row is woven at the very start of its pass, and then acted out as `phase` goes from 0.0 to 1.0.
// `sampler` is the latest, which may have ended. Each panel that's a sample has one of the
// `labels`.
pub type World {
  pub readonly loom: Loom,
  chosen: Setup,
  pub readonly sampler: Sampler? = none,
  pub readonly labels: Map<Int, Label> = Map(),
  pub readonly warp: Warp = Warp(),
  pub readonly history: History = History(),
  pub readonly phase: F64 = 0.0,
  pub yarn: Yarn = :indigo,
  pub tempo: Tempo = :steady,
  pub is_paused: Bool = false,
}
  // Woven rows never change.
  claim every method { @loom.cloth.continues(old @loom.cloth) }
  // Only the passing of time weaves a row or takes yarn from the shuttle.
  claim every method except [step, start_pass] { @loom.has_rested_since(old @loom) }
  // Only a brush, a rinse or Undo changes the paint, which time just moves along.
  claim every method except [step, start_pass, apply_brush, paint, paint_for_good, rinse, undo] {
    identical(@warp, old @warp)
  }
  // What Undo can take back stays as it is while time passes, and whatever she chooses.
  claim every method except [paint, end_stroke, paint_for_good, rinse, undo] {
    identical(@history, old @history)
  }
  // Nothing alters what a sampler is to weave, and the cloth has what it has woven so far.
  claim every method except [start_sampler] {
    @sampler?.tracing == old @sampler?.tracing and @sampler?.setups == old @sampler?.setups
  }
  claim if @sampler is some(latest) { latest.is_followed_by(@loom.cloth) }
  claim if @sampler is some(latest) and @loom.cloth.rows.size < latest.rows.end {
    latest.can_go_on(@loom)
  }
  // Only Stop, a rinse or a choice of setup ends a sampler early.
  claim every method except [
    start_sampler,
    stop_sampler,
    rinse,
    choose,
    rethread,
    use_shafts,
    limit_floats,
  ] { identical(@sampler, old @sampler) }
  // However a sample is cut short, a new panel with her choices is to follow it.
  claim every method except [step, start_pass] {
    if old @sampler is some(latest) and latest.has_sample_on(@loom.cloth.rows.size) {
      identical(@sampler, old @sampler) or @loom.next_setup == @chosen
    }
  }
  // A sampler never lies over her paint.
  claim if @sampler is some(latest) {
    every ahead in 0..rows_ahead {
      not latest.rows.has(@loom.cloth.rows.size + ahead) or @warp.rows[ahead] == bare_row
    }
  }
  // The loom has her choice, or is about to, unless it's weaving a sample.
  claim if @sampler is some(latest) and latest.has_sample_on(@loom.cloth.rows.size) {
    @labels.has(@loom.cloth.panels.size - 1)
  } else {
    @chosen == (@loom.next_setup else @loom.cloth.setup())
  }

pub fn World.new() -> World {
  chosen = Setup { threading: Draft.mirror.threading(8), limit: 7 }
  var world = World { loom: Loom(chosen, :indigo), chosen }
  world.start_pass()
  world
}

pub fn World.passes_in(self, seconds: F64) -> F64 {
  if @is_paused { 0.0 } else { seconds * @tempo.passes_a_second }
}

pub fn World.step(edit self, seconds: F64) {
  // The chosen threading and limit take over within two rows, of which the last is the old panel's
  // hem. After that, only a sample is woven in any other way.
  claim @setup() == old @setup()
  claim every at in old @row_count() + 2..@row_count() {
    @is_woven_as_chosen(at) or @has_sample_on(at)
  }

  // No paint is lost or moved. Each row of it has been woven, or is still on its way. The rows that
  // a sampler takes were bare.
  claim identical(@sampler, old @sampler)
  claim every ahead in 0..rows_ahead {
    row = old @row_count() + ahead
    old @warp.rows[ahead] == (if @sampler_rows().has(row) { bare_row } else { @paint_on(row) })
  }

  @phase += @passes_in(seconds)
  while @phase >= 1.0 {
    invariant @loom.rows_to_seam() <= max(old @row_count() + 2 - @row_count(), 0)

    @phase -= 1.0
    @start_pass()
  }
}

spec fn World.is_woven_as_chosen(self, at: Int) -> Bool {
  require 0 <= at < @row_count()

  @loom.cloth.panels[@loom.cloth.rows[at].panel] == @setup()
}

spec fn World.has_sample_on(self, row: Int) -> Bool {
  @sampler is some(latest) and latest.has_sample_on(row)
}

spec fn World.paint_on(self, row: Int) -> PaintRow {
  require 0 <= row < @row_count() + rows_ahead

  if row < @row_count() { @loom.cloth.rows[row].paint } else { @unwoven_paint(row) }
}

// The warp is bare before the start of the cloth, and beyond the reach of a brush or a sampler.
pub fn World.unwoven_paint(self, row: Int) -> PaintRow {
  if @sampler is some(sampler) and sampler.rows.has(row) { return sampler.paint_on(row) }
  @warp.rows.get(row - @row_count()) else bare_row
}

// Weaves the paint that has reached the loom, in the chosen weft.
fn World.start_pass(edit self) {
  claim @row_count() == old @row_count() + 1 and @yarn == old @yarn
  claim @loom.cloth.rows[old @row_count()].yarn == @yarn
  claim @loom.cloth.rows[old @row_count()].paint == old @unwoven_paint(@row_count())
  claim [old @warp.rows[0]] + @warp.rows == old @warp.rows + [bare_row]
  claim identical(@sampler, old @sampler)
  claim @setup() == old @setup() and @loom.rows_to_seam() == max(old @loom.rows_to_seam() - 1, 0)
  claim if old @loom.rows_to_seam() == 0 {
    @is_woven_as_chosen(old @row_count()) or @has_sample_on(old @row_count())
  }

  (row, paint) = (@row_count(), @warp.advance())
  if @sampler is some(sampler) and sampler.rows.has(row) {
    sampler.weave(edit @loom, @yarn, @chosen)
    if sampler.label_after(row) is some(label) { @labels[@loom.cloth.panels.size - 1] = label }
  } else {
    @loom.weave(paint, @yarn)
  }
}

// The setup that was last chosen, which may still be waiting for a hem or for a sampler to end.
pub fn World.setup(self) -> Setup { @chosen }

pub fn World.choose(edit self, setup: Setup) {
  claim @setup() == setup and not @is_sampling()

  @stop_sampler()

  // Her own rows never share a sample's panel, even if she sets hers up the same.
  if @labels.has(@newest_panel()) { @loom.end_panel(setup) } else { @loom.rethread(setup) }
  @chosen = setup
}

fn World.newest_panel(self) -> Int { @loom.cloth.panels.size - 1 }

pub fn World.rethread(edit self, threading: Threading) {
  claim @setup().threading == threading and @setup().limit == old @setup().limit
  claim not @is_sampling()

  @choose(Setup { ..@setup(), threading })
}

pub fn World.use_shafts(edit self, count: ShaftCount) {
  spec before = old @setup().threading
  claim @setup().threading.shaft_count == count and @setup().limit == old @setup().limit
  claim not @is_sampling()

  // If she drew the threading herself, a thread only moves when its shaft is taken away.
  claim if Draft.of(before) is none {
    every thread in 0..thread_count {
      before.shafts[thread] >= count or @setup().threading.shafts[thread] == before.shafts[thread]
    }
  }

  @rethread(drafts.refit(@setup().threading, count))
}

pub fn World.limit_floats(edit self, limit: FloatLimit) {
  claim @setup().limit == limit and @setup().threading == old @setup().threading
  claim not @is_sampling()

  @choose(Setup { ..@setup(), limit })
}

// The sampler follows the paint that's on the warp.
pub fn World.start_sampler(edit self, tracing: Tracing, varied: Variable) {
  claim @is_sampling() and @setup() == old @setup()
  claim if old @is_sampling() {
    identical(self, old self)
  } else {
    @sampler?.tracing == tracing and @sampler?.setups == varied.setups(@setup())
  }

  // All of that paint comes before it.
  claim old @is_sampling() or every ahead in 0..rows_ahead {
    @warp.rows[ahead] == bare_row or @row_count() + ahead < @sampler_rows().first
  }

  if @is_sampling() { return }
  @sampler = Sampler(tracing, varied, varied.setups(@chosen), @row_count() + @warp.painted_length())
}

pub fn World.stop_sampler(edit self) {
  claim not @is_sampling() and @setup() == old @setup()

  if not @is_sampling() { return }
  (row, panel) = (@row_count(), @newest_panel())
  if edit @sampler is some(sampler) { sampler.stop_at(row) }
  if edit @labels.get(panel) is some(label) {
    label.is_cut_short = true
    @loom.end_panel(@chosen)
  }
}

// The latest sampler's rows, woven or not. Her own paint is never on them.
pub fn World.sampler_rows(self) -> Span { @sampler?.rows else no_rows }

// A sampler is under way from when it's started until its last hem is woven, or it's stopped.
pub fn World.is_sampling(self) -> Bool { @row_count() < @sampler_rows().end }

// Those of the latest sampler.
pub fn World.finished_samples(self) -> List<Sample> {
  claim every sample in result {
    @sampler is some(latest) and sample.is_woven_from(latest.tracing, @loom.cloth)
  }

  // None is left out, and none was cut short.
  claim if @sampler is some(latest) {
    every k in 0..latest.setups.size { (k < result.size) == latest.has_finished(k, @loom.cloth) }
  }

  (@sampler else return []).finished(@loom.cloth)
}

pub fn World.row_count(self) -> Size { @loom.cloth.rows.size }

// How many rows the warp and the cloth have moved since the start.
pub fn World.travel(self) -> F64 { F64(@row_count() - 1) + @phase }

// Where a row starts in the scene. Rows are counted from the start of the cloth, and go on along
// the unwoven warp.
pub fn World.x_of(self, row: Int) -> F32 { F32(F64(row - @row_count() + 1) - @phase) }

pub fn World.row_at(self, x: F32) -> Int {
  @row_count() - 1 + (F64(x) + @phase).floor().to_int_clamped()
}

pub fn World.woven_crossing_at(self, at: Vec2) -> Crossing? {
  row = try Size.of(@row_at(at.x))
  if row < @row_count() { Crossing { row, thread: try any_thread_at(at.y) } } else { none }
}

pub fn World.middle_of(self, crossing: Crossing) -> Vec2 {
  vec2(@x_of(crossing.row), F32(crossing.thread)) + 0.5
}

// Paints from one place in the scene to another, and returns the crossings that it touched.
fn World.apply_brush(edit self, from: Vec2, to: Vec2, brush: Brush) -> List<(Int, Thread)> {
  origin = vec2(@x_of(@row_count()), 0)
  rows = @sampler_rows()
  spared = Span { first: rows.first - @row_count(), end: rows.end - @row_count() }
  @warp.stroke(from - origin, to - origin, brush, spared: spared)
}

// This is part of her stroke, which goes on until `end_stroke`.
pub fn World.paint(edit self, from: Vec2, to: Vec2, brush: Brush) {
  claim if @warp == old @warp {
    identical(@history, old @history)
  } else if old @history.is_mid_stroke {
    @history.has_continued(old @history, old @warp, @warp, @row_count())
  } else {
    @history.has_added(old @history, old @warp, @warp, @row_count())
  }

  claim @history.is_mid_stroke == (old @history.is_mid_stroke or @warp != old @warp)

  before = copy @warp
  _ = @apply_brush(from, to, brush)
  @history.note_stroke(before, @warp, @row_count())
}

pub fn World.end_stroke(edit self) {
  claim identical(@history.changes, old @history.changes) and not @history.is_mid_stroke

  @history.end_stroke()
}

// This is how the apprentice paints. Undoing something that came before won't take it off.
pub fn World.paint_for_good(edit self, from: Vec2, to: Vec2, brush: Brush) {
  claim @history.changes.size == old @history.changes.size

  // Each of her changes lets go of the crossings that he changes. It keeps the rest, unless they
  // have his color.
  claim every k, change in @history.changes {
    every row: Int {
      every thread in 0..thread_count {
        ahead = row - @row_count()
        is_kept = change.at(row, thread) == old @history.changes[k].at(row, thread)
        if 0 <= ahead < rows_ahead {
          (is_kept and @warp.rows[ahead][thread] == old @warp.rows[ahead][thread])
            or (change.at(row, thread) == :unchanged and @warp.rows[ahead][thread] == brush.dye)
        } else {
          is_kept
        }
      }
    }
  }

  touched = @apply_brush(from, to, brush)
  for done, (ahead, thread) in touched {
    invariant @history.changes.size == old @history.changes.size
    invariant every k, change in @history.changes {
      every row: Int {
        every one in 0..thread_count {
          is_his =
            0 <= row - @row_count() < rows_ahead and touched[..done].has((row - @row_count(), one))
          change.at(row, one)
            == if is_his { history.Former.unchanged } else { old @history.changes[k].at(row, one) }
        }
      }
    }

    @history.forget(@row_count() + ahead, thread)
  }
}

pub fn World.rinse(edit self) {
  claim not @is_sampling() and @warp.is_bare_from(0)
  claim if @warp == old @warp {
    identical(@history, old @history)
  } else {
    @history.has_added(old @history, old @warp, @warp, @row_count()) and not @history.is_mid_stroke
  }

  @stop_sampler()
  @history.note_rinse(@warp, @row_count())
  @warp = Warp()
}

pub fn World.can_undo(self) -> Bool {
  claim result == any change in @history.changes { @has_left_to_undo(change) }

  @history.can_undo(@warp, @row_count(), @sampler_rows())
}

spec fn World.has_left_to_undo(self, change: Change) -> Bool {
  change.can_be_undone(@warp, @row_count(), @sampler_rows())
}

// Takes back her latest stroke or rinse, except from rows that are woven or that a sampler has. If
// that leaves nothing of it, this says why.
pub fn World.undo(edit self) -> ignorable Hindrance? {
  spec changes = old @history.changes

  // No paint is ever lost or changed outside the crossings of her latest stroke or rinse.
  claim every ahead in 0..rows_ahead {
    every thread in 0..thread_count {
      @warp.rows[ahead][thread] == old @warp.rows[ahead][thread]
        or (changes.last() is some(latest)
          and latest.at(@row_count() + ahead, thread) != :unchanged)
    }
  }

  // Only the paint and the history change. Unless the button is dimmed, just the latest change is
  // forgotten.
  claim identical(self, World { ..old self, warp: @warp, history: @history })
  claim if old @can_undo() {
    changes.size > 0 and identical(@history.changes, changes[..changes.size - 1])
  } else {
    identical(self, old self)
  }

  // Each crossing that it changed gets back what it had.
  claim if changes.last() is some(taken) {
    every ahead in 0..rows_ahead {
      every thread in 0..thread_count {
        (row, paint) = (@row_count() + ahead, old @warp.rows[ahead][thread])
        @warp.rows[ahead][thread]
          == if @sampler_rows().has(row) { paint } else { taken.gives_back(row, thread, paint) }
      }
    }
  }

  // Unless the button is dimmed, she either sees the paint change or is told why it didn't.
  claim (result is not none) == (old @can_undo() and @warp == old @warp)

  if not @can_undo() { return none }
  (first, spared) = (@row_count(), @sampler_rows())
  @history.undo(edit @warp, first, spared)
}

// Nothing calls this. It's here to claim that, whatever came before, one Undo mends a stray rinse
// or a slip of the brush, and leaves all the paint as it was.
fn blunder_and_undo(edit world: World, slip: (Vec2, Vec2, Brush)?) {
  require not world.history.is_mid_stroke
  claim world.warp == old world.warp

  before = copy world.warp
  if slip is some((from, to, brush)) { world.paint(from, to, brush) } else { world.rinse() }
  world.end_stroke()
  if world.warp == before { return }

  spec latest = world.history.changes[world.history.changes.size - 1]
  prove every ahead in 0..rows_ahead {
    every thread in 0..thread_count {
      latest.gives_back(world.row_count() + ahead, thread, world.warp.rows[ahead][thread])
        == before.rows[ahead][thread]
    }
  }

  world.undo()
}
