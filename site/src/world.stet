// The loom at work, with the painted warp moving through it. This file has what a world holds, and
// the rules that all its methods keep. The methods are in world/, with a file for each job.
import shading { Vec2, vec2 }
import ./cloth { FloatLimit, PaintRow, Setup, bare_row }
import ./drafts { Draft }
import ./dyes { Dye, Yarn }
import ./history { Change, Hindrance, History, Unwoven }
import ./layout { any_thread_at }
import ./loom { Loom }
import ./reasons { Crossing }
import ./sampler { Label, Sample, Sampler, Variable }
import ./span { Span, no_rows }
import ./threading { ShaftCount, Thread, Threading, thread_count }
import ./tracing { Tracing }
import ./warp { Brush, Warp, rows_ahead }

part world/time, world/choices, world/samplers, world/places, world/strokes, world/undo

// A row is woven at the very start of its pass, and then acted out as `phase` goes from 0.0 to 1.0.
// `sampler` is the latest, which may have ended. Each panel that's a sample has one of the
// `labels`.
pub type World {
  pub readonly loom: Loom,
  chosen: Setup,
  pub readonly sampler: Sampler? = none,
  pub readonly labels: Map<Int, Label> = Map(),
  pub readonly warp: Warp = Warp(),
  pub readonly history: History = History(),
  pub readonly phase: F64 = 0.0,
  pub yarn: Yarn = :indigo,
  pub tempo: Tempo = :steady,
  pub is_paused: Bool = false,
}
  // Woven rows never change.
  claim every method { @loom.cloth.continues(old @loom.cloth) }
  // Only the passing of time weaves a row or takes yarn from the shuttle.
  claim every method except [step, start_pass] { @loom.has_rested_since(old @loom) }
  // Only a brush, a rinse or Undo changes the paint, which time just moves along.
  claim every method except [
    step,
    start_pass,
    apply_brush,
    paint,
    paint_as_apprentice,
    rinse,
    undo,
  ] { identical(@warp, old @warp) }
  // What Undo can take back stays as it is while time passes, and whatever she chooses.
  claim every method except [paint, end_stroke, paint_as_apprentice, rinse, undo] {
    identical(@history, old @history)
  }
  // Nothing alters what a sampler is to weave, and the cloth has what it has woven so far.
  claim every method except [start_sampler] {
    @sampler?.tracing == old @sampler?.tracing and @sampler?.setups == old @sampler?.setups
  }
  claim if @sampler is some(latest) { latest.is_followed_by(@loom.cloth) }
  claim if @sampler is some(latest) and @loom.cloth.rows.size < latest.rows.end {
    latest.can_go_on(@loom)
  }
  // Only Stop, a rinse or a choice of setup ends a sampler early.
  claim every method except [
    start_sampler,
    stop_sampler,
    rinse,
    choose,
    rethread,
    use_shafts,
    limit_floats,
  ] { identical(@sampler, old @sampler) }
  // However a sample is cut short, a new panel with her choices is to follow it.
  claim every method except [step, start_pass] {
    if old @sampler is some(latest) and latest.has_sample_on(@loom.cloth.rows.size) {
      identical(@sampler, old @sampler) or @loom.next_setup == @chosen
    }
  }
  // A sampler never lies over her paint.
  claim if @sampler is some(latest) {
    every ahead in 0..rows_ahead {
      not latest.rows.has(@loom.cloth.rows.size + ahead) or @warp.rows[ahead] == bare_row
    }
  }
  // The loom has her choice, or is about to, unless it's weaving a sample.
  claim if @sampler is some(latest) and latest.has_sample_on(@loom.cloth.rows.size) {
    @labels.has(@loom.cloth.panels.size - 1)
  } else {
    @chosen == (@loom.next_setup else @loom.cloth.setup())
  }

pub fn World.new() -> World {
  chosen = Setup { threading: Draft.mirror.threading(8), limit: 7 }
  var world = World { loom: Loom(chosen, :indigo), chosen }
  world.start_pass()
  world
}

pub fn World.row_count(self) -> Size { @loom.cloth.rows.size }

// The warp is bare before the start of the cloth, and beyond the reach of a brush or a sampler.
pub fn World.unwoven_paint(self, row: Int) -> PaintRow {
  if @sampler is some(sampler) and sampler.rows.has(row) { return sampler.paint_on(row) }
  @warp.rows.get(row - @row_count()) else bare_row
}
