// A sampler, which weaves one tracing again and again with one thing varied.
//
// It opens with four bare rows. Each sample then has four bare rows, the tracing, and four more.
// The opening and each sample end in a hem. Rows are counted from the start of the cloth.
import ./cloth { Cloth, PaintRow, Setup, bare_row, longest_limit }
import ./drafts { Draft }
import ./dyes { Yarn }
import ./loom { Loom, has_begun_panel }
import ./span { Span }
import ./threading { shaft_counts }
import ./tracing { Tracing }

pub const margin = 4

pub table Variable | title: Str {
  threadings       | "Threadings"
  shafts           | "Shafts"
  floats           | "Floats"
}

// How each sample is set up, where `hers` is what the weaver has chosen.
pub fn Variable.setups(self, hers: Setup) -> List<Setup> {
  claim result.size > 0

  // Only one thing varies.
  claim every setup in result {
    match self {
      :threadings =>
        setup.limit == hers.limit and setup.threading.shaft_count == hers.threading.shaft_count
      :shafts => setup.limit == hers.limit
      :floats => setup.threading == hers.threading
    }
  }

  var setups = List<Setup>()
  match self {
    :threadings => {
      if Draft.of(hers.threading) is none { setups.push(hers) }
      for draft in Draft.all {
        setups.push(Setup { ..hers, threading: draft.threading(hers.threading.shaft_count) })
      }
    }
    :shafts => for count in shaft_counts {
      setups.push(Setup { ..hers, threading: drafts.refit(hers.threading, count) })
    }
    :floats => for limit in 2..=longest_limit { setups.push(Setup { ..hers, limit }) }
  }

  setups
}

// There's a sample for each of the `setups`, and they're numbered from 0. If the sampler is
// stopped, its `rows` end there.
pub type Sampler {
  pub readonly tracing: Tracing,
  pub readonly varied: Variable,
  pub readonly setups: List<Setup>,
  pub readonly rows: Span,
}
  claim @rows.first >= 0

pub fn Sampler.new(
  tracing: Tracing,
  varied: Variable,
  setups: List<Setup>,
  first: Size,
) -> Sampler {
  end = first + margin + setups.size * sample_length(tracing)
  Sampler { tracing, varied, setups, rows: Span { first, end } }
}

pub fn Sampler.stop_at(edit self, row: Int) { @rows.end = row }

fn sample_length(tracing: Tracing) -> Int { tracing.rows.size + 2 * margin }

pub fn Sampler.start_of(self, sample: Int) -> Int {
  @rows.first + margin + sample * sample_length(@tracing)
}

// The opening is like the end of a sample before the first, so there this is -1.
pub fn Sampler.sample_at(self, row: Int) -> Int {
  claim @start_of(result) <= row < @start_of(result + 1)

  (row - @start_of(0)).floor_div(sample_length(@tracing))
}

pub fn Sampler.is_hem(self, row: Int) -> Bool { row + 1 == @start_of(@sample_at(row) + 1) }

pub fn Sampler.paint_on(self, row: Int) -> PaintRow {
  @tracing.rows.get(row - @start_of(@sample_at(row)) - margin) else bare_row
}

// Each of its rows that's in the cloth has the paint and the setup that were planned, and there's a
// seam after just its hems. Her own last choice may have put another early in the opening.
pub spec fn Sampler.is_followed_by(self, cloth: Cloth) -> Bool {
  every row in @rows.first..min(@rows.end, cloth.rows.size) {
    cloth.rows[row].paint == @paint_on(row)
      and (row < @start_of(0) - 1 or cloth.has_seam_after(row) == @is_hem(row))
      and (row < @start_of(0)
        or cloth.panels[cloth.rows[row].panel] == @setups.get(@sample_at(row)))
  }
}

// Its opening hem has been woven, and this row is in one of its samples.
pub spec fn Sampler.has_sample_on(self, row: Int) -> Bool { @start_of(0) <= row < @rows.end }

// The loom is set up for the sampler's next row. A panel that she asked for has time to start, and
// to get a row, before the opening hem.
pub spec fn Sampler.can_go_on(self, loom: Loom) -> Bool {
  row = loom.cloth.rows.size
  @rows.end == @start_of(@setups.size)
    and loom.rows_to_seam() <= max(@rows.first + 2 - row, 0)
    and (row < @start_of(0) - 1 or row == @start_of(@sample_at(row)) or has_begun_panel(loom.cloth))
    and (row < @start_of(0) or loom.cloth.setup() == @setups.get(@sample_at(row)))
}

// Weaves the sampler's next row. The panel after its last hem is set up as `hers`.
pub fn Sampler.weave(self, edit loom: Loom, yarn: Yarn, hers: Setup) {
  spec next = old loom.cloth.rows.size + 1
  proved require @rows.has(loom.cloth.rows.size)
  proved require @is_followed_by(loom.cloth) and @can_go_on(loom)
  claim @is_followed_by(loom.cloth)
  claim if next < @rows.end { @can_go_on(loom) } else { loom.cloth.setup() == hers }

  row = loom.cloth.rows.size
  if @is_hem(row) { loom.end_panel(@setups.get(@sample_at(row) + 1) else hers) }
  loom.weave(@paint_on(row), yarn)
}

pub data Sample { setup: Setup, rows: Span }

// These rows are a whole panel that's set up as the sample says. They have just the tracing's
// paint, with four bare rows on each side.
pub spec fn Sample.is_woven_from(self, tracing: Tracing, cloth: Cloth) -> Bool {
  0 < @rows.first
    and @rows.end == @rows.first + 4 + tracing.rows.size + 4
    and @rows.end <= cloth.rows.size
    and cloth.has_seam_after(@rows.first - 1)
    and every row in @rows.first..@rows.end {
      cloth.rows[row].paint == (tracing.rows.get(row - @rows.first - 4) else bare_row)
        and cloth.panels[cloth.rows[row].panel] == @setup
        and cloth.has_seam_after(row) == (row == @rows.end - 1)
    }
}

// The sample's hem was woven before any stop.
pub spec fn Sampler.has_finished(self, sample: Int, cloth: Cloth) -> Bool {
  hem = @start_of(sample + 1) - 1
  hem < cloth.rows.size and hem < @rows.end
}

pub fn Sampler.finished(self, cloth: Cloth) -> List<Sample> {
  proved require @is_followed_by(cloth)
  claim every k, sample in result {
    sample.is_woven_from(@tracing, cloth) and sample.setup == @setups.get(k)
  }

  claim every k in 0..@setups.size { (k < result.size) == @has_finished(k, cloth) }

  var samples = List<Sample>()
  for sample, setup in @setups {
    rows = Span { first: @start_of(sample), end: @start_of(sample + 1) }
    if rows.end > min(cloth.rows.size, @rows.end) { break }
    samples.push(Sample { setup, rows })
  }

  samples
}

// Which sample a panel is, as the weaver counts them.
pub data Label { number: Int, out_of: Int, varied: Variable, is_cut_short: Bool = false }

// The label for the panel that starts after this row, if that's one of the samples.
pub fn Sampler.label_after(self, row: Int) -> Label? {
  next = @sample_at(row) + 1
  if @is_hem(row) and next < @setups.size {
    Label { number: next + 1, out_of: @setups.size, varied: @varied }
  } else {
    none
  }
}
