// A sampler, which weaves one tracing again and again with one thing varied.
//
// It opens with four bare rows. Each sample then has four bare rows, the tracing, and four more.
// The opening and each sample end in a hem. Rows are counted from the start of the cloth.
import ./cloth { PaintRow, Setup, bare_row, longest_limit }
import ./drafts { Draft }
import ./dyes { Yarn }
import ./loom { Loom }
import ./span { Span }
import ./threading { shaft_counts }
import ./tracing { Tracing }

pub const margin = 4

pub table Variable | title: Str {
  threadings       | "Threadings"
  shafts           | "Shafts"
  floats           | "Floats"
}

// How each sample is set up, where `hers` is what the weaver has chosen.
pub fn Variable.setups(self, hers: Setup) -> List<Setup> {
  claim result.size > 0

  // Only one thing varies.
  claim every setup in result {
    match self {
      :threadings =>
        setup.limit == hers.limit and setup.threading.shaft_count == hers.threading.shaft_count
      :shafts => setup.limit == hers.limit
      :floats => setup.threading == hers.threading
    }
  }

  var setups = List<Setup>()
  match self {
    :threadings => {
      if Draft.of(hers.threading) is none { setups.push(hers) }
      for draft in Draft.all {
        setups.push(Setup { ..hers, threading: draft.threading(hers.threading.shaft_count) })
      }
    }
    :shafts => for count in shaft_counts {
      setups.push(Setup { ..hers, threading: drafts.refit(hers.threading, count) })
    }
    :floats => for limit in 2..=longest_limit { setups.push(Setup { ..hers, limit }) }
  }

  setups
}

// There's a sample for each of the `setups`, and they're numbered from 0. If the sampler is
// stopped, its `rows` end there.
pub type Sampler {
  pub readonly tracing: Tracing,
  pub readonly setups: List<Setup>,
  pub readonly rows: Span,
}

pub fn Sampler.new(tracing: Tracing, setups: List<Setup>, first: Size) -> Sampler {
  end = first + margin + setups.size * sample_length(tracing)
  Sampler { tracing, setups, rows: Span { first, end } }
}

pub fn Sampler.stop_at(edit self, row: Int) { @rows.end = row }

fn sample_length(tracing: Tracing) -> Int { tracing.rows.size + 2 * margin }

pub fn Sampler.start_of(self, sample: Int) -> Int {
  @rows.first + margin + sample * sample_length(@tracing)
}

// The opening is like the end of a sample before the first, so there this is -1.
pub fn Sampler.sample_at(self, row: Int) -> Int {
  (row - @start_of(0)).floor_div(sample_length(@tracing))
}

pub fn Sampler.is_hem(self, row: Int) -> Bool { row + 1 == @start_of(@sample_at(row) + 1) }

pub fn Sampler.paint_on(self, row: Int) -> PaintRow {
  @tracing.rows.get(row - @start_of(@sample_at(row)) - margin) else bare_row
}

// Weaves the sampler's next row. The panel after its last hem is set up as `hers`.
pub fn Sampler.weave(self, edit loom: Loom, yarn: Yarn, hers: Setup) {
  row = loom.cloth.rows.size
  if @is_hem(row) { loom.end_panel(@setups.get(@sample_at(row) + 1) else hers) }
  loom.weave(@paint_on(row), yarn)
}

pub data Sample { setup: Setup, rows: Span }

// The samples whose hems were woven before any stop, once the cloth has this many rows.
pub fn Sampler.finished(self, woven: Size) -> List<Sample> {
  var samples = List<Sample>()
  for sample, setup in @setups {
    rows = Span { first: @start_of(sample), end: @start_of(sample + 1) }
    if rows.end > min(woven, @rows.end) { break }
    samples.push(Sample { setup, rows })
  }

  samples
}

// Which sample a panel is, as the weaver counts them.
pub data Label { number: Int, out_of: Int, is_cut_short: Bool = false }

// The label for the panel that starts after this row, if that's one of the samples.
pub fn Sampler.label_after(self, row: Int) -> Label? {
  next = @sample_at(row) + 1
  if @is_hem(row) and next < @setups.size {
    Label { number: next + 1, out_of: @setups.size }
  } else {
    none
  }
}
