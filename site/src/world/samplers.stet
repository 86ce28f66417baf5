// Starting and stopping a sampler. Its plan is in sampler.stet, and time weaves it.
part of world

// The sampler follows the paint that's on the warp.
pub fn World.start_sampler(edit self, tracing: Tracing, varied: Variable) {
  claim @is_sampling() and @setup() == old @setup()
  claim if old @is_sampling() {
    identical(self, old self)
  } else {
    @sampler?.tracing == tracing and @sampler?.setups == varied.setups(@setup())
  }

  // All of that paint comes before it.
  claim old @is_sampling() or every ahead in 0..rows_ahead {
    @warp.rows[ahead] == bare_row or @row_count() + ahead < @sampler_rows().first
  }

  if @is_sampling() { return }
  @sampler = Sampler(tracing, varied, varied.setups(@chosen), @row_count() + @warp.painted_length())
}

pub fn World.stop_sampler(edit self) {
  claim not @is_sampling() and @setup() == old @setup()

  if not @is_sampling() { return }
  (row, panel) = (@row_count(), @loom.cloth.newest_panel())
  if edit @sampler is some(sampler) { sampler.stop_at(row) }
  if edit @labels.get(panel) is some(label) {
    label.is_cut_short = true
    @loom.end_panel(@chosen)
  }
}

// The latest sampler's rows, woven or not. Her own paint is never on them.
pub fn World.sampler_rows(self) -> Span { @sampler?.rows else no_rows }

// A sampler is under way from when it's started until its last hem is woven, or it's stopped.
pub fn World.is_sampling(self) -> Bool { @row_count() < @sampler_rows().end }

// Those of the latest sampler.
pub fn World.finished_samples(self) -> List<Sample> {
  claim every sample in result {
    @sampler is some(latest) and sample.is_woven_from(latest.tracing, @loom.cloth)
  }

  // None is left out, and none was cut short.
  claim if @sampler is some(latest) {
    every k in 0..latest.setups.size { (k < result.size) == latest.has_finished(k, @loom.cloth) }
  }

  (@sampler else return []).finished(@loom.cloth)
}
