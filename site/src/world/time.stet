// The passing of time, which is all that weaves.
part of world

pub table Tempo | title: Str | passes_a_second: F64 {
  slow          | "Slow"     | 0.6
  steady        | "Steady"   | 4.0
  brisk         | "Brisk"    | 14.0
}

pub fn World.passes_in(self, seconds: F64) -> F64 {
  if @is_paused { 0.0 } else { seconds * @tempo.passes_a_second }
}

pub fn World.step(edit self, seconds: F64) {
  // The chosen threading and limit take over within two rows, of which the last is the old panel's
  // hem. After that, only a sample is woven in any other way.
  claim @setup() == old @setup()
  claim every at in old @row_count() + 2..@row_count() {
    @is_woven_as_chosen(at) or @has_sample_on(at)
  }

  // No paint is lost or moved. Each row of it has been woven, or is still on its way. The rows that
  // a sampler takes were bare.
  claim identical(@sampler, old @sampler)
  claim every ahead in 0..rows_ahead {
    row = old @row_count() + ahead
    old @warp.rows[ahead] == (if @sampler_rows().has(row) { bare_row } else { @paint_on(row) })
  }

  @phase += @passes_in(seconds)
  while @phase >= 1.0 {
    invariant @loom.rows_to_seam() <= max(old @row_count() + 2 - @row_count(), 0)

    @phase -= 1.0
    @start_pass()
  }
}

// Weaves the paint that has reached the loom, in the chosen weft.
fn World.start_pass(edit self) {
  claim @row_count() == old @row_count() + 1 and @yarn == old @yarn
  claim @loom.cloth.rows[old @row_count()].yarn == @yarn
  claim @loom.cloth.rows[old @row_count()].paint == old @unwoven_paint(@row_count())
  claim [old @warp.rows[0]] + @warp.rows == old @warp.rows + [bare_row]
  claim identical(@sampler, old @sampler)
  claim @setup() == old @setup() and @loom.rows_to_seam() == max(old @loom.rows_to_seam() - 1, 0)
  claim if old @loom.rows_to_seam() == 0 {
    @is_woven_as_chosen(old @row_count()) or @has_sample_on(old @row_count())
  }

  (row, paint) = (@row_count(), @warp.advance())
  if @sampler is some(sampler) and sampler.rows.has(row) {
    sampler.weave(edit @loom, @yarn, @chosen)
    if sampler.label_after(row) is some(label) { @labels[@loom.cloth.newest_panel()] = label }
  } else {
    @loom.weave(paint, @yarn)
  }
}

spec fn World.is_woven_as_chosen(self, at: Int) -> Bool {
  require 0 <= at < @row_count()

  @loom.cloth.panels[@loom.cloth.rows[at].panel] == @setup()
}

spec fn World.has_sample_on(self, row: Int) -> Bool {
  @sampler is some(latest) and latest.has_sample_on(row)
}

spec fn World.paint_on(self, row: Int) -> PaintRow {
  require 0 <= row < @row_count() + rows_ahead

  if row < @row_count() { @loom.cloth.rows[row].paint } else { @unwoven_paint(row) }
}
