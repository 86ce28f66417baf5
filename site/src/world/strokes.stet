// Her strokes and rinses, which the history notes, and the apprentice's, which it doesn't.
part of world

// Paints from one place in the scene to another, and returns the crossings that it touched.
fn World.apply_brush(edit self, from: Vec2, to: Vec2, brush: Brush) -> List<(Int, Thread)> {
  origin = vec2(@x_of(@row_count()), 0)
  rows = @sampler_rows()
  spared = Span { first: rows.first - @row_count(), end: rows.end - @row_count() }
  @warp.stroke(from - origin, to - origin, brush, spared: spared)
}

// This is part of her stroke, which goes on until `end_stroke`.
pub fn World.paint(edit self, from: Vec2, to: Vec2, brush: Brush) {
  claim if @warp == old @warp {
    identical(@history, old @history)
  } else if old @history.is_mid_stroke {
    @history.has_continued(old @history, old @warp, @warp, @row_count())
  } else {
    @history.has_added(old @history, old @warp, @warp, @row_count())
  }

  claim @history.is_mid_stroke == (old @history.is_mid_stroke or @warp != old @warp)

  before = copy @warp
  _ = @apply_brush(from, to, brush)
  @history.note_stroke(before, @warp, @row_count())
}

pub fn World.end_stroke(edit self) {
  claim identical(@history.changes, old @history.changes) and not @history.is_mid_stroke

  @history.end_stroke()
}

// This is how the apprentice paints. Undoing something that came before won't take it off.
pub fn World.paint_for_good(edit self, from: Vec2, to: Vec2, brush: Brush) {
  claim @history.changes.size == old @history.changes.size

  // Each of her changes lets go of the crossings that he changes. It keeps the rest, unless they
  // have his color.
  claim every k, change in @history.changes {
    every row: Int {
      every thread in 0..thread_count {
        ahead = row - @row_count()
        is_kept = change.at(row, thread) == old @history.changes[k].at(row, thread)
        if 0 <= ahead < rows_ahead {
          (is_kept and @warp.rows[ahead][thread] == old @warp.rows[ahead][thread])
            or (change.at(row, thread) == :unchanged and @warp.rows[ahead][thread] == brush.dye)
        } else {
          is_kept
        }
      }
    }
  }

  touched = @apply_brush(from, to, brush)
  for done, (ahead, thread) in touched {
    invariant @history.changes.size == old @history.changes.size
    invariant every k, change in @history.changes {
      every row: Int {
        every one in 0..thread_count {
          is_his =
            0 <= row - @row_count() < rows_ahead and touched[..done].has((row - @row_count(), one))
          change.at(row, one)
            == if is_his { history.Former.unchanged } else { old @history.changes[k].at(row, one) }
        }
      }
    }

    @history.forget(@row_count() + ahead, thread)
  }
}

pub fn World.rinse(edit self) {
  claim not @is_sampling() and @warp.is_bare_from(0)
  claim if @warp == old @warp {
    identical(@history, old @history)
  } else {
    @history.has_added(old @history, old @warp, @warp, @row_count()) and not @history.is_mid_stroke
  }

  @stop_sampler()
  @history.note_rinse(@warp, @row_count())
  @warp = Warp()
}
