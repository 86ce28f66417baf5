// Her strokes and rinses, which the history notes, and the apprentice's, which it doesn't.
part of world

// Paints from one place in the scene to another, and returns the crossings that it touched.
fn World.apply_brush(edit self, from: Vec2, to: Vec2, brush: Brush) -> List<(Int, Thread)> {
  origin = vec2(@x_of(@row_count()), 0)
  rows = @sampler_rows()
  spared = Span { first: rows.first - @row_count(), end: rows.end - @row_count() }
  @warp.stroke(from - origin, to - origin, brush, spared: spared)
}

// This is part of her stroke, which goes on until `end_stroke`.
pub fn World.paint(edit self, from: Vec2, to: Vec2, brush: Brush) {
  claim if @warp == old @warp {
    identical(@history, old @history)
  } else if old @history.is_mid_stroke {
    @history.has_continued(old @history, old @warp, @warp, @row_count())
  } else {
    @history.has_added(old @history, old @warp, @warp, @row_count())
  }

  claim @history.is_mid_stroke == (old @history.is_mid_stroke or @warp != old @warp)

  before = copy @warp
  _ = @apply_brush(from, to, brush)
  @history.note_stroke(before, @warp, @row_count())
}

pub fn World.end_stroke(edit self) {
  claim identical(@history.changes, old @history.changes) and not @history.is_mid_stroke

  @history.end_stroke()
}

// Undoing something that came before won't take his paint off.
pub fn World.paint_as_apprentice(edit self, from: Vec2, to: Vec2, brush: Brush) {
  claim @gives_way_to_apprentice(old self, brush.dye)

  touched = @apply_brush(from, to, brush)
  @history.forget_all(touched, @row_count())
}

// Each of her changes has let go of the crossings that he changed. It keeps the rest, unless they
// have his `dye`.
spec fn World.gives_way_to_apprentice(self, earlier: World, dye: Dye?) -> Bool {
  @history.changes.size == earlier.history.changes.size and every k, change in @history.changes {
    every row: Int {
      every thread in 0..thread_count {
        ahead = row - @row_count()
        is_kept = change.at(row, thread) == earlier.history.changes[k].at(row, thread)
        if 0 <= ahead < rows_ahead {
          (is_kept and @warp.rows[ahead][thread] == earlier.warp.rows[ahead][thread])
            or (change.at(row, thread) == :unchanged and @warp.rows[ahead][thread] == dye)
        } else {
          is_kept
        }
      }
    }
  }
}

pub fn World.rinse(edit self) {
  claim not @is_sampling() and @warp.is_bare_from(0)
  claim if @warp == old @warp {
    identical(@history, old @history)
  } else {
    @history.has_added(old @history, old @warp, @warp, @row_count()) and not @history.is_mid_stroke
  }

  @stop_sampler()
  @history.note_rinse(@warp, @row_count())
  @warp = Warp()
}
