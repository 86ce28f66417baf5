// Taking back her strokes and rinses.
part of world

pub fn World.can_undo(self) -> Bool {
  claim result == any change in @history.changes { @has_left_to_undo(change) }

  @history.can_undo(@unwoven())
}

spec fn World.has_left_to_undo(self, change: Change) -> Bool {
  change.can_be_undone(Unwoven { warp: @warp, first: @row_count(), sampler_rows: @sampler_rows() })
}

fn World.unwoven(self) -> Unwoven {
  Unwoven { warp: @warp, first: @row_count(), sampler_rows: @sampler_rows() }
}

// Takes back her latest stroke or rinse, except from rows that are woven or that a sampler has. If
// that leaves nothing of it, this says why.
pub fn World.undo(edit self) -> ignorable Hindrance? {
  spec changes = old @history.changes

  // Only the paint and the history change. Unless the button is dimmed, just the latest change is
  // forgotten.
  claim identical(self, World { ..old self, warp: @warp, history: @history })
  claim if old @can_undo() {
    changes.size > 0 and identical(@history.changes, changes[..changes.size - 1])
  } else {
    identical(self, old self)
  }

  // Each crossing that her latest stroke or rinse changed gets back what it had. No other paint is
  // lost or changed.
  claim if changes.last() is some(taken) {
    every ahead in 0..rows_ahead {
      every thread in 0..thread_count {
        (row, paint) = (@row_count() + ahead, old @warp.rows[ahead][thread])
        @warp.rows[ahead][thread]
          == if @sampler_rows().has(row) { paint } else { taken.gives_back(row, thread, paint) }
      }
    }
  }

  // Unless the button is dimmed, she either sees the paint change or is told why it didn't.
  claim (result is not none) == (old @can_undo() and @warp == old @warp)

  if not @can_undo() { return none }
  latest = try @history.take_latest()
  hindrance = latest.hindrance(@unwoven())
  if hindrance is none { @warp = latest.taken_back(@unwoven()) }
  hindrance
}

// Nothing calls this. It's here to claim that, whatever came before, one Undo mends a stray rinse
// or a slip of the brush, and leaves all the paint as it was.
fn blunder_and_undo(edit world: World, slip: (Vec2, Vec2, Brush)?) {
  require not world.history.is_mid_stroke
  claim world.warp == old world.warp

  before = copy world.warp
  if slip is some((from, to, brush)) { world.paint(from, to, brush) } else { world.rinse() }
  world.end_stroke()
  if world.warp == before { return }

  spec latest = world.history.changes[world.history.changes.size - 1]
  prove every ahead in 0..rows_ahead {
    every thread in 0..thread_count {
      latest.gives_back(world.row_count() + ahead, thread, world.warp.rows[ahead][thread])
        == before.rows[ahead][thread]
    }
  }

  world.undo()
}
