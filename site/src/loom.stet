// The loom, which weaves one row of paint at a time. Other modules can only change it by
// `rethread`, `end_panel` and `weave`, so the rules here hold whatever they do.
import ./choice
import ./cloth { Cloth, PaintRow, Row, Setup }
import ./dyes { Yarn }
import ./shuttle { Shuttle, full_bobbin, pass_length }
import ./threading { Lift, thread_count }

// `next_setup` is waiting to start the next panel.
pub type Loom {
  pub readonly cloth: Cloth,
  pub readonly shuttle: Shuttle,
  pub readonly next_setup: Setup? = none,
  safe_lift: Lift,
}
  // No paint can jam the loom, because there's always a sound lift for the next pass. It's tabby at
  // the start of a panel, and after that it's the opposite of the last lift.
  claim @cloth.allows(@cloth.setup().threading.shed(@safe_lift))
  claim if has_begun_panel(@cloth) { @safe_lift == newest_row(@cloth).lift.opposite() }
  // All the yarn that has left the shuttle is in the cloth.
  claim @shuttle.spent == @cloth.rows.sum(row => pass_length(row.shed))
  // Woven rows never change, and nor does the setup that they were woven with.
  claim every method { @cloth.continues(old @cloth) }

pub fn has_begun_panel(cloth: Cloth) -> Bool {
  cloth.rows.last() is some(row) and row.panel == cloth.panels.size - 1
}

spec fn newest_row(cloth: Cloth) -> Row {
  require cloth.rows.size > 0

  cloth.rows[cloth.rows.size - 1]
}

// Nothing has been woven, and no yarn used, though a new panel may have been asked for.
pub spec fn Loom.has_rested_since(self, earlier: Loom) -> Bool {
  identical(@cloth, earlier.cloth) and identical(@shuttle, earlier.shuttle)
}

// How many more rows the old panel gets before the one that's waiting starts. One that has no row
// yet needs one to hem.
pub spec fn Loom.rows_to_seam(self) -> Int {
  if @next_setup is none { 0 } else if has_begun_panel(@cloth) { 1 } else { 2 }
}

pub fn Loom.new(setup: Setup, yarn: Yarn) -> Loom {
  claim result.cloth.panels == [setup] and result.cloth.rows.is_empty()
  claim result.next_setup is none

  Loom { cloth: Cloth(setup), shuttle: Shuttle(yarn), safe_lift: setup.threading.tabby }
}

// Asks for a new panel, which starts once this one has been hemmed. Asking for the setup that's
// already on the loom calls that off.
pub fn Loom.rethread(edit self, setup: Setup) {
  claim @next_setup == (if setup == @cloth.setup() { none } else { some(setup) })
  claim identical(@cloth, old @cloth) and identical(@shuttle, old @shuttle)

  @next_setup = if setup == @cloth.setup() { none } else { setup }
}

// Asks for a new panel, even if it's to be set up just like this one.
pub fn Loom.end_panel(edit self, next: Setup) {
  claim @next_setup == next
  claim identical(@cloth, old @cloth) and identical(@shuttle, old @shuttle)

  @next_setup = next
}

// Weaves one pass. The last of a panel is its hem, which ignores the paint and takes every thread
// to the other face. That ends every float, so that any threading and any limit can follow.
pub fn Loom.weave(edit self, paint: PaintRow, yarn: Yarn) {
  spec is_hem = old @next_setup is not none and has_begun_panel(old @cloth)
  spec on_bobbin = if old @shuttle.yarn == yarn { old @shuttle.remaining } else { 0 }

  // It adds one row, and what's already woven doesn't change.
  claim @cloth.rows.size > 0 and @cloth.rows == old @cloth.rows + [newest_row(@cloth)]
  claim newest_row(@cloth).paint == paint and newest_row(@cloth).yarn == yarn
  claim newest_row(@cloth).panel == old @cloth.panels.size - 1

  // The row is the closest to the paint, unless it's a hem, and only a hem ends a panel.
  claim is_hem or choice.is_closest(old @cloth, paint, newest_row(@cloth).shed)
  claim if is_hem {
    newest_row(@cloth).lift == newest_row(old @cloth).lift.opposite()
  }

  claim if is_hem {
    every thread in 0..thread_count {
      newest_row(@cloth).shed[thread] != newest_row(old @cloth).shed[thread]
    }
  }

  claim if is_hem and old @next_setup is some(setup) {
    @cloth.panels == old @cloth.panels + [setup] and @next_setup is none
  } else {
    @cloth.panels == old @cloth.panels and @next_setup == old @next_setup
  }

  // The pass takes its own length from the shuttle's bobbin, or from a full one if that can't give
  // it.
  claim if on_bobbin >= pass_length(newest_row(@cloth).shed) {
    @shuttle.remaining == on_bobbin - pass_length(newest_row(@cloth).shed)
  } else {
    @shuttle.remaining == full_bobbin - pass_length(newest_row(@cloth).shed)
  }

  claim @shuttle.yarn == yarn

  following = if has_begun_panel(@cloth) { @next_setup.take() } else { none }
  lift = if following is none { choice.best_lift(@cloth, paint, @safe_lift) } else { @safe_lift }
  @shuttle.throw(pass_length(@cloth.setup().threading.shed(lift)), yarn)
  @cloth.add_row(lift, paint, yarn)
  if following is some(setup) {
    @cloth.start_panel(setup)
    @safe_lift = setup.threading.tabby
    proof cloth.allows_tabby(@cloth)
  } else {
    @safe_lift = lift.opposite()
    proof cloth.allows_opposite(@cloth)
  }
}
