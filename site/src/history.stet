// The weaver's latest strokes and rinses, and the paint that each of them replaced.
//
// Rows are counted from the start of the cloth, so nothing here has to move with the warp. Where a
// function takes a warp, `first` is the number of its first row.
import ./cloth { PaintRow }
import ./dyes { Dye }
import ./span { Span }
import ./threading { Thread, thread_count }
import ./warp { Warp, rows_ahead }

const most_changes = 20

// What a crossing had before a stroke or a rinse, if that changed it.
pub type Former = unchanged | had(Dye?)
type FormerRow = [Former; thread_count]

const unchanged_row: FormerRow = [:unchanged; thread_count]

// One stroke or rinse.
pub type Change { rows: Map<Int, FormerRow> = Map() }

// A stroke may come back over its own track, so a crossing keeps the first paint that's noted.
fn Change.note(edit self, row: Int, before: PaintRow, after: PaintRow) {
  edit formers = @rows.get_or_insert(row, unchanged_row)
  for thread in 0..thread_count {
    if formers[thread] is :unchanged and before[thread] != after[thread] {
      formers[thread] = :had(before[thread])
    }
  }
}

// A row's paint with this change taken back.
fn Change.restored(self, row: Int, take paint: PaintRow) -> PaintRow {
  formers = @rows.get(row) else return paint
  for thread in 0..thread_count {
    if formers[thread] is :had(dye) { paint[thread] = dye }
  }

  paint
}

fn Change.has_anything_left(self, warp: Warp, first: Int, spared: Span) -> Bool {
  for ahead, paint in warp.rows {
    row = first + ahead
    if @rows.has(row) and not spared.has(row) and @restored(row, paint) != paint { return true }
  }

  false
}

// The latest of the `changes` is last. While `is_mid_stroke`, she's still adding to it.
pub type History {
  pub readonly changes: List<Change> = [],
  pub readonly is_mid_stroke: Bool = false,
}

pub fn History.new() -> History { History {} }

// A stroke is only counted once it has changed some paint.
pub fn History.note_stroke(edit self, before: Warp, after: Warp, first: Int) {
  if before == after { return }
  if not @is_mid_stroke {
    if @changes.size == most_changes { _ = @changes.remove(0) }
    @changes.push(Change {})
    @is_mid_stroke = true
  }

  edit latest = @changes[@changes.size - 1]
  for ahead, paint in before.rows {
    if paint != after.rows[ahead] { latest.note(first + ahead, paint, after.rows[ahead]) }
  }
}

pub fn History.end_stroke(edit self) { @is_mid_stroke = false }

// A rinse is like a stroke that washes everything. One that comes in the middle of a real stroke
// makes that two, so that changes are always taken back in the order that they were made.
pub fn History.note_rinse(edit self, before: Warp, first: Int) {
  if before.is_bare_from(0) { return }
  @end_stroke()
  @note_stroke(before, Warp(), first)
  @end_stroke()
}

// No Undo will change this crossing, until she changes it again herself.
pub fn History.forget(edit self, row: Int, thread: Thread) {
  for edit change in @changes {
    if edit change.rows.get(row) is some(formers) { formers[thread] = :unchanged }
  }
}

// The position of the latest change that has anything left to take back, outside the `spared` rows.
pub fn History.next_to_undo(self, warp: Warp, first: Int, spared: Span) -> Int? {
  @changes.find_last_where(change => change.has_anything_left(warp, first, spared))
}

pub fn History.undo(edit self, edit warp: Warp, first: Int, spared: Span) {
  at = @next_to_undo(warp, first, spared) else return
  for ahead in 0..rows_ahead {
    if spared.has(first + ahead) { continue }
    paint = @changes[at].restored(first + ahead, warp.rows[ahead])
    warp.set_row(ahead, paint)
  }

  @changes.truncate(at)
  @end_stroke()
}
