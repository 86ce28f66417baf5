// The weaver's latest strokes and rinses, and the paint that each of them replaced.
//
// Rows are counted from the start of the cloth, so nothing here has to move with the warp. Where a
// function takes a warp, `first` is the number of its first row.
import ./cloth { PaintRow }
import ./dyes { Dye }
import ./span { Span }
import ./threading { Thread, thread_count }
import ./warp { Warp, rows_ahead }

const most_changes = 20

// What a crossing had before a stroke or a rinse, if that changed it.
pub type Former = unchanged | had(Dye?)
type FormerRow = [Former; thread_count]

const unchanged_row: FormerRow = [:unchanged; thread_count]

// The warp as Undo finds it. Its first row is number `first`, and Undo spares the `sampler_rows`.
pub data Unwoven { warp: read Warp, first: Size, sampler_rows: Span }

// One stroke or rinse.
pub type Change { rows: Map<Int, FormerRow> = Map() }

pub spec fn Change.at(self, row: Int, thread: Thread) -> Former {
  if @rows.get(row) is some(formers) { formers[thread] } else { :unchanged }
}

// What a crossing has once this change is taken back, if it has `paint` now.
pub spec fn Change.gives_back(self, row: Int, thread: Thread, paint: Dye?) -> Dye? {
  if @at(row, thread) is :had(dye) { dye } else { paint }
}

// Taking this back would change some crossing that's on the warp, outside a sampler's rows.
pub spec fn Change.can_be_undone(self, unwoven: Unwoven) -> Bool {
  any ahead, paint in unwoven.warp.rows {
    row = unwoven.first + ahead
    not unwoven.sampler_rows.has(row)
      and any thread in 0..thread_count { @gives_back(row, thread, paint[thread]) != paint[thread] }
  }
}

// This has all that `so_far` had. Of the other crossings, it has just those that differ between the
// two warps, each with its paint from before.
pub spec fn Change.adds_to(self, so_far: Change?, before: Warp, after: Warp, first: Size) -> Bool {
  every row: Int {
    every thread in 0..thread_count {
      ahead = row - first
      @at(row, thread)
        == if so_far is some(earlier) and earlier.at(row, thread) != :unchanged {
          earlier.at(row, thread)
        } else if 0 <= ahead < rows_ahead
            and before.rows[ahead][thread] != after.rows[ahead][thread] {
              Former.had(before.rows[ahead][thread])
            } else {
              Former.unchanged
            }
    }
  }
}

// A stroke may come back over its own track, so a crossing keeps the first paint that's noted.
fn note_row(edit formers: FormerRow, before: PaintRow, after: PaintRow) {
  claim every thread in 0..thread_count {
    is_new = old formers[thread] == :unchanged and before[thread] != after[thread]
    formers[thread] == if is_new { Former.had(before[thread]) } else { old formers[thread] }
  }

  for thread in 0..thread_count {
    if formers[thread] is :unchanged and before[thread] != after[thread] {
      formers[thread] = :had(before[thread])
    }
  }
}

fn Change.note(edit self, before: Warp, after: Warp, first: Size) {
  claim @adds_to(old self, before, after, first)

  for ahead, paint in before.rows {
    invariant every row: Int {
      every thread in 0..thread_count {
        is_new = first <= row < first + ahead
          and old @at(row, thread) == :unchanged
          and before.rows[row - first][thread] != after.rows[row - first][thread]
        @at(row, thread)
          == if is_new {
            Former.had(before.rows[row - first][thread])
          } else {
            old @at(row, thread)
          }
      }
    }

    if paint == after.rows[ahead] { continue }
    edit formers = @rows.get_or_insert(first + ahead, unchanged_row)
    note_row(edit formers, paint, after.rows[ahead])
  }
}

// A row's paint with this change taken back.
fn Change.restored(self, row: Int, take paint: PaintRow) -> PaintRow {
  claim every thread in 0..thread_count {
    result[thread] == @gives_back(row, thread, old paint[thread])
  }

  formers = @rows.get(row) else return paint
  for thread in 0..thread_count {
    if formers[thread] is :had(dye) { paint[thread] = dye }
  }

  paint
}

fn Change.has_anything_left(self, unwoven: Unwoven) -> Bool {
  claim result == @can_be_undone(unwoven)

  for ahead, paint in unwoven.warp.rows {
    row = unwoven.first + ahead
    if not @rows.has(row) or unwoven.sampler_rows.has(row) { continue }
    if @restored(row, paint) != paint { return true }
  }

  false
}

// Why a change has nothing left to take back.
pub table Hindrance | reason: Str {
  woven             | "the rows of your last stroke or rinse are woven"
  sampler           | "a sampler has the rows of your last stroke or rinse"
  apprentice        | "the apprentice painted over your last stroke or rinse"
  as_before         | "your last stroke or rinse no longer shows on the warp"
}

// This is none if it has something left. If only a part of it is woven, this goes by the rest.
pub fn Change.hindrance(self, unwoven: Unwoven) -> Hindrance? {
  if @has_anything_left(unwoven) { return none }
  if @rows.all((row, _) => row < unwoven.first) { return :woven }
  if @rows.any((row, _) => row >= unwoven.first and unwoven.sampler_rows.has(row)) {
    return :sampler
  }

  // Only `forget` leaves a row with nothing noted.
  is_all_his = @rows.all((row, formers) => row < unwoven.first or formers == unchanged_row)
  if is_all_his { :apprentice } else { :as_before }
}

// The warp with this change taken back.
pub fn Change.taken_back(self, unwoven: Unwoven) -> Warp {
  claim every ahead in 0..rows_ahead {
    every thread in 0..thread_count {
      (row, paint) = (unwoven.first + ahead, unwoven.warp.rows[ahead][thread])
      result.rows[ahead][thread]
        == if unwoven.sampler_rows.has(row) { paint } else { @gives_back(row, thread, paint) }
    }
  }

  var warp = copy unwoven.warp
  for ahead, paint in unwoven.warp.rows {
    row = unwoven.first + ahead
    if not @rows.has(row) or unwoven.sampler_rows.has(row) { continue }
    warp.set_row(ahead, @restored(row, paint))
  }

  warp
}

// The latest of the `changes` is last. While `is_mid_stroke`, she's still adding to it.
pub type History {
  pub readonly changes: List<Change> = [],
  pub readonly is_mid_stroke: Bool = false,
}
  claim @changes.size <= 20 and (@changes.size > 0 or not @is_mid_stroke)

pub fn History.new() -> History { History {} }

// The latest change is a new one, from one warp to the other, and the 19 before it are kept.
pub spec fn History.has_added(
  self,
  earlier: History,
  before: Warp,
  after: Warp,
  first: Size,
) -> Bool {
  @changes.last() is some(latest)
    and latest.adds_to(none, before, after, first)
    and identical(
      @changes[..@changes.size - 1],
      earlier.changes[max(earlier.changes.size - 19, 0)..],
    )
}

// The latest change has gone on, from one warp to the other, and the rest are kept.
pub spec fn History.has_continued(
  self,
  earlier: History,
  before: Warp,
  after: Warp,
  first: Size,
) -> Bool {
  @changes.size == earlier.changes.size
    and @changes.last() is some(latest)
    and latest.adds_to(earlier.changes.last(), before, after, first)
    and identical(@changes[..@changes.size - 1], earlier.changes[..@changes.size - 1])
}

// A stroke is only counted once it has changed some paint.
pub fn History.note_stroke(edit self, before: Warp, after: Warp, first: Size) {
  claim if before == after {
    identical(self, old self)
  } else if old @is_mid_stroke {
    @has_continued(old self, before, after, first)
  } else {
    @has_added(old self, before, after, first)
  }

  claim @is_mid_stroke == (old @is_mid_stroke or before != after)

  if before == after { return }
  if not @is_mid_stroke {
    if @changes.size == most_changes { _ = @changes.remove(0) }
    @changes.push(Change {})
    @is_mid_stroke = true
  }

  @changes[@changes.size - 1].note(before, after, first)
}

pub fn History.end_stroke(edit self) { @is_mid_stroke = false }

// A rinse is like a stroke that washes everything. One that comes in the middle of a real stroke
// makes that two, so that changes are always taken back in the order that they were made.
pub fn History.note_rinse(edit self, before: Warp, first: Size) {
  if before.is_bare_from(0) { return }
  @end_stroke()
  @note_stroke(before, Warp(), first)
  @end_stroke()
}

// No Undo will change these crossings, until she changes them again herself. They're given as
// `Warp.stroke` gives them, so their rows are counted from `first`.
pub fn History.forget_all(edit self, crossings: [(Int, Thread)], first: Size) {
  claim @has_forgotten(old self, crossings, first)

  for done, (ahead, thread) in crossings {
    invariant @has_forgotten(old self, crossings[..done], first)

    @forget(first + ahead, thread)
  }
}

// Each change has lost just these crossings.
spec fn History.has_forgotten(
  self,
  earlier: History,
  crossings: [(Int, Thread)],
  first: Size,
) -> Bool {
  @changes.size == earlier.changes.size and every k, change in @changes {
    every row: Int {
      every thread in 0..thread_count {
        is_gone = any (ahead, one) in crossings { first + ahead == row and one == thread }
        change.at(row, thread)
          == if is_gone { Former.unchanged } else { earlier.changes[k].at(row, thread) }
      }
    }
  }
}

fn History.forget(edit self, row: Int, thread: Thread) {
  claim @changes.size == old @changes.size
  claim every k, change in @changes {
    every other: Int {
      every one in 0..thread_count {
        change.at(other, one)
          == if other == row and one == thread {
            Former.unchanged
          } else {
            old @changes[k].at(other, one)
          }
      }
    }
  }

  for edit change in @changes {
    if edit change.rows.get(row) is some(formers) { formers[thread] = :unchanged }
  }
}

pub fn History.can_undo(self, unwoven: Unwoven) -> Bool {
  @changes.any(change => change.has_anything_left(unwoven))
}

// Gives up the latest change, for Undo to deal with.
pub fn History.take_latest(edit self) -> Change? {
  @end_stroke()
  @changes.pop()
}
