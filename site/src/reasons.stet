// Why one crossing of the cloth came out as it did.
import ./cloth { Cloth, Row }
import ./selvedge { AnyThread }
import ./threading { Thread, Threading, thread_count }

pub data Crossing { row: Size, thread: AnyThread }

// The weaver counts threads and shafts from 1.
pub fn explain(cloth: Cloth, at: Crossing) -> Text {
  thread = Thread.of(at.thread)
    else return "This is a floating selvedge. It's on no shaft, and catches the weft at each turn."

  row = cloth.rows[at.row]
  setup = cloth.panels[row.panel]
  (name, shaft) = ("Thread {thread + 1}", "shaft {setup.threading.shafts[thread] + 1}")
  if is_hem(cloth, at.row) {
    return "This row is a hem, which ties every thread before a new panel."
  }

  is_painted = row.paint[thread] is not none
  match (is_painted, row.shed[thread]) {
    (true, true) => "{name} is painted, so {shaft} rose to show it."
    (true, false) if had_reached_limit(cloth, at.row, thread, setup.limit) =>
      "{name} is painted, but it had floated for {setup.limit} rows and had to be tied down."
    (true, false) => "{name} is painted, but the closest sound lift left {shaft} down."
    (false, true) if painted_partner(row, setup.threading, thread) is some(partner) =>
      "{name} is an echo. It shares {shaft} with thread {partner + 1}, which is painted."
    (false, true) => "{name} is bare, but {shaft} rose to tie the cloth together."
    (false, false) => "{name} is bare, and lies hidden under the weft."
  }
}

fn is_hem(cloth: Cloth, row: Size) -> Bool {
  cloth.rows[row].panel != (cloth.rows.get(row + 1)?.panel else cloth.newest_panel())
}

fn had_reached_limit(cloth: Cloth, at: Size, thread: Thread, limit: Int) -> Bool {
  at >= limit and cloth.rows[at - limit..at].all(row => row.shed[thread])
}

fn painted_partner(row: Row, threading: Threading, thread: Thread) -> Thread? {
  for other in 0..thread_count {
    if threading.shafts[other] == threading.shafts[thread] and row.paint[other] is not none {
      return other
    }
  }

  none
}
