// The floating selvedge: one more thread just outside each edge of the warp, on no shaft.
//
// A pass goes in over one of the two, and out under the other. The next comes back over that one,
// so the weft wraps it at each turn, whatever the shafts do.
import ./cloth { Cloth }
import ./threading { thread_count }

// One of the threads on the shafts, or the selvedge thread just before or after them.
pub type AnyThread = Int where -1 <= it <= thread_count

// The selvedge thread that a row's weft goes out under, and then turns round.
pub fn turning_thread(row: Int) -> AnyThread {
  if row % 2 == 0 { thread_count } else { -1 }
}

// ## Following the weft
//
// Its crossings are numbered along its whole length, from the start of the cloth.

const crossings_a_row = thread_count + 2

spec fn thread_met(crossing: Int) -> Int {
  (row, step) = (crossing / crossings_a_row, crossing % crossings_a_row)
  if turning_thread(row) == thread_count { step - 1 } else { thread_count - step }
}

spec fn goes_under(cloth: Cloth, crossing: Int) -> Bool {
  require 0 <= crossing < cloth.rows.size * crossings_a_row

  (row, thread) = (crossing / crossings_a_row, thread_met(crossing))
  if is_on_shaft(thread) { cloth.rows[row].shed[thread] } else { thread == turning_thread(row) }
}

spec fn is_on_shaft(thread: Int) -> Bool { 0 <= thread < thread_count }

// Each row starts at the selvedge thread where the last one ended, and on its other face.
pub proof fn weft_is_caught(cloth: Cloth, row: Size) {
  require 0 < row < cloth.rows.size

  spec first = row * crossings_a_row
  claim thread_met(first) == thread_met(first - 1) and not is_on_shaft(thread_met(first))
  claim goes_under(cloth, first - 1) and not goes_under(cloth, first)
}

// So there's no long loose stretch of weft to pull out, even round an edge. A selvedge thread is
// wrapped and not skipped, so a float is measured between two of the other threads.
pub proof fn weft_never_skips_far(cloth: Cloth, from: Int, to: Int) {
  require 0 <= from <= to < cloth.rows.size * crossings_a_row
  require is_on_shaft(thread_met(from)) and is_on_shaft(thread_met(to))

  claim if (every crossing in from..=to { goes_under(cloth, crossing) == goes_under(cloth, to) }) {
    to - from + 1 <= cloth.panels[cloth.rows[to / crossings_a_row].panel].limit
  }

  // A stretch that goes round a turn changes face, and any other is a float of one row.
  row = to / crossings_a_row
  start = row * crossings_a_row
  if from < start {
    weft_is_caught(cloth, row)
  } else if (every crossing in from..=to { goes_under(cloth, crossing) == goes_under(cloth, to) }) {
    low = min(thread_met(from), thread_met(to))
    high = max(thread_met(from), thread_met(to))
    prove every thread in low..=high { cloth.rows[row].shed[thread] == goes_under(cloth, to) } by {
      crossing = start
        + (if turning_thread(row) == thread_count { thread + 1 } else { thread_count - thread })
      prove from <= crossing <= to
        and crossing / crossings_a_row == row
        and thread_met(crossing) == thread
    }
  }
}
