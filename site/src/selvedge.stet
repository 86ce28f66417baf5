// The floating selvedge: one more thread just outside each edge of the warp, on no shaft.
//
// A pass goes in over one of the two, and out under the other. The next comes back over that one,
// so the weft wraps it at each turn, whatever the shafts do.
import ./threading { thread_count }

// One of the threads on the shafts, or the selvedge thread just before or after them.
pub type AnyThread = Int where -1 <= it <= thread_count

// The selvedge thread that a row's weft goes out under, and then turns round.
pub fn turning_thread(row: Int) -> AnyThread {
  if row % 2 == 0 { thread_count } else { -1 }
}
