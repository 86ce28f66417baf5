// Choosing the lift for one pass: the sound one that comes closest to the paint.
import ./cloth { Cloth, PaintRow, longest_limit }
import ./threading { Lift, Shed, Thread, thread_count }

// In a row that's half painted, hiding paint is this many times worse than showing bare thread.
const paint_weight = 3

// A thread that's up for one pass is only a speck, but at the second it floats and catches the eye.
// So a thread that's up already matters this many times more.
const float_weight = 3

// Where the picture wants one thread, and what it loses if the thread goes the other way.
pub data Wish { is_up: Bool, weight: Weight }
pub type Weight = Int where 1 <= it <= paint_weight * float_weight * (thread_count + 1)
pub type Wishes = [Wish; thread_count]

// Painted threads want to show, and bare ones want to hide.
pub fn wishes_for(cloth: Cloth, paint: PaintRow) -> Wishes {
  claim every thread in 0..thread_count { result[thread].is_up == (paint[thread] is not none) }
  claim every thread in 0..thread_count {
    result[thread].weight
      == weight_for(painted_count(paint), paint[thread] is not none, is_up_already(cloth, thread))
  }

  painted = painted_count(paint)
  var wishes = [Wish { is_up: false, weight: 1 }; thread_count]
  for thread in 0..thread_count {
    is_up = paint[thread] is not none
    was_up = cloth.rows.last() is some(row) and row.shed[thread]
    wishes[thread] = Wish { is_up, weight: weight_for(painted, is_up, was_up) }
  }

  wishes
}

type PaintedCount = Int where 0 <= it <= thread_count

fn painted_count(paint: PaintRow) -> PaintedCount { paint.count(dye => dye is not none) }

// Each side is weighted by the size of the other, or a small motif would always be outvoted by the
// bare threads that share its shafts. But paint stays the heavier, even where there's more of it.
fn weight_for(painted: PaintedCount, is_painted: Bool, was_up: Bool) -> Weight {
  if_bare = painted + 1
  if_painted = max(paint_weight * (thread_count - painted + 1), if_bare + 1)
  weight = if is_painted { if_painted } else { if_bare }
  if was_up { weight * float_weight } else { weight }
}

spec fn is_up_already(cloth: Cloth, thread: Thread) -> Bool {
  cloth.rows.size > 0 and cloth.rows[cloth.rows.size - 1].shed[thread]
}

// The total weight of the wishes that this shed goes against.
pub fn mismatch(shed: Shed, wishes: Wishes) -> Int {
  claim result == range_list(0, thread_count)
    .sum(k => if shed[k] == wishes[k].is_up { 0 } else { wishes[k].weight })
  claim result >= 0
  claim (result == 0) == (every thread in 0..thread_count { shed[thread] == wishes[thread].is_up })

  var total = 0
  for thread in 0..thread_count {
    if shed[thread] != wishes[thread].is_up { total += wishes[thread].weight }
  }

  total
}

// No lift that keeps the cloth sound comes closer to the paint than this shed does.
pub spec fn is_closest(cloth: Cloth, paint: PaintRow, shed: Shed) -> Bool {
  wishes = wishes_for(cloth, paint)
  every bits: u8 {
    other = cloth.setup().threading.shed(Lift { bits })
    if cloth.allows(other) { mismatch(shed, wishes) <= mismatch(other, wishes) }
  }
}

// There are only 256 lifts, so this tries them all. `fallback` is any that's known to be sound.
pub fn best_lift(cloth: Cloth, paint: PaintRow, fallback: Lift) -> Lift {
  proved require cloth.allows(cloth.setup().threading.shed(fallback))
  claim cloth.allows(cloth.setup().threading.shed(result))
  claim is_closest(cloth, paint, cloth.setup().threading.shed(result))
  claim never panics
  claim terminates

  threaded = cloth.setup().threading
  (wishes, floats) = (wishes_for(cloth, paint), warp_floats(cloth))
  var best = fallback, least = mismatch(threaded.shed(fallback), wishes)
  for bits in 0..256 {
    invariant cloth.allows(threaded.shed(best)) and least == mismatch(threaded.shed(best), wishes)
    invariant every tried: u8 {
      other = threaded.shed(Lift { bits: tried })
      if tried < bits and cloth.allows(other) { least <= mismatch(other, wishes) }
    }

    lift = Lift { bits: u8(bits) }
    shed = threaded.shed(lift)
    cost = mismatch(shed, wishes)
    is_better =
      cost < least or (cost == least and relief(shed, floats) > relief(threaded.shed(best), floats))
    if is_better and cloth.allows(shed) { (best, least) = (lift, cost) }
  }

  best
}

// Which face a warp thread is on, and for how many rows it has been there.
data WarpFloat { is_up: Bool = false, length: FloatLength = 0 }
type FloatLength = Int where 0 <= it <= longest_limit

fn warp_floats(cloth: Cloth) -> [WarpFloat; thread_count] {
  var floats = [WarpFloat {}; thread_count]
  for seen, row in cloth.rows[max(cloth.rows.size - longest_limit, 0)..] {
    invariant every float in floats { float.length <= seen }

    for thread, is_up in row.shed {
      length = if is_up == floats[thread].is_up { floats[thread].length + 1 } else { 1 }
      floats[thread] = WarpFloat { is_up, length }
    }
  }

  floats
}

// Of two lifts that match equally well, the better ends the longer floats. That makes the shafts
// take turns, so that unpainted cloth settles into a regular ground.
fn relief(shed: Shed, floats: [WarpFloat; thread_count]) -> Int {
  var total = 0
  for thread, float in floats {
    if shed[thread] != float.is_up { total += float.length * float.length }
  }

  total
}

// The picture only suffers when it has to. If some sound lift shows just the painted threads, then
// so does the closest, whatever the weights are.
pub proof fn weaves_what_it_can(cloth: Cloth, paint: PaintRow, bits: u8, chosen: Shed) {
  spec exact = cloth.setup().threading.shed(Lift { bits })

  require cloth.allows(exact) and is_closest(cloth, paint, chosen)
  require every thread in 0..thread_count { exact[thread] == (paint[thread] is not none) }

  claim every thread in 0..thread_count { chosen[thread] == (paint[thread] is not none) }
}

// Nor does it give up a thread for nothing. If a sound lift gets right all that the closest does,
// then it gets no more right, whatever the weights are.
pub proof fn wastes_no_thread(cloth: Cloth, paint: PaintRow, bits: u8, chosen: Shed) {
  spec other = cloth.setup().threading.shed(Lift { bits })

  require cloth.allows(other) and is_closest(cloth, paint, chosen)
  require every thread in 0..thread_count {
    other[thread] == chosen[thread] or other[thread] == (paint[thread] is not none)
  }

  claim every thread in 0..thread_count { other[thread] == chosen[thread] }
}

// How the weights of any two threads compare, however much of the row is painted.
pub proof fn weighs_fairly(cloth: Cloth, paint: PaintRow, one: Thread, other: Thread) {
  spec wishes = wishes_for(cloth, paint)
  spec same_paint = (paint[one] is none) == (paint[other] is none)
  spec same_face = is_up_already(cloth, one) == is_up_already(cloth, other)

  // Hiding paint counts for more than showing a bare thread.
  claim if same_face and paint[one] is not none and paint[other] is none {
    wishes[one].weight > wishes[other].weight
  }

  // A float counts for more than a speck.
  claim if same_paint and is_up_already(cloth, one) and not is_up_already(cloth, other) {
    wishes[one].weight > wishes[other].weight
  }

  // Nothing else counts, such as a thread's place or the color of its paint.
  claim if same_paint and same_face { wishes[one].weight == wishes[other].weight }
}

// However small a motif is, it outweighs all the bare threads of its row together.
pub proof fn paint_is_never_outvoted(cloth: Cloth, paint: PaintRow, painted: Thread, bare: Thread) {
  require paint[painted] is not none and paint[bare] is none
  require is_up_already(cloth, painted) == is_up_already(cloth, bare)

  spec wishes = wishes_for(cloth, paint)
  spec count = paint.count(dye => dye is not none)
  claim count * wishes[painted].weight > (thread_count - count) * wishes[bare].weight
}
