// The named ways to thread the loom.
import ./threading { Lift, Shaft, ShaftCount, Thread, Threading, thread_count }

pub table Draft | title: Str          | effect: Str {
  mirror        | "Mirror"            | "Three mirrored repeats"
  rosepath      | "Rosepath"          | "Four mirrored repeats"
  point         | "Point"             | "Many small mirrored repeats"
  straight      | "Straight"          | "The smallest repeats, which all lean one way"
  procession    | "Procession"        | "Six repeats, which all face one way"
  ripple        | "Ripple"            | "Echoes that shrink toward the edges"
  summer_winter | "Summer and winter" | "Two shafts tie the cloth, and the rest make broad blocks"
}

pub fn Draft.threading(self, shaft_count: ShaftCount) -> Threading {
  var shafts: [Shaft; thread_count] = [0; thread_count]
  for thread in 0..thread_count { shafts[thread] = @shaft_for(thread, shaft_count) }

  tabby = Lift { bits: if self == :summer_winter { 0b0000_0011 } else { 0b0101_0101 } }
  Threading.of(shaft_count, shafts, tabby) else panic("every draft can weave tabby")
}

// The draft that gives this threading, if any does.
pub fn Draft.of(threaded: Threading) -> Draft? {
  Draft.all.first_where(draft => draft.threading(threaded.shaft_count) == threaded)
}

// A draft is threaded afresh for another number of shafts, and any other threading is moved over.
pub fn refit(threaded: Threading, count: ShaftCount) -> Threading {
  match Draft.of(threaded) {
    some(draft) => draft.threading(count)
    none => threaded.on_shafts(count)
  }
}

fn Draft.shaft_for(self, thread: Thread, count: ShaftCount) -> Shaft {
  from_middle = F64(thread - thread_count / 2)
  match self {
    :mirror => alternating(thread, zigzag(from_middle / 32.0), count)
    :rosepath => alternating(thread, zigzag(from_middle / 24.0 + 0.5), count)
    :point => alternating(thread, zigzag(from_middle / F64(2 * count - 2)), count)
    :straight => thread % count
    :procession => alternating(thread, F64(thread % 16) / 15.0, count)
    :ripple => alternating(thread, zigzag(from_middle / 44.0 + (from_middle / 43.0).powi(3)), count)
    :summer_winter if thread % 2 == 0 => thread / 2 % 2
    :summer_winter => 2 + (zigzag(from_middle / 48.0) * F64(count - 2)).to_int_clamped(0, count - 3)
  }
}

// Rises from 0.0 to 1.0 and falls again, once in each repeat.
fn zigzag(repeats: F64) -> F64 { 2.0 * (repeats - repeats.round()).abs() }

// The shaft nearest to `depth`, where 0.0 is the first and 1.0 the last. As a weaver would, this
// keeps even threads on even shafts, and odd threads on odd ones.
fn alternating(thread: Thread, depth: F64, count: ShaftCount) -> Shaft {
  side = thread % 2
  pair = ((depth * F64(count) - 0.5 - F64(side)) / 2.0).round()
  side + 2 * pair.to_int_clamped(0, count / 2 - 1)
}
