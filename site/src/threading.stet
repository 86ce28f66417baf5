// Which shaft each warp thread is tied to, and so which threads a lift raises.

pub const thread_count = 96
pub const max_shafts = 8

pub type Thread = Int where 0 <= it < thread_count
pub type Shaft = Int where 0 <= it < max_shafts
pub type ShaftCount = Int where 4 <= it <= max_shafts and it % 2 == 0
pub const shaft_counts: [ShaftCount; 3] = [4, 6, 8]

// Whether each thread is raised for a pass. A raised thread shows, and the weft hides the others.
pub type Shed = [Bool; thread_count]

// The shafts that are raised for one pass, with a bit for each.
pub data Lift { bits: u8 }

pub fn Lift.raises(self, shaft: Shaft) -> Bool { (@bits >> shaft) & 1 == 1 }

pub fn Lift.opposite(self) -> Lift {
  claim every shaft: Shaft { result.raises(shaft) != @raises(shaft) }

  Lift { bits: ~@bits }
}

// `tabby` is the lift for plain weave, which raises every other thread. Each threading has one, so
// each can be woven under any limit on floats.
pub type Threading {
  pub readonly shaft_count: ShaftCount,
  pub readonly shafts: [Shaft; thread_count],
  pub readonly tabby: Lift,
}
  claim every thread in 0..thread_count { @shafts[thread] < @shaft_count }
  claim every thread in 0..thread_count { @tabby.raises(@shafts[thread]) == (thread % 2 == 0) }

// This is none if a thread has no shaft, or if `tabby` doesn't raise exactly the even threads.
pub fn Threading.of(
  shaft_count: ShaftCount,
  shafts: [Shaft; thread_count],
  tabby: Lift,
) -> Threading? {
  for thread in 0..thread_count {
    if shafts[thread] >= shaft_count { return none }
    if tabby.raises(shafts[thread]) != (thread % 2 == 0) { return none }
  }

  Threading { shaft_count, shafts, tabby }
}

pub fn Threading.shed(self, lift: Lift) -> Shed {
  claim every thread in 0..thread_count { result[thread] == lift.raises(@shafts[thread]) }

  var shed = [false; thread_count]
  for thread in 0..thread_count { shed[thread] = lift.raises(@shafts[thread]) }
  shed
}

// This threading on more shafts or fewer. A thread whose shaft has gone moves to one of the last
// two, and stays odd or even.
pub fn Threading.on_shafts(self, count: ShaftCount) -> Threading {
  var shafts = @shafts
  for thread in 0..thread_count {
    if shafts[thread] >= count { shafts[thread] = count - 2 + shafts[thread] % 2 }
  }

  Threading.of(count, shafts, @tabby) else panic("each draft's tabby repeats from its third shaft")
}

// Moves one thread to the shaft that's nearest to `place`, of those that leave tabby as it is.
pub fn Threading.move_thread(edit self, thread: Thread, place: F32) {
  claim every other in 0..thread_count { other == thread or @shafts[other] == (old @shafts)[other] }

  var nearest = @shafts[thread]
  for shaft in 0..@shaft_count {
    is_nearer = (F32(shaft) - place).abs() < (F32(nearest) - place).abs()
    if is_nearer and @tabby.raises(shaft) == (thread % 2 == 0) { nearest = shaft }
  }

  @shafts[thread] = nearest
}
