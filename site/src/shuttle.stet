// The shuttle, and the account of its weft. Lengths are whole millimeters.
import ./dyes { Yarn }
import ./threading { Shed, thread_count }

// The distance between two threads, and between two rows.
pub const spacing = 5
pub const full_bobbin = 60_000

const straight_pass = (thread_count + 1) * spacing

pub type PassLength = Int where straight_pass <= it < straight_pass + thread_count

// A pass crosses every thread and turns at the edge. It also takes a millimeter each time that it
// dives from one face to the other, so a tighter weave uses more yarn.
pub fn pass_length(shed: Shed) -> PassLength {
  claim result == 485 + range_list(1, thread_count).count(k => shed[k] != shed[k - 1])

  var dives = 0
  for thread in 1..thread_count {
    if shed[thread] != shed[thread - 1] { dives += 1 }
  }

  straight_pass + dives
}

// `spent` has gone into the cloth, and `offcuts` was left on the bobbins that have been taken out.
pub type Shuttle {
  pub readonly yarn: Yarn,
  pub readonly remaining: Int = full_bobbin,
  pub readonly spent: Int = 0,
  pub readonly offcuts: Int = 0,
  pub readonly bobbins: Int = 1,
}
  claim 0 <= @remaining <= full_bobbin and @spent >= 0 and @offcuts >= 0
  // No yarn is made or lost.
  claim @remaining + @spent + @offcuts == @bobbins * full_bobbin

pub fn Shuttle.new(yarn: Yarn) -> Shuttle { Shuttle { yarn } }

// Pays out one pass. A full bobbin goes in first if this one is too short, or is of another yarn.
pub fn Shuttle.throw(edit self, length: PassLength, yarn: Yarn) {
  spec keeps_bobbin = old @yarn == yarn and old @remaining >= length
  claim @remaining == (if keeps_bobbin { old @remaining } else { full_bobbin }) - length
  claim @bobbins == old @bobbins + (if keeps_bobbin { 0 } else { 1 })
  claim @spent == old @spent + length and @yarn == yarn

  if @yarn != yarn or @remaining < length {
    @offcuts += @remaining
    @bobbins += 1
    (@yarn, @remaining) = (yarn, full_bobbin)
  }

  @remaining -= length
  @spent += length
}
