// The woven cloth, and what makes it sound.
//
// A thread floats where it skips over or under several crossings in a row. Cloth is sound if no
// float, of the warp or the weft and on either face, is longer than its panel's limit.
import ./dyes { Dye, Yarn }
import ./threading { Lift, Shed, Threading, thread_count }

// At the seam between two panels, a thread may have to stay where it is for a second pass. So the
// limit can't be 1.
pub type FloatLimit = Int where 2 <= it <= longest_limit
pub const longest_limit = 9

// The paint on each thread, where one pass crosses it.
pub type PaintRow = [Dye?; thread_count]
pub const bare_row: PaintRow = [none; thread_count]

pub data Setup { threading: Threading, limit: FloatLimit }

// One pass of the shuttle. `panel` is a position in the cloth's panels.
pub data Row { panel: Size, lift: Lift, shed: Shed, paint: PaintRow, yarn: Yarn }

pub type Cloth { pub readonly panels: List<Setup>, pub readonly rows: List<Row> = [] }
  claim @panels.size > 0
  claim every row in @rows { row.panel < @panels.size }
  // Each panel is in one piece.
  claim every at in 1..@rows.size { @rows[at - 1].panel <= @rows[at].panel }
  // Each thread does what its shaft does.
  claim every row in @rows { follows_shafts(row, @panels[row.panel].threading) }
  // No float is longer than the limit.
  claim every row in @rows { weft_is_tied(row.shed, @panels[row.panel].limit) }
  claim every at in 0..@rows.size {
    warp_is_tied(@rows, at, @rows[at].shed, @panels[@rows[at].panel].limit)
  }

spec fn follows_shafts(row: Row, threading: Threading) -> Bool {
  every thread in 0..thread_count {
    row.shed[thread] == row.lift.raises(threading.shafts[thread])
  }
}

// At each thread, the weft has been on the other face within the last `limit` threads.
pub spec fn weft_is_tied(shed: Shed, limit: FloatLimit) -> Bool {
  every thread in limit..thread_count {
    any earlier in thread - limit..thread { shed[earlier] != shed[thread] }
  }
}

// If `shed` is row number `at`, each thread has been on the other face within the last `limit`
// rows.
spec fn warp_is_tied(rows: [Row], at: Int, shed: Shed, limit: FloatLimit) -> Bool {
  if limit <= at <= rows.size {
    every thread in 0..thread_count {
      any earlier in at - limit..at { rows[earlier].shed[thread] != shed[thread] }
    }
  } else {
    true
  }
}

pub fn Cloth.new(setup: Setup) -> Cloth { Cloth { panels: [setup] } }

pub fn Cloth.newest_panel(self) -> Int { @panels.size - 1 }

// The setup of the panel that's being woven.
pub fn Cloth.setup(self) -> read Setup { @panels[@panels.size - 1] }

// This cloth has all of an earlier one's rows and panels, as they were and in the same places.
pub spec fn Cloth.continues(self, earlier: Cloth) -> Bool {
  @rows.starts_with(earlier.rows) and @panels.starts_with(earlier.panels)
}

// The next row is in another panel, or will be.
pub spec fn Cloth.has_seam_after(self, at: Int) -> Bool {
  require 0 <= at < @rows.size

  @rows[at].panel != (if at + 1 < @rows.size { @rows[at + 1].panel } else { @panels.size - 1 })
}

// Whether the cloth would still be sound if its next row had this shed.
pub fn Cloth.allows(self, shed: Shed) -> Bool {
  spec limit = @setup().limit
  claim result == (weft_is_tied(shed, limit) and warp_is_tied(@rows, @rows.size, shed, limit))

  ties_weft(shed, @setup().limit) and ties_warp(@rows, shed, @setup().limit)
}

pub fn ties_weft(shed: Shed, limit: FloatLimit) -> Bool {
  claim result == weft_is_tied(shed, limit)

  var float_start = 0
  for thread in 1..thread_count {
    invariant 0 <= float_start < thread
    invariant every k in float_start..thread { shed[k] == shed[thread - 1] }
    invariant float_start == 0 or shed[float_start - 1] != shed[thread - 1]

    if shed[thread] != shed[thread - 1] { float_start = thread }
    if thread - float_start >= limit { return false }
  }

  true
}

fn ties_warp(rows: [Row], shed: Shed, limit: FloatLimit) -> Bool {
  claim result == warp_is_tied(rows, rows.size, shed, limit)

  if rows.size < limit { return true }
  recent = rows[rows.size - limit..]
  for thread in 0..thread_count {
    if recent.all(row => row.shed[thread] == shed[thread]) { return false }
  }

  true
}

pub fn Cloth.add_row(edit self, lift: Lift, paint: PaintRow, yarn: Yarn) {
  proved require @allows(@setup().threading.shed(lift))
  spec shed = (old @setup()).threading.shed(lift)
  claim @rows == old @rows + [Row { panel: @panels.size - 1, lift, shed, paint, yarn }]
  claim @panels == old @panels

  @rows.push(Row {
    panel: @panels.size - 1,
    lift,
    shed: @setup().threading.shed(lift),
    paint,
    yarn,
  })
}

pub fn Cloth.start_panel(edit self, setup: Setup) {
  claim @rows == old @rows and @panels == old @panels + [setup]

  @panels.push(setup)
}

// The opposite of a row has the same floats in the weft, and ends all of those in the warp.
pub proof fn allows_opposite(cloth: Cloth) {
  require cloth.rows.size > 0

  spec last = cloth.rows[cloth.rows.size - 1]

  require last.panel == cloth.panels.size - 1

  spec opposite = cloth.setup().threading.shed(last.lift.opposite())
  claim cloth.allows(opposite)
  claim every thread in 0..thread_count { opposite[thread] != last.shed[thread] }
}

// After two opposite rows, any threading can weave tabby under any limit.
pub proof fn allows_tabby(cloth: Cloth) {
  spec size = cloth.rows.size

  require size >= 2
  require every thread in 0..thread_count {
    cloth.rows[size - 1].shed[thread] != cloth.rows[size - 2].shed[thread]
  }

  claim cloth.allows(cloth.setup().threading.shed(cloth.setup().threading.tabby))
}

// The rules above are worded for the loom. This is what someone who inspects the cloth relies on.
pub proof fn passes_inspection(
  cloth: Cloth,
  at: Size,
  first: threading.Thread,
  last: threading.Thread,
  from: Size,
) {
  require from <= at < cloth.rows.size and first <= last

  spec row = cloth.rows[at]
  spec setup = cloth.panels[row.panel]

  // Threads that share a shaft are never parted.
  claim if setup.threading.shafts[first] == setup.threading.shafts[last] {
    row.shed[first] == row.shed[last]
  }

  // There's no long loose stretch of weft, or of warp, for a finger to catch in.
  claim if (every thread in first..=last { row.shed[thread] == row.shed[last] }) {
    last - first + 1 <= setup.limit
  }

  claim if (every earlier in from..=at { cloth.rows[earlier].shed[first] == row.shed[first] }) {
    at - from + 1 <= setup.limit
  }
}
