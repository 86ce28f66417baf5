// What the sheet says of a finished sample, which is all read from the cloth.
import ./cloth { Cloth, Row, Setup, ties_weft, weft_is_tied }
import ./miniature { Line }
import ./sampler { Sample, margin }
import ./threading { Lift, Shed, thread_count }

// A share is in percent, and is none if there's no such crossing.
pub data Findings { picture: List<Line>, paint_shown: Int?, bare_raised: Int?, lifts: Int }

pub fn Findings.of(cloth: Cloth, sample: Sample) -> Findings {
  require 0 <= sample.rows.first and sample.rows.end <= cloth.rows.size
  require sample.rows.size() >= 2 * margin
  spec first = sample.rows.first
  spec end = sample.rows.end
  claim result.picture == miniature.of_cloth(cloth.rows[first..end])
  claim is_share(result.paint_shown, cloth.rows[first + 4..end - 4], true)
  claim is_share(result.bare_raised, cloth.rows[first + 4..end - 4], false)
  claim result.lifts == tied_sheds(sample.setup).size

  rows = cloth.rows[sample.rows.first..sample.rows.end]
  traced = rows[margin..rows.size - margin]
  Findings {
    picture: miniature.of_cloth(rows),
    paint_shown: share_raised(traced, true),
    bare_raised: share_raised(traced, false),
    lifts: tied_sheds(sample.setup).size,
  }
}

// The share is the nearest whole percent, and the higher of two that are as near.
spec fn is_share(share: Int?, rows: [Row], is_painted: Bool) -> Bool {
  all = rows.sum(row => crossings_in(row, is_painted))
  raised = rows.sum(row => raised_in(row, is_painted))
  match share {
    none => all == 0
    some(whole) => (2 * whole - 1) * all <= 200 * raised < (2 * whole + 1) * all
  }
}

spec fn crossings_in(row: Row, is_painted: Bool) -> Int {
  range_list(0, thread_count).count(k => (row.paint[k] is not none) == is_painted)
}

spec fn raised_in(row: Row, is_painted: Bool) -> Int {
  range_list(0, thread_count).count(k => (row.paint[k] is not none) == is_painted and row.shed[k])
}

// How many of the painted crossings are raised, or else of the bare ones.
fn share_raised(rows: [Row], is_painted: Bool) -> Int? {
  claim is_share(result, rows, is_painted)

  var crossings = 0, raised = 0
  for row in rows {
    for thread in 0..thread_count {
      if (row.paint[thread] is not none) != is_painted { continue }
      crossings += 1
      if row.shed[thread] { raised += 1 }
    }
  }

  if crossings == 0 { none } else { percent(raised, crossings) }
}

fn percent(part: Int, whole: Int) -> Int {
  require part >= 0 and whole > 0

  // It's the nearest whole number, and the higher of two that are as near.
  claim (2 * result - 1) * whole <= 200 * part < (2 * result + 1) * whole

  (200 * part + whole) / (2 * whole)
}

// Lifts that raise the same threads make the same shed.
fn tied_sheds(setup: Setup) -> Set<Shed> {
  claim every shed: Shed {
    result.has(shed)
      == (weft_is_tied(shed, setup.limit)
        and any bits: u8 { setup.threading.shed(Lift { bits }) == shed })
  }

  var sheds = Set<Shed>()
  for bits in 0..256 {
    shed = setup.threading.shed(Lift { bits: u8(bits) })
    if ties_weft(shed, setup.limit) { sheds.add(shed) }
  }

  sheds
}

// Plain weave and its opposite fit any threading and any limit.
pub fn Findings.is_plain_weave_only(self) -> Bool { @lifts == 2 }
