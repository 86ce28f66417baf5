// A motif that has been traced from the cloth: the paint of some woven rows, without its echoes.
import ./cloth { PaintRow, Row, bare_row }

pub const most_rows = 80

pub type Tracing { pub readonly rows: List<PaintRow> }
  claim 1 <= @rows.size <= most_rows
  claim @rows[0] != bare_row and @rows[@rows.size - 1] != bare_row

pub type Refusal = bare | too_long(rows: Int)

pub fn Tracing.of(woven: [Row]) -> Tracing {
  // It's refused just if there's no paint, or if two painted rows are too far apart.
  claim succeeds == (woven.any(is_painted) and not is_too_long(woven))

  // It has the rows' paint, whether or not that showed, and only bare rows are dropped.
  claim if succeeds {
    any first in 0..=woven.size - result.rows.size {
      every at, row in woven { row.paint == (result.rows.get(at - first) else bare_row) }
    }
  }

  first = woven.find_where(is_painted) else fail Refusal.bare
  last = woven.find_last_where(is_painted) else fail Refusal.bare
  if last - first + 1 > most_rows { fail Refusal.too_long(last - first + 1) }
  Tracing { rows: woven[first..=last].map(row => row.paint) }
}

fn is_painted(row: Row) -> Bool { row.paint != bare_row }

spec fn is_too_long(woven: [Row]) -> Bool {
  any first in 0..woven.size {
    any last in first + 80..woven.size { is_painted(woven[first]) and is_painted(woven[last]) }
  }
}

pub fn Tracing.painted_count(self) -> Int { @rows.sum(row => row.count(dye => dye is not none)) }

pub fn Tracing.summary(self) -> Text {
  crossings = @painted_count().with_noun("painted crossing", "painted crossings")
  "{@rows.size.with_noun("row", "rows")} and {crossings}"
}

pub fn Refusal.reason(self) -> Text {
  match self {
    :bare => "Nothing was traced, because those rows have no paint."
    :too_long(rows) =>
      "Nothing was traced, because that paint runs for {rows} rows, and {most_rows} is the most."
  }
}
