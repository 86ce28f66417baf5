// Small pictures of a tracing or of some cloth, with one flat color for each crossing.
import ./cloth { PaintRow, Row }
import ./dyes { Dye, linen_hex }
import ./threading { thread_count }

// The colors along one row, written as CSS writes them.
pub type Line = [u32; thread_count]

fn thread_color(paint: Dye?) -> u32 { paint?.hex else linen_hex }

pub fn of_paint(rows: [PaintRow]) -> List<Line> {
  claim result.size == rows.size
  claim every at, row in rows {
    every thread in 0..thread_count { result[at][thread] == (row[thread]?.hex else linen_hex) }
  }

  rows.map(row => paint_line(row))
}

fn paint_line(paint: PaintRow) -> Line {
  var line: Line = [0; thread_count]
  for thread in 0..thread_count { line[thread] = thread_color(paint[thread]) }
  line
}

// A raised thread shows in its own color, and the row's weft hides the others.
pub fn of_cloth(rows: [Row]) -> List<Line> {
  claim result.size == rows.size
  claim every at, row in rows {
    every thread in 0..thread_count {
      result[at][thread]
        == (if row.shed[thread] { row.paint[thread]?.hex else linen_hex } else { row.yarn.hex })
    }
  }

  rows.map(row => woven_line(row))
}

fn woven_line(row: Row) -> Line {
  var line = paint_line(row.paint)
  for thread in 0..thread_count {
    if not row.shed[thread] { line[thread] = row.yarn.hex }
  }

  line
}
