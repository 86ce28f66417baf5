// The rows that are in view, both woven and unwoven, copied to where a shader can read them.
import gpu
import shading { Rgb }
import ../cloth { PaintRow, Row }
import ../layout { Layout }
import ../pose { Pose }
import ../selvedge { turning_thread }
import ../threading { Shed, Threading, max_shafts, thread_count }
import ../world { World }
import ./palette

// `turn` is the selvedge thread that the row's weft turns round.
data Line { turn: i32, weft: Rgb = palette.linen, is_woven: Bool = false, is_samplers: Bool }

// There's a line for each row, and the first starts at `left` in the scene. `grain` is its row
// number, which keeps the yarn's irregularities with their rows.
//
// The crossings are sent at every frame, so each is packed into a number. The lowest bit says
// whether the warp is raised. The next three are the palette's code for its paint, and the three
// after those are the code for any paint that it shares a shaft with.
pub type Chart {
  lines: gpu.Buffer<Line>,
  crossings: gpu.Buffer<u32>,
  pub readonly left: F32,
  pub readonly grain: F32,
}

// The grain wraps round long before an F32 would lose precision.
pub const grain_period = 1024

// The magnifying glass can see a little way past the edges of the view.
const margin = 8
const closed_shed: Shed = [false; thread_count]

pub fn Chart.new(world: World, layout: Layout, pose: Pose, threading: Threading) -> Chart {
  spec from = world.row_at(layout.left()) - margin
  spec to = world.row_at(layout.right()) + margin

  // Each woven row that's in view is charted in its own place, just as it was woven. The newest
  // only becomes cloth once the reed has beaten it.
  claim identical(result.left, world.x_of(from))
  claim every number in max(from, 0)..min(to + 1, world.row_count()) {
    is_beaten = pose.is_beaten or number != world.row_count() - 1
    result.shows(number - from, world.loom.cloth.rows[number], is_beaten)
      and result.turn_of(number - from) == turning_thread(number)
  }

  first = world.row_at(layout.left()) - margin
  var lines = List<Line>(), crossings = List<u32>()
  for number in first..world.row_at(layout.right()) + margin + 1 {
    invariant lines.size == number - first and crossings.size == lines.size * thread_count
    invariant every done in max(first, 0)..min(number, world.row_count()) {
      is_beaten = pose.is_beaten or done != world.row_count() - 1
      has_row(lines, crossings, done - first, world.loom.cloth.rows[done])
        and lines[done - first].is_woven == is_beaten
        and lines[done - first].turn == turning_thread(done)
    }

    (turn, is_samplers) = (i32(turning_thread(number)), world.sampler_rows().has(number))
    if world.loom.cloth.rows.get(number) is some(row) {
      is_woven = number < world.row_count() - 1 or pose.is_beaten
      lines.push(Line { turn, weft: palette.weft_color(row.yarn), is_woven, is_samplers })
      add_crossings(
        edit crossings,
        row.paint,
        row.shed,
        world.loom.cloth.panels[row.panel].threading,
      )
    } else {
      lines.push(Line { turn, is_samplers })
      add_crossings(edit crossings, world.unwoven_paint(number), closed_shed, threading)
    }
  }

  Chart {
    lines: gpu.Buffer.of(lines),
    crossings: gpu.Buffer.of(crossings),
    left: world.x_of(first),
    grain: F32(first.floor_mod(grain_period)),
  }
}

// This line has the row's own weft, and each of its threads has the row's face and paint.
pub spec fn Chart.shows(self, line: Int, row: Row, is_woven: Bool) -> Bool {
  has_row(@lines.items(), @crossings.items(), line, row)
    and @lines.items()[line].is_woven == is_woven
}

pub spec fn Chart.turn_of(self, line: Int) -> Int? { @lines.items().get(line)?.turn }

spec fn has_row(lines: [Line], crossings: [u32], line: Int, row: Row) -> Bool {
  0 <= line < lines.size
    and crossings.size == lines.size * thread_count
    and identical(lines[line].weft, palette.weft_color(row.yarn))
    and every thread in 0..thread_count {
      crossing = crossings[line * thread_count + thread]
      is_raised(crossing) == row.shed[thread]
        and paint_of(crossing) == palette.code_of(row.paint[thread])
    }
}

fn add_crossings(edit crossings: List<u32>, paint: PaintRow, shed: Shed, threading: Threading) {
  claim crossings.size == old crossings.size + thread_count and crossings.starts_with(old crossings)
  claim every thread in 0..thread_count {
    crossing = crossings[old crossings.size + thread]
    is_raised(crossing) == shed[thread] and paint_of(crossing) == palette.code_of(paint[thread])
  }

  var on_shaft = [palette.bare; max_shafts]
  for thread, shaft in threading.shafts {
    if paint[thread] is not none { on_shaft[shaft] = palette.code_of(paint[thread]) }
  }

  for thread, shaft in threading.shafts {
    raised: u32 = if shed[thread] { 1 } else { 0 }
    crossings.push((on_shaft[shaft] << 4) | (palette.code_of(paint[thread]) << 1) | raised)
  }
}

fn is_raised(crossing: u32) -> Bool { crossing & 1 == 1 }

fn paint_of(crossing: u32) -> palette.Code { (crossing >> 1) & 7 }

// ## For shaders, which have the numbers of lines and threads as F32s

inline fn Chart.line(self, line: F32) -> Line {
  @lines.items()[line.to_int_clamped(0, @lines.size - 1)]
}

inline fn Chart.crossing(self, line: F32, thread: F32) -> u32 {
  if thread < 0 or thread >= thread_count { return 0 }
  @crossings.items()[(line * thread_count + thread).to_int_clamped(0, @crossings.size - 1)]
}

pub fn Chart.is_woven(self, line: F32) -> Bool { @line(line).is_woven }

pub fn Chart.is_samplers(self, line: F32) -> Bool { @line(line).is_samplers }

pub fn Chart.weft(self, line: F32) -> Rgb { @line(line).weft }

pub fn Chart.turns_round(self, line: F32, thread: F32) -> Bool { F32(@line(line).turn) == thread }

// 1.0 where the warp is on top, and 0.0 where the weft is.
pub fn Chart.raised(self, line: F32, thread: F32) -> F32 {
  if is_raised(@crossing(line, thread)) { 1 } else { 0 }
}

pub fn Chart.paint(self, line: F32, thread: F32) -> palette.Code {
  paint_of(@crossing(line, thread))
}

pub fn Chart.echo(self, line: F32, thread: F32) -> palette.Code {
  (@crossing(line, thread) >> 4) & 7
}
