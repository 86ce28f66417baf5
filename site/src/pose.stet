// Where the loom's moving parts are. In each pass the shafts open the shed, the shuttle flies
// through it, and the reed beats the new row into the cloth.
import shading { Vec2, mix, smoothstep, vec2 }
import ./cloth { Cloth }
import ./layout { race_x, reed_x, warp_width }
import ./selvedge { turning_thread }
import ./threading { Shaft, Threading, max_shafts, thread_count }
import ./world { World }

const shed_opens: F32 = 0.2
const shuttle_lands: F32 = 0.72
const reed_strikes: F32 = 0.85

// Between passes, the middle of the shuttle rests this far beyond the warp.
const overshoot: F32 = 7

// The loose weft starts this far beyond the warp, where it has come round a selvedge thread.
const turn_reach: F32 = 1.4

// `threading` is the one that this pass is woven on, and `shaft_count` includes any that have been
// added for the next. Each shaft's height runs from 0.0 to 1.0. The loose weft runs from
// `selvedge` to the shuttle.
pub data Pose {
  threading: Threading,
  shaft_count: Int,
  heights: [F32; max_shafts],
  shuttle: Vec2,
  selvedge: Vec2,
  reed: F32,
  is_beaten: Bool,
}

pub fn Pose.new(world: World) -> Pose {
  spec rows = world.loom.cloth.rows

  // The threads that are up for this pass are just those whose eyes are on the shafts that rose.
  claim if rows.last() is some(row) {
    every thread in 0..thread_count {
      row.shed[thread] == row.lift.raises(result.threading.shafts[thread])
    }
  }

  (phase, newest) = (F32(world.phase), world.row_count() - 1)
  start: F32 = if turning_thread(newest) == thread_count { 0 } else { 1 }
  flown = mix(start, 1 - start, smoothstep(shed_opens * 0.6, shuttle_lands, phase))
  swing = smoothstep(shuttle_lands, reed_strikes, phase) * smoothstep(1, reed_strikes, phase)

  // At a brisk tempo, a full swing of the reed would only be a flicker.
  strike_x: F32 = if world.tempo == :brisk { reed_x - 1 } else { 1.6 }
  threaded = threading_of(world.loom.cloth, newest)
  Pose {
    threading: threaded,
    shaft_count: max(threaded.shaft_count, world.setup().threading.shaft_count),
    heights: shaft_heights(world.loom.cloth, smoothstep(0, shed_opens, phase)),
    shuttle: vec2(race_x, mix(-overshoot, warp_width + overshoot, flown)),
    selvedge: vec2(world.x_of(newest) + 0.3, mix(-turn_reach, warp_width + turn_reach, start)),
    reed: mix(reed_x, strike_x, swing),
    is_beaten: phase >= reed_strikes,
  }
}

fn threading_of(cloth: Cloth, row: Int) -> read Threading {
  cloth.panels[cloth.rows[row].panel].threading
}

// A lift has bits for all eight shafts, even if the row was woven on fewer.
fn rose_for(cloth: Cloth, row: Int, shaft: Shaft) -> Bool {
  shaft < threading_of(cloth, row).shaft_count and cloth.rows[row].lift.raises(shaft)
}

fn shaft_heights(cloth: Cloth, opening: F32) -> [F32; max_shafts] {
  (before, now) = (max(cloth.rows.size - 2, 0), cloth.rows.size - 1)
  var heights: [F32; max_shafts] = [0; max_shafts]
  for shaft in 0..max_shafts {
    if rose_for(cloth, before, shaft) { heights[shaft] += 1 - opening }
    if rose_for(cloth, now, shaft) { heights[shaft] += opening }
  }

  heights
}
