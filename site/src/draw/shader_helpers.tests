// Helpers for the tests that run a shader on the CPU: cloth to look at, and ways to look at it.
import shading { Rgb, abs, vec2 }
import ../cloth { FloatLimit }
import ../drafts { Draft }
import ../dyes { Dye, Yarn }
import ../layout { Layout }
import ../pose { Pose }
import ../threading { ShaftCount }
import ../warp { Brush }
import ../world { World }
import ./chart { Chart }

const panels: List<(Draft, ShaftCount, FloatLimit, Yarn)> = [
  (:summer_winter, 8, 9, :claret),
  (:straight, 4, 2, :spruce),
  (:ripple, 6, 5, :logwood),
  (:procession, 8, 3, :charcoal),
]

// Four panels of 40 rows, after the world's first row. Each has slanting bands of every dye, which
// are too broad to show whole. There's more paint waiting on the warp, and the weft and the
// threading that are chosen now belong to none of the four.
pub fn four_panels() -> World {
  var world = World()
  for (draft, shafts, limit, yarn) in panels {
    paint_bands(edit world)
    world.rethread(draft.threading(shafts))
    world.limit_floats(limit)
    world.yarn = yarn
    world.step(10.0)
  }

  paint_bands(edit world)
  world.rethread(Draft.point.threading(6))
  world.yarn = :indigo
  world
}

fn paint_bands(edit world: World) {
  for number, dye in Dye.all {
    start = vec2(F32(number) * 5, F32(number) * 17)
    world.paint(start, start + vec2(12, 9), Brush { dye, radius: 5 })
  }
}

pub fn chart_of(world: World, layout: Layout) -> Chart {
  Chart(world, layout, Pose(world), world.setup().threading)
}

// The shader lights a strand unevenly, but keeps the proportions of its red, green and blue.
pub fn has_hue(color: Rgb, wanted: Rgb) -> Bool {
  gap = color / (color.r + color.g + color.b) - wanted / (wanted.r + wanted.g + wanted.b)
  abs(gap.r) + abs(gap.g) + abs(gap.b) < 0.002
}
