import ../world { World }
import ./shader_helpers { chart_of }

test "the loose weft comes round one selvedge thread, over it, and out under the other" {
  var world = World()
  (seconds, near, far) = each((0.45, F32(96.5), F32(-0.5)), (0.7, F32(-0.5), F32(96.5)))
  world.step(seconds)
  (posed, chart) = (Pose(world), chart_of(world, Layout(1.6)))
  expect raised_warp(vec2(0, near), posed, chart, 0.05) == 0
  expect raised_warp(vec2(0, far), posed, chart, 0.05) == 1

  // It joins the half of the loop that's in the row before.
  apex = vec2(world.x_of(world.row_count() - 1), if near < 0 { -1.5 } else { 97.5 })
  expect loose_weft(apex, posed, 0.05) == 1
}
