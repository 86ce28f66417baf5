test "while the shuttle flies, the shafts that are up are those of the row's lift" {
  var running = World()
  running.step(each(0.125, 0.375, 1.125))
  lift = running.loom.cloth.rows[running.row_count() - 1].lift
  for shaft, height in Pose(running).heights {
    expect height == (if lift.raises(shaft) { 1 } else { 0 })
  }
}

test "the shuttle goes there and back, and is clear of the warp before the reed beats" {
  var running = World()
  running.step(0.22)
  expect Pose(running).is_beaten and Pose(running).shuttle.y > warp_width
  running.step(0.04)
  expect not Pose(running).is_beaten and Pose(running).shuttle.y > warp_width
  running.step(0.21)
  expect Pose(running).is_beaten and Pose(running).shuttle.y < 0
}

test "shafts that are waiting to be threaded stay down" {
  var running = World()
  running.use_shafts(4)
  running.step(1.0)
  running.use_shafts(8)
  running.step(each(0.125, 0.375))
  expect Pose(running).threading.shaft_count == 4
  expect Pose(running).heights[4..].all(height => height == 0)
}
