test "the bolt grows until it fills the floor, and then winds onto its roll" {
  var running = World()
  home = Layout(1.4)
  running.step(25.0)
  short = Bolt(running, home)
  expect short.first == 0 and (short.x_of(short.end) - short.left - 20).abs() < 0.01

  running.step(275.0)
  long = Bolt(running, home)
  expect (long.first - 240).abs() < 0.1 and long.x_of(long.end) < home.right()
  expect long.roll_radius() > short.roll_radius() + 1

  // Looking back at the hundredth row unrolls it again.
  back = Layout { ..home, corner: shading.vec2(-1100, 0) }
  expect Bolt(running, back).first == 100
}
