import shading { vec2 }
import ./layout { shaft_x }

fn drag(edit running: World, edit looking: Gaze, from: Vec2, to: Vec2) {
  var pointer = Hand()
  pointer.press(running, from)
  uv = looking.layout().to_canvas(to)
  pointer.move(edit running, edit looking, uv)
  pointer.release(edit running)
}

test "a drag over the shafts moves the threads that it crosses, and paints nothing" {
  var running = World(), looking = Gaze()
  before = running.setup().threading.shafts
  drag(edit running, edit looking, vec2(shaft_x(0), 10.6), vec2(shaft_x(7), 17.4))

  after = running.setup().threading.shafts
  expect after[10..18] == [0, 1, 2, 3, 4, 5, 6, 7]
  expect after[..10] == before[..10] and after[18..] == before[18..]
  expect running.warp.is_bare_from(0)
}

test "a drag from the warp that runs on over the shafts and the cloth only paints the warp" {
  var running = World(), looking = Gaze()
  running.step(10.0)
  before = copy running.loom
  drag(edit running, edit looking, vec2(60, 30), vec2(-30, 30))
  expect running.loom == before and running.warp.rows[0][30] == :madder
}

test "a drag on the cloth pulls it along" {
  var running = World(), looking = Gaze()
  running.step(60.0)
  before = looking.layout().left()
  drag(edit running, edit looking, vec2(-50, 30), vec2(-20, 30))
  expect (before - looking.layout().left() - 30).abs() < 0.01
}
