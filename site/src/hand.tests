import shading { vec2 }
import ./drafts { Draft }
import ./layout { shaft_x }
import ./world { Tempo }
import ./world_helpers

fn drag(edit running: World, edit looking: Gaze, from: Vec2, to: Vec2) {
  var pointer = Hand()
  pointer.press(running, from)
  uv = looking.layout().to_canvas(to)
  pointer.move(edit running, edit looking, uv)
  pointer.release(edit running)
}

test "a drag over the shafts moves the threads that it crosses, and paints nothing" {
  var running = World(), looking = Gaze()
  before = running.setup().threading.shafts
  drag(edit running, edit looking, vec2(shaft_x(0), 10.6), vec2(shaft_x(7), 17.4))

  after = running.setup().threading.shafts
  expect after[10..18] == [0, 1, 2, 3, 4, 5, 6, 7]
  expect after[..10] == before[..10] and after[18..] == before[18..]
  expect running.warp.is_bare_from(0)
}

test "a press that moves no thread changes nothing, whatever she chooses before she lets go" {
  var running = World(), looking = Gaze(), pointer = Hand()

  // These are on the floor, on a shaft's bare end, and between two threads that are already there.
  at = each(vec2(shaft_x(2), -13), vec2(shaft_x(7), 105), vec2(shaft_x(0) + 1.3, 49))
  pointer.press(running, at)
  pointer.move(edit running, edit looking, Gaze().layout().to_canvas(at))
  if each(false, true) { running.rethread(Draft.point.threading(6)) }
  running.start_sampler(world_helpers.traced(20), :floats)
  before = copy running
  pointer.release(edit running)
  expect running == before
}

test "a drag on the shafts that puts its threads back where they were changes nothing" {
  var running = World(), looking = Gaze(), pointer = Hand()
  running.start_sampler(world_helpers.traced(20), :floats)
  before = copy running
  (home, away) = (vec2(shaft_x(0) + 1.3, 49), vec2(shaft_x(7), 49))
  pointer.press(running, away)
  for at in [away, home] {
    pointer.move(edit running, edit looking, Gaze().layout().to_canvas(at))
    expect (pointer.sketch() == running.setup().threading) == (at == home)
  }

  pointer.release(edit running)
  expect running == before
}

test "a shaft that's to be taken away can't be painted through until it has gone" {
  var running = World()
  running.use_shafts(4)
  expect part_at(running, vec2(shaft_x(7), 30)) == :shafts
  running.step(0.5)
  expect part_at(running, vec2(shaft_x(7), 30)) == :warp
}

test "a drag from the warp that runs on over the shafts and the cloth only paints the warp" {
  var running = World(), looking = Gaze()
  running.step(10.0)
  before = copy running.loom
  drag(edit running, edit looking, vec2(60, 30), vec2(-30, 30))
  expect running.loom == before and running.warp.rows[0][30] == :madder
}

test "a drag on the cloth pulls it along" {
  var running = World(), looking = Gaze()
  running.step(60.0)
  before = looking.layout().left()
  drag(edit running, edit looking, vec2(-50, 30), vec2(-20, 30))
  expect (before - looking.layout().left() - 30).abs() < 0.01
}

// Presses at a place on the canvas, with the fine brush, and keeps still for some frames.
fn hold(edit running: World, edit looking: Gaze, uv: Vec2, frames: Int, frame: F64 = 1.0 / 60.0) {
  var pointer = Hand()
  pointer.brush.radius = 1.4
  pointer.press(running, looking.layout().to_scene(uv))
  pointer.move(edit running, edit looking, uv)
  for _ in 0..frames {
    running.step(frame)
    looking.step(running, frame)
    pointer.move(edit running, edit looking, uv)
  }

  pointer.release(edit running)
}

fn row_under(running: World, looking: Gaze, uv: Vec2) -> Int {
  running.row_at(looking.layout().to_scene(uv).x)
}

// This has 2,000 rows, which are too many to lie flat beside the loom.
fn with_long_bolt() -> World {
  var running = World()
  running.step(500.0)
  running.is_paused = true
  running
}

fn place_on_bolt(running: World, looking: Gaze, row: Int) -> Vec2 {
  x = Bolt(running, looking.layout()).x_of(F32(row) + 0.5)
  looking.layout().to_canvas(vec2(x, bolt.middle_y))
}

test "a click on a long bolt goes to the row that she clicked" {
  var running = with_long_bolt(), looking = Gaze()
  looking.pull(running, 1700)
  uv = place_on_bolt(running, looking, 700)
  hold(edit running, edit looking, uv, frames: 6)
  looking.step(running, 3.0)
  expect row_under(running, looking, vec2(0.5, 0.5)) == 700
}

test "a press anywhere on a long bolt goes to its row, from any view and for however long" {
  var running = with_long_bolt()
  frames = each(0, 1, 6, 60)
  for distance in 0..2000 by 250 {
    var start = Gaze()
    start.pull(running, F32(distance))
    lying = Bolt(running, start.layout())

    // Rows that are nearer to either end can't be brought to the middle.
    for row in 120..1980 by 60 {
      uv = place_on_bolt(running, start, row)
      if F32(row) < lying.first or uv.x > 1 { continue }
      var looking = copy start
      hold(edit running, edit looking, uv, frames)
      looking.step(running, 3.0)
      expect row_under(running, looking, vec2(0.5, 0.5)) == row
    }
  }
}

test "holding the roll keeps unwinding it" {
  var running = with_long_bolt(), looking = Gaze()
  uv = looking.layout().to_canvas(vec2(Bolt(running, looking.layout()).left - 1, bolt.middle_y))
  hold(edit running, edit looking, uv, frames: 180)
  expect row_under(running, looking, vec2(0, 0.5)) < 0
}

test "cloth that she has gone back to stays still while she holds it" {
  var running = World(), looking = Gaze()
  running.step(100.0)
  looking.pull(running, 200.5)
  row = row_under(running, looking, vec2(0.5, 0.5))
  hold(edit running, edit looking, vec2(0.5, 0.5), frames: 300)
  expect row_under(running, looking, vec2(0.5, 0.5)) == row
}

test "a fine brush that's held still paints an unbroken line, even when frames are slow" {
  var running = World(), looking = Gaze()
  running.tempo = :brisk
  uv = looking.layout().to_canvas(vec2(80, 30.5))
  hold(edit running, edit looking, uv, frames: 8, frame: 0.25)
  expect running.warp.rows[51..80].all(row => row[30] == :madder)
}

// The page never moves on by more than a quarter of a second at once.
type FrameRate = Int where 4 <= it <= 144

test "holding the cloth still never moves the view" (tempo: Tempo, rate: FrameRate, distance: u8) {
  set_time_limit(120s)
  var running = World(), held = Gaze()
  running.step(80.0)
  running.tempo = tempo
  held.pull(running, F32(distance))

  var left_alone = copy held
  left_alone.step(running, 1.0)
  hold(edit running, edit held, vec2(0.2, 0.5), frames: rate, frame: 1.0 / F64(rate))
  expect (held.layout().left() - left_alone.layout().left()).abs() < 0.05
  expect held.is_looking_back() == left_alone.is_looking_back()
}

test "a brush that's held still paints just the rows that pass under it" (
  tempo: Tempo,
  rate: FrameRate,
) {
  var running = World(), looking = Gaze()
  running.tempo = tempo
  uv = looking.layout().to_canvas(vec2(80.5, 30.5))
  first = row_under(running, looking, uv)
  hold(edit running, edit looking, uv, frames: rate, frame: 1.0 / F64(rate))
  last = row_under(running, looking, uv)

  // The brush's own width may add a row or two at each end.
  for ahead, paint in running.warp.rows {
    row = running.row_count() + ahead
    if first <= row <= last { expect paint[30] == :madder }
    if row < first - 2 or row > last + 2 { expect paint[30] is none }
  }
}

test "a trace marks the woven rows from press to release, either way, and doesn't move the view" {
  var running = World(), looking = Gaze(), pointer = Hand()
  running.step(25.0)
  (from, to, first, end) = each(
    (40, 69, 40, 70),
    (69, 40, 40, 70),
    (50, 50, 50, 51),
    (90, 150, 90, 101),
    (5, -9, 0, 6),
    (-3, -9, 0, 0),
  )
  pointer.toggle_trace()
  pointer.press(running, vec2(running.x_of(from) + 0.5, 30))
  uv = looking.layout().to_canvas(vec2(running.x_of(to) + 0.5, 60))
  pointer.move(edit running, edit looking, uv)
  expect pointer.marked(running) == Span { first, end }
  expect looking == Gaze() and running.warp.is_bare_from(0)

  pointer.release(edit running)
  expect not pointer.is_tracing and pointer.marked(running) is none
}

test "the row that she pressed on stays marked as the cloth moves on under her hand" {
  var running = World(), looking = Gaze(), pointer = Hand()
  running.step(25.0)
  at = vec2(running.x_of(60) + 0.5, 30)
  pointer.toggle_trace()
  pointer.press(running, at)
  running.step(2.0)
  pointer.move(edit running, edit looking, Gaze().layout().to_canvas(at))
  expect pointer.marked(running) == Span { first: 60, end: 69 }
}

test "Trace waits for a drag along the cloth, and she can paint meanwhile" {
  var running = World(), looking = Gaze(), pointer = Hand()
  pointer.toggle_trace()
  pointer.press(running, vec2(60, 30))
  pointer.move(edit running, edit looking, Gaze().layout().to_canvas(vec2(-30, 30)))
  expect pointer.marked(running) is none
  pointer.release(edit running)
  expect pointer.is_tracing and not running.warp.is_bare_from(0)
}

test "a press of Trace in the middle of a drag along the cloth leaves it an ordinary drag" {
  var running = World(), looking = Gaze(), pointer = Hand()
  running.step(60.0)
  was_tracing = each(false, true)
  if was_tracing { pointer.toggle_trace() }
  pointer.press(running, vec2(-50, 30))
  pointer.toggle_trace()
  pointer.move(edit running, edit looking, Gaze().layout().to_canvas(vec2(-20, 30)))
  expect pointer.marked(running) is none and looking.is_looking_back()

  pointer.release(edit running)
  expect pointer.is_tracing != was_tracing
}
