// What the weaver is doing with the pointer, which depends on where she presses.
import shading { Vec2, mix, saturate, vec2 }
import ./bolt { Bolt }
import ./gaze { Gaze }
import ./layout { Layout, shaft_at }
import ./pose { Pose }
import ./reasons { Crossing }
import ./span { Span }
import ./threading { Threading, thread_count }
import ./warp { Brush, HeldBrush }
import ./world { World }

pub type Part = warp | shafts | cloth | bolt

pub fn part_at(world: World, at: Vec2) -> Part {
  if bolt.is_beside(at) { return :bolt }
  if -0.6 < shaft_at(at.x) < F32(Pose(world).shaft_count) - 0.4 { return :shafts }
  if at.x < 0 { :cloth } else { :warp }
}

// `at` is a place in the scene, or none while the pointer is elsewhere. `held` is the part that she
// pressed on, until she lets go. `sketch` is a threading that she hasn't finished drawing.
// `wound` is how many rows were on the bolt's roll when she pressed, and `travel` is the world's
// when the hand was last placed. While `is_tracing`, a drag along the cloth marks rows, starting
// with `first_marked`.
pub type Hand {
  pub readonly at: Vec2? = none,
  pub readonly held: Part? = none,
  pub readonly sketch: Threading? = none,
  pub readonly is_tracing: Bool = false,
  first_marked: Int? = none,
  wound: F32? = none,
  travel: F64 = 0.0,
  glass: Crossing? = none,
  pub brush: Brush = Brush { dye: :madder, radius: 2.6 },
}
  claim @first_marked is none or @held == :cloth

pub fn Hand.new() -> Hand { Hand {} }

// The part that she's holding, or else pointing at.
pub fn Hand.part(self, world: World) -> Part? { @held else part_at(world, try @at) }

pub fn Hand.held_brush(self, world: World) -> HeldBrush? {
  if @part(world) != :warp { return none }
  HeldBrush { brush: @brush, tip: try @at, is_down: @held is not none }
}

pub fn Hand.press(edit self, world: World, at: Vec2) {
  (@at, @travel) = (at, world.travel())
  (@held, @sketch, @wound) = (part_at(world, at), none, none)
  @first_marked = if @held == :cloth and @is_tracing { world.row_at(at.x) } else { none }
}

pub fn Hand.toggle_trace(edit self) {
  (@is_tracing, @first_marked, @glass) = (not @is_tracing, none, none)
}

// The woven rows from where she pressed to where she is now, while she's tracing.
pub fn Hand.marked(self, world: World) -> Span? {
  (from, to) = (try @first_marked, world.row_at((try @at).x))
  Span {
    first: min(from, to).clamp(0, world.row_count()),
    end: (max(from, to) + 1).clamp(0, world.row_count()),
  }
}

// `uv` is where the pointer is on the canvas.
pub fn Hand.move(edit self, edit world: World, edit gaze: Gaze, uv: Vec2) {
  claim identical(world.loom, old world.loom) and identical(world.sampler, old world.sampler)

  // Marking rows neither paints nor moves the view.
  claim if old @first_marked is not none {
    identical(world, old world) and identical(gaze, old gaze)
  }

  to = gaze.layout().to_scene(uv)
  from = @at else to

  // The row that was under her hand has since moved on to here.
  carried = from - vec2(F32(world.travel() - @travel), 0)
  match @held {
    some(:warp) => world.paint(carried, to, @brush)
    some(:shafts) => @draw_threading(world, from, to)
    some(:cloth) if @first_marked is not none => {}
    some(:cloth) if gaze.follows_cloth() => gaze.pull(world, to.x - carried.x)
    some(:cloth) => gaze.pull(world, to.x - from.x)
    some(:bolt) => @look_along_bolt(world, edit gaze, to.x)
    none => {}
  }

  (@at, @travel) = (gaze.layout().to_scene(uv), world.travel())
}

// A long bolt slides as the view moves, so this goes by where it lay when she pressed, or the view
// would chase it. But holding the far side of the roll goes on unwinding it.
fn Hand.look_along_bolt(edit self, world: World, edit gaze: Gaze, x: F32) {
  var lying = Bolt(world, gaze.layout())
  if x > lying.left and @wound is some(rows) { lying.first = rows }
  @wound = lying.first
  gaze.center_on(world, world.x_of(0) + lying.row_at(x))
}

// There's no sketch until a thread moves, so a press that moves none has nothing to choose.
fn Hand.draw_threading(edit self, world: World, from: Vec2, to: Vec2) {
  so_far = @sketch else world.setup().threading
  var drawn = copy so_far
  thread_along(edit drawn, from, to)
  if drawn != so_far { @sketch = drawn }
}

// Moves the threads that a line crosses to the shafts where it crosses them.
fn thread_along(edit sketch: Threading, from: Vec2, to: Vec2) {
  for thread in 0..thread_count {
    y = F32(thread) + 0.5
    if y < min(from.y, to.y) - 1 or y > max(from.y, to.y) + 1 { continue }
    along = if from.y == to.y { 1 } else { saturate((y - from.y) / (to.y - from.y)) }
    sketch.move_thread(thread, shaft_at(mix(from.x, to.x, along)))
  }
}

pub fn Hand.release(edit self, edit world: World) {
  claim world.loom.has_rested_since(old world.loom)
  claim world.setup().limit == old world.setup().limit
  claim identical(world.warp, old world.warp) and not world.history.is_mid_stroke

  // Letting go ends a sampler just when it changes her threading.
  claim if world.setup().threading == old world.setup().threading {
    identical(world.sampler, old world.sampler)
  } else {
    not world.is_sampling()
  }

  world.end_stroke()
  if @sketch.take() is some(sketch) and sketch != world.setup().threading { world.rethread(sketch) }
  if @first_marked.take() is not none { @is_tracing = false }
  @held = none
}

pub fn Hand.leave(edit self) { @at = none }

// She sets her magnifying glass down on the cloth, and it travels with it. That gives her time to
// read about one crossing.
pub fn Hand.set_glass_down(edit self, world: World) {
  @glass = if @part(world) == :cloth and not @is_tracing and @at is some(at) {
    world.woven_crossing_at(at)
  } else {
    none
  }
}

pub fn Hand.put_glass_away(edit self) { @glass = none }

pub fn Hand.glass_in_view(self, world: World, layout: Layout) -> Crossing? {
  crossing = try @glass
  if layout.left() < world.x_of(crossing.row) < layout.right() { crossing } else { none }
}
