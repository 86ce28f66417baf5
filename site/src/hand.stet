// What the weaver is doing with the pointer, which depends on where she presses.
import shading { Vec2, mix, saturate, vec2 }
import ./bolt { Bolt }
import ./gaze { Gaze }
import ./layout { Layout, shaft_at }
import ./pose { Pose }
import ./reasons { Crossing }
import ./span { Span }
import ./threading { Threading, thread_count }
import ./warp { Brush, HeldBrush }
import ./world { World }

pub type Part = warp | shafts | cloth | bolt

pub fn part_at(world: World, at: Vec2) -> Part {
  if bolt.is_beside(at) { return :bolt }
  if -0.6 < shaft_at(at.x) < F32(Pose(world).shaft_count) - 0.4 { return :shafts }
  if at.x < 0 { :cloth } else { :warp }
}

// What she's doing from press to release, with all that only that kind of drag needs.
type Drag =
  | painting
  | threading(sketch: Threading?)  // There's no sketch until a thread moves.
  | pulling
  | marking(first_row: Int)
  | browsing(wound: F32?)  // This many rows were on the bolt's roll.

// `at` is a place in the scene, or none while the pointer is elsewhere, and `travel` is the world's
// when she put it there. While `is_tracing`, a drag along the cloth marks rows.
pub type Hand {
  pub readonly at: Vec2? = none,
  travel: F64 = 0.0,
  drag: Drag? = none,
  pub readonly is_tracing: Bool = false,
  glass: Crossing? = none,
  pub brush: Brush = Brush { dye: :madder, radius: 2.6 },
}

pub fn Hand.new() -> Hand { Hand {} }

pub fn Hand.is_down(self) -> Bool { @drag is not none }

// The part that she pressed on, until she lets go.
pub fn Hand.held(self) -> Part? {
  match try @drag {
    :painting => :warp
    :threading(_) => :shafts
    :pulling | :marking(_) => :cloth
    :browsing(_) => :bolt
  }
}

// The part that she's holding, or else pointing at.
pub fn Hand.part(self, world: World) -> Part? { @held() else part_at(world, try @at) }

pub fn Hand.held_brush(self, world: World) -> HeldBrush? {
  if @part(world) != :warp { return none }
  HeldBrush { brush: @brush, tip: try @at, is_down: @is_down() }
}

// A threading that she hasn't finished drawing.
pub fn Hand.sketch(self) -> Threading? {
  if @drag is some(:threading(sketch)) { sketch } else { none }
}

pub fn Hand.press(edit self, world: World, at: Vec2) {
  (@at, @travel) = (at, world.travel())
  @drag = match part_at(world, at) {
    :warp => :painting
    :shafts => :threading(none)
    :cloth if @is_tracing => :marking(world.row_at(at.x))
    :cloth => :pulling
    :bolt => :browsing(none)
  }
}

pub fn Hand.toggle_trace(edit self) {
  (@is_tracing, @glass) = (not @is_tracing, none)
  if @drag is some(:marking(_)) { @drag = :pulling }
}

// The woven rows from where she pressed to where she is now, while she's tracing.
pub fn Hand.marked(self, world: World) -> Span? {
  some(:marking(from)) = @drag else return none
  to = world.row_at((try @at).x)
  Span {
    first: min(from, to).clamp(0, world.row_count()),
    end: (max(from, to) + 1).clamp(0, world.row_count()),
  }
}

// `uv` is where the pointer is on the canvas.
pub fn Hand.move(edit self, edit world: World, edit gaze: Gaze, uv: Vec2) {
  claim identical(world.loom, old world.loom) and identical(world.sampler, old world.sampler)

  // Marking rows neither paints nor moves the view.
  claim if old @drag is some(:marking(_)) {
    identical(world, old world) and identical(gaze, old gaze)
  }

  to = gaze.layout().to_scene(uv)
  from = @at else to

  // The row that was under her hand has since moved on to here.
  carried = from - vec2(F32(world.travel() - @travel), 0)
  match edit @drag {
    some(:painting) => world.paint(carried, to, @brush)
    some(:threading(sketch)) => draw_threading(edit sketch, world, from, to)
    some(:pulling) if gaze.follows_cloth() => gaze.pull(world, to.x - carried.x)
    some(:pulling) => gaze.pull(world, to.x - from.x)
    some(:browsing(wound)) => look_along_bolt(edit wound, world, edit gaze, to.x)
    some(:marking(_)) | none => {}
  }

  (@at, @travel) = (gaze.layout().to_scene(uv), world.travel())
}

// A long bolt slides as the view moves, so this goes by where it lay when she pressed, or the view
// would chase it. But holding the far side of the roll goes on unwinding it.
fn look_along_bolt(edit wound: F32?, world: World, edit gaze: Gaze, x: F32) {
  var lying = Bolt(world, gaze.layout())
  if x > lying.left and wound is some(rows) { lying.first = rows }
  wound = lying.first
  gaze.center_on(world, world.x_of(0) + lying.row_at(x))
}

// A press that moves no thread leaves no sketch, and so has nothing to choose.
fn draw_threading(edit sketch: Threading?, world: World, from: Vec2, to: Vec2) {
  so_far = sketch else world.setup().threading
  var drawn = copy so_far
  thread_along(edit drawn, from, to)
  if drawn != so_far { sketch = drawn }
}

// Moves the threads that a line crosses to the shafts where it crosses them.
fn thread_along(edit sketch: Threading, from: Vec2, to: Vec2) {
  for thread in 0..thread_count {
    y = F32(thread) + 0.5
    if y < min(from.y, to.y) - 1 or y > max(from.y, to.y) + 1 { continue }
    along = if from.y == to.y { 1 } else { saturate((y - from.y) / (to.y - from.y)) }
    sketch.move_thread(thread, shaft_at(mix(from.x, to.x, along)))
  }
}

pub fn Hand.release(edit self, edit world: World) {
  claim world.loom.has_rested_since(old world.loom)
  claim world.setup().limit == old world.setup().limit
  claim identical(world.warp, old world.warp) and not world.history.is_mid_stroke

  // Letting go ends a sampler just when it changes her threading.
  claim if world.setup().threading == old world.setup().threading {
    identical(world.sampler, old world.sampler)
  } else {
    not world.is_sampling()
  }

  world.end_stroke()
  match @drag.take() {
    some(:threading(some(sketch))) if sketch != world.setup().threading => world.rethread(sketch)
    some(:marking(_)) => @is_tracing = false
    else => {}
  }
}

pub fn Hand.leave(edit self) { @at = none }

// She sets her magnifying glass down on the cloth, and it travels with it. That gives her time to
// read about one crossing.
pub fn Hand.set_glass_down(edit self, world: World) {
  @glass = if @part(world) == :cloth and not @is_tracing and @at is some(at) {
    world.woven_crossing_at(at)
  } else {
    none
  }
}

pub fn Hand.put_glass_away(edit self) { @glass = none }

pub fn Hand.glass_in_view(self, world: World, layout: Layout) -> Crossing? {
  crossing = try @glass
  if layout.left() < world.x_of(crossing.row) < layout.right() { crossing } else { none }
}
