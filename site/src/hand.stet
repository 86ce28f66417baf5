// What the weaver is doing with the pointer, which depends on where she presses.
import shading { Vec2 }
import ./bolt { Bolt }
import ./gaze { Gaze }
import ./warp { Brush }
import ./world { World }

pub type Part = warp | cloth | bolt

pub fn part_at(at: Vec2) -> Part {
  if bolt.is_beside(at) { return :bolt }
  if at.x < 0 { :cloth } else { :warp }
}

// `at` is a place in the scene, or none while the pointer is elsewhere. `held` is the part that she
// pressed on, until she lets go.
pub type Hand {
  pub readonly at: Vec2? = none,
  pub readonly held: Part? = none,
  pub brush: Brush = Brush { dye: :madder, radius: 2.6 },
}

pub fn Hand.new() -> Hand { Hand {} }

pub fn Hand.press(edit self, at: Vec2) { (@at, @held) = (at, part_at(at)) }

// `uv` is where the pointer is on the canvas.
pub fn Hand.move(edit self, edit world: World, edit gaze: Gaze, uv: Vec2) {
  to = gaze.layout().to_scene(uv)
  from = @at else to
  match @held {
    some(:warp) => world.paint(from, to, @brush)
    some(:cloth) => gaze.pull(world, to.x - from.x)
    some(:bolt) => gaze.center_on(world, world.x_of(0) + Bolt(world, gaze.layout()).row_at(to.x))
    none => {}
  }

  @at = gaze.layout().to_scene(uv)
}

pub fn Hand.release(edit self) { @held = none }
