// What the weaver is doing with the pointer.
import shading { Vec2 }
import ./warp { Brush }
import ./world { World }

pub type Grip = open | painting

// `at` is a place in the scene, or none while the pointer is elsewhere.
pub type Hand {
  pub readonly at: Vec2? = none,
  pub readonly grip: Grip = :open,
  pub brush: Brush = Brush { dye: :madder, radius: 2.6 },
}

pub fn Hand.new() -> Hand { Hand {} }

pub fn Hand.press(edit self, edit world: World, at: Vec2) {
  (@at, @grip) = (at, :painting)
  @move(edit world, at)
}

pub fn Hand.move(edit self, edit world: World, to: Vec2) {
  if @grip == :painting { world.paint(@at else to, to, @brush) }
  @at = to
}

// A brush that's held still goes on painting the warp that slides under it.
pub fn Hand.rest(self, edit world: World) {
  if @grip == :painting and @at is some(at) { world.paint(at, at, @brush) }
}

pub fn Hand.release(edit self) { @grip = :open }
