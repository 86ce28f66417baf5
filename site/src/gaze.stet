// How far back along the cloth the weaver is looking.
import shading { clamp, exp, mix }
import ./layout { Layout }
import ./world { World }

// `distance` is in rows, and eases toward `goal`.
pub type Gaze { aspect: F32 = 1.6, distance: F32 = 0, goal: F32 = 0 }

pub fn Gaze.new() -> Gaze { Gaze {} }

pub fn Gaze.resize(edit self, width: Int, height: Int) {
  @aspect = F32(max(width, 1)) / F32(max(height, 1))
}

// What she sees when she isn't looking back.
pub fn Gaze.home(self) -> Layout { Layout(@aspect) }

pub fn Gaze.layout(self) -> Layout {
  var moved = @home()
  moved.corner.x -= @distance
  moved
}

pub fn Gaze.is_looking_back(self) -> Bool { @goal > 0 }

// With the loom out of sight, she stays with the rows that she's looking at.
pub fn Gaze.follows_cloth(self) -> Bool { @goal > @home().right() }

pub fn Gaze.return_to_loom(edit self) { @goal = 0 }

// Glides until this place in the scene is in the middle.
pub fn Gaze.center_on(edit self, world: World, x: F32) {
  @goal = @within_cloth(world, (@home().left() + @home().right()) / 2 - x)
}

pub fn Gaze.pull(edit self, world: World, rows: F32) {
  @distance = @within_cloth(world, @distance + rows)
  @goal = @distance
}

fn Gaze.within_cloth(self, world: World, distance: F32) -> F32 {
  clamp(distance, 0, max(@home().left() - world.x_of(0) + 20, 0))
}

pub fn Gaze.step(edit self, world: World, seconds: F64) {
  if @follows_cloth() {
    @goal += F32(world.passes_in(seconds))
    @distance += F32(world.passes_in(seconds))
  }

  @distance = mix(@goal, @distance, exp(F32(seconds) * -9))
}
