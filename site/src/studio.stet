// The page's state, and the ways in which the weaver can change it.
import shading { Vec2, vec2 }
import ./hand { Hand }
import ./layout { Layout }
import ./world { World }

pub var world = World()
pub var hand = Hand()
var aspect: F32 = 1.6

pub live layout = Layout(@aspect)

pub fn step(seconds: F64, canvas_aspect: F32) {
  @aspect = canvas_aspect
  @world.step(seconds)
  @hand.rest(edit @world)
}

fn place_of(event: PointerEvent) -> Vec2 {
  @layout.to_scene(
    vec2(F32(event.x / max(event.width, 1.0)), F32(event.y / max(event.height, 1.0)))
  )
}

pub fn press(event: PointerEvent) {
  if event.button == 0 { @hand.press(edit @world, place_of(event)) }
}

pub fn move(event: PointerEvent) { @hand.move(edit @world, place_of(event)) }

pub fn release() { @hand.release() }
