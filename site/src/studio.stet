// The page's state, and the ways in which the weaver can change it.
import shading { Vec2, vec2 }
import ./cloth { FloatLimit }
import ./drafts { Draft }
import ./dyes { Dye, Yarn }
import ./hand { Hand }
import ./layout { Layout }
import ./threading { ShaftCount }
import ./world { Tempo, World }

pub var world = World()
pub var hand = Hand()
var aspect: F32 = 1.6

pub live layout = Layout(@aspect)
pub live setup = @world.setup()
pub live draft = Draft.of(@setup.threading)

pub fn step(seconds: F64, canvas_aspect: F32) {
  @aspect = canvas_aspect
  @world.step(seconds)
  @hand.rest(edit @world)
}

// ## The pointer

fn place_of(event: PointerEvent) -> Vec2 {
  @layout.to_scene(
    vec2(F32(event.x / max(event.width, 1.0)), F32(event.y / max(event.height, 1.0)))
  )
}

pub fn press(event: PointerEvent) {
  if event.button == 0 { @hand.press(edit @world, place_of(event)) }
}

pub fn move(event: PointerEvent) { @hand.move(edit @world, place_of(event)) }

pub fn release() { @hand.release() }

// ## The controls

pub fn choose_dye(dye: Dye?) { @hand.brush.dye = dye }

pub fn choose_brush(radius: F32) { @hand.brush.radius = radius }

pub fn choose_yarn(yarn: Yarn) { @world.yarn = yarn }

pub fn choose_draft(chosen: Draft) { rethread(chosen, @setup.threading.shaft_count) }

pub fn choose_shafts(count: ShaftCount) { rethread(@draft else :mirror, count) }

fn rethread(chosen: Draft, count: ShaftCount) { @world.rethread(chosen.threading(count)) }

pub fn choose_limit(limit: FloatLimit) { @world.limit_floats(limit) }

pub fn choose_tempo(tempo: Tempo) { (@world.tempo, @world.is_paused) = (tempo, false) }

pub fn toggle_pause() { @world.is_paused = not @world.is_paused }
