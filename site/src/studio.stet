// The page's state, and the ways in which the weaver can change it.
import shading { Vec2, vec2 }
import ./apprentice { Apprentice }
import ./cloth { FloatLimit }
import ./drafts { Draft }
import ./dyes { Dye, Yarn }
import ./hand { Hand }
import ./layout { Layout }
import ./threading { ShaftCount }
import ./world { Tempo, World }

// The apprentice has been at work for this long when the page opens, so that there's cloth to see.
const head_start_seconds = 164

pub var world = World()
pub var hand = Hand()
pub var apprentice = Apprentice(seed: 1)
var aspect: F32 = 1.6

pub live layout = Layout(@aspect)
pub live setup = @world.setup()
pub live draft = Draft.of(@setup.threading)

pub fn open() {
  for _ in 0..head_start_seconds * 4 { step(0.25) }
}

pub fn resize(width: Int, height: Int) { @aspect = F32(max(width, 1)) / F32(max(height, 1)) }

pub fn step(seconds: F64) {
  @world.step(seconds)
  @hand.rest(edit @world)
  if @hand.grip == :painting { @apprentice.stand_back(@world) }
  passes = @world.passes_in(seconds)
  @apprentice.work(edit @world, passes)
}

// ## The pointer

fn place_of(event: PointerEvent) -> Vec2 {
  @layout.to_scene(
    vec2(F32(event.x / max(event.width, 1.0)), F32(event.y / max(event.height, 1.0)))
  )
}

pub fn press(event: PointerEvent) {
  if event.button == 0 { @hand.press(edit @world, place_of(event)) }
}

pub fn move(event: PointerEvent) { @hand.move(edit @world, place_of(event)) }

pub fn release() {
  if @hand.grip == :painting { @apprentice.stand_back(@world) }
  @hand.release()
}

// ## The controls

pub fn choose_dye(dye: Dye?) { @hand.brush.dye = dye }

pub fn choose_brush(radius: F32) { @hand.brush.radius = radius }

pub fn rinse() {
  @apprentice.stand_back(@world)
  @world.rinse()
}

pub fn choose_yarn(yarn: Yarn) {
  @apprentice.leave_loom_alone()
  @world.yarn = yarn
}

pub fn choose_draft(chosen: Draft) { rethread(chosen, @setup.threading.shaft_count) }

pub fn choose_shafts(count: ShaftCount) { rethread(@draft else :mirror, count) }

fn rethread(chosen: Draft, count: ShaftCount) {
  @apprentice.leave_loom_alone()
  @world.rethread(chosen.threading(count))
}

pub fn choose_limit(limit: FloatLimit) { @world.limit_floats(limit) }

pub fn choose_tempo(tempo: Tempo) { (@world.tempo, @world.is_paused) = (tempo, false) }

pub fn toggle_pause() { @world.is_paused = not @world.is_paused }

pub fn toggle_apprentice() { @apprentice.set_hired(not @apprentice.is_hired) }
