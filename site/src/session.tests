// The claims say nothing of a call that panics, and a panic in a frame would stop the page. So this
// has the weaver and the apprentice work on one world at once, in any order.
import shading { Vec2, vec2 }
import ./apprentice { Apprentice }
import ./cloth { FloatLimit }
import ./drafts { Draft }
import ./draw/chart { Chart }
import ./dyes { Yarn }
import ./gaze { Gaze }
import ./hand { Hand }
import ./layout { shaft_x }
import ./pose { Pose }
import ./reasons
import ./sampler { Variable }
import ./threading { Shaft, ShaftCount, Thread, thread_count }
import ./tune
import ./world { Tempo, World }
import ./world_helpers

// A pointer that's held down can go beyond the canvas.
type Percent = Int where -50 <= it <= 150
type Place = on_canvas(Percent, Percent) | on_shaft(Shaft, Thread)

type Event =
  | press(Place)
  | move(Place)
  | release
  | rethread(Draft, ShaftCount)
  | shafts(ShaftCount)
  | limit(FloatLimit)
  | weft(Yarn)
  | tempo(Tempo)
  | rinse
  | undo
  | toggle_trace
  | start_sampler(Variable)
  | stop_sampler
  | turn_phone(is_upright: Bool)

type Session {
  world: World = World(),
  hand: Hand = Hand(),
  gaze: Gaze = Gaze(),
  apprentice: Apprentice,
}

fn Session.uv(self, place: Place) -> Vec2 {
  match place {
    :on_canvas(x, y) => vec2(F32(x), F32(y)) / 100
    :on_shaft(shaft, thread) => @gaze.layout().to_canvas(vec2(shaft_x(shaft), F32(thread)))
  }
}

fn Session.move(edit self, place: Place) {
  uv = @uv(place)
  @hand.move(edit @world, edit @gaze, uv)
  @hand.set_glass_down(@world)
}

fn Session.handle(edit self, event: Event) {
  match event {
    :press(place) => {
      at = @gaze.layout().to_scene(@uv(place))
      @hand.press(@world, at)
      @move(place)
    }
    :move(place) => @move(place)
    :release => {
      if @hand.marked(@world) is some(rows) {
        expect 0 <= rows.first <= rows.end <= @world.row_count()
      }

      @hand.release(edit @world)
    }
    :rethread(draft, count) => @world.rethread(draft.threading(count))
    :shafts(count) => @world.use_shafts(count)
    :limit(limit) => @world.limit_floats(limit)
    :weft(yarn) => @world.yarn = yarn
    :tempo(tempo) => @world.tempo = tempo
    :rinse => @world.rinse()
    :undo => @world.undo()
    :toggle_trace => @hand.toggle_trace()
    :start_sampler(varied) => @world.start_sampler(world_helpers.traced(1), varied)
    :stop_sampler => @world.stop_sampler()
    :turn_phone(is_upright) => if is_upright {
      @gaze.resize(390, 800)
    } else {
      @gaze.resize(800, 390)
    }
  }
}

// Moves the world on, and works out what the page would draw, say and play.
fn Session.frame(edit self) {
  @world.step(0.25)
  @gaze.step(@world, 0.25)
  passes = @world.passes_in(0.25)
  @apprentice.work(edit @world, passes)

  _ = Chart(@world, @gaze.layout(), Pose(@world), @hand.sketch() else @world.setup().threading)
  _ = tune.notes_for(@world.loom.cloth, @world.row_count() - 1)
  if @hand.glass_in_view(@world, @gaze.layout()) is some(crossing) {
    expect not reasons.explain(@world.loom.cloth, crossing).is_empty()
  }
}

// What should be on the shuttle, going by the cloth and by README.md alone.
fn left_on_bobbin(woven: cloth.Cloth) -> Int {
  var left = 60_000, yarn = Yarn.indigo
  for row in woven.rows {
    var length = 485
    for thread in 1..thread_count {
      if row.shed[thread] != row.shed[thread - 1] { length += 1 }
    }

    if row.yarn != yarn or left < length { (left, yarn) = (60_000, row.yarn) }
    left -= length
  }

  left
}

test "whatever the weaver and the apprentice do, the loom weaves on" (
  events: [Event; 16],
  seed: u8,
) {
  set_time_limit(120s)
  var session = Session { apprentice: Apprentice(seed) }
  for event in events {
    before = copy session.world.loom.cloth.rows
    session.handle(event)
    session.frame()
    woven = session.world.loom.cloth
    expect woven.rows.starts_with(before)
    expect session.world.loom.shuttle.remaining == left_on_bobbin(woven)
  }

  // Even the slow tempo makes two passes in four seconds.
  expect session.world.row_count() >= 3
}
