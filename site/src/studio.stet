// The page's state, and the ways in which the weaver can change it. The world is in bench.stet.
//
// No control here needs to claim that it leaves the cloth and the shuttle alone. It can only change
// the world by `bench.adjust`, which claims that, since `Page` claims never to use `bench.step`.
import shading { Vec2, saturate, vec2 }
import extra/gestures
import ./apprentice { Apprentice }
import ./bench
import ./cloth { FloatLimit, Setup }
import ./drafts { Draft }
import ./dyes { Dye, Yarn }
import ./gaze { Gaze }
import ./hand { Hand }
import ./messages
import ./sampler { Variable }
import ./span { Span }
import ./threading { ShaftCount }
import ./tracing { Tracing }
import ./world { Tempo }

// The apprentice has been at work for this long when the page opens, so that there's cloth to see.
const head_start_seconds = 164

pub var hand = Hand()
pub var apprentice = Apprentice(seed: 1)
pub var gaze = Gaze()

pub var tracing: Tracing? = none

// Whether she has painted or threaded anything herself.
pub var has_own_work = false

// This runs from (0, 0) to (1, 1) across the canvas.
var pointer: Vec2? = none

// What last moved the hand. The mouse and each finger are pointers with their own ids.
type Mover = nothing_yet | keys | pointer(id: Int)

var mover = Mover.nothing_yet

// Where the keys have put the hand, which has no cursor of its own.
pub live key_cursor = if @mover == :keys { @pointer } else { none }

pub live layout = @gaze.layout()
pub live setup = bench.world.setup()
pub live draft = Draft.of(@setup.threading)
pub live can_undo = not @hand.is_down() and bench.world.can_undo()

pub fn open() {
  claim bench.world.loom.cloth.continues(old bench.world.loom.cloth)

  for _ in 0..head_start_seconds * 4 { step(0.25) }
}

pub fn resize(width: Int, height: Int) { @gaze.resize(width, height) }

pub fn step(seconds: F64) {
  claim bench.world.loom.cloth.continues(old bench.world.loom.cloth)

  bench.step(seconds)
  @gaze.step(bench.world, seconds)

  // A brush that's held still goes on painting the warp that slides under it.
  follow_pointer()
  passes = bench.world.passes_in(seconds)
  bench.adjust((edit world) => @apprentice.work(edit world, passes))
}

// ## The pointer

fn place_of(event: PointerEvent) -> Vec2 {
  vec2(F32(event.x / max(event.width, 1.0)), F32(event.y / max(event.height, 1.0)))
}

fn follow_pointer() {
  uv = @pointer else return
  bench.adjust((edit world) => @hand.move(edit world, edit @gaze, uv))
  if @hand.held() == :warp { @apprentice.stand_back(bench.world) }
  if @hand.held() == :shafts { @apprentice.leave_loom_alone() }
  if @hand.held() is some(:warp | :shafts) { @has_own_work = true }
}

// While one finger is down, the others are ignored, or the brush would leap between them.
fn is_ignored(event: PointerEvent) -> Bool { @hand.is_down() and @mover != :pointer(event.id) }

pub fn press(event: PointerEvent) {
  if event.button != 0 or is_ignored(event) { return }
  @mover = :pointer(event.id)
  press_at(place_of(event))
}

fn press_at(uv: Vec2) {
  messages.clear_after(:press_on_loom)
  @hand.press(bench.world, @layout.to_scene(uv))
  point_at(uv)
}

pub fn move(event: PointerEvent) {
  if is_ignored(event) { return }
  @mover = :pointer(event.id)
  point_at(place_of(event))
}

fn point_at(uv: Vec2) {
  @pointer = uv
  follow_pointer()
  @hand.set_glass_down(bench.world)
}

pub fn release(event: PointerEvent) {
  if not is_ignored(event) { let_go() }
}

fn let_go() {
  if @hand.marked(bench.world) is some(rows) { take_tracing(rows) }
  bench.adjust((edit world) => @hand.release(edit world))
}

fn take_tracing(rows: Span) {
  traced = Tracing.of(bench.world.loom.cloth.rows[rows.first..rows.end]) catch refusal {
    messages.say(:tracing, refusal.reason())
    return
  }

  messages.say(:tracing, "You've traced {traced.summary()}. Press Sampler to weave it.")
  @tracing = traced
}

pub fn leave(event: PointerEvent) {
  if @hand.is_down() { return }
  @pointer = none
  @hand.leave()

  // A finger has to lift before she can see what's under it.
  if not event.touch { @hand.put_glass_away() }
}

pub fn scroll(event: PointerEvent) {
  motion = gestures.wheel(event)
  rows_a_pixel = @layout.size.x / F32(max(max(event.width, event.height), 1.0))
  @gaze.pull(bench.world, F32(motion.dx - motion.dy) * rows_a_pixel)
}

pub fn look_back() { @gaze.center_on(bench.world, @layout.left()) }

pub fn look_at(rows: Span) {
  @gaze.center_on(bench.world, bench.world.x_of(rows.first + rows.size() / 2))
}

pub fn return_to_loom() { @gaze.return_to_loom() }

// ## The keys, which stand in for a pointer

// The hand starts on the middle thread, a little way ahead of the shafts.
fn place_for_keys() -> Vec2 { @pointer else @gaze.home().to_canvas(vec2(60, 48.5)) }

fn is_held_by_pointer() -> Bool { @hand.is_down() and @mover != :keys }

// `threads` is how far to go across the canvas and down it.
pub fn nudge(threads: Vec2) {
  if is_held_by_pointer() { return }
  @mover = :keys
  point_at((place_for_keys() + threads / @layout.canvas_size()).map(saturate))
}

pub fn press_by_key() {
  if @hand.is_down() { return }
  @mover = :keys
  press_at(place_for_keys())
}

pub fn release_by_key() {
  if @mover == :keys { let_go() }
}

// A key that's let go after the focus has moved on is never reported.
pub fn lose_focus() {
  if @mover != :keys { return }
  release_by_key()
  @pointer = none
  @hand.leave()
  @hand.put_glass_away()
}

// ## The controls

pub fn choose_dye(dye: Dye?) { @hand.brush.dye = dye }

pub fn choose_brush(radius: F32) { @hand.brush.radius = radius }

pub fn rinse() {
  @apprentice.stand_back(bench.world)
  bench.adjust((edit world) => world.rinse())
}

pub fn undo() {
  claim if old @hand.is_down() { identical(bench.world, old bench.world) }
  claim bench.world.history.changes.size >= old bench.world.history.changes.size - 1

  if not @can_undo { return }
  @apprentice.stand_back(bench.world)
  messages.clear_after(:undo)
  bench.adjust((edit world) => if world.undo() is some(hindrance) {
    messages.say(:undo, "Nothing was undone, because {hindrance.reason}.")
  })
}

pub fn choose_yarn(yarn: Yarn) {
  claim bench.world.yarn == yarn and not @apprentice.may_rethread

  @apprentice.leave_loom_alone()
  bench.adjust((edit world) => world.yarn = yarn)
}

pub fn choose_draft(chosen: Draft) {
  claim not @apprentice.may_rethread

  @apprentice.leave_loom_alone()
  threaded = chosen.threading(@setup.threading.shaft_count)
  bench.adjust((edit world) => world.rethread(threaded))
}

pub fn choose_shafts(count: ShaftCount) {
  claim not @apprentice.may_rethread

  @apprentice.leave_loom_alone()
  bench.adjust((edit world) => world.use_shafts(count))
}

pub fn choose_limit(limit: FloatLimit) { bench.adjust((edit world) => world.limit_floats(limit)) }

pub fn choose_setup(chosen: Setup) {
  claim bench.world.setup() == chosen and not @apprentice.may_rethread

  @apprentice.leave_loom_alone()
  bench.adjust((edit world) => world.choose(chosen))
}

pub fn choose_tempo(tempo: Tempo) {
  bench.adjust((edit world) => (world.tempo, world.is_paused) = (tempo, false))
}

pub fn toggle_pause() {
  bench.adjust((edit world) => world.is_paused = not world.is_paused)
}

pub fn toggle_trace() {
  messages.clear_after(:toggle_trace)
  @hand.toggle_trace()

  // The keys only move her hand while the loom has the focus.
  if @hand.is_tracing { Window.focus("loom") }
}

pub fn start_sampler(varied: Variable) {
  claim @tracing is none or not @apprentice.may_rethread

  traced = @tracing else return
  messages.clear_after(:start_sampler)
  @apprentice.leave_loom_alone()
  bench.adjust((edit world) => world.start_sampler(traced, varied))
}

pub fn stop_sampler() { bench.adjust((edit world) => world.stop_sampler()) }

pub fn toggle_apprentice() { @apprentice.set_hired(not @apprentice.is_hired) }
