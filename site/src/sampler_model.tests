// Compares the world with a plain model of the rules under "Samplers" in README.md. The model lays
// out every row that's to come in one list, and takes them off the front. Change it from those
// rules, and never from the code that it checks.
import ./cloth { FloatLimit, PaintRow, Setup, bare_row }
import ./drafts { Draft }
import ./sampler { Label, Variable }
import ./threading { ShaftCount }
import ./tracing { Tracing }
import ./world { World }
import ./world_helpers { paint_ahead, weave }

// `next` is the panel that starts after a sampler's hem.
data Slot { paint: PaintRow = bare_row, is_samplers: Bool = false, next: Panel? = none }
data Panel { setup: Setup, label: Label? = none }

type Model {
  hers: Setup,
  panels: List<Panel>,
  rows: List<(Int, PaintRow)> = [(0, bare_row)],
  ahead: List<Slot> = List.filled(400, Slot {}),
  wants_panel: Bool = false,
  panels_before_sampler: Int = 0,
}

fn Model.is_sampling(self) -> Bool { @ahead.any(slot => slot.is_samplers) }

fn Model.weave(edit self) {
  (slot, panel) = (@ahead.remove(0), @panels.size - 1)
  @ahead.push(Slot {})
  has_a_row = @rows[@rows.size - 1].0 == panel
  @rows.push((panel, slot.paint))
  if slot.next is some(next) {
    @panels.push(next)
  } else if @wants_panel and has_a_row {
    @panels.push(Panel { setup: @hers })
    @wants_panel = false
  }
}

fn Model.start(edit self, traced: [PaintRow], varied: Variable, setups: [Setup]) {
  if @is_sampling() { return }
  @panels_before_sampler = @panels.size
  var slots = List.filled(4, Slot { is_samplers: true })
  for k, setup in setups {
    label = Label { number: k + 1, out_of: setups.size, varied }
    slots[slots.size - 1].next = Panel { setup, label }
    for paint in List.filled(4, bare_row) + traced + List.filled(4, bare_row) {
      slots.push(Slot { paint, is_samplers: true })
    }
  }

  slots[slots.size - 1].next = Panel { setup: @hers }
  first = (@ahead.find_last_where(slot => slot.paint != bare_row) else -1) + 1
  for k, slot in slots { @ahead[first + k] = slot }
}

fn Model.stop(edit self) {
  for edit slot in @ahead {
    if slot.is_samplers { slot = Slot {} }
  }

  last = @panels.size - 1
  if edit @panels[last].label is some(label) { (label.is_cut_short, @wants_panel) = (true, true) }
}

fn Model.choose(edit self, setup: Setup) {
  (@hers, @wants_panel) = (setup, setup != @panels[@panels.size - 1].setup)
  @stop()
}

// The first row and the last of each of the latest sampler's finished samples.
fn Model.finished(self) -> List<(Int, Int)> {
  var found = List<(Int, Int)>()
  for panel in @panels_before_sampler..@panels.size - 1 {
    if @panels[panel].label?.is_cut_short != false { continue }
    first = @rows.find_where(row => row.0 == panel) else panic("a hemmed panel has rows")
    found.push((first, first + @rows.count(row => row.0 == panel) - 1))
  }

  found
}

type Few = Int where 1 <= it <= 5
type Ahead = Int where 1 <= it <= 60

type Step =
  | start(Variable, length: Few)
  | weave(Ahead)
  | paint(first: Ahead, length: Few)
  | stop
  | rinse
  | choose(Draft, ShaftCount, FloatLimit)
  | choose_as_on_the_loom

// Each row has its own thread, so that a row that's out of place is noticed.
fn slant(length: Few) -> Tracing {
  var world = World()
  for row in 0..length {
    var paint = bare_row
    paint[row * 9] = :fern
    paint_ahead(edit world, row + 1, row + 1, paint: paint)
  }

  weave(edit world, length)
  Tracing.of(world.loom.cloth.rows) catch refusal { panic("{refusal.reason()}") }
}

fn take_step(edit world: World, edit model: Model, step: Step) {
  match step {
    :start(varied, length) => {
      traced = slant(length)
      world.start_sampler(traced, varied)
      setups = varied.setups(model.hers)
      model.start(traced.rows, varied, setups)
    }
    :weave(rows) => {
      weave(edit world, rows)
      for _ in 0..rows { model.weave() }
    }
    :paint(first, length) => {
      paint_ahead(edit world, first, first + length - 1)
      for edit slot in model.ahead[first - 1..first + length - 1] {
        if not slot.is_samplers { slot.paint = world_helpers.stripe_row() }
      }
    }
    :stop => {
      world.stop_sampler()
      model.stop()
    }
    :rinse => {
      world.rinse()
      model.stop()
      model.ahead.fill(Slot {})
    }
    :choose(draft, shafts, limit) =>
      choose(edit world, edit model, Setup { threading: draft.threading(shafts), limit })
    :choose_as_on_the_loom => {
      setup = copy world.loom.cloth.setup()
      choose(edit world, edit model, setup)
    }
  }
}

fn choose(edit world: World, edit model: Model, setup: Setup) {
  world.choose(setup)
  model.choose(setup)
}

type Pause = Int where 0 <= it <= 10

test "whatever she does round a sampler, the cloth is laid out as the plain model says" (
  varied: Variable,
  steps: [(Pause, Step); 7],
) {
  set_time_limit(120s)
  var world = World()
  var model = Model { hers: world.setup(), panels: [Panel { setup: world.setup() }] }
  take_step(edit world, edit model, :start(varied, 2))
  for (pause, step) in steps {
    if pause > 0 { take_step(edit world, edit model, :weave(pause)) }
    take_step(edit world, edit model, step)
    expect world.setup() == model.hers and world.is_sampling() == model.is_sampling()
    expect world.finished_samples().map(done => (done.rows.first, done.rows.end - 1))
      == model.finished()
  }

  take_step(edit world, edit model, :weave(20))
  woven = world.loom.cloth
  expect woven.rows.map(row => (Int(row.panel), row.paint)) == model.rows
  expect woven.panels == model.panels.map(panel => panel.setup)
  for number, panel in model.panels { expect world.labels.get(number) == panel.label }
  expect world.warp.rows
    == model.ahead[..240].map(slot => if slot.is_samplers { bare_row } else { slot.paint })
}
