// Compares the world with a plain model of the rules under "Undo" in README.md. The model has the
// paint of two threads, and one log of all that anyone has done to it. Change it from those rules,
// and never from the code that it checks.
import shading { vec2 }
import ./cloth { bare_row }
import ./dyes { Dye }
import ./span { Span }
import ./warp { Brush }
import ./world { World }
import ./world_helpers { traced, weave }

type Ahead = Int where 0 <= it <= 12
type Few = Int where 1 <= it <= 6
type Side = Int where 0 <= it <= 1
type Color = red | blue | wash

data Line { first: Ahead, length: Few, thread: Side, color: Color }

table dye_of(color: Color) -> Dye? {
  :red  => :madder
  :blue => :woad
  :wash => none
}

type Step =
  | stroke(Line, Line)
  | hold(Line)
  | his(Line)
  | rinse
  | undo
  | undo_twice
  | weave(Few)
  | start_sampler
  | stop_sampler

// `act` is the number of her stroke or rinse, or none if the apprentice did this.
data Entry { act: Int?, row: Int, thread: Int, was: Dye? }

// `acts` are those that haven't been taken back, and `held` is the stroke that she's making.
type Model {
  paint: Map<(Int, Int), Dye?> = Map(),
  log: List<Entry> = [],
  acts: List<Int> = [],
  held: Int = 0,
  woven: Int = 1,
  sampler: Span = span.no_rows,
}

fn Model.at(self, row: Int, thread: Int) -> Dye? { @paint.get((row, thread)) else none }

fn Model.is_open(self, row: Int) -> Bool { row >= @woven and not @sampler.has(row) }

fn Model.put(edit self, row: Int, thread: Int, dye: Dye?, is_hers: Bool) {
  was = @at(row, thread)
  if not @is_open(row) or (is_hers and was == dye) { return }
  if is_hers and not @acts.has(@held) {
    @acts.push(@held)
    if @acts.size > 20 { _ = @acts.remove(0) }
  }

  @log.push(Entry { act: if is_hers { @held } else { none }, row, thread, was })
  @paint[(row, thread)] = dye
}

fn Model.rinse(edit self) {
  if @paint.all((at, dye) => at.0 < @woven or dye is none) { return }
  @held += 1
  for (row, thread) in @paint.keys() { @put(row, thread, none, true) }
  @held += 1
}

// The paint once this act's entries have been played backward.
fn Model.without(self, act: Int) -> Map<(Int, Int), Dye?> {
  var paint = copy @paint, his = Set<(Int, Int)>()
  for entry in @log.reversed() {
    at = (entry.row, entry.thread)
    if entry.act is none { his.add(at) }
    if entry.act == act and @is_open(entry.row) and not his.has(at) { paint[at] = entry.was }
  }

  paint
}

fn Model.can_undo(self) -> Bool { @acts.any(act => @without(act) != @paint) }

fn Model.undo(edit self) {
  if @can_undo() and @acts.pop() is some(act) { @paint = @without(act) }
}

fn draw(edit world: World, edit model: Model, line: Line, is_hers: Bool) {
  from = vec2(F32(line.first + 1), F32(line.thread)) + 0.5
  to = from + vec2(F32(line.length - 1), 0)
  brush = Brush { dye: dye_of(line.color), radius: 0.4 }
  if is_hers { world.paint(from, to, brush) } else { world.paint_as_apprentice(from, to, brush) }
  for row in model.woven + line.first..model.woven + line.first + line.length {
    model.put(row, line.thread, brush.dye, is_hers)
  }
}

fn let_go(edit world: World, edit model: Model) {
  world.end_stroke()
  model.held += 1
}

fn take_step(edit world: World, edit model: Model, step: Step) {
  match step {
    :stroke(out, back) => {
      for line in [out, back] { draw(edit world, edit model, line, true) }
      let_go(edit world, edit model)
    }
    :hold(line) => draw(edit world, edit model, line, true)
    :his(line) => draw(edit world, edit model, line, false)
    :rinse => {
      world.rinse()
      model.sampler = span.no_rows
      model.rinse()
    }
    :undo => {
      let_go(edit world, edit model)
      world.undo()
      model.undo()
    }
    :undo_twice => for _ in 0..2 { take_step(edit world, edit model, :undo) }
    :weave(rows) => {
      weave(edit world, rows)
      model.woven += rows
    }
    :start_sampler => {
      // Where a sampler lies is left to sampler_model.tests.
      world.start_sampler(traced(1), :shafts)
      model.sampler = world.sampler_rows()
    }
    :stop_sampler => {
      world.stop_sampler()
      model.sampler = span.no_rows
    }
  }

  expect world.can_undo() == model.can_undo()
  for ahead in 0..20 {
    var paint = bare_row
    for thread in 0..2 { paint[thread] = model.at(model.woven + ahead, thread) }
    expect world.warp.rows[ahead] == paint
  }

  expect world.warp.is_bare_from(20)
}

test "whatever she and the apprentice do, Undo leaves the paint that the plain model says" (
  steps: [Step; 30],
  is_full: Bool,
) {
  set_time_limit(120s)
  var world = World(), model = Model {}
  for k in 0..(if is_full { 18 } else { 0 }) {
    line = Line { first: 12, length: 6, thread: 0, color: Color.all[k % 3] }
    take_step(edit world, edit model, :stroke(line, line))
  }

  for step in steps { take_step(edit world, edit model, step) }
  while model.can_undo() { take_step(edit world, edit model, :undo) }
}
