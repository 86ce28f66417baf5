// The apprentice, who paints motifs and rethreads the loom while the weaver only watches.
import random
import shading { Vec2, vec2 }
import ./drafts { Draft }
import ./dyes { Dye, Yarn }
import ./motifs { Motif, figure_reach, motif_length }
import ./warp { Brush, HeldBrush }
import ./world { World }

// A motif is begun this many rows ahead of the loom, and mostly done before it reaches the shafts.
const lead = 66

// This many rows are left bare between two motifs.
const gap = 4

// The warp has to be bare from this row on before he begins, so his hem can go there.
const first_free_row = lead - gap / 2
const motifs_a_panel = 4
const warp_middle: F32 = 48.5

// His brush moves this far during one pass.
const threads_a_pass: F32 = 7

// After the weaver paints, he leaves the warp to her for this many rows.
const patience = 120

// A figure comes out best if it's centered on one of a draft's `middles`, and stays within `reach`.
data Exercise { draft: Draft, middles: List<F32>, reach: F32 }

const exercises: List<Exercise> = [
  Exercise { draft: :summer_winter, middles: [24.5, 48.5, 72.5], reach: 17 },
  Exercise { draft: :ripple, middles: [48.5], reach: 15 },
  Exercise { draft: :rosepath, middles: [36.5, 60.5], reach: 10 },
  Exercise { draft: :mirror, middles: [16.5, 48.5, 80.5], reach: 13 },
  Exercise { draft: :point, middles: [34.5, 48.5, 62.5], reach: 6.5 },
  Exercise { draft: :procession, middles: [24, 40, 56, 72], reach: 7 },
]

const yarns: List<Yarn> = [:logwood, :spruce, :claret, :indigo, :charcoal]

data Move { to: Vec2, brush: Brush, is_down: Bool }

// A panel that he has begun to paint, and will rethread for when it reaches the loom.
data Panel { draft: Draft, yarn: Yarn, first_row: Int }

// His `tip` and his `moves` are measured from the row `origin`, so that they travel with the warp.
pub type Apprentice {
  pub readonly is_hired: Bool = true,
  pub readonly may_rethread: Bool = true,
  rng: random.Rng,
  deck: List<Motif> = [],
  motifs_begun: Size = 0,
  next_start: Int = 0,
  origin: Int = 0,
  tip: Vec2 = Vec2.zero(),
  moves: Deque<Move> = Deque(),
  last_move: Move? = none,
  panel: Panel? = none,
}
  claim @may_rethread or @panel is none
  // Once the loom is the weaver's, he never gets it back.
  claim every method {
    if @may_rethread { old @may_rethread }
  }

pub fn Apprentice.new(seed: Int) -> Apprentice { Apprentice { rng: random.new(seed) } }

pub fn Apprentice.set_hired(edit self, is_hired: Bool) {
  (@is_hired, @next_start) = (is_hired, 0)
  @put_down_brush()
}

pub fn Apprentice.stand_back(edit self, world: World) {
  @next_start = world.row_count() + patience
  @put_down_brush()
}

// Once the weaver has chosen a threading or a weft, he keeps to hers.
pub fn Apprentice.leave_loom_alone(edit self) { (@may_rethread, @panel) = (false, none) }

fn Apprentice.put_down_brush(edit self) { (@moves, @last_move, @panel) = (Deque(), none, none) }

pub fn Apprentice.held_brush(self, world: World) -> HeldBrush? {
  move = try @last_move
  HeldBrush { brush: move.brush, tip: @tip + vec2(world.x_of(@origin), 0), is_down: move.is_down }
}

// He keeps pace with the loom, so his time is counted in passes.
pub fn Apprentice.work(edit self, edit world: World, passes: F64) {
  claim world.loom.has_rested_since(old world.loom)

  // The limit is always the weaver's. So are the threading and the weft, once she has chosen one.
  claim world.setup().limit == old world.setup().limit
  claim @may_rethread == old @may_rethread
  claim @may_rethread or (world.setup() == old world.setup() and world.yarn == old world.yarn)

  // None of his strokes is there for Undo to take back.
  claim world.history.changes.size == old world.history.changes.size

  // He does nothing while a sampler is under way.
  claim if old world.is_sampling() { identical(world, old world) }

  if not @is_hired { return }
  if world.is_sampling() {
    @put_down_brush()
    return
  }

  if @panel is some(panel) and world.row_count() >= panel.first_row {
    world.rethread(panel.draft.threading(world.setup().threading.shaft_count))
    world.yarn = panel.yarn
    @panel = none
  }

  is_ready = @moves.is_empty() and world.row_count() >= @next_start
  if is_ready and world.warp.is_bare_from(first_free_row) { @begin_motif(world) }
  @move_brush(edit world, F32(passes) * threads_a_pass)
}

fn Apprentice.begin_motif(edit self, world: World) {
  origin = world.row_count() + lead
  @tip.x = max(@tip.x + F32(@origin - origin), -20)
  (@origin, @next_start) = (origin, world.row_count() + motif_length + gap)

  exercise = @next_exercise(world)
  motif = @next_motif()
  stretch = exercise.reach / figure_reach
  if motif.is_figure {
    middle = exercise.middles[@rng.below(exercise.middles.size)]
    @plan_moves(motif, middle, stretch)
  } else {
    @plan_moves(motif, warp_middle, min(stretch, 1))
  }
}

fn Apprentice.next_exercise(edit self, world: World) -> Exercise {
  if @may_rethread and @motifs_begun % motifs_a_panel == 0 {
    number = @motifs_begun / motifs_a_panel
    @panel = Panel {
      draft: exercises[number % exercises.size].draft,
      yarn: yarns[number % yarns.size],
      first_row: world.row_count() + first_free_row,
    }
  }

  @motifs_begun += 1
  draft = @panel?.draft else (Draft.of(world.setup().threading) else :mirror)
  exercises.first_where(exercise => exercise.draft == draft) else exercises[0]
}

// He goes through all of his motifs before he repeats one.
fn Apprentice.next_motif(edit self) -> Motif {
  if @deck.is_empty() {
    @deck.extend(Motif.all)
    @rng.shuffle(edit @deck)
  }

  @deck.pop() else panic("the deck has just been filled")
}

fn Apprentice.plan_moves(edit self, motif: Motif, middle: F32, stretch: F32) {
  colors = @rng.sample(Dye.all, 2)
  for stroke in motif.strokes() {
    dye = colors[if stroke.is_accent { 1 } else { 0 }]
    brush = Brush { dye, radius: stroke.radius * stretch.sqrt() }
    for k, point in stroke.points {
      @moves.push_back(Move {
        to: vec2(point.x, middle + point.y * stretch),
        brush,
        is_down: k > 0,
      })
    }
  }

  // He waits for his next turn with a clean brush.
  rest = vec2(motif_length + 12, middle)
  @moves.push_back(Move { to: rest, brush: Brush { dye: none, radius: 2 }, is_down: false })
}

fn Apprentice.move_brush(edit self, edit world: World, distance: F32) {
  claim identical(world.loom, old world.loom)

  offset = vec2(world.x_of(@origin), 0)
  var left = distance
  while left > 0 and @moves.pop_front() is some(move) {
    needed = (move.to - @tip).length()
    reached = if needed <= left { move.to } else { @tip.mix(move.to, left / needed) }
    if move.is_down {
      world.paint_as_apprentice(@tip + offset, reached + offset, move.brush)
    }

    if needed > left { @moves.push_front(move) }
    (@tip, @last_move) = (reached, move)
    left -= needed
  }
}
