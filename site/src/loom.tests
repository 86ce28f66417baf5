import ./cloth { FloatLimit, bare_row }
import ./drafts { Draft }
import ./threading { Thread, thread_count }

type Step =
  | weave(from: Thread, to: Thread, passes: Passes, yarn: Yarn)
  | rethread(draft: Draft, has_eight: Bool, limit: FloatLimit)

type Passes = Int where 1 <= it <= 12

fn setup(draft: Draft, limit: FloatLimit) -> Setup {
  Setup { threading: draft.threading(8), limit }
}

fn madder_on(from: Thread, to: Thread) -> PaintRow {
  var paint = bare_row
  for thread in from..=to { paint[thread] = :madder }
  paint
}

// Follows every thread through the cloth, and counts its floats as a weaver would.
fn expect_sound(woven: Cloth) {
  var warp_floats = [0; thread_count], before = [false; thread_count]
  for row in woven.rows {
    var weft_float = 0
    for thread, is_up in row.shed {
      weft_float = if thread > 0 and row.shed[thread - 1] == is_up { weft_float + 1 } else { 1 }
      warp_floats[thread] = if before[thread] == is_up { warp_floats[thread] + 1 } else { 1 }
      expect max(weft_float, warp_floats[thread]) <= woven.panels[row.panel].limit
    }

    before = row.shed
  }
}

test "any paint and any rethreading leave sound cloth" (steps: [Step; 8]) {
  var loom = Loom(setup(:mirror, 9), :indigo)
  for step in steps {
    match step {
      :weave(from, to, passes, yarn) => for _ in 0..passes { loom.weave(madder_on(from, to), yarn) }
      :rethread(draft, has_eight, limit) =>
        loom.rethread(Setup { threading: draft.threading(if has_eight { 8 } else { 4 }), limit })
    }
  }

  expect_sound(loom.cloth)
}

test "paint is echoed in each repeat of the threading" {
  var loom = Loom(setup(:mirror, 9), :indigo)
  loom.weave(madder_on(46, 50), :indigo)
  for middle in [16, 48, 80] {
    expect loom.cloth.rows[0].shed[middle - 2..=middle + 2].all(is_up => is_up)
  }

  expect loom.cloth.rows[0].shed.count(is_up => is_up) < thread_count / 2
}

test "rethreading hems the panel, and then starts the next" {
  var loom = Loom(setup(:mirror, 9), :indigo)
  for _ in 0..8 { loom.weave(madder_on(46, 50), :indigo) }
  loom.rethread(setup(:straight, 2))
  for _ in 0..4 { loom.weave(madder_on(46, 50), :indigo) }

  rows = loom.cloth.rows
  expect rows.map(row => row.panel) == [0, 0, 0, 0, 0, 0, 0, 0, 0, 1, 1, 1]
  expect rows[8].lift == rows[7].lift.opposite()
  expect_sound(loom.cloth)
}

test "a weaver who changes her mind back gets no new panel" {
  var loom = Loom(setup(:mirror, 5), :indigo)
  loom.rethread(setup(:point, 5))
  loom.rethread(setup(:mirror, 5))
  for _ in 0..3 { loom.weave(bare_row, :indigo) }
  expect loom.cloth.panels.size == 1
}
