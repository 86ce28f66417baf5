import ./cloth { FloatLimit, Setup, bare_row }
import ./drafts { Draft }

fn painted(threads: [threading.Thread]) -> PaintRow {
  var paint = bare_row
  for thread in threads { paint[thread] = :madder }
  paint
}

// The lifts that are chosen for the same paint on each of several passes.
fn lifts_for(paint: PaintRow, limit: FloatLimit, passes: Size) -> List<u8> {
  straight = Draft.straight.threading(8)
  var woven = Cloth(Setup { threading: straight, limit }), fallback = straight.tabby
  for _ in 0..passes {
    if not woven.allows(woven.setup().threading.shed(fallback)) { panic("the fallback is sound") }
    lift = best_lift(woven, paint, fallback)
    woven.add_row(lift, paint, :indigo)
    fallback = lift.opposite()
  }

  woven.rows.map(row => row.lift.bits)
}

test "two painted threads raise their shafts, although many more on those shafts are bare" {
  expect lifts_for(painted([10, 46]), 5, 1) == [0b0100_0100]
}

test "a painted stripe shows for as long as the limit lets it, and is then tied down once" {
  shows = lifts_for(painted([10]), 4, 10).map(bits => Lift { bits }.raises(2))
  expect shows == [true, true, true, true, false, true, true, true, true, false]
}

test "bare warp is tied by one shaft at a time, and they all take a turn" {
  expect lifts_for(bare_row, 9, 8).sorted() == [1, 2, 4, 8, 16, 32, 64, 128]
}

test "the tightest limit still ties a row that's painted all over" {
  all_over: PaintRow = [:woad; thread_count]
  expect lifts_for(all_over, 2, 1)[0].count_ones() == 5
}

test "a stripe that's too wide to float shows as lines, and isn't lost in plain weave" {
  lifts = lifts_for(painted([8, 9, 10, 11]), 3, 3)
  expect (lifts[0] & lifts[1] & lifts[2] & 0b1111).count_ones() == 3
}

// What the first thread and the last weigh, if this many from the first are painted.
fn end_weights(count: PaintedCount) -> (Weight, Weight) {
  var paint = bare_row
  paint[..count].fill(:madder)
  wishes = wishes_for(Cloth(Setup { threading: Draft.straight.threading(8), limit: 7 }), paint)
  (wishes[0].weight, wishes[thread_count - 1].weight)
}

test end_weights {
  1  => (288, 2)
  48 => (147, 49)
  72 => (75, 73)
  73 => (75, 74)
  80 => (82, 81)
  95 => (97, 96)
}

test "in a row that's mostly painted, a shaft with as much paint as bare thread still rises" {
  // The first shaft is bare, and so is half of the fifth. That leaves 78 threads painted.
  var paint: PaintRow = [:woad; thread_count]
  for thread in 0..thread_count {
    if thread % 8 == 0 or thread % 16 == 4 { paint[thread] = none }
  }

  expect lifts_for(paint, 7, 1) == [0b1111_1110]
}
